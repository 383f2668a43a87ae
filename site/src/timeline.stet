// A chart of the weeks ahead, with a track for each copy and a bar for each of its promises.
import locale
import time { Date }
import ../../share/days { Days, days_from }
import ../../share/shelf { Promise, Shelf, Standing }
import ../../share/shelfmarks { shelfmark }
import ./wording { describe_days }

const weeks_shown = 20

// The weeks to draw. They begin this week, unless `wanted` is too far ahead to fit.
pub fn window_for(today: Date, wanted: Days?) -> Days {
  is_near = days_from(today.monday(), wanted?.last else today) < 7 * weeks_shown
  first = if is_near { today } else { wanted?.first.plus_days(-28) else today }
  Days.starting(first.monday(), 7 * weeks_shown) else Days { first, last: first }
}

pub view Timeline(window: Days, children: view()) {
  <div class="timeline">
    <div class="timeline-row" aria-hidden="true">
      <span></span>
      <div class="scale">
        for week in 0..weeks_shown by 4 {
          <span>
            {locale.date(window.first.plus_days(7 * week) else window.first, :month_and_day)}
          </span>
        }
      </div>
    </div>
    children()
    <p class="legend">
      <span><i class="bar taken"></i>"Promised"</span>
      <span><i class="bar own"></i>"Yours"</span>
      <span><i class="bar wanted"></i>"The days you’ve chosen"</span>
    </p>
  </div>
}

// `own` has the promises that are to the reader herself.
pub view CopyTracks(
  volume_number: Int,
  shelf: Shelf,
  window: Days,
  wanted: Days?,
  own: List<Promise>,
) {
  for copy_index, standing in shelf.copies key copy_index {
    <div class="timeline-row">
      <span>
        <span class="part-number">{shelfmark(volume_number, copy_index)}</span>
        <small class="standing">{describe_standing(standing)}</small>
      </span>
      <div class="track" class.unavailable={standing is :overdue | :withdrawn}>
        for i, promise in shelf.promises key i {
          if promise.copy_index == copy_index {
            <Bar
              days={promise.days}
              window={window}
              kind={if own.has(promise) { :own } else { :taken }}
            />
          }
        }
        if wanted is some(days) { <Bar days={days} window={window} kind={:wanted}/> }
      </div>
    </div>
  }
}

table describe_standing(standing: Standing) -> Str {
  :on_shelf  => "in"
  :out       => "out"
  :overdue   => "overdue"
  :withdrawn => "withdrawn"
}

table BarKind | label: Str {
  taken       | "Promised"
  own         | "Yours"
  wanted      | "Chosen"
}

view Bar(days: Days, window: Days, kind: BarKind) {
  shown = Days.between(max(days.first, window.first), min(days.last, window.last)) else return
  label = "{kind.label}: {describe_days(days)}"

  <i
    class="bar {kind.name}"
    role="img"
    aria-label={label}
    data-tip={label}
    tabindex={if kind != :wanted { 0 }}
    style.left="{percent(days_from(window.first, shown.first), window)}%"
    style.width="{percent(shown.count(), window)}%"
  ></i>
}

fn percent(day_count: Int, window: Days) -> F64 { 100.0 * F64(day_count) / F64(window.count()) }

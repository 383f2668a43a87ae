// Where she chooses her comparison weeks, and books the earlier translations as a set.
import calls
import router
import time { Date }
import widgets/dialog
import widgets/toasts
import ../../share/days { Days }
import ../../share/policy { max_loan_weeks }
import ../../share/shelf { next_free_days }
import ../../src/comparison { Candidate, Plan, Weeks }
import ../../src/projects
import ./layout { Field, Shell }
import ./request_dialog { RequestDialog }
import ./timeline { CopyTracks, Timeline, window_for }
import ./wording { describe_days, with_dots }

view ComparisonScreen(id: Text) at "/projects/{id}/comparison" in Shell {
  live project = await Server.projects.one(id)
  live plan = await Server.comparison.plan(id)

  <title>"Comparison weeks"</title>
  <hgroup>
    <p class="eyebrow"><a href="/projects/{id}">{@project.name}</a></p>
    <h1>"Comparison weeks"</h1>
    <p>
      "A set is booked whole or not at all. "
      if @project.lifted is none {
        "You can collect it once you lift the seal. It lapses when its weeks end, so move it if your draft runs late."
      }
    </p>
  </hgroup>
  if @plan.candidates.is_empty() {
    <p class="empty">"The library has no earlier translation into {@project.language.label()}."</p>
  } else {
    <Planner project_id={id} plan={@plan}/>
  }
}

view Planner(project_id: Text, plan: Plan) {
  var first: Date? = max(plan.today, plan.booked?.days.first else plan.today)

  // A booking that has moved to another copy has only the days that were left, so this rounds up.
  var weeks: Weeks? = Weeks.of((plan.booked?.days.count() else 21).ceil_div(7))
  var ticked: List<Int> = plan.booked?.volume_numbers
    else plan.candidates.filter(it => it.own.is_empty()).map(it => it.listing.number)
  var is_asking = false
  live decision = calls.deciding_on(plan.booked)
  live chosen = plan.candidates.filter(it => @ticked.has(it.listing.number))
  live wanted = if @first is some(first) and @weeks is some(weeks) {
    Days.starting(first, 7 * weeks)
  } else {
    none
  }

  live window = window_for(plan.today, @wanted)

  fn tick(number: Int, is_ticked: Bool) {
    @ticked.retain(other => other != number)
    if is_ticked { @ticked.push(number) }
  }

  fn book() {
    (some(from), some(length)) = (@first, @weeks) else return
    await Server.comparison.book(
      project_id,
      @decision.seen,
      @chosen.map(it => it.listing.number),
      from,
      length,
    )
    toasts.show("Your set is booked.", kind: :success)
    router.push("/projects/{project_id}")
  }

  fn cancel() {
    if await dialog.confirm(
      "Cancel the whole set?",
      accept: "Cancel it",
      decline: "Keep it",
      is_destructive: true,
    ) {
      await Server.comparison.cancel(project_id, @decision.seen)
      router.push("/projects/{project_id}")
    }
  }

  if plan.booked is some(booked) {
    <p class="note">
      <b>"Booked"</b>
      "{booked.loan_ids.size.with_noun("volume", "volumes")}, {describe_days(booked.days)}. You keep this booking unless all of the new one can be made."
    </p>
  }
  <form class="planner" on.submit={await book()}>
    <div class="fields slim">
      <Field label="First day" type="date" value={edit @first} required/>
      <Field label="Weeks" type="number" min="1" max={max_loan_weeks} value={edit @weeks} required/>
    </div>
    if @weeks is none {
      <p class="danger">"Choose from 1 to {max_loan_weeks} weeks."</p>
    }
    <Timeline window={@window}>
      for candidate in plan.candidates key candidate.listing.number {
        number = candidate.listing.number
        is_ticked = @ticked.has(number)
        <CandidateHeading
          candidate={candidate}
          is_ticked={is_ticked}
          wanted={@wanted}
          on.tick={tick(number, value)}
        />
        <CopyTracks
          volume_number={number}
          shelf={candidate.shelf}
          own={candidate.own}
          window={@window}
          wanted={if is_ticked { @wanted } else { none }}
        />
      }
    </Timeline>
    if @wanted is some(days) and days.first >= plan.today and not @chosen.is_empty() {
      <Verdict
        chosen={@chosen}
        days={days}
        today={plan.today}
        on.choose={@first = value.first}
        on.wait={@is_asking = true}
      />
    }
    <footer>
      <button class="primary">
        if plan.booked is none { "Book the set" } else { "Change the set" }
      </button>
      if plan.booked is not none {
        <button type="button" on.click={await cancel()}>"Cancel the set"</button>
      }
    </footer>
  </form>
  if @is_asking and @first is some(first) and @weeks is some(weeks) {
    <RequestDialog
      project_id={project_id}
      asked={:set(@chosen.map(it => it.listing.number), weeks)}
      titles={@chosen.map(it => it.listing.title)}
      first={first}
      today={plan.today}
      on.close={@is_asking = false}
    />
  }
}

view CandidateHeading(candidate: Candidate, is_ticked: Bool, wanted: Days?, on.tick: Bool) {
  live listing = candidate.listing

  <div class="candidate">
    <label>
      <input
        type="checkbox"
        aria-label={@listing.title}
        checked={is_ticked}
        on.change={on.tick(checked)}
      />
      <span>
        <cite>{@listing.title}</cite> <small class="muted">
          " {with_dots([@listing.kind.label, @listing.imprint])}"
        </small>
      </span>
    </label>
    if candidate.has_other_seal {
      <span class="badge warning">"Also sealed by another of your projects"</span>
    }
    if wanted is some(days) {
      is_free = candidate.shelf.free_copy(days) is not none
      <span class="status verdict" class.success={is_free} class.danger={not is_free}>
        if is_free { "Free" } else { "Taken" }
      </span>
    }
  </div>
}

view Verdict(chosen: List<Candidate>, days: Days, today: Date, on.choose: Days, on.wait) {
  live taken = chosen.count(it => it.shelf.free_copy(days) is none)

  <p class="row" role="status">
    if @taken == 0 {
      <span>
        "{chosen.size.with_noun("volume is", "volumes are")} free for {describe_days(days)}."
      </span>
    } else {
      <span class="danger">
        "{@taken} of {chosen.size} can’t be had for {describe_days(days)}."
      </span>
      if next_free_days(chosen.map(it => it.shelf), days, today) is some(free) {
        <button type="button" class="link" on.click={on.choose(free)}>
          "Try {describe_days(free)}"
        </button>
      }
      <button type="button" class="link" on.click={on.wait()}>"Wait in line"</button>
    }
  </p>
}

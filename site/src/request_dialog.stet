// Where she says which first days would suit her, and puts a request in line.
import router
import time { Date }
import widgets/dialog
import widgets/toasts
import ../../share/days { Days, days_from }
import ../../share/policy { max_days_ahead, max_days_apart, usual_loan_days }
import ../../src/comparison { Weeks }
import ../../src/requests { DayCount }
import ./layout { Field }
import ./wording { describe_days }

pub type Asked = volume(number: Int, day_count: DayCount) | set(numbers: List<Int>, weeks: Weeks)

// `first` is the first day that she tried to book.
pub view RequestDialog(
  project_id: Text,
  asked: Asked,
  titles: List<Text>,
  first: Date,
  today: Date,
  on.close,
) {
  var earliest: Date? = first
  var latest: Date? =
    first.plus_days((max_days_ahead - days_from(today, first)).clamp(0, usual_loan_days))

  fn ask() {
    (some(from), some(until)) = (@earliest, @latest) else return
    booked: Days? = match asked {
      :volume(number, day_count) =>
        await Server.requests.ask_for_volume(project_id, number, day_count, from, until)
      :set(numbers, weeks) =>
        await Server.requests.ask_for_set(project_id, numbers, weeks, from, until)
    }

    if booked is some(days) {
      toasts.show(
        "There was no need to wait. It’s booked for {describe_days(days)}.",
        kind: :success,
      )
    } else {
      toasts.show("Your request is in line.", kind: :success)
    }

    router.push("/projects/{project_id}")
  }

  <dialog.Dialog aria-label="Wait in line" on.close={on.close()}>
    <form on.submit={await ask()}>
      <h2>"Wait in line"</h2>
      <div class="two-lines">
        for i, title in titles key i { <cite>{title}</cite> }
        <small>
          match asked {
            :volume(
              _, day_count,
            ) => "For {day_count.with_noun("day", "days")}. This replaces any request of yours for this volume."
            :set(
              _, weeks,
            ) => "For {weeks.with_noun("week", "weeks")}. This replaces any request for this project’s set. Once it’s booked, it also replaces what you haven’t collected of that set."
          }
        </small>
      </div>
      <div class="fields">
        <Field label="Earliest first day" type="date" value={edit @earliest} required/>
        <Field label="Latest first day" type="date" value={edit @latest} required/>
      </div>
      <p class="muted">
        "Those can be up to {max_days_apart} days apart. It’s booked for you when your turn comes, and you’re emailed then, or if it lapses."
      </p>
      <footer>
        <button class="primary">"Put it in line"</button>
        <button type="button" on.click={on.close()}>"Cancel"</button>
      </footer>
    </form>
  </dialog.Dialog>
}

// What a row says about a loan, at the desk and on a project's screen.
import locale
import time { Date }
import widgets/dialog
import ../../share/days { days_from }
import ../../share/loan_status { Status }
import ../../src/booking
import ../../src/loans { ListedLoan }
import ../../src/renewal

pub view LoanVolume(loan: ListedLoan) {
  <div class="two-lines">
    <a href="/volumes/{loan.volume_number}"><cite>{loan.title}</cite></a>
    <small class="part-number">{loan.shelfmark}</small>
  </div>
}

pub view LoanStatus(loan: ListedLoan, today: Date) {
  <div class="loan-statuses">
    for status in loan.statuses {
      <span class="badge loan-status {tone(status)}">{describe(status, loan, today)}</span>
    }
  </div>
}

fn describe(status: Status, loan: ListedLoan, today: Date) -> Text {
  closed = locale.date(loan.closed else today)
  match status {
    :upcoming => "Booked"
    :ready => "Ready to collect"
    :held => "Held under seal"
    :no_copy => "Booked, but no copy"
    :awaits_her_copy => "Waiting for her other copy to come back"
    :out => "Out"
    :recalled => "Now sealed: return unread"
    :overdue => "{days_from(loan.days.last, today).with_noun("day", "days")} overdue"
    :returned => "Returned {closed}"
    :lost => "Lost {closed}"
    :missed => "Not collected"
    :canceled => "Canceled"
  }
}

table tone(status: Status) -> Literal {
  :ready                                => "success"
  :held or :no_copy or :awaits_her_copy => "warning"
  :recalled or :overdue                 => "danger"
  :out                                  => "hue-1"
  else                                  => ""
}

pub view CancelButton(loan: ListedLoan) {
  action cancel() {
    skip if running

    is_sure = await dialog.confirm(
      "Cancel the booking of “{loan.title}”?",
      detail: "Its days can then go to someone else.",
      accept: "Cancel the booking",
      decline: "Keep it",
      is_destructive: true,
    )

    if is_sure { await Server.booking.cancel(loan.id) }
  }

  <button class="ghost small" aria-label="Cancel {loan.title}" on.click={cancel()}>"Cancel"</button>
}

pub view RenewButton(loan: ListedLoan) {
  last = loan.renewable_until else return

  <button
    class="small"
    aria-label="Renew {loan.title}"
    on.click={await Server.renewal.renew(loan.id, last)}
  >
    "Renew to {locale.date(last, :month_and_day)}"
  </button>
}

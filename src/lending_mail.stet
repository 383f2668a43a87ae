// The mail that tells her what became of a request, or what the desk has lent in her name. It's
// queued in the change that it tells of and sent afterwards, so it can't hold that up.
import error
import json { Json }
import smtp
import system
import server/backend { Tx }
import server/jobs
import ../share/days { Days, in_words }
import ../share/shelfmarks { shelfmark }
import ./cataloging
import ./loan { Loan }
import ./outgoing_mail { Mailer }
import ./request { Request }
import ./state { State, database }

// The request has left the line by the time that this is sent, so it has all of its words.
data Letter { address: Text, subject: Text, text: Text, project_id: Text }

Letter is Json { is_saved = true }

data Letters {}

Letters is jobs.Queue {
  name = "letters from the line"  // Unsent mail is saved under this, the desk's too, so it stays.
  Value = Letter
  max_backlog_from_jobs = system.no_limit
}

pub fn tell_booked(
  db: State,
  edit tx: Tx,
  owner: Str,
  request: Request,
  days: Days,
  has_replaced: Bool,
) {
  var text = "Your request has been booked for {describe(days)}:\n\n{titles(db, request)}"
  if has_replaced {
    text += "\n\nThis replaces what you hadn't collected of the project's set."
  }

  add(edit tx, owner, request.project_id, "Your request has been booked", text)
}

pub fn tell_lapsed(db: State, edit tx: Tx, owner: Str, request: Request) {
  length = if request.is_set {
    (request.day_count / 7).with_noun("week", "weeks")
  } else {
    request.day_count.with_noun("day", "days")
  }

  text = "Your request for {length}, starting {describe(request.first_days)}, couldn't be booked and has lapsed:\n\n{titles(db, request)}"
  add(edit tx, owner, request.project_id, "Your request has lapsed", text)
}

pub fn tell_lent(db: State, edit tx: Tx, owner: Str, loan: Loan) {
  text = """
    This copy has been lent to you at the desk, until {in_words(loan.days.last)}:

    - {cataloging.title_of(db, loan.volume_number)} ({shelfmark(loan.volume_number, loan.copy_index)})

    If you didn't borrow it, please tell a librarian.
    """
  add(edit tx, owner, loan.project_id, "A copy has been lent to you", text)
}

fn add(edit tx: Tx, owner: Str, project_id: Str, subject: Str, text: Str) {
  member = tx.members.get(owner) else panic("an account that has been used is never removed")
  Letters {}.add(edit tx, owner, Letter { address: member.name, subject, text, project_id })
}

fn titles(db: State, request: Request) -> Text {
  request.volume_numbers.map(number => "- {cataloging.title_of(db, number)}").join("\n")
}

fn describe(days: Days) -> Text {
  if days.count() == 1 {
    in_words(days.first)
  } else {
    "{in_words(days.first)} to {in_words(days.last)}"
  }
}

// Sends the letters until the server stops. If the settings are wrong, which account_mail.stet
// logs, they wait for a start that has good ones.
pub fn send_letters() {
  (mailer, site_url) = (outgoing_mail.mailer(), outgoing_mail.site_url()) catch _ { return }
  options = jobs.Options { give_up: :not_ever }
  Letters {}.run_calls(database, :one_peer, job => send(mailer, site_url, job), options: options)
}

// If this fails, it's called again later.
fn send(mailer: Mailer, site_url: Href, job: jobs.Job<Letter>) {
  Letter { address, subject, text, project_id } = job.value
  hers =
    smtp.Address.parse_international(address) else fail jobs.give_up(error.other("bad address"))
  link: Href = "{site_url}/projects/{project_id}"
  mailer.send(hers, subject, "{text}\n\n{link}\n", key: job.idempotency_key)
}

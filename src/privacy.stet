// Proves that a stranger who has the id of her project, loan or request can do nothing with it, and
// can't even tell that it exists. Nothing calls this code.
import calls { CallError, Edit, Seen }
import time { Date }
import server/backend { Now, ServerZone, Tx, User }
import ./access
import ./booking
import ./comparison { BookedSet, Weeks }
import ./holdings { Title }
import ./loans
import ./projects
import ./renewal
import ./requests { DayCount }
import ./roles { Role }
import ./state { State }
import ./statement

// Each export that a translator may call with a project's id, and its other arguments. Add a case
// for a new one.
pub type ProjectCall =
  | one
  | bench
  | rename(change: Edit<Title>)
  | lift_seal
  | list_loans
  | list_recalls
  | print_account
  | book(volume_number: Int, first: Date, last: Date)
  | plan_set
  | book_set(seen: Seen<BookedSet?>, volume_numbers: List<Int>, first: Date, weeks: Weeks)
  | cancel_set(seen: Seen<BookedSet?>)
  | ask(volume_number: Int, day_count: DayCount, earliest: Date, latest: Date)
  | ask_for_set(volume_numbers: List<Int>, weeks: Weeks, earliest: Date, latest: Date)
  | list_requests

// The same for a loan's id.
pub type LoanCall = cancel | renew(last: Date)

// The refusal is the same whether the project is someone else's or there's no such project.
pub fn project_is_hidden(
  user: User,
  edit db: State,
  edit tx: Tx,
  now: Now,
  zone: ServerZone,
  id: Text,
  call: ProjectCall,
) -> ProofOnly<Bool> fails nothing {
  claim result

  if db.projects.get(id) is some(stored) and is_insider(user, stored.owner) {
    return proof_only(true)
  }

  spec before = db
  match call {
    :one => _ = projects.one(user, db, zone, id)
    :bench => _ = projects.bench(user, db, id)
    :rename(change) => _ = projects.rename(user, edit db, id, change)
    :lift_seal => projects.lift_seal(user, edit db, edit tx, zone, id)
    :list_loans => _ = loans.of_project(user, db, now, zone, id)
    :list_recalls => _ = loans.recalled_by(user, db, id)
    :print_account => _ = statement.of_project(user, db, now, zone, id)
    :book(volume_number, first, last) =>
      _ = booking.book(user, edit db, edit tx, zone, volume_number, id, first, last)
    :plan_set => _ = comparison.plan(user, db, now, zone, id)
    :book_set(seen, volume_numbers, first, weeks) =>
      comparison.book(user, edit db, edit tx, zone, id, seen, volume_numbers, first, weeks)
    :cancel_set(seen) => comparison.cancel(user, edit db, edit tx, zone, id, seen)
    :ask(number, day_count, earliest, latest) => _ =
      requests.ask_for_volume(user, edit db, edit tx, zone, id, number, day_count, earliest, latest)
    :ask_for_set(numbers, weeks, earliest, latest) =>
      _ = requests.ask_for_set(user, edit db, edit tx, zone, id, numbers, weeks, earliest, latest)
    :list_requests => _ = requests.of_project(user, db, now, zone, id)
  } catch refusal {
    return proof_only(refusal is CallError(e) and e == calls.not_found() and identical(db, before))
  }

  proof_only(false)
}

pub fn loan_is_hidden(
  user: User,
  edit db: State,
  edit tx: Tx,
  zone: ServerZone,
  id: Text,
  call: LoanCall,
) -> ProofOnly<Bool> fails nothing {
  claim result

  if db.loans.get(id) is some(stored) and is_insider(user, stored.owner) { return proof_only(true) }

  spec before = db
  match call {
    :cancel => booking.cancel(user, edit db, edit tx, zone, id)
    :renew(last) => renewal.renew(user, edit db, edit tx, zone, id, last)
  } catch refusal {
    return proof_only(refusal is CallError(e) and e == calls.not_found() and identical(db, before))
  }

  proof_only(false)
}

pub fn request_is_hidden(user: User, edit db: State, id: Text) -> ProofOnly<Bool> fails nothing {
  claim result

  if db.requests.get(id) is some(stored) and is_insider(user, stored.owner) {
    return proof_only(true)
  }

  spec before = db
  requests.cancel(user, edit db, id) catch refusal {
    missing = calls.not_found(access.not_in_line)
    return proof_only(refusal is CallError(e) and e == missing and identical(db, before))
  }

  proof_only(false)
}

// This doesn't call access.stet, or a mistake there would change the rule along with the code.
fn is_insider(user: User, owner: Str) -> Bool { user.id == owner or user.role >= Role.staff.rank() }

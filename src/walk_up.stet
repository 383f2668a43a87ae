// Lending a copy that a translator has taken off the shelf and brought to the desk.
import calls
import time { Date }
import server/backend { ServerZone, Staff, Tx, User }
import server/private_rows { Private }
import ../share/days { Days, in_words }
import ../share/shelfmarks { part_number, shelfmark }
import ./access { Opened }
import ./account
import ./cataloging
import ./line
import ./lending_mail
import ./loan { Loan }
import ./refusals
import ./state { Author, State }

pub data ShelvedCopy { volume_number: Int, copy_index: Int, title: Text }

pub type Lookup = found(ShelvedCopy) | unknown(reason: Text)

// The form asks this as she types, so half a shelfmark isn't a failure.
export query look_up(_: Staff, db: State, typed: Text) -> Lookup { find_copy(db, typed) }

fn find_copy(db: State, typed: Str) -> Lookup {
  claim if result is :found(it) { shelfmarks.parse(typed) == (it.volume_number, it.copy_index) }

  (volume_number, copy_index) =
    shelfmarks.parse(typed) else return :unknown("Enter a shelfmark such as 0002-A.")
  volume = db.volumes.get(volume_number)
    else return :unknown("No volume has the number {part_number(volume_number)}.")
  if copy_index >= volume.copies.size {
    return :unknown("“{volume.title}” has no copy {shelfmark(volume_number, copy_index)}.")
  }

  :found(ShelvedCopy { volume_number, copy_index, title: volume.title })
}

// `translator` is her name and her email address.
pub data Lent { loan_id: Text, shelfmark: Text, translator: Text }

// Records that very copy as out to the project's translator, from now.
export mutation lend(
  staff: Staff,
  edit db: State,
  edit tx: Tx,
  zone: ServerZone,
  typed: Text,
  project_id: Text,
  last: Date,
) -> Lent {
  spec day = zone.to_local(old tx.now).date
  claim if succeeds {
    db.project_with_id(project_id) is some((owner, _))
      and db.loan_of(owner, result.loan_id) is some(loan)
      and (loan.project_id, loan.stage, loan.is_in_set) == (project_id, :out(old tx.now), false)
      and shelfmarks.parse(typed) == (loan.volume_number, loan.copy_index)
      and (loan.days.first, loan.days.last) == (day, last)
      and tx.members.get(owner)?.disabled == false
      and is_fair(db, owner, result.loan_id, loan, day)
  }

  // Nobody's bookings or requests change, except that on a new day the line is served first.
  claim if succeeds and old db.served_on == day { adds_only(old db, db, result.loan_id) }

  (librarian, today) = (User.of_staff(staff), zone.to_local(tx.now).date)
  ShelvedCopy { volume_number, copy_index, .. } = match find_copy(db, typed) {
    :found(shelved) => shelved
    :unknown(reason) => fail calls.invalid(reason)
  }

  owner = access.project(db, librarian, project_id).owner
  translator = account.name_and_address(db, librarian, owner)
  if tx.members.get(owner)?.disabled != false {
    fail calls.invalid("The account of {translator} is disabled.")
  }

  days = Days.between(today, last) else fail calls.invalid("That last day has already passed.")
  refusals.check_days(days, today)
  loan = Loan {
    project_id,
    volume_number,
    copy_index,
    days,
    stage: :out(tx.now),
    corrections_before: db.corrections.size(),
  }

  // The line goes first. There's no need to serve it afterwards, since a new loan frees nothing.
  line.catch_up(edit db, edit tx, zone)
  loan_id = tx.new_id()
  record_loan(
    edit db,
    access.at_desk(staff, tx),
    librarian,
    Opened { id: loan_id, owner, row: loan },
    today,
  )
  lending_mail.tell_lent(db, edit tx, owner, loan)
  Lent { loan_id, shelfmark: shelfmark(volume_number, copy_index), translator }
}

fn record_loan(edit db: State, author: Author, librarian: User, opened: Opened<Loan>, today: Date) {
  proved require author.is_librarian and opened.row.stage == :out(author.now)
  proved require opened.row.corrections_before == db.corrections.size()
  proved require db.projects.row(opened.row.project_id)?.owner == opened.owner
  proved require opened.row.days.first == today and opened.row.days.count() <= 84
  claim if succeeds {
    db.is_step_from(old db, author) and adds_only(old db, db, opened.id)
  }

  claim if succeeds {
    identical(db.loan_of(opened.owner, opened.id), some(opened.row))
      and is_fair(db, opened.owner, opened.id, opened.row, today)
  }

  Opened { id, owner, row: loan } = opened
  check_on_shelf(db, librarian, loan)
  borrower = refusals.at_desk(librarian, owner)
  refusals.check_not_sealed(db, borrower, cataloging.find(db, loan.volume_number))
  refusals.check_loans(db, borrower, [loan.volume_number], loan.days, today)
  check_unpromised(db, loan, today)
  if db.loans.has(id) { panic("a new id is never one that's in use") }
  db.save_loan(author, id, Private(owner, loan))
}

spec fn adds_only(before: State, after: State, id: Text) -> Bool {
  identical(after, State { ..before, loans: after.loans })
    and after.loans.differs_only_at(before.loans, id)
    and before.loans.row(id) is none
}

// The copy is in service, and it lasts up to 12 weeks. She has nothing overdue, and no other copy
// of that volume for any of its days.
spec fn is_fair(db: State, owner: Str, id: Text, loan: Loan, today: Date) -> Bool {
  db.volumes.row(loan.volume_number)?.copies.get(loan.copy_index) == :in_service
    and Int(loan.days.last.day_number()) - today.day_number() < 84
    and every other_id: Text {
      if other_id != id and db.loan_of(owner, other_id) is some(other) {
        not (other.stage is :out(_) and other.days.last < today)
          and not (other.stage is :booked | :out(_)
            and other.volume_number == loan.volume_number
            and other.days.overlaps(loan.days))
      }
    }
}

fn check_on_shelf(db: State, librarian: User, loan: Loan) {
  claim if succeeds { not db.is_away(loan.volume_number, loan.copy_index) }

  Loan { volume_number, copy_index, .. } = loan
  mark = shelfmark(volume_number, copy_index)
  if cataloging.find(db, volume_number).copies[copy_index] is :withdrawn {
    fail calls.invalid("{mark} is withdrawn.")
  }

  out = db.holds_on(volume_number)
    .first_where(it => it.is_out and it.promise.copy_index == copy_index)
  if out is some(hold) {
    borrower =
      account.name_and_address(db, librarian, access.loan(db, librarian, hold.loan_id).owner)
    fail calls.invalid("{mark} is already out to {borrower}.")
  }
}

// Only the line moves a booking, so one of this copy is in the way even if another copy is free.
fn check_unpromised(db: State, loan: Loan, today: Date) {
  claim if succeeds { db.is_unpromised(loan.volume_number, loan.promise(), []) }

  Loan { volume_number, copy_index, days, .. } = loan
  in_the_way = db.holds_on(volume_number)
    .filter(it => it.promise.copy_index == copy_index and it.promise.days.overlaps(days))
  first = in_the_way.map(it => it.promise.days.first).min() else return
  mark = shelfmark(volume_number, copy_index)
  if today < first and first.plus_days(-1) is some(last) {
    fail calls.invalid("{mark} is booked, so it can only be lent until {in_words(last)}.")
  }

  fail calls.invalid("{mark} is booked by someone else for today.")
}

// Booking a volume, and canceling a booking.
import calls
import time { Date }
import server/backend { Now, ServerZone, Tx, User }
import server/private_rows { Private }
import ../share/days { Days, days_from }
import ../share/policy { max_days_ahead, max_loan_weeks }
import ../share/shelf { Promise, Shelf }
import ./access { Opened }
import ./cataloging
import ./line
import ./loan { Loan }
import ./prospects
import ./shelves { shelf_of }
import ./state { Author, Hold, State }

// `own` has the promises that are to the reader who asks.
pub data Availability { today: Date, shelf: Shelf, own: List<Promise> }

export query availability(
  user: User,
  db: State,
  now: Now,
  zone: ServerZone,
  volume_number: Int,
) -> Availability {
  today = zone.to_local(now).date
  own = current_loans(db, user, today).filter(it => it.volume_number == volume_number)
  Availability {
    today,
    shelf: shelf_of(db, volume_number, today),
    own: own.map(it => it.promise()),
  }
}

export mutation book(
  user: User,
  edit db: State,
  edit tx: Tx,
  zone: ServerZone,
  volume_number: Int,
  project_id: Text,
  first: Date,
  last: Date,
) -> Text {
  // On a new day, the line is served first.
  claim if succeeds and old db.served_on == zone.to_local(old tx.now).date {
    Days.between(first, last) is some(days)
      and (days.first, days.last) == (first, last)
      and adds_booking(old db, db, result, Wanted {
        owner: user.id,
        project_id,
        volume_number,
        days,
      })
  }

  today = zone.to_local(tx.now).date
  _ = access.own_project(db, user, project_id)
  line.catch_up(edit db, edit tx, zone)
  check_not_sealed(db, user, volume_number)
  days =
    Days.between(first, last) else fail calls.invalid("The last day can't be before the first.")
  check_days(days, today)
  check_borrower(db, current_loans(db, user, today), today, [volume_number], days)
  id = tx.new_id()
  if not reserve(
    edit db,
    access.author(user, tx.now),
    id,
    Wanted { owner: user.id, project_id, volume_number, days },
    today,
  ) {
    fail prospects.refusal(db, :no_free_copy(volume_number))
  }

  id
}

pub data Wanted {
  owner: Text,
  project_id: Text,
  volume_number: Int,
  days: Days,
  is_in_set: Bool = false,
}

// The only change is a new booking in her name, which is for just what she wanted.
spec fn adds_booking(before: State, after: State, id: Text, wanted: Wanted) -> Bool {
  Wanted { owner, project_id, volume_number, days, is_in_set } = wanted
  identical(after, State { ..before, loans: after.loans })
    and after.loans.differs_only_at(before.loans, id)
    and before.loans.row(id) is none
    and after.loan_of(owner, id) is some(loan)
    and loan == Loan { project_id, volume_number, copy_index: loan.copy_index, days, is_in_set }
}

// Promises a copy under a new id, or returns false if none is free.
pub fn reserve(edit db: State, author: Author, id: Str, wanted: Wanted, today: Date) -> Bool {
  proved require db.projects.row(wanted.project_id)?.owner == wanted.owner
  proved require wanted.owner == author.user_id
    or db.has_asked_for(wanted.owner, wanted.project_id, wanted.volume_number)
  claim if succeeds { db.is_step_from(old db, author) }
  claim if succeeds {
    if result { adds_booking(old db, db, id, wanted) } else { identical(db, old db) }
  }

  // She's turned away only if every copy that's in service is taken.
  claim every copy_index: Int {
    number = wanted.volume_number
    if succeeds and not result and db.volumes.row(number)?.copies.get(copy_index) == :in_service {
      db.is_taken(number, Promise { copy_index, days: wanted.days }, today, [])
    }
  }

  if db.loans.has(id) { panic("a new id is never one that's in use") }
  Wanted { owner, project_id, volume_number, days, is_in_set } = wanted
  copy_index = shelf_of(db, volume_number, today).free_copy(days) else return false
  loan = Loan { project_id, volume_number, copy_index, days, is_in_set }
  db.save_loan(author, id, Private(owner, loan))
  true
}

// She may cancel her own booking, and a librarian anyone's.
export mutation cancel(user: User, edit db: State, edit tx: Tx, zone: ServerZone, id: Text) {
  opened = access.loan(db, user, id)
  if opened.row.stage is :canceled { return }
  if opened.row.stage is :replaced {
    fail calls.invalid("That set has been changed since you saw it.")
  }

  if opened.row.stage is not :booked {
    fail calls.invalid("That has been handed over, so it can't be canceled.")
  }

  db.save_loan(access.author(user, tx.now), id, Private(opened.owner, Loan {
    ..opened.row,
    stage: :canceled,
  }))

  line.serve(edit db, edit tx, zone)
}

pub fn check_not_sealed(db: State, user: User, volume_number: Int) {
  if access.is_sealed(db, user, user.id, cataloging.find(db, volume_number)) {
    fail prospects.refusal(db, :sealed(volume_number))
  }
}

pub fn check_first_day(first: Date, today: Date) {
  if first < today { fail calls.invalid("That day has already passed.") }

  if days_from(today, first) > max_days_ahead {
    fail calls.invalid("You can book up to two years ahead.")
  }
}

pub fn check_days(days: Days, today: Date) {
  check_first_day(days.first, today)
  if days.count() > 7 * max_loan_weeks {
    fail calls.invalid("A loan can last up to {max_loan_weeks} weeks.")
  }
}

// Refuses if what she already has stands in the way of booking these volumes.
pub fn check_borrower(db: State, current: [Loan], today: Date, volume_numbers: [Int], days: Days) {
  obstacle = prospects.from_loans(current, today, volume_numbers, days).first() else return
  fail prospects.refusal(db, obstacle)
}

// Whether running this loan for those days would leave its borrower with two copies of the volume.
pub fn has_another_copy(db: State, opened: Opened<Loan>, days: Days) -> Bool {
  not other_copies(db, opened, days).is_empty()
}

// Its borrower's other loans of the volume that are out, or are booked for some of those days.
pub fn other_copies(db: State, opened: Opened<Loan>, days: Days) -> List<Hold> {
  db.holds_on(opened.row.volume_number).filter(hold => {
    hold.loan_id != opened.id
      and (hold.is_out or hold.promise.days.overlaps(days))
      and db.loans.get(hold.loan_id)?.owner == opened.owner
  })
}

pub fn current_loans(db: State, user: User, today: Date) -> List<Loan> {
  access.loans_of(db, user, user.id).map(it => it.row).filter(it => it.is_current(today))
}

// Booking a volume, and canceling a booking.
import calls
import time { Date }
import server/backend { Now, ServerZone, Tx, User }
import server/private_rows { Private }
import ../share/days { Days }
import ../share/shelf { Promise, Shelf }
import ./access
import ./cataloging
import ./line
import ./loan { Loan }
import ./refusals
import ./shelves { shelf_of }
import ./state { Author, State }

// `own` has the promises that are to the reader who asks.
pub data Availability { today: Date, shelf: Shelf, own: List<Promise> }

export query availability(
  user: User,
  db: State,
  now: Now,
  zone: ServerZone,
  volume_number: Int,
) -> Availability {
  today = zone.to_local(now).date
  own = access.current_loans(db, user, user.id, today)
    .filter(it => it.volume_number == volume_number)
  Availability {
    today,
    shelf: shelf_of(db, volume_number, today),
    own: own.map(it => it.promise()),
  }
}

export mutation book(
  user: User,
  edit db: State,
  edit tx: Tx,
  zone: ServerZone,
  volume_number: Int,
  project_id: Text,
  first: Date,
  last: Date,
) -> Text {
  // On a new day, the line is served first.
  claim if succeeds and old db.served_on == zone.to_local(old tx.now).date {
    Days.between(first, last) is some(days)
      and (days.first, days.last) == (first, last)
      and adds_booking(old db, db, result, Wanted {
        owner: user.id,
        project_id,
        volume_number,
        days,
      })
  }

  today = zone.to_local(tx.now).date
  _ = access.own_project(db, user, project_id)
  line.catch_up(edit db, edit tx, zone)
  borrower = refusals.herself(user)
  refusals.check_not_sealed(db, borrower, cataloging.find(db, volume_number))
  days =
    Days.between(first, last) else fail calls.invalid("The last day can't be before the first.")
  refusals.check_days(days, today)
  refusals.check_loans(db, borrower, [volume_number], days, today)
  id = tx.new_id()
  if not reserve(
    edit db,
    access.author(user, tx.now),
    id,
    Wanted { owner: user.id, project_id, volume_number, days },
    today,
  ) {
    fail calls.invalid("No copy is free for all of those days.")
  }

  id
}

pub data Wanted {
  owner: Text,
  project_id: Text,
  volume_number: Int,
  days: Days,
  is_in_set: Bool = false,
}

// The only change is a new booking in her name, which is for just what she wanted.
spec fn adds_booking(before: State, after: State, id: Text, wanted: Wanted) -> Bool {
  Wanted { owner, project_id, volume_number, days, is_in_set } = wanted
  identical(after, State { ..before, loans: after.loans })
    and after.loans.differs_only_at(before.loans, id)
    and before.loans.row(id) is none
    and after.loan_of(owner, id) is some(loan)
    and loan == Loan { project_id, volume_number, copy_index: loan.copy_index, days, is_in_set }
}

// Promises a copy under a new id, or returns false if none is free.
pub fn reserve(edit db: State, author: Author, id: Str, wanted: Wanted, today: Date) -> Bool {
  proved require db.projects.row(wanted.project_id)?.owner == wanted.owner
  proved require wanted.owner == author.user_id
    or db.has_asked_for(wanted.owner, wanted.project_id, wanted.volume_number)
  claim if succeeds { db.is_step_from(old db, author) }
  claim if succeeds {
    if result { adds_booking(old db, db, id, wanted) } else { identical(db, old db) }
  }

  // She's turned away only if every copy that's in service is taken.
  claim every copy_index: Int {
    number = wanted.volume_number
    if succeeds and not result and db.volumes.row(number)?.copies.get(copy_index) == :in_service {
      db.is_taken(number, Promise { copy_index, days: wanted.days }, today, [])
    }
  }

  if db.loans.has(id) { panic("a new id is never one that's in use") }
  Wanted { owner, project_id, volume_number, days, is_in_set } = wanted
  copy_index = shelf_of(db, volume_number, today).free_copy(days) else return false
  loan = Loan { project_id, volume_number, copy_index, days, is_in_set }
  db.save_loan(author, id, Private(owner, loan))
  true
}

// She may cancel her own booking, and a librarian anyone's.
export mutation cancel(user: User, edit db: State, edit tx: Tx, zone: ServerZone, id: Text) {
  opened = access.loan(db, user, id)
  if opened.row.stage is :canceled { return }
  if opened.row.stage is :replaced {
    fail calls.invalid("That set has been changed since you saw it.")
  }

  if opened.row.stage is not :booked {
    fail calls.invalid("That has been handed over, so it can't be canceled.")
  }

  db.save_loan(access.author(user, tx.now), id, Private(opened.owner, Loan {
    ..opened.row,
    stage: :canceled,
  }))

  line.serve(edit db, edit tx, zone)
}

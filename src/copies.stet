// How a librarian adds a copy, or takes one out of service because it's damaged or lost.
import calls
import time { Date }
import server/backend { ServerZone, Staff, Tx, User }
import server/private_rows { Private }
import ../share/days { Days }
import ../share/shelf { Promise }
import ../share/shelfmarks { max_copies, shelfmark }
import ./access { Opened }
import ./cataloging
import ./desk
import ./holdings { Condition }
import ./loan { Loan }
import ./shelves { shelf_of }
import ./state { Author, State }

export mutation add(
  staff: Staff,
  edit db: State,
  edit tx: Tx,
  zone: ServerZone,
  volume_number: Int,
) {
  var volume = cataloging.find(db, volume_number)
  if volume.copies.size >= max_copies {
    fail calls.invalid("A volume can have up to {max_copies} copies.")
  }

  volume.copies.push(:in_service)
  db.volumes.put(volume_number, volume)
  _ = move_bookings(edit db, staff, tx, zone, volume_number)
}

// Returns how many of the volume's bookings are left waiting for a copy.
export mutation withdraw(
  staff: Staff,
  edit db: State,
  edit tx: Tx,
  zone: ServerZone,
  volume_number: Int,
  copy_index: Int,
) -> Int {
  if db.holds_on(volume_number).any(hold => hold.is_out and hold.promise.copy_index == copy_index) {
    fail calls.invalid(
      "{shelfmark(volume_number, copy_index)} is out. Take it back, or record it as lost, at the desk."
    )
  }

  set_condition(edit db, volume_number, copy_index, :withdrawn)
  move_bookings(edit db, staff, tx, zone, volume_number)
}

export mutation restore(
  staff: Staff,
  edit db: State,
  edit tx: Tx,
  zone: ServerZone,
  volume_number: Int,
  copy_index: Int,
) {
  set_condition(edit db, volume_number, copy_index, :in_service)
  _ = move_bookings(edit db, staff, tx, zone, volume_number)
}

// Ends a loan whose copy won't come back, and withdraws that. It returns what `withdraw` does.
export mutation record_lost(
  staff: Staff,
  edit db: State,
  edit tx: Tx,
  zone: ServerZone,
  loan_id: Text,
) -> Int {
  (author, librarian) = (access.at_desk(staff, tx), User.of_staff(staff))
  Loan { volume_number, copy_index, .. } = access.loan(db, librarian, loan_id).row
  set_condition(edit db, volume_number, copy_index, :withdrawn)
  left = move_bookings(edit db, staff, tx, zone, volume_number)

  // If the loan isn't out, this refuses, which undoes the withdrawal too.
  Opened { owner, row: loan, .. } = access.loan(db, librarian, loan_id)
  db.save_loan(author, loan_id, Private(owner, Loan {
    ..loan,
    stage: :lost(desk.out_since(loan), tx.now),
  }))

  left
}

fn set_condition(edit db: State, volume_number: Int, copy_index: Int, condition: Condition) {
  var volume = cataloging.find(db, volume_number)
  if not 0 <= copy_index < volume.copies.size { fail calls.not_found("There's no such copy.") }
  volume.copies[copy_index] = condition
  db.volumes.put(volume_number, volume)
}

// Moves a volume's bookings off its withdrawn copies, so call it whenever its stock changes.
// Whoever booked first is moved first. A booking that can't be moved stays, in case a copy comes
// free by its day, and this returns how many did.
fn move_bookings(
  edit db: State,
  staff: Staff,
  tx: Tx,
  zone: ServerZone,
  volume_number: Int,
) -> Int {
  claim if succeeds { db.follows(old db, access.at_desk(staff, tx)) }

  (author, today) = (access.at_desk(staff, tx), zone.to_local(tx.now).date)
  conditions = cataloging.find(db, volume_number).copies
  var left = 0
  for hold in db.holds_on(volume_number) {
    invariant db.follows(old db, author)

    if conditions[hold.promise.copy_index] is :in_service { continue }
    if not move_booking(edit db, author, User.of_staff(staff), hold.loan_id, today) { left += 1 }
  }

  left
}

// Returns false if it has to wait, since no copy is free.
fn move_booking(edit db: State, author: Author, librarian: User, id: Text, today: Date) -> Bool {
  proved require author.is_librarian
  claim if succeeds { db.is_step_from(old db, author) }

  Opened { owner, row: loan, .. } = access.loan(db, librarian, id)
  if loan.stage is not :booked { return true }

  // Only the days that are left move, since a lapsed booking may still have the others.
  days = Days.between(max(today, loan.days.first), loan.days.last) else return true
  copy_index = shelf_of(db, loan.volume_number, today).free_copy(days) else return false
  prove db.is_unpromised(loan.volume_number, Promise { copy_index, days }, [])
  db.save_loan(author, id, Private(owner, Loan { ..loan, copy_index, days }))
  true
}

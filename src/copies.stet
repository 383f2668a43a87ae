// How a librarian adds a copy, or takes one out of service because it's damaged or lost.
import calls
import time { Date }
import server/backend { ServerZone, Staff, Tx, User }
import server/private_rows { Private }
import ../share/shelfmarks { max_copies, shelfmark }
import ./access { Opened }
import ./cataloging
import ./desk
import ./holdings { Condition }
import ./line
import ./loan { Loan, Stage }
import ./state { State }

export mutation add(_: Staff, edit db: State, edit tx: Tx, zone: ServerZone, volume_number: Int) {
  var volume = cataloging.find(db, volume_number)
  if volume.copies.size >= max_copies {
    fail calls.invalid("A volume can have up to {max_copies} copies.")
  }

  volume.copies.push(:in_service)
  db.volumes.put(volume_number, volume)
  line.serve(edit db, edit tx, zone)
}

// Returns how many of the volume's bookings are left waiting for a copy.
export mutation withdraw(
  _: Staff,
  edit db: State,
  edit tx: Tx,
  zone: ServerZone,
  volume_number: Int,
  copy_index: Int,
) -> Int {
  if db.holds_on(volume_number).any(hold => hold.is_out and hold.promise.copy_index == copy_index) {
    fail calls.invalid(
      "{shelfmark(volume_number, copy_index)} is out. Take it back, or record it as lost, at the desk."
    )
  }

  set_condition(edit db, volume_number, copy_index, :withdrawn)
  line.serve(edit db, edit tx, zone)
  count_waiting(db, volume_number, zone.to_local(tx.now).date)
}

export mutation restore(
  _: Staff,
  edit db: State,
  edit tx: Tx,
  zone: ServerZone,
  volume_number: Int,
  copy_index: Int,
) {
  set_condition(edit db, volume_number, copy_index, :in_service)
  line.serve(edit db, edit tx, zone)
}

// Ends a loan whose copy won't come back, and withdraws that. It returns what `withdraw` does.
export mutation record_lost(
  staff: Staff,
  edit db: State,
  edit tx: Tx,
  zone: ServerZone,
  loan_id: Text,
) -> Int {
  Opened { owner, row: loan, .. } = access.loan(db, User.of_staff(staff), loan_id)
  stage = Stage.lost(desk.out_since(loan), tx.now)
  set_condition(edit db, loan.volume_number, loan.copy_index, :withdrawn)
  db.save_loan(access.at_desk(staff, tx), loan_id, Private(owner, Loan { ..loan, stage }))
  line.serve(edit db, edit tx, zone)
  count_waiting(db, loan.volume_number, zone.to_local(tx.now).date)
}

fn set_condition(edit db: State, volume_number: Int, copy_index: Int, condition: Condition) {
  var volume = cataloging.find(db, volume_number)
  if not 0 <= copy_index < volume.copies.size { fail calls.not_found("There's no such copy.") }
  volume.copies[copy_index] = condition
  db.volumes.put(volume_number, volume)
}

// How many of a volume's bookings are still on a withdrawn copy, since no other was free.
fn count_waiting(db: State, volume_number: Int, today: Date) -> Int {
  conditions = cataloging.find(db, volume_number).copies
  db.holds_on(volume_number)
    .count(it => conditions[it.promise.copy_index] is :withdrawn and today <= it.promise.days.last)
}

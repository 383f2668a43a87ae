// The two steps that replace a set, whether she books it herself or the line books it for her:
// release what she hasn't collected, and reserve each new volume.
part sets_specs

import time { Date }
import server/backend { Tx }
import server/private_rows { Private, Reader }
import ../share/days { Days }
import ./booking { Wanted }
import ./loan { Loan, Stage }
import ./state { Author, State }

// `reader` is for the project's translator, and `ids` has what's waiting in its set.
pub fn release(
  edit db: State,
  author: Author,
  reader: Reader,
  project_id: Str,
  ids: [Text],
  stage: Stage,
  today: Date,
) {
  proved require may_release(db, author, reader.owner, project_id, stage)
  proved require every id: Text {
    ids.has(id) == is_waiting_in_set(db, reader.owner, project_id, id, today)
  }

  claim db.is_step_from(old db, author)

  // It releases all that's waiting in this project's set, and changes nothing else.
  claim releases_set(old db, db, reader.owner, project_id, stage, today)
    and adds_no_loan(old db, db)

  for done, id in ids {
    invariant db.is_step_from(old db, author) and identical(db, State { ..old db, loans: db.loans })
    invariant every other: Text {
      if ids[..done].has(other) {
        has_moved_to(old db, db, reader.owner, other, stage)
      } else {
        identical(db.loans.row(other), (old db).loans.row(other))
      }
    }

    end_booking(edit db, author, reader, id, stage)
  }
}

fn end_booking(edit db: State, author: Author, reader: Reader, id: Text, stage: Stage) {
  proved require db.loan_of(reader.owner, id) is some(loan)
    and loan.is_in_set
    and may_release(db, author, reader.owner, loan.project_id, stage)
  claim db.is_step_from(old db, author) and identical(db, State { ..old db, loans: db.loans })
  claim db.loans.differs_only_at(old db.loans, id)
    and has_moved_to(old db, db, reader.owner, id, stage)

  stored = db.loans.get(id) else panic("a loan is never removed")
  loan = copy (stored.read(reader) else panic("her set has only her own bookings"))
  if loan.stage is not :booked { panic("her set has each booking once") }
  prove identical(db.loan_of(reader.owner, id), some(loan))
  ended = Loan { ..loan, stage }
  spec expected = ended
  prove (old db).loan_of(reader.owner, id) is some(was)
    and identical(expected, Loan { ..was, stage })
  db.save_loan(author, id, Private(reader.owner, ended))
  prove identical(db.loan_of(reader.owner, id), some(expected))
}

// The line books a single volume in this way too, and that isn't in a set.
pub data Order {
  owner: Text,
  project_id: Text,
  volume_numbers: List<Int>,
  days: Days,
  is_in_set: Bool,
}

// `without_copy` has the numbers of the volumes that couldn't be booked.
pub data Reserved { loan_ids: List<Text> = [], without_copy: List<Int> = [] }

// Books each volume that has a free copy. If any has none, the caller has to fail, which undoes the
// rest.
pub fn reserve_each(
  edit db: State,
  edit tx: Tx,
  author: Author,
  order: Order,
  today: Date,
) -> Reserved {
  proved require db.projects.row(order.project_id)?.owner == order.owner
  proved require has_no_repeats(order.volume_numbers)
  proved require every number in order.volume_numbers {
    order.owner == author.user_id or db.has_asked_for(order.owner, order.project_id, number)
  }

  claim if succeeds and result.without_copy.is_empty() {
    Order { owner, project_id, volume_numbers, days, is_in_set } = order
    adds_set(old db, db, owner, project_id, volume_numbers, days, is_in_set)
  }

  claim if succeeds { keeps_loans(old db, db) and db.is_step_from(old db, author) }
  claim Author(tx) == Author(old tx) and identical(tx.members, old tx.members)

  Order { owner, project_id, volume_numbers, days, is_in_set } = order
  var reserved = Reserved {}
  for done, volume_number in volume_numbers {
    invariant keeps_loans(old db, db) and db.is_step_from(old db, author)
    invariant if reserved.without_copy.is_empty() {
      adds_set(old db, db, owner, project_id, volume_numbers[..done], days, is_in_set)
    }

    id = tx.new_id()
    wanted = Wanted { owner, project_id, volume_number, days, is_in_set }
    if booking.reserve(edit db, author, id, wanted, today) {
      reserved.loan_ids.push(id)
    } else {
      reserved.without_copy.push(volume_number)
    }
  }

  reserved
}

// Keeping a volume longer, for as long as nobody else has been promised its copy.
import calls
import time { Date }
import server/backend { ServerZone, Tx, User }
import server/private_rows { Private }
import ../share/days { Days, days_from }
import ../share/policy { usual_loan_days }
import ../share/shelf { Promise }
import ./access { Opened }
import ./cataloging
import ./line
import ./loan { Loan }
import ./refusals
import ./shelves { shelf_of }
import ./state { Author, State }

export mutation renew(
  user: User,
  edit db: State,
  edit tx: Tx,
  zone: ServerZone,
  id: Text,
  last: Date,
) {
  _ = access.loan(db, user, id)  // A stranger is refused before anything is done.
  line.catch_up(edit db, edit tx, zone)
  extend(edit db, access.author(user, tx.now), user, id, last, zone.to_local(tx.now).date)
}

fn extend(edit db: State, author: Author, user: User, id: Text, last: Date, today: Date) {
  proved require author.user_id == user.id and author.is_librarian == access.is_librarian(user)
  claim if succeeds { db.is_step_from(old db, author) }

  opened = access.loan(db, user, id)
  days = check_renewal(db, user, opened, last, today)
  prove opened.owner == author.user_id or author.is_librarian
  prove identical(db.loan_of(opened.owner, id), some(opened.row)) and opened.row.stage is :out(_)
  db.save_loan(author, id, Private(opened.owner, Loan { ..opened.row, days }))
}

// The latest day that a loan can be renewed until, if it can be at all.
pub fn offer(db: State, user: User, opened: Opened<Loan>, today: Date) -> Date? {
  if opened.row.stage is not :out(_) { return none }
  for ahead in reverse 1..=usual_loan_days {
    last = try today.plus_days(ahead)
    if last <= opened.row.days.last { return none }
    _ = check_renewal(db, user, opened, last, today) catch _ { continue }
    return last
  }

  none
}

// Returns the days that the loan will run for.
fn check_renewal(db: State, user: User, opened: Opened<Loan>, last: Date, today: Date) -> Days {
  claim if succeeds {
    wanted = Promise { copy_index: opened.row.copy_index, days: result }
    opened.row.stage is :out(_) and db.is_unpromised(opened.row.volume_number, wanted, [opened.id])
  }

  Opened { id, owner, row: loan } = opened
  if loan.stage is not :out(_) {
    fail calls.invalid("Only a volume that's out can be renewed.")
  }

  if loan.is_overdue(today) {
    fail calls.invalid("That's overdue, so it has to come back.")
  }

  if access.is_sealed(db, user, owner, cataloging.find(db, loan.volume_number)) {
    fail calls.invalid("That has become sealed, so it has to come back.")
  }

  if days_from(loan.days.last, last) <= 0 {
    fail calls.invalid("The loan already runs until then.")
  }

  if days_from(today, last) > usual_loan_days {
    fail calls.invalid("A renewal runs for up to four weeks from today.")
  }

  days = Days { first: loan.days.first, last }
  if not shelf_of(db, loan.volume_number, today, ignoring: [id]).is_free(loan.copy_index, days) {
    fail calls.invalid("That copy is promised to someone for some of those days.")
  }

  if refusals.has_another_copy(db, opened, days) {
    fail calls.invalid("Another copy is booked for the same borrower on some of those days.")
  }

  days
}

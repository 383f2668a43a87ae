// The librarian's desk, where handovers and returns are recorded.
import calls
import time { Date }
import server/backend { ServerZone, Staff, Tx, User }
import server/private_rows { Private }
import ../share/days { Days, days_from }
import ../share/policy { max_days_early }
import ../share/shelf { Promise }
import ../share/shelfmarks { shelfmark }
import ./access { Opened }
import ./account
import ./cataloging
import ./line
import ./loan { Loan }
import ./refusals
import ./shelves { shelf_of }
import ./state { Author, State }

// The librarian names the copy that's in her hand, so an old screen can't record a different one.
pub data Handover { loan_id: Text, copy_index: Int }

// If one of these is refused, none is recorded.
export mutation hand_over(
  staff: Staff,
  edit db: State,
  edit tx: Tx,
  zone: ServerZone,
  handovers: List<Handover>,
) {
  (author, today) = (access.at_desk(staff, tx), zone.to_local(tx.now).date)
  line.catch_up(edit db, edit tx, zone)
  for handover in handovers {
    invariant db.follows(old db, author)

    record_handover(edit db, author, User.of_staff(staff), handover, today)
  }

  line.serve(edit db, edit tx, zone)  // Handing over another copy frees the one that was promised.
}

fn record_handover(
  edit db: State,
  author: Author,
  librarian: User,
  handover: Handover,
  today: Date,
) {
  proved require author.is_librarian
  claim if succeeds { db.is_step_from(old db, author) }

  Handover { loan_id, copy_index } = handover
  opened = access.loan(db, librarian, loan_id)
  days = check_handover(db, librarian, opened, copy_index, today)
  loan = Loan {
    ..opened.row,
    copy_index,
    days,
    stage: :out(author.now),
    corrections_before: db.corrections.size(),
  }

  db.save_loan(author, loan_id, Private(opened.owner, loan))
}

// A booking that the line has just made. `translator` is her name and her email address.
pub data NextBorrower { title: Text, translator: Text, days: Days }

// Returns whom the line has booked those volumes for, in the order in which it did.
export mutation take_back(
  staff: Staff,
  edit db: State,
  edit tx: Tx,
  zone: ServerZone,
  loan_ids: List<Text>,
) -> List<NextBorrower> {
  (author, librarian) = (access.at_desk(staff, tx), User.of_staff(staff))
  for id in loan_ids {
    invariant db.follows(old db, author)

    Opened { owner, row: loan, .. } = access.loan(db, librarian, id)
    db.save_loan(author, id, Private(owner, Loan {
      ..loan,
      stage: :returned(out_since(loan), tx.now),
    }))
  }

  booked_ids = line.serve(edit db, edit tx, zone).flat_map(it => it.loan_ids)
  returned = Set.of(loan_ids.map(id => access.loan(db, librarian, id).row.volume_number))
  booked_ids
    .map(id => access.loan(db, librarian, id))
    .filter(it => returned.has(it.row.volume_number))
    .map(it => NextBorrower {
      title: cataloging.title_of(db, it.row.volume_number),
      translator: account.name_and_address(db, librarian, it.owner),
      days: it.row.days,
    })
}

// Refuses a loan that isn't out, as when another librarian has just taken it back.
pub fn out_since(loan: Loan) -> Moment {
  if loan.stage is :out(handed_at) { return handed_at }
  fail calls.invalid(
    "{shelfmark(loan.volume_number, loan.copy_index)} is no longer out on that loan."
  )
}

// Returns the days that the loan will run for.
fn check_handover(
  db: State,
  librarian: User,
  opened: Opened<Loan>,
  copy_index: Int,
  today: Date,
) -> Days {
  claim if succeeds {
    number = opened.row.volume_number
    opened.row.stage is :booked
      and db.volumes.row(number) is some(volume)
      and not state.has_seal_on(db.projects, opened.owner, volume)
      and db.is_in(number, copy_index)
      and db.is_unpromised(number, Promise { copy_index, days: result }, [opened.id])
  }

  Opened { id, owner, row: loan } = opened
  volume = cataloging.find(db, loan.volume_number)
  if loan.stage is :canceled {
    fail calls.invalid("The booking of “{volume.title}” was canceled.")
  }

  if loan.stage is :replaced {
    fail calls.invalid("The set with “{volume.title}” has been changed.")
  }

  if loan.stage is not :booked {
    fail calls.invalid("“{volume.title}” has already been handed over.")
  }

  refusals.check_not_sealed(db, refusals.at_desk(librarian, owner), volume)
  days = days_if_collected(loan, today)
    else fail calls.invalid("“{volume.title}” isn't booked for today.")
  if not shelf_of(db, loan.volume_number, today, ignoring: [id]).can_hand_over(copy_index, days) {
    fail calls.invalid(
      "{shelfmark(loan.volume_number, copy_index)} is out, withdrawn or promised to someone else."
    )
  }

  if refusals.has_another_copy(db, opened, days) {
    fail calls.invalid(
      "{account.name_and_address(db, librarian, owner)} already has “{volume.title}”, out or booked."
    )
  }

  days
}

// A loan runs from the day that it's collected. That can be a little early, if a copy is free.
fn days_if_collected(loan: Loan, today: Date) -> Days? {
  if days_from(today, loan.days.first) > max_days_early { return none }
  Days.between(today, loan.days.last)
}

// Whether a booking could be handed over today, leaving aside any seal.
pub type Readiness = ready(copy_index: Int) | once_hers_is_back | not_ready

pub fn readiness(db: State, opened: Opened<Loan>, today: Date) -> Readiness {
  if opened.row.stage is not :booked { return :not_ready }
  days = days_if_collected(opened.row, today) else return :not_ready
  copy_index = copy_to_fetch(db, opened, days, today) else return :not_ready
  hers = refusals.other_copies(db, opened, days)
  if hers.is_empty() { return :ready(copy_index) }
  if hers.all(it => it.is_out) { :once_hers_is_back } else { :not_ready }
}

// That's the promised one, or else any other that's free.
fn copy_to_fetch(db: State, opened: Opened<Loan>, days: Days, today: Date) -> Int? {
  Opened { id, row: loan, .. } = opened
  shelf = shelf_of(db, loan.volume_number, today, ignoring: [id])
  if shelf.can_hand_over(loan.copy_index, days) { return loan.copy_index }
  for copy_index in 0..shelf.copies.size {
    if shelf.can_hand_over(copy_index, days) { return copy_index }
  }

  none
}

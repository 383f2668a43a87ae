// The checks that refuse a borrower, whether she's booking, renewing, joining the line or standing
// at the desk. She and the desk meet the same checks, and each is told in their own words.
import calls
import time { Date }
import server/backend { User }
import ../share/days { Days, days_from }
import ../share/policy { max_days_ahead, max_loan_weeks, max_open_loans }
import ./access { Opened }
import ./account
import ./cataloging { title_of }
import ./holdings { Volume }
import ./loan { Loan }
import ./prospects { LoanObstacle }
import ./request { Request }
import ./seal { Project }
import ./sets
import ./state { Hold, State }

// Who would borrow, and who is asking. A librarian who lends to herself is still at the desk.
pub data Borrower { id: Text, caller: User, is_at_desk: Bool }

pub fn herself(user: User) -> Borrower { Borrower { id: user.id, caller: user, is_at_desk: false } }

pub fn at_desk(librarian: User, id: Str) -> Borrower {
  Borrower { id, caller: librarian, is_at_desk: true }
}

fn Borrower.name(self, db: State) -> Text { account.name_and_address(db, @caller, @id) }

// ## Her days

pub fn check_first_day(first: Date, today: Date) {
  if first < today { fail calls.invalid("That day has already passed.") }

  if days_from(today, first) > max_days_ahead {
    fail calls.invalid("You can book up to two years ahead.")
  }
}

pub fn check_days(days: Days, today: Date) {
  check_first_day(days.first, today)
  if days.count() > 7 * max_loan_weeks {
    fail calls.invalid("A loan can last up to {max_loan_weeks} weeks.")
  }
}

// ## Her volumes

pub fn check_not_sealed(db: State, borrower: Borrower, volume: Volume) {
  if not access.is_sealed(db, borrower.caller, borrower.id, volume) { return }
  fail calls.invalid(
    if borrower.is_at_desk {
      "“{volume.title}” is sealed for {borrower.name(db)}, who has to lift the seal first."
    } else {
      "That volume is sealed for you. Book it in your comparison set."
    }
  )
}

pub fn check_set(db: State, project: Project, volume_numbers: [Int]) {
  claim if succeeds { sets.has_no_repeats(volume_numbers) }

  if volume_numbers.is_empty() { fail calls.invalid("Choose at least one volume.") }
  if Set.of(volume_numbers).size < volume_numbers.size {
    fail calls.invalid("Choose each volume once.")
  }

  for number in volume_numbers {
    volume = cataloging.find(db, number)
    if not project.is_translated_in(volume) {
      fail calls.invalid("“{volume.title}” has no translation of your work into your language.")
    }
  }
}

// ## What she already has

// Refuses if her loans stand in the way of having these volumes. Any that `request` would replace
// don't count.
pub fn check_loans(
  db: State,
  borrower: Borrower,
  volume_numbers: [Int],
  days: Days,
  today: Date,
  request: Request? = none,
) {
  claim every id: Text {
    if succeeds and request is none and db.loan_of(borrower.id, id) is some(loan) {
      not (loan.is_current(today) and prospects.is_in_her_way(loan, volume_numbers, days, today))
    }
  }

  var current = access.current_loans(db, borrower.caller, borrower.id, today)
  if request is some(asked) { current.retain(it => not asked.would_replace(it, today)) }
  obstacle = prospects.from_loans(current, today, volume_numbers, days).first() else return
  fail calls.invalid(
    if borrower.is_at_desk {
      words_for_desk(db, obstacle, borrower.name(db))
    } else {
      words_for_her(db, obstacle)
    }
  )
}

fn words_for_her(db: State, obstacle: LoanObstacle) -> Text {
  match obstacle {
    :overdue(number) => "Please return “{title_of(db, number)}” first. It's overdue."
    :already_has(number) => "You already have “{title_of(db, number)}” for some of those days."
    :too_many => "You can have up to {max_open_loans} volumes out or booked at once."
  }
}

fn words_for_desk(db: State, obstacle: LoanObstacle, she: Str) -> Text {
  match obstacle {
    :overdue(number) => "{she} has to return “{title_of(db, number)}” first. It's overdue."
    :already_has(number) =>
      "{she} already has “{title_of(db, number)}”, out or booked, for some of those days."
    :too_many => "{she} can have up to {max_open_loans} volumes out or booked at once."
  }
}

// Whether running this loan for those days would leave its borrower with two copies of the volume.
pub fn has_another_copy(db: State, opened: Opened<Loan>, days: Days) -> Bool {
  not other_copies(db, opened, days).is_empty()
}

// Its borrower's other loans of the volume that are out, or are booked for some of those days.
pub fn other_copies(db: State, opened: Opened<Loan>, days: Days) -> List<Hold> {
  db.holds_on(opened.row.volume_number).filter(hold => {
    hold.loan_id != opened.id
      and (hold.is_out or hold.promise.days.overlaps(days))
      and db.loans.get(hold.loan_id)?.owner == opened.owner
  })
}

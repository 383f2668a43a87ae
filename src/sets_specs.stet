// What the claims about a set mean. These look at the saved rows, before and after a change.
part of sets

// It's in that project's set, and she hasn't collected it, canceled it or let it lapse.
pub spec fn is_waiting_in_set(
  db: State,
  owner: Str,
  project_id: Str,
  id: Str,
  today: Date,
) -> Bool {
  db.loan_of(owner, id) is some(loan)
    and loan.project_id == project_id
    and loan.is_in_set
    and loan.stage is :booked
    and not loan.days.last < today
}

// She may cancel or replace her own set, and the line may replace one that she has asked it to.
spec fn may_release(db: State, author: Author, owner: Str, project_id: Str, stage: Stage) -> Bool {
  (author.user_id == owner and stage is :canceled | :replaced)
    or (db.has_asked_for_set(owner, project_id) and stage is :replaced)
}

pub spec fn has_moved_to(before: State, after: State, owner: Str, id: Str, stage: Stage) -> Bool {
  before.loan_of(owner, id) is some(loan)
    and identical(after.loan_of(owner, id), some(Loan { ..loan, stage }))
}

// Each loan that was waiting in the set now has that stage. The other loans that there were, and
// the other tables, are as they were.
pub spec fn releases_set(
  before: State,
  after: State,
  owner: Str,
  project_id: Str,
  stage: Stage,
  today: Date,
) -> Bool {
  identical(after, State { ..before, loans: after.loans }) and every id: Text {
    if is_waiting_in_set(before, owner, project_id, id, today) {
      has_moved_to(before, after, owner, id, stage)
    } else {
      before.loans.row(id) is none or identical(after.loans.row(id), before.loans.row(id))
    }
  }
}

pub spec fn adds_no_loan(before: State, after: State) -> Bool {
  every id: Text {
    if before.loans.row(id) is none { after.loans.row(id) is none }
  }
}

// All that has changed is that loans were added.
spec fn keeps_loans(before: State, after: State) -> Bool {
  identical(after, State { ..before, loans: after.loans }) and every id: Text {
    before.loans.row(id) is none or identical(after.loans.row(id), before.loans.row(id))
  }
}

pub spec fn has_no_repeats(numbers: [Int]) -> Bool {
  every i in 0..numbers.size {
    every j in 0..i { numbers[i] != numbers[j] }
  }
}

// The volume that a loan is of, if that loan is new.
spec fn new_volume(before: State, after: State, owner: Str, id: Str) -> Int? {
  if before.loans.row(id) is none { after.loan_of(owner, id)?.volume_number } else { none }
}

// There's one new loan for each of those volumes, and no other. Each is a booking for that
// project, and for just those days.
pub spec fn adds_set(
  before: State,
  after: State,
  owner: Str,
  project_id: Str,
  volume_numbers: [Int],
  days: Days,
  is_in_set: Bool,
) -> Bool {
  has_each = every number in volume_numbers {
    any id: Text { new_volume(before, after, owner, id) == number }
  }

  has_no_other = every id: Text {
    if before.loans.row(id) is none and after.loans.row(id) is not none {
      after.loan_of(owner, id) is some(loan)
        and volume_numbers.has(loan.volume_number)
        and (loan.project_id, loan.days) == (project_id, days)
        and loan.is_in_set == is_in_set
        and loan.stage is :booked
    }
  }

  has_none_twice = every id: Text {
    every other: Text {
      if new_volume(before, after, owner, id) is some(number) and other != id {
        new_volume(before, after, owner, other) != number
      }
    }
  }

  has_each and has_no_other and has_none_twice
}

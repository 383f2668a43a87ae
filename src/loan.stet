// A loan, from the day that it's booked until its copy is back.
import time { Date }
import ../share/days { Days }
import ../share/shelf { Promise }

pub type Stage =
  | booked
  | canceled
  | replaced  // It was in a set that she has since changed.
  | out(handed_at: Moment)
  | returned(handed_at: Moment, closed_at: Moment)
  | lost(handed_at: Moment, closed_at: Moment)

pub data Loan {
  project_id: Text,
  volume_number: Int,
  copy_index: Int,
  days: Days,
  is_in_set: Bool = false,  // whether it was booked in her comparison set
  stage: Stage = :booked,
  corrections_before: Int = 0,  // how many corrections were on record when it was handed over
}

pub fn Loan.promise(self) -> Promise { Promise { copy_index: @copy_index, days: @days } }

// Only an open loan is a promise of its copy, so an early return frees the rest of its days.
pub fn Loan.is_open(self) -> Bool { @stage is :booked | :out(_) }

pub fn Loan.handed_at(self) -> Moment? {
  match @stage {
    :out(moment) | :returned(moment, _) | :lost(moment, _) => moment
    :booked | :canceled | :replaced => none
  }
}

pub fn Loan.closed_at(self) -> Moment? {
  match @stage {
    :returned(_, moment) | :lost(_, moment) => moment
    :booked | :canceled | :replaced | :out(_) => none
  }
}

pub fn Loan.is_overdue(self, today: Date) -> Bool { @stage is :out(_) and @days.last < today }

// Its days went by, and she never collected it.
pub fn Loan.is_missed(self, today: Date) -> Bool { @stage is :booked and @days.last < today }

pub fn Loan.is_current(self, today: Date) -> Bool { @is_open() and not @is_missed(today) }

// It's in that project's set, and she can still collect it.
pub fn Loan.is_waiting_in_set(self, project_id: Str, today: Date) -> Bool {
  @project_id == project_id and @is_in_set and @stage is :booked and not @is_missed(today)
}

pub fn Loan.clashes_with(self, other: Loan) -> Bool {
  // Two people who would both expect the same copy on some day always clash.
  claim every day: Date {
    if @stage is :booked | :out(_)
        and other.stage is :booked | :out(_)
        and (@volume_number, @copy_index) == (other.volume_number, other.copy_index)
        and @days.has(day)
        and other.days.has(day) {
      result
    }
  }

  @is_open()
    and other.is_open()
    and @volume_number == other.volume_number
    and @copy_index == other.copy_index
    and @days.overlaps(other.days)
}

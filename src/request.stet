// A request in line, for one volume or for a project's set. It holds no copy.
import time { Date }
import ../share/days { Days }
import ./loan { Loan }

// `first_days` runs from the earliest first day that would suit her to the latest.
pub data Request {
  project_id: Text,
  volume_numbers: List<Int>,
  is_set: Bool,
  day_count: Int,
  first_days: Days,
} where Set.of(volume_numbers).size == volume_numbers.size

pub fn Request.has_lapsed(self, today: Date) -> Bool { @first_days.last < today }

pub fn Request.starting(self, first: Date) -> Days {
  Days.starting(first, @day_count) else panic("it lasts a day or more, and begins within two years")
}

// Whether booking it would replace this loan of hers.
pub fn Request.would_replace(self, loan: Loan, today: Date) -> Bool {
  @is_set and loan.is_waiting_in_set(@project_id, today)
}

// Both have to be the same translator's.
pub fn Request.replaces(self, older: Request) -> Bool {
  @is_set == older.is_set
    and if @is_set {
      @project_id == older.project_id
    } else {
      @volume_numbers == older.volume_numbers
    }
}

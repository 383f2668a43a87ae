// Where a volume's copies are, and when they're promised. It names nobody, so any reader may see
// it.
import time { Date }
import ./days { Days, days_from }
import ./policy { max_days_ahead }

pub type Standing = on_shelf | out | overdue | withdrawn
pub data Promise { copy_index: Int, days: Days }
pub data Shelf { copies: List<Standing>, promises: List<Promise> }

// An overdue copy is never free, since nobody knows when it will be back.
pub fn Shelf.is_free(self, copy_index: Int, days: Days) -> Bool {
  @copies.get(copy_index) is some(:on_shelf | :out)
    and not @promises.any(it => it.copy_index == copy_index and it.days.overlaps(days))
}

// The same shelf, without the promises that have none of those days.
pub fn Shelf.during(self, days: Days) -> Shelf {
  claim result.copies == @copies
  claim every wanted: Promise {
    if days.has(wanted.days.first) and days.has(wanted.days.last) {
      result.is_free(wanted.copy_index, wanted.days) == @is_free(wanted.copy_index, wanted.days)
    }
  }

  Shelf { copies: @copies, promises: @promises.filter(it => it.days.overlaps(days)) }
}

pub fn Shelf.can_hand_over(self, copy_index: Int, days: Days) -> Bool {
  @copies.get(copy_index) == :on_shelf and @is_free(copy_index, days)
}

pub fn Shelf.free_copy(self, days: Days) -> Int? {
  // She's turned away only if no copy is free.
  claim if result is some(copy_index) {
    @is_free(copy_index, days)
  } else {
    every copy_index in 0..@copies.size { not @is_free(copy_index, days) }
  }

  for copy_index in 0..@copies.size {
    if @is_free(copy_index, days) { return copy_index }
  }

  none
}

// The first run of days, as long as `wanted` and no earlier, for which each shelf has a free copy.
pub fn next_free_days(shelves: [Shelf], wanted: Days, today: Date) -> Days? {
  claim if result is some(days) {
    every shelf in shelves { shelf.free_copy(days) is not none }
  }

  for offset in max(0, days_from(today, wanted.first))..=max_days_ahead {
    days = try Days.starting(try today.plus_days(offset), wanted.count())
    if shelves.all(shelf => shelf.free_copy(days) is not none) { return days }
  }

  none
}

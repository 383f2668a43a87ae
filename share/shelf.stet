// Where a volume's copies are, and when they're promised. It names nobody, so any reader may see
// it.
import ./days { Days }

pub type Standing = on_shelf | out | overdue | withdrawn
pub data Promise { copy_index: Int, days: Days }
pub data Shelf { copies: List<Standing>, promises: List<Promise> }

// An overdue copy is never free, since nobody knows when it will be back.
pub fn Shelf.is_free(self, copy_index: Int, days: Days) -> Bool {
  @copies.get(copy_index) is some(:on_shelf | :out)
    and not @promises.any(it => it.copy_index == copy_index and it.days.overlaps(days))
}

pub fn Shelf.free_copy(self, days: Days) -> Int? {
  // She's turned away only if no copy is free.
  claim if result is some(copy_index) {
    @is_free(copy_index, days)
  } else {
    every copy_index in 0..@copies.size { not @is_free(copy_index, days) }
  }

  for copy_index in 0..@copies.size {
    if @is_free(copy_index, days) { return copy_index }
  }

  none
}

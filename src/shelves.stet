// Works out a volume's Shelf from everyone's loans. This is all that a reader learns of those.
import time { Date }
import ../share/shelf { Promise, Shelf, Standing }
import ./cataloging
import ./holdings { Condition }
import ./state { Hold, State }

// `ignoring` has the ids of loans that are being changed, and so aren't in their own way.
pub fn shelf_of(db: State, volume_number: Int, today: Date, ignoring: [Text] = []) -> Shelf {
  // A copy that the Shelf shows as free really is.
  claim if succeeds {
    every wanted: Promise {
      if result.is_free(wanted.copy_index, wanted.days) {
        db.is_unpromised(volume_number, wanted, ignoring)
      }
    }
  }

  // A copy that's in service is shown as free unless it's taken.
  claim every wanted: Promise {
    if succeeds and db.volumes.row(volume_number)?.copies.get(wanted.copy_index) == :in_service {
      result.is_free(wanted.copy_index, wanted.days)
        or db.is_taken(volume_number, wanted, today, ignoring)
    }
  }

  // A copy that it shows as withdrawn or overdue isn't there to be collected.
  claim if succeeds {
    every copy_index, it in result.copies {
      if it is :withdrawn | :overdue { db.is_away(volume_number, copy_index) }
    }
  }

  // A copy that it shows as on the shelf isn't out.
  claim if succeeds {
    every copy_index, it in result.copies {
      if it is :on_shelf { db.is_in(volume_number, copy_index) }
    }
  }

  holds = db.holds_on(volume_number)
  var copies = List<Standing>()
  for copy_index, condition in cataloging.find(db, volume_number).copies {
    invariant copies.size == copy_index
    invariant every i, it in copies {
      if db.volumes.row(volume_number)?.copies.get(i) == :in_service
          and it is :withdrawn | :overdue {
        any hold in holds {
          hold.is_out and hold.promise.copy_index == i and hold.promise.days.last < today
        }
      }
    }

    invariant every i, it in copies {
      if it is :on_shelf { db.is_in(volume_number, i) }
    }

    invariant every i, it in copies {
      if it is :withdrawn | :overdue { db.is_away(volume_number, i) }
    }

    copies.push(
      standing(
        condition,
        holds.first_where(it => it.is_out and it.promise.copy_index == copy_index),
        today,
      )
    )
  }

  Shelf { copies, promises: holds.filter(it => not ignoring.has(it.loan_id)).map(it => it.promise) }
}

fn standing(condition: Condition, loan_out: Hold?, today: Date) -> Standing {
  if condition is :withdrawn { return :withdrawn }
  hold = loan_out else return :on_shelf
  if hold.promise.days.last < today { :overdue } else { :out }
}

// Lending a copy that a translator has taken off the shelf and brought to the desk.
import calls
import server/backend { Staff }
import ../share/shelfmarks { part_number, shelfmark }
import ./state { State }

pub data ShelvedCopy { volume_number: Int, copy_index: Int, title: Text }

pub type Lookup = found(ShelvedCopy) | unknown(reason: Text)

// The form asks this as she types, so half a shelfmark isn't a failure.
export query look_up(_: Staff, db: State, typed: Text) -> Lookup { find_copy(db, typed) }

fn find_copy(db: State, typed: Str) -> Lookup {
  (volume_number, copy_index) =
    shelfmarks.parse(typed) else return :unknown("Enter a shelfmark such as 0002-A.")
  volume = db.volumes.get(volume_number)
    else return :unknown("No volume has the number {part_number(volume_number)}.")
  if copy_index >= volume.copies.size {
    return :unknown("“{volume.title}” has no copy {shelfmark(volume_number, copy_index)}.")
  }

  :found(ShelvedCopy { volume_number, copy_index, title: volume.title })
}

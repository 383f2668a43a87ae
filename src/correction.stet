// The record of a librarian's correction to the catalog. Corrections are numbered from 1, in the
// order in which they were made.
import ./holdings { Part, Work }

pub type Change =
  | work(id: Text, was: Work, now: Work)
  | parts(volume_number: Int, was: List<Part>, now: List<Part>)

pub data Correction { librarian_id: Text, made_at: Moment, change: Change }

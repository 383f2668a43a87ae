// The works that the catalog knows. A project is about one, and so is each part of a volume.
import calls { Edit }
import extra/text_order
import server/backend { Staff, Tx, User }
import ./holdings { Work }
import ./same_work { is_same_work }
import ./state { State }

pub data ListedWork { key id: Text, work: Work }

// In the catalog's order, which is by language, author and title.
pub fn in_order(db: State) -> List<ListedWork> {
  var works = db.works.all().map(row => ListedWork { id: row.key(), work: row.value() })
  works.sort_by(
    it => (
      it.work.language.label(),
      text_order.sort_key(it.work.author),
      text_order.sort_key(it.work.title),
    )
  )
  works
}

pub fn find(db: State, id: Str) -> Work {
  db.works.get(id) else fail calls.not_found("That work isn't in the catalog.")
}

export query list(_: User, db: State) -> List<ListedWork> { in_order(db) }

// allow(mass-assignment): a librarian sets every field of a work.
export mutation add(_: Staff, edit db: State, edit tx: Tx, work: Work) -> Text {
  check_is_only_entry(db, work)
  id = tx.new_id()
  db.works.insert(id, work)
  id
}

// allow(mass-assignment): a librarian sets every field of a work.
export mutation update(
  _: Staff,
  edit db: State,
  edit tx: Tx,
  id: Text,
  change: Edit<Work>,
) -> Work {
  saved = find(db, id)
  work = change.over(saved)
  check_is_only_entry(db, work, was: saved)
  db.works.put(id, work)
  if work != saved { db.record_correction(tx, :work(id, saved, work)) }
  work
}

// If a work were entered twice, a seal on one entry would miss the translations under the other. A
// correction may still match what it matched before, which is its own entry, and any second one
// that an earlier release let in.
fn check_is_only_entry(db: State, work: Work, was: Work? = none) {
  for other in db.works.all().values() {
    if is_same_work(work, other) and not (was is some(saved) and is_same_work(saved, other)) {
      fail calls.invalid("That work is already in the catalog.", field: "title")
    }
  }
}

// The works that the catalog knows. A project is about one, and so is each part of a volume.
import calls { Edit }
import text_search
import unicode
import extra/text_order
import server/backend { Staff, Tx, User }
import ./holdings { Work }
import ./state { State }

pub data ListedWork { key id: Text, work: Work }

// In the catalog's order, which is by language, author and title.
pub fn in_order(db: State) -> List<ListedWork> {
  var works = db.works.all().map(row => ListedWork { id: row.key(), work: row.value() })
  works.sort_by(
    it => (
      it.work.language.label(),
      text_order.sort_key(it.work.author),
      text_order.sort_key(it.work.title),
    )
  )
  works
}

pub fn find(db: State, id: Str) -> Work {
  db.works.get(id) else fail calls.not_found("That work isn't in the catalog.")
}

export query list(_: User, db: State) -> List<ListedWork> { in_order(db) }

// allow(mass-assignment): a librarian sets every field of a work.
export mutation add(_: Staff, edit db: State, edit tx: Tx, work: Work) -> Text {
  id = tx.new_id()
  check_is_only_entry(db, id, work)
  db.works.insert(id, work)
  id
}

// allow(mass-assignment): a librarian sets every field of a work.
export mutation update(
  _: Staff,
  edit db: State,
  edit tx: Tx,
  id: Text,
  change: Edit<Work>,
) -> Work {
  saved = find(db, id)
  work = change.over(saved)
  check_is_only_entry(db, id, work)
  db.works.put(id, work)
  if work != saved { db.record_correction(tx, :work(id, saved, work)) }
  work
}

// If a work were entered twice, a seal on one entry would miss the translations under the other.
fn check_is_only_entry(db: State, id: Str, work: Work) {
  for row in db.works.all() {
    if row.key() != id and spelling_key(row.value()) == spelling_key(work) {
      fail calls.invalid("That work is already in the catalog.", field: "title")
    }
  }
}

// This ignores case, accents, punctuation, spacing and the order of the author's names.
fn spelling_key(work: Work) -> (List<Text>, List<Text>) {
  (plain_words(work.author).sorted(), plain_words(work.title))
}

fn plain_words(text: Str) -> List<Text> {
  var plain = ""
  for c in text_search.fold(text).chars {
    if unicode.is_default_ignorable(c) { continue }
    plain.push_char(if unicode.is_punctuation_or_symbol(c) { ' ' } else { c })
  }

  unicode.words(plain).map(word => Text(word))
}

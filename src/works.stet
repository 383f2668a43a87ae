// The works that the catalog knows. A project is about one, and so is each part of a volume.
import calls { Edit }
import text_search
import unicode
import extra/text_order
import server/backend { Staff, Tx, User }
import ./holdings { Work }
import ./state { State }

pub data ListedWork { key id: Text, work: Work }

// In the catalog's order, which is by language, author and title.
pub fn in_order(db: State) -> List<ListedWork> {
  var works = db.works.all().map(row => ListedWork { id: row.key(), work: row.value() })
  works.sort_by(
    it => (
      it.work.language.label(),
      text_order.sort_key(it.work.author),
      text_order.sort_key(it.work.title),
    )
  )
  works
}

pub fn find(db: State, id: Str) -> Work {
  db.works.get(id) else fail calls.not_found("That work isn't in the catalog.")
}

export query list(_: User, db: State) -> List<ListedWork> { in_order(db) }

// allow(mass-assignment): a librarian sets every field of a work.
export mutation add(_: Staff, edit db: State, edit tx: Tx, work: Work) -> Text {
  check_is_only_entry(db, work)
  id = tx.new_id()
  db.works.insert(id, work)
  id
}

// allow(mass-assignment): a librarian sets every field of a work.
export mutation update(
  _: Staff,
  edit db: State,
  edit tx: Tx,
  id: Text,
  change: Edit<Work>,
) -> Work {
  saved = find(db, id)
  work = change.over(saved)
  check_is_only_entry(db, work, was: saved)
  db.works.put(id, work)
  if work != saved { db.record_correction(tx, :work(id, saved, work)) }
  work
}

// If a work were entered twice, a seal on one entry would miss the translations under the other. A
// correction may still match what it matched before, which is its own entry, and any second one
// that an earlier release let in.
fn check_is_only_entry(db: State, work: Work, was: Work? = none) {
  for other in db.works.all().values() {
    if is_same_work(work, other) and not (was is some(saved) and is_same_work(saved, other)) {
      fail calls.invalid("That work is already in the catalog.", field: "title")
    }
  }
}

// This ignores case, accents, punctuation, spacing and the order of the author's names.
fn is_same_work(one: Work, other: Work) -> Bool {
  plain_words(one.title).join("") == plain_words(other.title).join("")
    and can_read_alike(plain_words(one.author), plain_words(other.author))
}

// Two lists of names, partway through being written out. The names that are left are sorted, and
// `ahead` is what the leader has written and the follower hasn't yet.
data Reading { ahead: Text, leader: List<Text>, follower: List<Text> }

// The search can double with each name, so it has to stop somewhere. This is enough for eight.
const max_readings = 10_000

// Whether the two can be put in orders that have the same letters. Sorting the names wouldn't do,
// since "TS" is one name and "T. S." is two. Nor would sorting the letters, or Lin Yi is Li Yin.
fn can_read_alike(names: [Text], others: [Text]) -> Bool {
  if letters_of(names) != letters_of(others) { return false }

  var to_try: List<Reading> = [
    Reading { ahead: "", leader: names.sorted(), follower: others.sorted() },
  ]
  var seen = Set<Reading>()
  while to_try.pop() is some(reading) {
    Reading { ahead, leader, follower } = reading

    // If in doubt they're the same, since a refusal is noticed and a second entry isn't.
    if follower.is_empty() or seen.size > max_readings { return true }
    for i, name in follower {
      if not ahead.starts_with(name) and not name.starts_with(ahead) { continue }
      rest = follower[..i] + follower[i + 1..]
      next = if name.size <= ahead.size {
        Reading { ahead: ahead[name.size..], leader, follower: rest }
      } else {
        Reading { ahead: name[ahead.size..], leader: rest, follower: leader }
      }

      if seen.add(next) { to_try.push(next) }
    }
  }

  false
}

fn letters_of(names: [Text]) -> List<Char> { names.join("").chars.list().sorted() }

fn plain_words(text: Str) -> List<Text> {
  var plain = ""
  for c in text_search.fold(text).chars {
    if unicode.is_default_ignorable(c) { continue }
    plain.push_char(if is_punctuation(c) { ' ' } else { c })
  }

  unicode.words(plain).map(word => Text(word))
}

// Romanized titles have primes and half rings for apostrophes, which Unicode counts as letters.
fn is_punctuation(c: Char) -> Bool {
  unicode.is_punctuation_or_symbol(c) or c is '\u{2b9}'..='\u{2bf}'
}

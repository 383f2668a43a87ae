// When two entries in the catalog are one work. README.md gives this rule's limits.
import text_search
import unicode
import ./holdings { Work }

// This ignores case, accents, punctuation, spacing and the order of the author's names.
pub fn is_same_work(one: Work, other: Work) -> Bool {
  plain_words(one.title).join("") == plain_words(other.title).join("")
    and can_read_alike(plain_words(one.author), plain_words(other.author))
}

// Two lists of names, partway through being written out. The names that are left are sorted, and
// `ahead` is what the leader has written and the follower hasn't yet.
data Reading { ahead: Text, leader: List<Text>, follower: List<Text> }

// The search can double with each name, so it has to stop somewhere. This is enough for eight.
const max_readings = 10_000

// Whether the two can be put in orders that have the same letters. Sorting the names wouldn't do,
// since "TS" is one name and "T. S." is two. Nor would sorting the letters, or Lin Yi is Li Yin.
fn can_read_alike(names: [Text], others: [Text]) -> Bool {
  if letters_of(names) != letters_of(others) { return false }

  var to_try: List<Reading> = [
    Reading { ahead: "", leader: names.sorted(), follower: others.sorted() },
  ]
  var seen = Set<Reading>()
  while to_try.pop() is some(reading) {
    Reading { ahead, leader, follower } = reading

    // If in doubt they're the same, since a refusal is noticed and a second entry isn't.
    if follower.is_empty() or seen.size > max_readings { return true }
    for i, name in follower {
      if not ahead.starts_with(name) and not name.starts_with(ahead) { continue }
      rest = follower[..i] + follower[i + 1..]
      next = if name.size <= ahead.size {
        Reading { ahead: ahead[name.size..], leader, follower: rest }
      } else {
        Reading { ahead: name[ahead.size..], leader: rest, follower: leader }
      }

      if seen.add(next) { to_try.push(next) }
    }
  }

  false
}

fn letters_of(names: [Text]) -> List<Char> { names.join("").chars.list().sorted() }

fn plain_words(text: Str) -> List<Text> {
  var plain = ""
  for c in text_search.fold(text).chars {
    if unicode.is_default_ignorable(c) { continue }
    plain.push_char(if is_punctuation(c) { ' ' } else { c })
  }

  unicode.words(plain).map(word => Text(word))
}

// Romanized titles have primes and half rings for apostrophes, which Unicode counts as letters.
fn is_punctuation(c: Char) -> Bool {
  unicode.is_punctuation_or_symbol(c) or c is '\u{2b9}'..='\u{2bf}'
}

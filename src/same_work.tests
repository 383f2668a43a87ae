import ./helpers { work_by }

// What may stand between or around words, and what may be pasted inside one without showing.
const gaps: List<Text> = [
  " ",
  ", ",
  ".",
  "-",
  " – ",
  "’",
  "'",
  "\u{2b9}",
  "\u{2bf}",
  ": ",
  "/",
  "«",
  "”",
  "(",
  "?",
  "…",
  "\u{a0}",
  "、",
  "・",
]

const invisibles: List<Text> = ["", "\u{ad}", "\u{200b}", "\u{200e}", "\u{2060}", "\u{feff}"]

// Some of these differ only by a mark that isn't an accent.
const words: List<(Text, Text)> = [
  ("no", "ir"), ("nu", "it"), ("1", "1"), ("1", "2"), ("мо", "й"), ("мо", "и"), ("か", "ぎ"),
  ("か", "き"), ("कु", "ल"), ("क", "ल"),
]

data TypedWord { word: u8, gap: u8, invisible: u8 }
type Typed = List<TypedWord> where 1 <= it.size <= 3

fn work_titled(typed: Typed) -> Work {
  pieces = typed.map(it => {
    (start, end) = words[it.word % words.size]
    "{start}{invisibles[it.invisible % invisibles.size]}{end}{gaps[it.gap % gaps.size]}"
  })

  work_by("Flaubert, Gustave", pieces.join(""))
}

test "two titles are the same work just if they have the same words" (one: Typed, other: Typed) {
  has_same_words = one.map(it => it.word % words.size) == other.map(it => it.word % words.size)
  expect is_same_work(work_titled(one), work_titled(other)) == has_same_words

  plain = one.map(it => TypedWord { word: it.word, gap: 0, invisible: 0 })
  expect is_same_work(work_titled(one), work_titled(plain))
}

// How someone types a letter. It ends a word if it has a gap, and that word's `place` orders an
// author's names.
data Keystroke { form: u8, gap: u8?, place: u8 }

// A letter, as two people type it.
type TypedTwice = List<(u8, Keystroke, Keystroke)> where 1 <= it.size <= 12

const letter_forms: List<List<Text>> = [["e", "E", "é"], ["l", "L", "ł"], ["ж", "Ж"], ["1"]]

fn typed_work(strokes: [(u8, Keystroke)]) -> Work {
  var pieces = List<(u8, Text)>(), word = ""
  for (letter, stroke) in strokes {
    forms = letter_forms[letter % letter_forms.size]
    word.add(forms[stroke.form % forms.size])
    gap = stroke.gap else continue
    pieces.push((stroke.place, replace(edit word, "") + gaps[gap % gaps.size]))
  }

  pieces.push((128, word + " "))
  work_by(pieces.sorted_by(it => it.0).map(it => it.1).join(""), pieces.map(it => it.1).join(""))
}

test "the same letters are one work, wherever the gaps are and however the names are ordered" (
  typed: TypedTwice,
) {
  (one, other) = (typed.map(it => (it.0, it.1)), typed.map(it => (it.0, it.2)))
  expect is_same_work(typed_work(one), typed_work(other))
}

// Each way of writing those names one after another.
fn orders(names: [Text]) -> List<Text> {
  if names.is_empty() { return [""] }
  var found = List<Text>()
  for i, name in names {
    found.append(orders(names[..i] + names[i + 1..]).map(it => name + it))
  }

  found
}

test "two authors are the same just if their names can be put in orders that read alike" {
  names: List<Text> = ["a", "b", "ab", "ba", "abb"]
  pairs = names.flat_map(first => names.map(second => "{first} {second}"))
  authors = names + pairs + pairs.flat_map(pair => names.map(third => "{pair} {third}"))
  readings = authors.map(author => orders(author.words().list().map(it => Text(it))))
  for i, one in authors {
    for j, other in authors {
      is_same = readings[i].any(it => readings[j].has(it))
      expect (one, other, is_same_work(work_by(one, "Poems"), work_by(other, "Poems")))
        == (one, other, is_same)
    }
  }
}

test "the same letters in another order are another author, unless there are very many names" {
  expect not is_same_work(work_by("Lin Yi", "Poems"), work_by("Li Yin", "Poems"))
  expect is_same_work(
    work_by("Fontaine, Jean dela", "Fables"),
    work_by("LaFontaine, Jean de", "Fables"),
  )
  for (initials, is_same) in [("a b c d e f g", false), ("a b c d e f g h j k l m n o p q", true)] {
    expect is_same_work(work_by("{initials} Yi", "Poems"), work_by("{initials} Iy", "Poems"))
      == is_same
  }
}

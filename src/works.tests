import test_tabs { css, open_tab }
import server/scenarios { TestClient, anonymous, wait }
import ./helpers {
  correct_work, invited, join_by_form, joined, play, play_on_older_data, signed_in, stocked,
  translator, work_id,
}
import ./holdings { Name, Title }
import ./state { Author }
import ./statement

with scenarios

const bovary = Work { author: "Flaubert, Gustave", title: "Madame Bovary", language: :french }

test "only a librarian adds a work, and a visitor can't list them" {
  play(() => {
    expect joined("ann").send(Server.works.add(bovary)) fails e and e.kind is :forbidden
    expect anonymous().send(Server.works.list()) fails e and e.kind is :signed_out
  })
}

test "a work can't be entered twice, however it's spelled" {
  play(() => {
    librarian = signed_in("admin")
    _ = librarian.send(Server.works.add(bovary))
    again = Work { ..bovary, author: "gustave  Flaubert", title: "MADAME BOVARY " }
    expect librarian.send(Server.works.add(again)) fails e and e.message.contains("already in")

    other = Work { ..bovary, title: "Salammbô" }
    id = librarian.send(Server.works.add(other))
    expect librarian.send(Server.works.update(id, Edit.of(other, again))) fails e
      and e.message.contains("already in")
    _ = librarian.send(Server.works.update(id, Edit.of(other, Work { ..other, written: "1862" })))
  })
}

test "a hyphen, a full stop or an invisible character doesn't make it another work" {
  play(() => {
    librarian = signed_in("admin")
    work = Work { author: "Saint-Exupéry, A. de", title: "Vol de nuit", language: :french }
    _ = librarian.send(Server.works.add(work))
    again = each(
      Work { ..work, author: "Saint Exupéry, A de" },
      Work { ..work, title: "Vol de nuit." },
      Work { ..work, title: "«Vol de nuit»" },
      Work { ..work, title: "Vol de nuit\u{200b}" },
    )

    expect librarian.send(Server.works.add(again)) fails e and e.message.contains("already in")
  })
}

fn by(author: Name, title: Title) -> Work { Work { author, title, language: :english } }

const already_there = "That work is already in the catalog."

test "nor do spaces or punctuation inside a word, whether it's added or typed over another" {
  play(() => {
    librarian = stocked()
    _ = librarian.send(Server.works.add(by("Tolstoy, Lev", "Smert' Ivana Il'icha")))
    _ = librarian.send(Server.works.add(by("Eliot, T. S.", "The Waste Land")))
    inferno = work_id(librarian, "Inferno")
    for again in [
      by("Tolstoy, Lev", "Smert Ivana Ilicha"),
      by("Tolstoy, Lev", "Smert\u{2b9} Ivana Il\u{2b9}icha"),  // as library catalogs print it
      by("Eliot, TS", "The Waste Land"),
      by("TS Eliot", "The Waste Land"),
      by("Eliot, T. S.", "The Wasteland"),
    ] {
      expect librarian.send(Server.works.add(again)) fails e and e.message == already_there
      expect correct_work(librarian, inferno, work => { work = again }) fails e
        and e.message == already_there
    }

    _ = librarian.send(Server.works.add(by("Tolstoi, Lev", "Smert Ivana Ilicha")))
  })
}

// An earlier release took these for two works.
fn save_both_wakes(edit db: State, _: Author) {
  db.works.insert("plain", by("Joyce, James", "Finnegans Wake"))
  db.works.insert("marked", by("Joyce, James", "Finnegan's Wake"))
  db.works.insert("other", by("Joyce, James", "Ulysses"))
}

test "two entries that were already saved for one work both stay, and can be corrected" {
  play_on_older_data(save_both_wakes, () => {
    librarian = signed_in("admin")
    for id in ["plain", "marked"] {
      correct_work(librarian, id, work => { work.written = "1939" })
    }

    correct_work(librarian, "marked", work => { work.author = "James Joyce" })
    listed = librarian.send(Server.works.list()).filter(it => it.work.written == "1939")
    expect listed.map(it => it.work.title) == ["Finnegan's Wake", "Finnegans Wake"]

    expect librarian.send(Server.works.add(by("Joyce, James", "Finnegans-Wake"))) fails e
      and e.message == already_there
    expect correct_work(librarian, "plain", work => { work.title = "Ulysses" }) fails e
      and e.message == already_there

    // Once it has become another work, it can't go back.
    correct_work(librarian, "marked", work => { work.title = "Dubliners" })
    expect correct_work(librarian, "marked", work => { work.title = "Finnegan's Wake" }) fails e
      and e.message == already_there
  })
}

// What may stand between or around words, and what may be pasted inside one without showing.
const gaps: List<Text> = [
  " ",
  ", ",
  ".",
  "-",
  " – ",
  "’",
  "'",
  "\u{2b9}",
  "\u{2bf}",
  ": ",
  "/",
  "«",
  "”",
  "(",
  "?",
  "…",
  "\u{a0}",
  "、",
  "・",
]

const invisibles: List<Text> = ["", "\u{ad}", "\u{200b}", "\u{200e}", "\u{2060}", "\u{feff}"]

// Some of these differ only by a mark that isn't an accent.
const words: List<(Text, Text)> = [
  ("no", "ir"), ("nu", "it"), ("1", "1"), ("1", "2"), ("мо", "й"), ("мо", "и"), ("か", "ぎ"),
  ("か", "き"), ("कु", "ल"), ("क", "ल"),
]

data TypedWord { word: u8, gap: u8, invisible: u8 }
type Typed = List<TypedWord> where 1 <= it.size <= 3

fn work_titled(typed: Typed) -> Work {
  pieces = typed.map(it => {
    (start, end) = words[it.word % words.size]
    "{start}{invisibles[it.invisible % invisibles.size]}{end}{gaps[it.gap % gaps.size]}"
  })

  Work { ..bovary, title: pieces.join("") }
}

test "two titles are the same work just if they have the same words" (one: Typed, other: Typed) {
  has_same_words = one.map(it => it.word % words.size) == other.map(it => it.word % words.size)
  expect is_same_work(work_titled(one), work_titled(other)) == has_same_words

  plain = one.map(it => TypedWord { word: it.word, gap: 0, invisible: 0 })
  expect is_same_work(work_titled(one), work_titled(plain))
}

// How someone types a letter. It ends a word if it has a gap, and that word's `place` orders an
// author's names.
data Keystroke { form: u8, gap: u8?, place: u8 }

// A letter, as two people type it.
type TypedTwice = List<(u8, Keystroke, Keystroke)> where 1 <= it.size <= 12

const letter_forms: List<List<Text>> = [["e", "E", "é"], ["l", "L", "ł"], ["ж", "Ж"], ["1"]]

fn typed_work(strokes: [(u8, Keystroke)]) -> Work {
  var pieces = List<(u8, Text)>(), word = ""
  for (letter, stroke) in strokes {
    forms = letter_forms[letter % letter_forms.size]
    word.add(forms[stroke.form % forms.size])
    gap = stroke.gap else continue
    pieces.push((stroke.place, replace(edit word, "") + gaps[gap % gaps.size]))
  }

  pieces.push((128, word + " "))
  by(pieces.sorted_by(it => it.0).map(it => it.1).join(""), pieces.map(it => it.1).join(""))
}

test "the same letters are one work, wherever the gaps are and however the names are ordered" (
  typed: TypedTwice,
) {
  (one, other) = (typed.map(it => (it.0, it.1)), typed.map(it => (it.0, it.2)))
  expect is_same_work(typed_work(one), typed_work(other))
}

// Each way of writing those names one after another.
fn orders(names: [Text]) -> List<Text> {
  if names.is_empty() { return [""] }
  var found = List<Text>()
  for i, name in names {
    found.append(orders(names[..i] + names[i + 1..]).map(it => name + it))
  }

  found
}

test "two authors are the same just if their names can be put in orders that read alike" {
  names: List<Text> = ["a", "b", "ab", "ba", "abb"]
  pairs = names.flat_map(first => names.map(second => "{first} {second}"))
  authors = names + pairs + pairs.flat_map(pair => names.map(third => "{pair} {third}"))
  readings = authors.map(author => orders(author.words().list().map(it => Text(it))))
  for i, one in authors {
    for j, other in authors {
      is_same = readings[i].any(it => readings[j].has(it))
      expect (one, other, is_same_work(by(one, "Poems"), by(other, "Poems")))
        == (one, other, is_same)
    }
  }
}

test "the same letters in another order are another author, unless there are very many names" {
  expect not is_same_work(by("Lin Yi", "Poems"), by("Li Yin", "Poems"))
  expect is_same_work(by("Fontaine, Jean dela", "Fables"), by("LaFontaine, Jean de", "Fables"))
  for (initials, is_same) in [("a b c d e f g", false), ("a b c d e f g h j k l m n o p q", true)] {
    expect is_same_work(by("{initials} Yi", "Poems"), by("{initials} Iy", "Poems")) == is_same
  }
}

test "a sign-out clears every tab" with test_tabs {
  play(() => {
    _ = signed_in("admin").send(Server.works.add(bovary))
    tab = open_tab("/catalog")
    join_by_form(tab, "ann")
    expect tab.has_text(css("main"), "Madame Bovary")
    open_tab("/").click("Sign out")
    expect tab.is_visible("Sign in") and not tab.has_text(css("body"), "Madame Bovary")
  })
}

// ## Correcting a work while the catalog changes

fn french_titles(reader: TestClient) -> List<Text> {
  reader.send(Server.works.list())
    .filter(it => it.work.language is :french)
    .map(it => it.work.title)
}

test "a correction is saved on the work that she chose, though another is added above it"
    with test_tabs {
  play(() => {
    (librarian, (colleague, _)) = (stocked(), invited("lena", :staff))
    ann = translator("ann", "Les Fleurs du mal")
    (title, types_first) = ("Madame Bovary: mœurs de province", each(false, true))
    tab = librarian.open_tab("/catalog/french")
    tab.click("Correct Madame Bovary")
    if types_first { tab.type("Original title", title) }
    goriot = Work { author: "Balzac, Honoré de", title: "Le Père Goriot", language: :french }
    _ = colleague.send(Server.works.add(goriot))
    wait(15s)
    if not types_first { tab.type("Original title", title) }
    tab.click("Save")
    expect french_titles(librarian)
      == ["Le Père Goriot", "Les Fleurs du mal", title, "Un cœur simple"]
    expect ann.client.send(Server.statement.of_project(ann.project_id)).corrections.is_empty()
  })
}

test "the form stays on its work when another moves down the chapter" with test_tabs {
  play(() => {
    (librarian, (colleague, _)) = (stocked(), invited("lena", :staff))
    tab = librarian.open_tab("/catalog/french")
    tab.click("Correct Madame Bovary")
    fleurs = work_id(colleague, "Les Fleurs du mal")
    correct_work(colleague, fleurs, work => { work.author = "Verlaine, Paul" })
    wait(15s)
    expect tab.value("Original title") == "Madame Bovary"
  })
}

test "the form keeps her typing when its own work is moved to another chapter" with test_tabs {
  play(() => {
    (librarian, (colleague, _)) = (stocked(), invited("lena", :staff))
    tab = librarian.open_tab("/catalog/french")
    tab.click("Correct Madame Bovary")
    tab.type("Date", "1856")
    correct_work(colleague, work_id(colleague, "Madame Bovary"), work => {
      work.language = :german
    })

    wait(15s)
    expect (tab.value("Original title"), tab.value("Date")) == ("Madame Bovary", "1856")
  })
}

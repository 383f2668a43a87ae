// What her account says about corrections to the catalog.
import tasks
import test_tabs { BrowserTab, css }
import server/scenarios { TestClient, kill, move_clock, start, wait }
import ../share/languages { Language }
import ./cataloging { PartEntry }
import ./helpers {
  Translator, anthology, begun, borrow_and_return, correct_entry, correct_work, find_translation_in,
  hand, invited, play, signed_in, stocked, take_chapter_off, translator, work_id,
}
import ./projects
import ./statement

with scenarios, test_tabs

fn account_tab(who: Translator) -> BrowserTab {
  who.client.open_tab("/projects/{who.project_id}/account")
}

fn summary(loans: Str, when: Str, name: Str = "ann") -> Text {
  "The library’s records show {loans} of an earlier English translation of this work to {name} {when}."
}

fn caveat(loans: Str) -> Text {
  "Apart from that, {loans} of a volume that used to list one: see “Corrections to the catalog”, below."
}

test "it says that a translation was taken off a volume that she was then handed" {
  play(() => {
    (librarian, ann) = (stocked(), translator("ann"))
    wait(24h)
    take_chapter_off(librarian)
    hand(librarian, ann.book(anthology, 2, 9))
    wait(24h)
    ann.client.send(Server.projects.lift_seal(ann.project_id))

    tab = account_tab(ann)
    expect tab.texts(css("#before cite")) == ["A Century of French Writing"]
    expect tab.count(css("#before b")) == 0
    expect tab.texts(css("#corrections h2")) == ["Corrections to the catalog"]
    expect tab.texts(css("#corrections td:first-child")) == ["Mar 2, 2027"]
    expect tab.texts(css("#corrections cite")) == ["A Century of French Writing"]
    expect tab.texts(css("#corrections .change")) == ["Translation by Alec Tennant taken off"]
    expect tab.texts(css("#corrections td:last-child")) == ["Head librarian"]
    expect tab.texts(css(".finding"))
      == ["{summary("no loan", "before the seal was lifted")} {caveat("1 loan was")}"]
  })
}

test "a translation that's put back is counted again, and both corrections outlast a restart" {
  play(() => {
    (librarian, ann) = (stocked(), translator("ann"))
    parts = librarian.send(Server.cataloging.entry(anthology)).parts
    wait(24h)
    take_chapter_off(librarian)
    hand(librarian, ann.book(anthology, 2, 9))
    wait(24h)
    ann.client.send(Server.projects.lift_seal(ann.project_id))
    wait(24h)
    correct_entry(librarian, anthology, entry => { entry.parts = parts })
    if each(false, true) {
      kill()
      start([])
    }

    tab = account_tab(ann)
    expect tab.texts(css("#before b")) == ["Earlier translation by Alec Tennant"]
    expect tab.texts(css(".finding")) == [summary("1 loan", "before the seal was lifted")]
    expect tab.texts(css("#corrections td:first-child")) == ["Mar 2, 2027", "Mar 4, 2027"]
    expect tab.texts(css("#corrections .change"))
      == ["Translation by Alec Tennant taken off", "Translation by Alec Tennant added"]
  })
}

test "it has a volume that she had for another project, and that was corrected before she began" {
  play(() => {
    (librarian, dante) = (stocked(), translator("cy", "Inferno"))
    hand(librarian, dante.book(anthology, 1, 9))
    wait(24h)
    take_chapter_off(librarian)
    wait(24h)
    tab = account_tab(Translator { ..dante, project_id: begun(dante.client, "Madame Bovary") })
    expect tab.texts(css("#corrections .change")) == ["Translation by Alec Tennant taken off"]
    expect tab.texts(css("#before cite")) == ["A Century of French Writing"]
    expect tab.count(css("small", text: "Borrowed for another project")) == 1
    expect tab.texts(css(".finding"))
      == ["{summary("no loan", "so far", "cy")} {caveat("1 loan was")}"]

    tab.visit("/projects/{dante.project_id}/account")
    expect tab.count(css("#before cite")) == 1 and tab.count(css("#corrections")) == 0
  })
}

test "the summary counts each such loan before the lifting, and none after it" {
  play(() => {
    (librarian, ann) = (stocked(), translator("ann"))
    take_chapter_off(librarian)
    for number in [anthology, 1, anthology, 2] { borrow_and_return(librarian, ann, number) }
    find_translation_in(librarian, 2)
    ann.client.send(Server.projects.lift_seal(ann.project_id))
    borrow_and_return(librarian, ann, anthology)
    expect account_tab(ann).texts(css(".finding"))
      == ["{summary("1 loan", "before the seal was lifted")} {caveat("2 loans were")}"]
  })
}

test "it says that her work was retitled" {
  play(() => {
    (librarian, ann) = (stocked(), translator("ann"))
    correct_work(librarian, work_id(librarian, "Madame Bovary"), work => {
      work.title = "Salammbô"
    })

    tab = account_tab(ann)
    expect tab.texts(css("hgroup cite")) == ["Salammbô"]
    expect tab.texts(css("#corrections .change"))
      == ["Title changed from “Madame Bovary” to “Salammbô”"]
  })
}

test "a correction isn't listed if it came before she began, or she never had the volume" {
  play(() => {
    (librarian, ann) = (stocked(), translator("ann"))
    wait(24h)
    take_chapter_off(librarian)
    correct_work(librarian, work_id(librarian, "Madame Bovary"), work => { work.written = "1856" })
    _ = ann.book(anthology, 20, 29)
    move_clock(each(0s, -1h))
    bo = translator("bo")
    hand(signed_in("admin"), bo.book(anthology, 2, 9))
    for who in [bo, Translator { ..ann, client: signed_in("ann") }] {
      tab = account_tab(who)
      expect tab.has_text(css(".finding"), "no loan") and tab.count(css("#corrections")) == 0
    }
  })
}

test "other corrections aren't listed, and a retitling is, though the clock was set back" {
  play(() => {
    (librarian, ann) = (stocked(), translator("ann"))
    bovary = work_id(librarian, "Madame Bovary")
    hand(librarian, ann.book(2, 1, 9))
    wait(24h)
    correct_entry(librarian, 2, entry => {
      (entry.note, entry.imprint, entry.title) = ("Foxed.", "Lyon: Traboule, 2009", "Relire Bovary")
      entry.parts.push(PartEntry { id: 9, work_id: bovary, form: :translation, language: :german })
    })

    correct_work(librarian, work_id(librarian, "Inferno"), work => { work.title = "Commedia" })
    expect account_tab(ann).count(css("#corrections")) == 0

    move_clock(-48h)
    correct_work(signed_in("admin"), bovary, work => { work.title = "Salammbô" })
    tab = account_tab(Translator { ..ann, client: signed_in("ann") })
    expect tab.texts(css("hgroup cite")) == ["Salammbô"]
    expect tab.texts(css("#corrections td:first-child")) == ["Feb 28, 2027"]
    expect tab.texts(css("#corrections .change"))
      == ["Title changed from “Madame Bovary” to “Salammbô”"]
  })
}

test "a change of author or language is listed, even after the lifting, but not before she began" {
  play(() => {
    librarian = stocked()
    bovary = work_id(librarian, "Madame Bovary")
    correct_work(librarian, bovary, work => { work.author = "Flaubert, G." })
    ann = translator("ann")
    ann.client.send(Server.projects.lift_seal(ann.project_id))
    correct_work(librarian, bovary, work => { (work.author, work.language) = ("Colet", :latin) })
    expect account_tab(ann).texts(css("#corrections .change"))
      == ["Author changed from “Flaubert, G.” to “Colet”", "Language changed from French to Latin"]
  })
}

test "a librarian may correct an entry for her own project, and its account says that she did" {
  play(() => {
    (_, (client, _), ann) = (stocked(), invited("di", :staff), translator("ann"))
    di = Translator { project_id: begun(client, "Madame Bovary"), client }
    take_chapter_off(di.client)
    borrow_and_return(di.client, di, anthology)
    borrow_and_return(di.client, ann, anthology)
    expect account_tab(di).texts(css("#corrections td:last-child :is(span, b)"))
      == ["di", "This project’s own translator"]
    expect account_tab(ann).texts(css("#corrections td:last-child")) == ["di"]
  })
}

fn changes_to_anthology(correct: fn(edit List<PartEntry>)) -> List<Text> {
  (librarian, ann) = (stocked(), translator("ann"))
  ann.client.send(Server.projects.lift_seal(ann.project_id))
  borrow_and_return(librarian, ann, anthology)
  correct_entry(librarian, anthology, entry => correct(edit entry.parts))
  account_tab(ann).texts(css("#corrections .change"))
}

type PartEdit = work | language | form | name | order | replacement | swap | same_id

test "a part is listed just when it starts or stops being a translation of her work" {
  play(() => {
    part_edit = PartEdit.all[each(0..PartEdit.all.size)]
    changes = changes_to_anthology(parts => match part_edit {
      :work => parts[1].work_id = parts[0].work_id
      :language => parts[1].language = :german
      :form => parts[1].form = :commentary
      :name => (parts[1].credit, parts[1].extent) = ("Alex Tennant", "Part II")
      :order => parts.reverse()
      :replacement => (parts[1].id, parts[1].credit) = (9, "")
      :swap => (parts[0].work_id, parts[1].work_id) = (parts[1].work_id, parts[0].work_id)
      :same_id => parts.insert(0, PartEntry { ..parts[1], credit: "Una Berg" })
    })

    taken_off: Text = "Translation by Alec Tennant taken off"
    expected: List<Text> = match part_edit {
      :work | :language | :form => [taken_off]
      :name | :order => []
      :replacement => [taken_off, "Translation added"]
      :swap => [taken_off, "Translation by Hugh Penrose added"]
      :same_id => ["Translation by Una Berg added"]
    }

    expect changes == expected
  })
}

test "a long list of corrections isn't cut into pages" {
  play(() => {
    (librarian, ann) = (stocked(), translator("ann"))
    bovary = work_id(librarian, "Madame Bovary")
    for n in 0..27 {
      correct_work(librarian, bovary, work => { work.title = "Title {n}" })
    }

    expect account_tab(ann).count(css("#corrections .change")) == 27
  })
}

test "when two corrections race a handover, her account has both" {
  play(() => {
    (librarian, ann) = (stocked(), translator("ann"))
    ann.client.send(Server.projects.lift_seal(ann.project_id))
    (bovary, loan_id) = (work_id(librarian, "Madame Bovary"), ann.book(anthology, 1, 9))
    simulate(only: [], () => {
      _ = tasks.map_index(3, i => match i {
        0 => take_chapter_off(librarian)
        1 => correct_work(librarian, bovary, work => { work.title = "Salammbô" })
        else => hand(librarian, loan_id)
      })
    })

    listed = ann.client.send(Server.statement.of_project(ann.project_id)).corrections
    expect listed.size == 2 and listed.count(it => it.is_of_volume(anthology)) == 1
  })
}

// ## Any run of corrections

type Third = Int where 0 <= it <= 2

// A part is put in the place of another, under the same id or a new one, or else at the end.
type Slip =
  | remove_part(volume: Third, at: Third)
  | put_part(volume: Third, at: Third, is_new: Bool, part: PartChoice)
  | retitle(words: Third)
  | change_author(words: Third)
  | change_language(words: Third)

type PartChoice = english | other_work | german | commentary

type Happening = correct(Slip) | borrow(volume: Third, is_for_inferno: Bool) | lift | set_clock_back
type Happenings = List<Happening> where 12 <= it.size <= 20

// These stay valid entries with or without a translation.
const volume_numbers: List<Int> = [anthology, 2, 1]

fn make_slip(librarian: TestClient, bovary: Str, slip: Slip, new_id: Int) {
  match slip {
    :remove_part(volume, at) => correct_entry(librarian, volume_numbers[volume], entry => {
      if entry.parts.size > 1 { _ = entry.parts.remove(at % entry.parts.size) }
    })
    :put_part(volume, at, is_new, choice) => correct_entry(
      librarian,
      volume_numbers[volume],
      entry => {
        id = if is_new { new_id } else { entry.parts.get(at)?.id else new_id }
        part = PartEntry {
          id,
          work_id: if choice is :other_work { work_id(librarian, "Shinel") } else { Text(bovary) },
          form: if choice is :commentary { :commentary } else { :translation },
          language: if choice is :german { :german } else { :english },
          // A part keeps its translator, since a change of name is one that isn't listed.
          credit: entry.parts.first_where(it => it.id == id)?.credit else "Translator {id}",
        }

        if at < entry.parts.size { entry.parts[at] = part } else { entry.parts.push(part) }
      },
    )
    :retitle(words) => correct_work(librarian, bovary, work => { work.title = "Title {words}" })
    :change_author(words) =>
      correct_work(librarian, bovary, work => { work.author = "Author {words}" })
    :change_language(words) => correct_work(librarian, bovary, work => {
      work.language = [Language.french, :latin, :english][words]
    })
  }
}

// What a publisher reads: the work, the translations that she had, and what was corrected.
data Printout { work: List<Text>, translations: List<Text>, changes: List<Text> }

fn printout(who: Translator) -> Printout {
  tab = account_tab(who)
  printed = Printout {
    work: tab.texts(css("hgroup p:has(cite)")),
    translations: tab.texts(css("#before b, #after b")).sorted(),
    changes: tab.texts(css("#corrections .change")),
  }

  tab.close()
  printed
}

// This doesn't ask which corrections ought to be listed, but only what a reader would notice.
test "no correction changes the work or the translations on her account, unless it says so" (
  happenings: Happenings,
) {
  set_time_limit(5m)
  play(() => {
    var librarian = stocked(), ann = translator("ann", "Inferno")
    (inferno, bovary) = (copy ann.project_id, work_id(librarian, "Madame Bovary"))
    borrow_and_return(librarian, ann, anthology)
    ann.project_id = begun(ann.client, "Madame Bovary")
    for step, happening in happenings {
      // A sealed volume, a second lifting or an entry that contradicts itself is refused.
      match happening {
        :correct(slip) => {
          was = printout(ann)
          make_slip(librarian, bovary, slip, 100 + step)
          now = printout(ann)
          expect now.changes.size >= was.changes.size
            and now.changes[..was.changes.size] == was.changes
          expect now.changes.size > was.changes.size or now == was
        }
        :borrow(volume, is_for_inferno) => {
          who = if is_for_inferno { Translator { ..ann, project_id: inferno } } else { ann }
          borrow_and_return(librarian, who, volume_numbers[volume])
        }
        :lift => ann.client.send(Server.projects.lift_seal(ann.project_id))
        :set_clock_back => {
          move_clock(-2h)
          (librarian, ann.client) = (signed_in("admin"), signed_in("ann"))
        }
      } catch refusal {
        expect refusal.kind is :invalid
      }
    }
  })
}

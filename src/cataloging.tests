import test_tabs { css }
import server/scenarios { TestClient }
import ./helpers { joined, play, signed_in }
import ./holdings { Work }
import ./works

with scenarios

fn add_bovary(librarian: TestClient) -> Text {
  librarian.send(Server.works.add(Work {
    author: "Flaubert",
    title: "Madame Bovary",
    language: :french,
  }))
}

fn with_part(kind: Kind, work_id: Text?, form: Form, language: Language) -> Entry {
  Entry { title: "A volume", kind, parts: [PartEntry { id: 1, work_id, form, language }] }
}

test "volumes are numbered in order, and only a librarian enters or corrects one" {
  play(() => {
    (librarian, ann) = (signed_in("admin"), joined("ann"))
    first = with_part(:source_edition, add_bovary(librarian), :original, :french)
    dictionary = Entry { title: "Littré", kind: :dictionary, tool_for: :french }
    expect librarian.send(Server.cataloging.add(first, 2)) == 1
    expect librarian.send(Server.cataloging.add(dictionary, 1)) == 2

    change = Edit.of(first, Entry { ..first, imprint: "Paris, 1857" })
    expect ann.send(Server.cataloging.add(first, 1)) fails e and e.kind is :forbidden
    expect ann.send(Server.cataloging.update(1, change)) fails e and e.kind is :forbidden
    _ = librarian.send(Server.cataloging.update(1, change))
    expect librarian.send(Server.cataloging.entry(1)).imprint == "Paris, 1857"

    late = Edit.of(first, Entry { ..first, imprint: "Rouen" })
    expect librarian.send(Server.cataloging.update(1, late)) fails e
      and e.code == "changed_elsewhere"
  })
}

test "an entry that would let a translation slip past a seal is refused" {
  play(() => {
    librarian = signed_in("admin")
    bovary = add_bovary(librarian)
    for (entry, reason) in [
      (with_part(:source_edition, bovary, :original, :english), "in English is a translation"),
      (with_part(:translation, bovary, :translation, :french), "that it's translated into"),
      (with_part(:facing_page, bovary, :original, :french), "List the translation"),
      (with_part(:translation, none, :translation, :english), "Choose a work"),
      (with_part(:translation, "unknown", :translation, :english), "isn't in the catalog"),
      (Entry { title: "Empty", kind: :anthology }, "List what the volume contains"),
    ] {
      expect librarian.send(Server.cataloging.add(entry, 1)) fails e and e.message.contains(reason)
    }
  })
}

test "a librarian adds a work and a volume of it, and corrects both" with test_tabs {
  play(() => {
    tab = signed_in("admin").open_tab("/catalog")
    tab.click("Add a work")
    tab.type("Author, surname first", "Ibsen, Henrik")
    tab.type("Original title", "Vildanden")
    tab.type("Written in", "Norwegian")
    tab.click("Save")

    tab.click("Enter a volume")
    tab.type("Title", "The Wild Duck")
    tab.type("Kind", "Translation")
    tab.click("Add a part")
    tab.type("Work", "Vildanden (Ibsen, Henrik)")
    tab.type("Printed as", "original")
    tab.type("In", "English")
    tab.click("Add to the catalog")
    expect tab.has_text(css("form"), "a text of it in English is a translation")
    tab.type("Printed as", "translation")
    tab.click("Add to the catalog")
    expect tab.address() == "/volumes/1" and tab.is_visible("English translation")

    tab.click("Correct the entry")
    expect tab.value("Work") == "Vildanden (Ibsen, Henrik)"
    tab.type("Translator or editor", "Una Berg")
    tab.click("Save")
    expect tab.is_visible("English translation by Una Berg")

    tab.visit("/catalog/norwegian")
    tab.click("Correct Vildanden")
    tab.type("Date", "1884")
    tab.click("Save")
    expect tab.is_visible("Ibsen, Henrik · 1884")
  })
}

import test_tabs { css }
import server/scenarios { TestClient, kill, start, wait }
import ./catalog
import ./helpers { begun, joined, play, stocked, translator }
import ./works

with scenarios

fn sealed_for(reader: TestClient) -> List<Int> {
  reader.send(Server.catalog.search("")).filter(it => it.is_sealed).map(it => it.number)
}

test "a seal covers her language, in an anthology, a facing-page edition or an appendix" {
  play(() => {
    (_, ann, bo, cy) = (stocked(), joined("ann"), joined("bo"), joined("cy"))
    _ = begun(ann, "Un cœur simple")
    _ = begun(bo, "Die Verwandlung")
    _ = begun(cy, "Madame Bovary", :german)
    expect sealed_for(ann) == [7, 23]  // Volume 6 has only an essay about it.
    expect sealed_for(bo) == [13, 14, 23]
    expect sealed_for(cy) == [5]
  })
}

test "an anthology that two projects seal stays sealed until both are lifted" {
  play(() => {
    (_, ann) = (stocked(), joined("ann"))
    (bovary, fleurs) = (begun(ann, "Madame Bovary"), begun(ann, "Les Fleurs du mal"))
    expect sealed_for(ann) == [3, 4, 6, 9]
    ann.send(Server.projects.lift_seal(bovary))
    expect sealed_for(ann) == [6, 9]
    ann.send(Server.projects.lift_seal(fleurs))
    expect sealed_for(ann) == []
  })
}

test "the librarian's note on a sealed volume isn't sent to her" {
  play(() => {
    (librarian, ann) = (stocked(), joined("ann"))
    _ = begun(ann, "Madame Bovary")
    expect ann.send(Server.catalog.volume(3)).note == ""
    expect librarian.send(Server.catalog.volume(3)).note.contains("cab ride")
  })
}

test "only she lifts her seal, and its date outlasts a second try, a new name and a restart" {
  play(() => {
    (librarian, ann, bo) = (stocked(), joined("ann"), joined("bo"))
    id = begun(ann, "Madame Bovary")
    expect librarian.send(Server.projects.lift_seal(id)) fails e and e.kind is :forbidden
    expect bo.send(Server.projects.lift_seal(id)) fails e and e.kind is :not_found
    wait(24h)
    ann.send(Server.projects.lift_seal(id))
    lifted = ann.send(Server.projects.one(id)).lifted
    expect lifted?.date == Date.of(2027, 3, 2)

    wait(24h)
    expect ann.send(Server.projects.lift_seal(id)) fails e and e.message.contains("date stands")
    _ = ann.send(Server.projects.rename(id, Edit.of("My Madame Bovary", "Emma")))
    kill()
    start([])
    expect ann.send(Server.projects.one(id)).lifted == lifted
  })
}

test "a project needs a work, another language, and no twin that's still sealed" {
  play(() => {
    (_, ann) = (stocked(), joined("ann"))
    expect ann.send(Server.projects.begin("Mine", "unknown", :english)) fails e
      and e.kind is :not_found
    expect begun(ann, "Inferno", :italian) fails e and e.message == "Inferno is already in Italian."
    first = begun(ann, "Inferno")
    expect begun(ann, "Inferno") fails e and e.message.contains("already drafting")
    ann.send(Server.projects.lift_seal(first))
    _ = begun(ann, "Inferno")
  })
}

test "she begins a project, sees what's sealed, and lifts the seal" with test_tabs {
  play(() => {
    _ = stocked()
    tab = joined("ann").open_tab("/")
    tab.click("Begin a project")
    tab.type("Project name", "Emma again")
    tab.type("Work", "Madame Bovary (Flaubert, Gustave)")
    tab.type("Translating into", "English")
    tab.click("Begin and seal")
    expect tab.is_visible("3 volumes are held back until you lift the seal.")
    expect tab.texts(css("#tools .part-number")) == ["0001", "0002", "0010", "0011", "0005"]
    expect tab.texts(css("#translations .part-number")) == ["0003", "0004", "0006"]
    expect tab.count(css("#translations .sealed")) == 3 and tab.count(css("#tools .sealed")) == 0

    tab.click("Lift the seal")
    tab.click("Keep it sealed")
    expect tab.is_visible("Sealed while drafting")
    tab.click("Lift the seal")
    tab.click("My draft is finished")
    expect tab.has_text(css(".seal-panel"), "declared finished on March 1, 2027, at 9:0")
    expect tab.count(css(".sealed")) == 0

    tab.click("Rename")
    tab.type("Project name", "Emma")
    tab.click("Save")
    expect tab.texts(css("h1")) == ["Emma"]
  })
}

test "a work with no volume gives her only its language's tools, and no set to book"
    with test_tabs {
  play(() => {
    librarian = stocked()
    goriot = Work { author: "Balzac, Honoré de", title: "Le Père Goriot", language: :french }
    _ = librarian.send(Server.works.add(goriot))
    ann = translator("ann", "Le Père Goriot")
    tab = ann.client.open_tab("/catalog/french")
    expect tab.has_text(
      css("section", showing: "Le Père Goriot"),
      "The library has no volume of this yet.",
    )

    tab.visit("/projects/{ann.project_id}")
    expect tab.texts(css("#tools .part-number")) == ["0010", "0011"]
    expect tab.texts(css(".panel h2")) == ["Sealed while drafting"]
    tab.visit("/projects/{ann.project_id}/comparison")
    expect tab.is_visible("The library has no earlier translation into English.")
  })
}

test "a volume's drawing tapes over just the sealed part" with test_tabs {
  play(() => {
    (_, ann) = (stocked(), joined("ann"))
    _ = begun(ann, "Madame Bovary")
    tab = ann.open_tab("/volumes/6")
    expect tab.texts(css(".gathering.sealed text")) == ["2"]
    expect tab.texts(css("li:has(.sealed) cite")) == ["Madame Bovary"]
  })
}

test "a librarian sees her project but can't lift its seal, and a stranger sees nothing"
    with test_tabs {
  play(() => {
    (librarian, ann, bo) = (stocked(), joined("ann"), joined("bo"))
    id = begun(ann, "Madame Bovary")
    office = librarian.open_tab("/projects")
    expect office.has_text(css("tbody"), "Sealed since Mar 1, 2027")
    office.click("My Madame Bovary")
    expect office.is_visible("3 volumes are held back until ann lifts the seal.")
    expect not office.is_visible("Lift the seal") and not office.is_visible("Rename")
    expect librarian.send(Server.projects.rename(id, Edit.of("My Madame Bovary", "Mine"))) fails e
      and e.kind is :forbidden

    stranger = bo.open_tab("/projects/{id}")
    expect not stranger.received_text().contains("Bovary")
    expect bo.send(Server.projects.mine()).is_empty()
    expect bo.send(Server.projects.everyones()) fails e and e.kind is :forbidden
  })
}

// What her account says about corrections to the catalog.
import calls { Edit }
import test_tabs { BrowserTab, css }
import server/scenarios { TestClient, wait }
import ./booking { Translator, translator }
import ./cataloging { Entry }
import ./desk { hand }
import ./holdings { Work }
import ./main { play }
import ./projects { work_id }
import ./samples { stocked }
import ./works

with scenarios, test_tabs

// A Century of French Writing. Its second part is Alec Tennant's chapter of Madame Bovary.
const anthology = 6

fn correct_entry(librarian: TestClient, volume_number: Int, correct: fn(edit Entry)) {
  entry = librarian.send(Server.cataloging.entry(volume_number))
  var corrected = copy entry
  correct(edit corrected)
  _ = librarian.send(Server.cataloging.update(volume_number, Edit.of(entry, corrected)))
}

fn take_chapter_off(librarian: TestClient) {
  correct_entry(librarian, anthology, entry => { _ = entry.parts.remove(1) })
}

fn correct_work(librarian: TestClient, id: Str, correct: fn(edit Work)) {
  listed = librarian.send(Server.works.list()).first_where(it => it.id == id)
  work = listed?.work else panic("no such work")
  var corrected = copy work
  correct(edit corrected)
  _ = librarian.send(Server.works.update(id, Edit.of(work, corrected)))
}

fn account_of(who: Translator) -> BrowserTab {
  who.client.open_tab("/projects/{who.project_id}/account")
}

test "it says that a translation was taken off a volume that she was then handed" {
  play(() => {
    (librarian, ann) = (stocked(), translator("ann"))
    wait(24h)
    take_chapter_off(librarian)
    hand(librarian, ann.book(anthology, 2, 9))
    wait(24h)
    ann.client.send(Server.projects.lift_seal(ann.project_id))

    tab = account_of(ann)
    expect tab.texts(css("#before cite")) == ["A Century of French Writing"]
    expect tab.count(css("#before b")) == 0
    expect tab.texts(css("#corrections h2")) == ["Corrections to the catalog"]
    expect tab.texts(css("#corrections td:first-child")) == ["Mar 2, 2027"]
    expect tab.texts(css("#corrections cite")) == ["A Century of French Writing"]
    expect tab.texts(css("#corrections .change")) == ["Translation by Alec Tennant taken off"]
    expect tab.texts(css("#corrections td:last-child")) == ["Head librarian"]
  })
}

test "it says that her work was retitled" {
  play(() => {
    (librarian, ann) = (stocked(), translator("ann"))
    correct_work(librarian, work_id(librarian, "Madame Bovary"), work => {
      work.title = "Salammbô"
    })

    tab = account_of(ann)
    expect tab.texts(css("hgroup cite")) == ["Salammbô"]
    expect tab.texts(css("#corrections .change"))
      == ["Title changed from “Madame Bovary” to “Salammbô”"]
  })
}

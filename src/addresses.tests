// How two translators who have the same name are told apart.
import test_tabs { css }
import server/scenarios { TestClient, wait }
import ./copies
import ./helpers {
  Translator, ask, begun, book_set, find_translation_in, hand, joined_as, play, stocked, translator,
}
import ./loans
import ./projects

with scenarios, test_tabs

fn ann_lee(name: Str) -> Translator {
  client = joined_as(name, "Ann Lee")
  Translator { project_id: begun(client, "Madame Bovary"), client }
}

test "the desk, the list of projects and her account show her address, and Bo is sent none" {
  play(() => {
    (librarian, ann, lee, bo) = (stocked(), ann_lee("ann"), ann_lee("lee"), translator("bo"))
    lee.client.send(Server.projects.lift_seal(lee.project_id))
    _ = (ann.book(1, 1, 9), lee.book(3, 2, 9))

    office = librarian.open_tab("/desk")
    expect office.texts(css("tbody .two-lines > span"))
      == ["Ann Lee (ann@example.com)", "Ann Lee (lee@example.com)"]
    office.visit("/projects")
    expect office.texts(css("tbody .address"))
      == ["bo@example.com", "lee@example.com", "ann@example.com"]
    for (who, address) in [(ann, "ann@example.com"), (lee, "lee@example.com")] {
      tab = who.client.open_tab("/projects/{who.project_id}/account")
      expect tab.texts(css(".title-block .address")) == [address]
    }

    tab = bo.client.open_tab("/projects")
    for path in ["/desk", "/people", "/catalog/french", "/volumes/1", "/volumes/3"] {
      tab.visit(path)
    }

    for id in [ann.project_id, lee.project_id, bo.project_id] {
      for screen in ["", "/account", "/comparison"] { tab.visit("/projects/{id}{screen}") }
    }

    received = tab.received_text()
    expect received.contains("bo@example.com")
    expect not received.contains("ann@example.com") and not received.contains("lee@example.com")
  })
}

// Gives her a loan in each state that the desk shows, and returns two that it won't hand over.
fn fill_the_trays(librarian: TestClient, who: Translator, copy_index: Int) -> List<Text> {
  for id in [who.book(1, 1, 1), who.book(10, 1, 9), who.book(19, 1, 9)] {
    hand(librarian, id, copy_index)
  }

  book_set(who, 1, volumes: [4])
  held = who.client.send(Server.loans.of_project(who.project_id)).loans.last()?.id else ""
  _ = (who.book(8, 1, 9), who.book(12, 20, 29))
  ask(who, 11, 7, 1, 9)
  [held, who.book(1, 2, 9)]
}

test "whatever names her to a librarian has her address, and not her namesake's" {
  play(() => {
    librarian = stocked()
    people = [("ann", ann_lee("ann")), ("lee", ann_lee("lee"))]
    _ = librarian.send(Server.copies.withdraw(11, 0))  // so that they wait in line for it
    var refused = List<List<Text>>()
    for copy_index, (_, who) in people { refused.push(fill_the_trays(librarian, who, copy_index)) }

    // a free copy each, though she has one
    for _ in people { librarian.send(Server.copies.add(1)) }
    find_translation_in(librarian, 19)
    wait(24h)

    tab = librarian.open_tab("/")
    for i, (name, who) in people {
      (hers, the_others) = ("{name}@example.com", "{people[1 - i].0}@example.com")
      var shown = List<Text>()
      for path in [
        "/desk?tray=ready", "/desk?tray=out", "/desk?tray=booked", "/desk?tray=line", "/projects",
      ] {
        tab.visit(path)
        rows = tab.texts(css("tr:has([href='/projects/{who.project_id}'])"))
        expect not rows.is_empty()
        shown.append(rows)
      }

      for screen in ["", "/account"] {
        tab.visit("/projects/{who.project_id}{screen}")
        shown.append(tab.texts(css("main")))
      }

      for id in refused[i] {
        hand(librarian, id, 2 + i) catch refusal { shown.push(refusal.message) }
      }

      for text in shown {
        expect text.contains("Ann Lee") and text.contains(hers) and not text.contains(the_others)
      }
    }
  })
}

// How two translators who have the same name are told apart.
import test_tabs { css }
import server/scenarios
import ./account { joined_as }
import ./booking { Translator, translator }
import ./main { play }
import ./projects { begun }
import ./samples { stocked }

with scenarios, test_tabs

fn ann_lee(name: Str) -> Translator {
  client = joined_as(name, "Ann Lee")
  Translator { project_id: begun(client, "Madame Bovary"), client }
}

test "the desk, the list of projects and her account show her address, and Bo is sent none" {
  play(() => {
    (librarian, ann, lee, bo) = (stocked(), ann_lee("ann"), ann_lee("lee"), translator("bo"))
    lee.client.send(Server.projects.lift_seal(lee.project_id))
    _ = (ann.book(1, 1, 9), lee.book(3, 2, 9))

    office = librarian.open_tab("/desk")
    expect office.texts(css("tbody .two-lines > span"))
      == ["Ann Lee (ann@example.com)", "Ann Lee (lee@example.com)"]
    office.visit("/projects")
    expect office.texts(css("tbody .address"))
      == ["bo@example.com", "lee@example.com", "ann@example.com"]
    for (who, address) in [(ann, "ann@example.com"), (lee, "lee@example.com")] {
      tab = who.client.open_tab("/projects/{who.project_id}/account")
      expect tab.texts(css(".title-block .address")) == [address]
    }

    tab = bo.client.open_tab("/projects")
    for path in ["/desk", "/people", "/catalog/french", "/volumes/1", "/volumes/3"] {
      tab.visit(path)
    }

    for id in [ann.project_id, lee.project_id, bo.project_id] {
      for screen in ["", "/account", "/comparison"] { tab.visit("/projects/{id}{screen}") }
    }

    received = tab.received_text()
    expect received.contains("bo@example.com")
    expect not received.contains("ann@example.com") and not received.contains("lee@example.com")
  })
}

import test_tabs { css }
import server/scenarios { move_clock, wait }
import ./desk
import ./helpers {
  Translator, begun, borrow_and_return, find_translation_in, hand, march, play, play_with,
  signed_in, stocked, translator,
}
import ./projects

with scenarios, test_tabs

test "the account has what was handed over, in that order, on each side of the seal" {
  play(() => {
    (librarian, ann, bo) = (stocked(), translator("ann"), translator("bo", "Inferno"))
    (dictionary, source, _) = (ann.book(10, 3, 9), ann.book(1, 1, 20), ann.book(2, 1, 9))
    hand(librarian, source)
    hand(librarian, bo.book(3, 1, 9))
    hand(librarian, Translator { ..ann, project_id: begun(ann.client, "Inferno") }.book(19, 1, 9))
    wait(48h)
    hand(librarian, dictionary)
    wait(1h)
    ann.client.send(Server.projects.lift_seal(ann.project_id))
    wait(1h)
    hand(librarian, ann.book(6, 3, 9))  // This is later on the same day.
    wait(24h)
    _ = librarian.send(Server.desk.take_back([source]))

    tab = ann.client.open_tab("/projects/{ann.project_id}")
    tab.click("Account of borrowing")
    expect tab.texts(css(".title-block dd"))
      == ["ann", "ann@example.com", "My Madame Bovary", "March 1, 2027", "March 4, 2027"]
    expect tab.texts(css("#before cite"))
      == ["Madame Bovary: mœurs de province", "Trésor de la langue du XIXe siècle"]
    expect tab.texts(css("#before td:first-child")) == ["Mar 1, 2027", "Mar 3, 2027"]
    expect tab.texts(css("#before td:last-child")) == ["Mar 4, 2027", "Still out"]
    expect tab.has_text(css(".seal-line"), "Seal lifted on March 3, 2027, at 10:0")
    expect tab.texts(css("#after cite")) == ["A Century of French Writing"]
    expect tab.texts(css("#after b")) == ["Earlier translation by Alec Tennant"]
    expect tab.has_text(
      css(".finding"),
      "no loan of an earlier English translation of this work to ann before the seal was lifted.",
    )
  })
}

test "it owns up to a translation that she had for another project, or that was found later" {
  play(() => {
    (librarian, dante) = (stocked(), translator("ann", "Inferno"))
    earlier = dante.book(3, 1, 9)
    hand(librarian, earlier)
    _ = librarian.send(Server.desk.take_back([earlier]))
    ann = Translator { ..dante, project_id: begun(dante.client, "Madame Bovary") }
    hand(librarian, ann.book(2, 1, 9))
    find_translation_in(librarian, 2)

    tab = librarian.open_tab("/projects/{ann.project_id}/account")
    expect tab.texts(css("#before b"))
      == ["Earlier translation by Edith Marlowe", "Earlier translation"]
    expect tab.count(css("small", text: "Borrowed for another project")) == 1
    expect tab.has_text(
      css(".finding"),
      "2 loans of an earlier English translation of this work to ann so far.",
    )
    expect tab.is_visible("The seal has not been lifted") and tab.count(css("#after")) == 0
    expect translator("bo").client.send(Server.statement.of_project(ann.project_id)) fails e
      and e.kind is :not_found
  })
}

test "a period in which nothing was borrowed takes one line" {
  play(() => {
    (_, ann) = (stocked(), translator("ann"))
    tab = ann.client.open_tab("/projects/{ann.project_id}/account")
    expect tab.texts(css("#before p")) == ["Nothing was borrowed."]
    expect tab.count(css("#before table")) == 0
  })
}

test "a long account isn't cut into pages" {
  play(() => {
    (librarian, ann) = (stocked(), translator("ann"))
    for _ in 0..27 { borrow_and_return(librarian, ann, 1) }

    expect ann.client.open_tab("/projects/{ann.project_id}/account").count(css("#before cite"))
      == 27
  })
}

test "days are those of the library's own time zone" {
  // A scene starts at 09:00 UTC on March 1, when it's still February in Hawaii.
  play_with(["TZ=HST10"], () => {
    (librarian, ann) = (stocked(), translator("ann"))
    hand(librarian, ann.book(1, 0, 0))
    ann.client.send(Server.projects.lift_seal(ann.project_id))
    statement = ann.client.send(Server.statement.of_project(ann.project_id))
    expect statement.project.lifted?.date == march(0) and statement.issued == march(0)
    expect statement.before.map(line => line.handed) == [march(0)]
  })
}

test "the seal's time has the offset from UTC that applied then, whenever it's printed" {
  (zone, expected) = each(
    ("HST10", "February 28, 2027, at 11:00 PM UTC-10:00"),
    ("CET-1CEST,M3.5.0,M10.5.0/3", "March 1, 2027, at 10:00 AM UTC+01:00"),
    ("NST3:30NDT,M3.2.0,M11.1.0", "March 1, 2027, at 5:30 AM UTC-03:30"),
    ("NZST-12NZDT,M9.5.0,M4.1.0/3", "March 1, 2027, at 10:00 PM UTC+13:00"),  // in its summer
    ("UTC0", "March 1, 2027, at 9:00 AM UTC+00:00"),
  )

  play_with(["TZ={zone}"], () => {
    (_, ann) = (stocked(), translator("ann"))
    ann.client.send(Server.projects.lift_seal(ann.project_id))
    move_clock(24h * each(0, 130))  // The second is in July.
    tab = signed_in("ann").open_tab("/projects/{ann.project_id}/account")
    expect tab.texts(css(".seal-line")) == ["Seal lifted on {expected}"]
    tab.click("Back to the project")
    expect tab.has_text(css(".seal-panel"), "declared finished on {expected}.")
  })
}

test "a translation that she had while drafting stays before the seal, if the clock is set back" {
  play(() => {
    (librarian, dante) = (stocked(), translator("ann", "Inferno"))
    id = dante.book(3, 1, 9)
    hand(librarian, id)
    move_clock(each(-30s, -1h))
    bovary = begun(dante.client, "Madame Bovary")
    dante.client.send(Server.projects.lift_seal(bovary))
    statement = dante.client.send(Server.statement.of_project(bovary))
    expect statement.before.map(line => line.id) == [id] and statement.after.is_empty()
  })
}

test "a translation that she had after lifting the seal stays after it, if the clock is set back" {
  play(() => {
    (librarian, ann) = (stocked(), translator("ann"))
    ann.client.send(Server.projects.lift_seal(ann.project_id))
    move_clock(-1h)
    id = ann.book(3, 1, 9)
    hand(librarian, id)
    statement = ann.client.send(Server.statement.of_project(ann.project_id))
    expect statement.before.is_empty() and statement.after.map(line => line.id) == [id]
  })
}

test "a seal that was lifted with no record of what she had goes by its date" {
  lifted_at = Moment.epoch() + 24h
  project = Project {
    name: "Emma",
    work_id: "",
    language: :english,
    begun_at: lifted_at,
    lifted_at,
  }

  expect is_before_lifting(project, none, "loan", lifted_at - 1ms)
  expect not is_before_lifting(project, none, "loan", lifted_at)
}

type Happening = borrow | lift | set_clock(by: ClockStep)

table ClockStep | length: Duration {
  seconds_back  | -30s
  hours_back    | -2h
  days_back     | -48h
  hours_on      | 2h
  days_on       | 48h
}

type Happenings = List<Happening> where 6 <= it.size <= 12

// She lifts a seal on Madame Bovary again and again, by beginning a new project each time.
test "whatever the clock does, each account has the order that things happened in" (
  happenings: Happenings,
) {
  play(() => {
    var librarian = stocked(), dante = translator("ann", "Inferno")
    var handed = List<Text>(), handed_by_lifting = Map<Text, List<Text>>()
    for happening in happenings {
      match happening {
        :borrow => handed.push(borrow_and_return(librarian, dante, 3))
        :lift => {
          id = begun(dante.client, "Madame Bovary")
          dante.client.send(Server.projects.lift_seal(id))
          handed_by_lifting[id] = handed
        }
        :set_clock(by) => {
          move_clock(by.length)
          (librarian, dante.client) = (signed_in("admin"), signed_in("ann"))
        }
      }
    }

    for project_id, earlier in handed_by_lifting {
      statement = dante.client.send(Server.statement.of_project(project_id))
      expect statement.before.map(line => line.id).sorted() == earlier.sorted()
      expect statement.after.map(line => line.id).sorted() == handed[earlier.size..].sorted()
    }
  })
}

import test_tabs { css }
import server/scenarios { TestClient, wait }
import ./copies
import ./desk
import ./helpers {
  Cast, Translator, anthology, ask, ask_set, begun, book_and_collect, book_set, cast, commentary,
  find_translation_in, hand, manners, march, new_version, play, requests_of, stocked,
  take_chapter_off, translator, tresor, whole_line,
}
import ./projects

with scenarios

// Withdraws the only copy of each, so that a request for it has to wait.
fn withdraw_all(librarian: TestClient, volume_numbers: [Int]) {
  for number in volume_numbers { _ = librarian.send(Server.copies.withdraw(number, 0)) }
}

test "her first days are in order, up to 84 days apart, and within the next two years" {
  play(() => {
    (librarian, ann) = (stocked(), translator("ann"))
    withdraw_all(librarian, [2, 3])
    for (earliest, latest, reason) in [
      (0, 5, "already passed"),
      (6, 5, "before the earliest"),
      (1, 86, "84 days apart"),
      (731, 732, "two years"),
    ] {
      expect ask(ann, 2, 7, earliest, latest) fails e and e.message.contains(reason)
      expect ask_set(ann, [3], 1, earliest, latest) fails e and e.message.contains(reason)
    }

    expect whole_line(librarian) == []
    ask(ann, 2, 84, 1, 85)
    ask_set(ann, [3], 12, 731, 731)
    expect requests_of(ann).map(it => (it.day_count, it.first_days.first, it.first_days.last))
      == [(84, march(1), march(85)), (84, march(731), march(731))]
  })
}

test "a request is refused for whatever else would refuse that booking on the earliest day" {
  play(() => {
    (librarian, ann, bo) = (stocked(), translator("ann"), translator("bo"))
    withdraw_all(librarian, [2, 3])
    expect ask(ann, 3, 7, 1, 20) fails e and e.message.contains("sealed for you")
    expect ask(ann, 99, 7, 1, 20) fails e and e.kind is :not_found
    expect ask_set(ann, [3, 5], 1, 1, 20) fails e and e.message.contains("no translation")
    expect ask_set(ann, [3, 3], 1, 1, 20) fails e and e.message.contains("once")
    expect ask_set(ann, [], 1, 1, 20) fails e and e.message.contains("at least one")
    expect ask(Translator { ..ann, client: bo.client }, 2, 7, 1, 20) fails e
      and e.kind is :not_found
    expect ask(Translator { ..ann, client: librarian }, 2, 7, 1, 20) fails e
      and e.kind is :forbidden

    hand(librarian, bo.book(1, 1, 1))
    expect ask(bo, 1, 7, 1, 20) fails e and e.message.contains("You already have")
    wait(24h)
    expect ask(bo, 2, 7, 2, 20) fails e and e.message.contains("It's overdue")

    // The set that it would replace isn't in its way, and isn't among her 40.
    for day in 2..=40 { _ = ann.book(10, day, day) }
    book_set(ann, 2, volumes: [4])
    expect ask(ann, 2, 7, 2, 20) fails e and e.message.contains("up to 40")
    expect ask_set(ann, [3, 4], 1, 2, 20) fails e and e.message.contains("up to 40")
    expect whole_line(librarian) == []
    ask_set(ann, [3], 1, 2, 20)
  })
}

test "she can have ten in line, and asking again replaces one and goes to the back" {
  play(() => {
    (librarian, ann, bo) = (stocked(), translator("ann"), translator("bo"))
    dante = Translator { ..ann, project_id: begun(ann.client, "Inferno") }
    singles = [2, 5, 7, 9, 11, 13, 14, 15]
    withdraw_all(librarian, singles + [3, 6, 17, 20])
    ask_set(ann, [3], 1, 1, 20)
    ask_set(dante, [20], 1, 1, 20)
    for number in singles { ask(ann, number, 7, 1, 20) }
    ask(bo, 2, 7, 1, 20)
    before = whole_line(librarian)
    expect ask(dante, 17, 7, 1, 20) fails e and e.message.contains("up to 10 requests")
    expect ask(ann, 2, 7, 1, 86) fails e and e.kind is :invalid
    expect whole_line(librarian) == before and before.size == 11

    ask(dante, 2, 3, 5, 9)
    ask_set(ann, [3, 6], 2, 5, 9)
    after = whole_line(librarian)
    expect after[..2] == [("ann", [20]), ("ann", [5])]
    expect after[8..] == [("bo", [2]), ("ann", [2]), ("ann", [3, 6])]
    expect requests_of(dante).map(it => (it.is_set, it.day_count)) == [(true, 7), (false, 3)]
  })
}

test "only she or a librarian cancels a request, and to anyone else it doesn't exist" {
  play(() => {
    (librarian, ann, bo) = (stocked(), translator("ann"), translator("bo"))
    withdraw_all(librarian, [2])
    ask(ann, 2, 7, 1, 20)
    id = copy requests_of(ann)[0].id
    replies =
      [copy id, "no-such-request"].map(it => bo.client.post_call(Server.requests.cancel(it)))
    expect replies[0].status() == 404 and replies[0].body == replies[1].body
    expect requests_of(Translator { ..ann, client: bo.client }) fails e and e.kind is :not_found
    expect whole_line(bo.client) fails e and e.kind is :forbidden
    expect whole_line(librarian) == [("ann", [2])]

    [copy ann.client, copy librarian][each(0, 1)].send(Server.requests.cancel(id))
    expect whole_line(librarian) == []
  })
}

// ## Through the page

fn reasons_shown(who: Translator) -> List<Text> {
  who.client.open_tab("/projects/{who.project_id}").texts(css(".reasons span"))
}

test "her screen says which volume she's waiting for, and its borrower is told of no request"
    with test_tabs {
  play(() => {
    Cast { ann, bo, cy, .. } = cast()
    book_set(bo, 8, volumes: [anthology])
    book_set(ann, 36)
    ask_set(cy, [manners], 1, 36, 36)
    ask_set(ann, [manners, new_version, anthology], 2, 8, 15)
    hers = ann.client.open_tab("/projects/{ann.project_id}")
    expect hers.texts(css("#requests cite")) == [
      "Madame Bovary: Provincial Manners",
      "Madame Bovary: A New Version",
      "A Century of French Writing",
    ]
    expect hers.texts(css(".asked-days > *")) == ["2 weeks", "starting Mar 8 – Mar 15, 2027"]
    expect hers.texts(css(".reasons span"))
      == ["Waiting for “A Century of French Writing” to be free."]

    bos = bo.client.open_tab("/projects/{bo.project_id}/comparison")
    bos.click("Cancel the set")
    bos.click("Cancel it")
    wait(15s)
    expect hers.is_visible("3 volumes are booked for Mar 8 – Mar 21, 2027.")
    expect hers.count(css("#requests")) == 0 and bos.count(css("#requests")) == 0
    for secret in ["ann@", "cy@", `"ann"`, `"cy"`, ann.project_id, cy.project_id, "first_days"] {
      expect not bos.received_text().contains(secret)
    }
  })
}

test "a request shows anything of her own that's in its way, in place of the copies"
    with test_tabs {
  play(() => {
    Cast { librarian, ann, bo, .. } = cast()
    _ = (bo.book(commentary, 1, 28), book_and_collect(librarian, ann, tresor, 3))
    ask(ann, commentary, 7, 1, 20)
    expect reasons_shown(ann) == ["Waiting for “Lire Madame Bovary” to be free."]
    wait(4 * 24h)
    overdue = "“Trésor de la langue du XIXe siècle” is overdue, and has to come back first."
    expect reasons_shown(ann) == [overdue]
    find_translation_in(librarian, commentary)
    expect reasons_shown(ann) == ["“Lire Madame Bovary” is sealed.", overdue]
  })
}

test "her screen says if her own loans or a correction keep a set waiting" with test_tabs {
  play(() => {
    Cast { librarian, ann, bo, .. } = cast()
    book_set(bo, 1, volumes: [anthology])
    ask_set(ann, [manners, anthology], 1, 1, 1)
    ann.client.send(Server.projects.lift_seal(ann.project_id))
    _ = ann.book(manners, 7, 9)
    for day in 1..=38 { _ = ann.book(tresor, day, day) }
    take_chapter_off(librarian)
    expect reasons_shown(ann) == [
      "“A Century of French Writing” no longer lists a translation for this project.",
      "“Madame Bovary: Provincial Manners” is already in this borrower’s name for some of those days.",
      "It would pass the limit of 40 volumes out or booked.",
    ]

    tab = ann.client.open_tab("/projects/{ann.project_id}")
    tab.click("Cancel the request for the set")
    tab.click("Cancel the request")
    expect whole_line(librarian) == []
  })
}

test "she's offered a place in line when no copy is free, for the project that she chose"
    with test_tabs {
  play(() => {
    Cast { ann, bo, .. } = cast()
    dante = Translator { ..ann, project_id: begun(ann.client, "Inferno") }
    _ = bo.book(commentary, 8, 28)
    tab = ann.client.open_tab("/volumes/2")
    tab.type("For the project", "My Inferno")
    tab.type("Last day", "2027-03-07")
    expect not tab.is_visible("Wait in line")
    tab.type("Last day", "2027-03-09")
    tab.click("Wait in line")
    expect tab.value("Earliest first day") == "2027-03-01"
      and tab.value("Latest first day") == "2027-03-29"
    tab.type("Latest first day", "2027-05-25")
    tab.click("Put it in line")
    expect tab.is_visible("Those first days can be up to 84 days apart.")

    tab.type("Latest first day", "2027-03-20")
    tab.set_network(each(:ok, :lost_reply(1)))
    tab.click("Put it in line")
    wait(45s)
    expect tab.address() == "/projects/{dante.project_id}" and requests_of(ann) == []
    expect tab.texts(css(".asked-days > *")) == ["9 days", "starting Mar 1 – Mar 20, 2027"]
  })
}

test "the planner offers a place in line for the ticked volumes, and says if she needn't wait"
    with test_tabs {
  play(() => {
    Cast { ann, bo, .. } = cast()
    book_set(bo, 1, volumes: [anthology])
    tab = ann.client.open_tab("/projects/{ann.project_id}/comparison")
    tab.click("Madame Bovary: A New Version")
    tab.click("Wait in line")
    has_to_wait = each(true, false)
    tab.type("Latest first day", if has_to_wait { "2027-03-14" } else { "2027-03-15" })
    tab.click("Put it in line")
    if has_to_wait {
      expect tab.texts(css("#requests cite"))
        == ["Madame Bovary: Provincial Manners", "A Century of French Writing"]
      expect tab.texts(css(".asked-days > *")) == ["3 weeks", "starting Mar 1 – Mar 14, 2027"]
    } else {
      expect tab.is_visible("There was no need to wait. It’s booked for Mar 15 – Apr 4, 2027.")
      expect tab.is_visible("2 volumes are booked for Mar 15 – Apr 4, 2027.")
    }
  })
}

test "the desk shows the line oldest first, and says whom a return was booked for" with test_tabs {
  play(() => {
    Cast { librarian, ann, bo, cy, di } = cast()
    _ = (
      book_and_collect(librarian, bo, commentary, 28),
      book_and_collect(librarian, di, manners, 28),
    )
    ask(cy, commentary, 7, 1, 20)
    ask_set(bo, [manners], 1, 1, 20)
    ask(ann, commentary, 7, 1, 20)
    wait(9 * 24h)
    tab = librarian.open_tab("/desk")
    tab.click("In line (3)")
    expect tab.texts(css("tr:has(a) td:nth-child(2) span"))
      == ["cy (cy@example.com)", "bo (bo@example.com)", "ann (ann@example.com)"]
    tab.type(css("input[type=search]"), "provincial")
    expect tab.texts(css("tbody cite")) == ["Madame Bovary: Provincial Manners"]
    tab.click("Cancel the request for the set")
    tab.click("Cancel the request")

    tab.click("Out (2)")
    tab.click("Take back Madame Bovary: Provincial Manners")
    expect not tab.has_text(css("body"), "The line has just booked")
    tab.click("Take back Lire Madame Bovary")
    wait(1m)
    expect tab.is_visible(
      "The line has just booked “Lire Madame Bovary” for cy (cy@example.com), Mar 10 – Mar 16, 2027; and “Lire Madame Bovary” for ann (ann@example.com), Mar 17 – Mar 23, 2027."
    )
    tab.click("In line (0)")
    expect tab.is_visible("Nobody is waiting.")

    _ = librarian.post("/_calls/sign_out", "")
    wait(1m)
    expect not tab.has_text(css("body"), "The line has just booked")
  })
}

test "a return names only those who were booked for that volume" {
  play(() => {
    Cast { librarian, ann, cy, di, .. } = cast()
    id = book_and_collect(librarian, di, manners, 28)
    book_set(ann, 36, volumes: [anthology])
    ask_set(cy, [anthology], 1, 36, 36)
    ask_set(ann, [manners, new_version], 1, 2, 2)
    expect librarian.send(Server.desk.take_back([id]))
        .map(it => (it.title, it.translator, it.days.first))
      == [("Madame Bovary: Provincial Manners", "ann (ann@example.com)", march(2))]
    expect whole_line(librarian) == []
  })
}

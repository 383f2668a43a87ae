// What the desk and a project's screen show of loans.
import test_tabs { css, in_row }
import server/scenarios { wait }
import ./booking
import ./copies
import ./helpers {
  Translator, ask, begun, book_set, commentary, find_translation_in, hand, manners, play, statuses,
  stocked, translator,
}

with scenarios, test_tabs

test "the desk counts what needs attention, and sorts each loan into its tray" {
  play(() => {
    (librarian, ann, bo) = (stocked(), translator("ann"), translator("bo", "Inferno"))
    for id in [ann.book(1, 1, 2), ann.book(2, 1, 20), ann.book(10, 1, 3), bo.book(19, 1, 4)] {
      hand(librarian, id)
    }

    _ = (ann.book(5, 1, 1), ann.book(11, 4, 9), bo.book(21, 30, 39), bo.book(23, 4, 9))
    _ = translator("cy", "Shinel").book(24, 20, 29)
    _ = begun(bo.client, "Shinel")
    find_translation_in(librarian, 2)
    wait(72h)

    tab = librarian.open_tab("/")
    expect tab.address() == "/desk" and tab.is_visible("Thursday, March 4, 2027")
    expect not tab.is_visible("Enter volumes, or load the samples")
    expect tab.texts(css(".stats dd")) == ["1", "2", "1", "0", "1"]
    expect tab.texts(css("[role=tab]"))
      == ["To hand over (1)", "Out (4)", "Booked (3)", "In line (0)"]
    expect tab.texts(css("tbody .part-number")) == ["0011-A"]
    tab.click("Out (4)")
    expect tab.texts(css(".loan-status"))
      == ["2 days overdue", "1 day overdue", "Out", "Now sealed: return unread"]
    tab.click("Status")
    expect tab.texts(css(".loan-status"))
      == ["Out", "Now sealed: return unread", "2 days overdue", "1 day overdue"]
    tab.type(css("input[type=search]"), "0010-a")
    expect tab.texts(css("tbody .part-number")) == ["0010-A"]
    tab.click("Booked (3)")
    expect tab.texts(css(".loan-status")) == ["Held under seal", "Booked", "Booked"]
    expect tab.count(css("button", text: "Hand over")) == 0
  })
}

test "“Booked, but no copy” counts the bookings that have lost theirs, and not the line" {
  play(() => {
    (librarian, ann) = (stocked(), translator("ann"))
    _ = ann.book(2, 1, 9)
    _ = librarian.send(Server.copies.withdraw(2, 0))
    for name in ["bo", "cy"] { ask(translator(name), 2, 7, 1, 20) }

    desk = librarian.open_tab("/desk")
    expect desk.texts(css(".stats dt"))[3] == "Booked, but no copy"
    expect desk.texts(css(".stats dd"))[3] == "1" and desk.is_visible("In line (2)")
    desk.click("Booked (1)")
    for tab in [copy desk, ann.client.open_tab("/projects/{ann.project_id}")] {
      expect tab.texts(css(".loan-status")) == ["Booked, but no copy"]
    }
  })
}

test "a booking that she never collected is over, even under seal, and the desk doesn't count it" {
  play(() => {
    (librarian, ann) = (stocked(), translator("ann"))
    _ = ann.book(commentary, 1, 2)
    book_set(ann, 1, weeks: 1, volumes: [manners])
    wait(7 * 24h)

    hers = ann.client.open_tab("/projects/{ann.project_id}")
    hers.click("2 earlier bookings")
    expect hers.texts(css("#loans details .part-number")) == ["0003-A", "0002-A"]
    expect hers.texts(css(".loan-status")) == ["Not collected", "Not collected"]
    expect hers.is_visible("No set of earlier translations is booked.")
    desk = librarian.open_tab("/desk")
    expect desk.texts(css(".stats dd")) == ["0", "0", "0", "0", "0"]
    expect desk.texts(css("[role=tab]"))
      == ["To hand over (0)", "Out (0)", "Booked (0)", "In line (0)"]
  })
}

test "a librarian hands over several at once and takes one back, and her screen follows" {
  play(() => {
    (librarian, ann) = (stocked(), translator("ann"))
    _ = (ann.book(1, 1, 9), ann.book(2, 1, 20), ann.book(10, 2, 9))
    (desk, hers) = (librarian.open_tab("/desk"), ann.client.open_tab("/projects/{ann.project_id}"))
    desk.click(in_row("0001-A", css("input")))
    desk.click(in_row("0002-A", css("input")))
    desk.click("Hand over 2 selected")
    desk.click("Out (2)")
    desk.click("Take back Lire Madame Bovary")
    wait(15s)
    expect hers.texts(css("#loans .loan-status")) == ["Out", "Ready to collect"]
    expect hers.texts(css("#tools .stock"))
      == ["1 of 2 in", "1 of 1 in", "2 of 2 in", "1 of 1 in", "1 of 1 in"]
    hers.click("1 earlier booking")
    expect hers.is_visible("Returned Mar 1, 2027")
  })
}

test "she cancels a booking while the desk is handing it over, and the desk is told" {
  play(() => {
    (librarian, ann) = (stocked(), translator("ann"))
    _ = ann.book(2, 1, 9)
    (desk, hers) = (librarian.open_tab("/desk"), ann.client.open_tab("/projects/{ann.project_id}"))
    desk.set_network(:late_request(5s))
    desk.click("Hand over Lire Madame Bovary")
    hers.click("Cancel Lire Madame Bovary")
    hers.click("Cancel the booking")
    wait(6s)
    expect desk.has_text(css("body"), "The booking of “Lire Madame Bovary” was canceled.")
    expect statuses(ann.client, ann.project_id) == [:canceled]
  })
}

test "a translator has no desk" {
  play(() => {
    (_, ann) = (stocked(), translator("ann"))
    tab = ann.client.open_tab("/")
    expect tab.address() == "/projects" and not tab.is_visible("Desk")
    tab.visit("/desk")
    expect not tab.has_text(css("body"), "To hand over")
  })
}

test "the desk records the copy that it shows, and a project lists only its own loans" {
  play(() => {
    (librarian, ann) = (stocked(), translator("ann"))
    _ = (translator("bo").book(1, 5, 9), ann.book(1, 1, 9))
    _ = Translator { ..ann, project_id: begun(ann.client, "Inferno") }.book(19, 1, 9)
    desk = librarian.open_tab("/desk")
    desk.click(in_row("0001-B", "Hand over Madame Bovary: mœurs de province"))
    hers = ann.client.open_tab("/projects/{ann.project_id}")
    expect hers.texts(css("#loans .part-number")) == ["0001-B"]
    expect hers.texts(css("#loans .loan-status")) == ["Out"]
  })
}

test "a booking that's held under seal shows the copy that she was promised" {
  play(() => {
    (librarian, ann, bo) = (stocked(), translator("ann"), translator("bo", "Inferno"))
    hand(librarian, bo.book(4, 1, 2))
    book_set(ann, 3, volumes: [4])
    listed = ann.client.send(Server.loans.of_project(ann.project_id)).loans
    expect listed.map(it => (it.statuses, it.copy_index)) == [([:held], 0)]
  })
}

test "the desk never records another copy than the one that was ticked" {
  play(() => {
    (librarian, ann, bo) = (stocked(), translator("ann"), translator("bo"))
    _ = ann.book(1, 2, 9)
    desk = librarian.open_tab("/desk")
    desk.click(in_row("0001-A", css("input")))
    _ = bo.book(1, 1, 1)  // Ann can now only have copy B today.
    wait(15s)
    desk.click("Hand over 1 selected")
    expect desk.has_text(css("body"), "0001-A is out, withdrawn or promised to someone else.")
    expect statuses(ann.client, ann.project_id) == [:ready]

    for _ in 0..2 { desk.click(in_row("0001-B", css("input"))) }  // She ticks it afresh.
    desk.click("Hand over 1 selected")
    expect statuses(ann.client, ann.project_id) == [:out]
  })
}

type Meanwhile =
  | copy_is_booked
  | copy_is_withdrawn
  | she_cancels
  | she_begins_a_project
  | nothing_happens

// The librarian ticks two rows and goes to the shelves for those copies.
test "whatever happens after the ticks, the desk records no copy that wasn't ticked" {
  play(() => {
    (librarian, ann, bo) = (stocked(), translator("ann", "Inferno"), translator("bo", "Inferno"))
    (id, _) = (ann.book(4, 2, 9), ann.book(10, 2, 9))
    desk = librarian.open_tab("/desk")
    for mark in ["0004-A", "0010-A"] { desk.click(in_row(mark, css("input"))) }
    meanwhile = Meanwhile.all[each(0..Meanwhile.all.size)]
    match meanwhile {
      :copy_is_booked => _ = bo.book(4, 1, 1)
      :copy_is_withdrawn => _ = librarian.send(Server.copies.withdraw(4, 0))
      :she_cancels => ann.client.send(Server.booking.cancel(id))
      :she_begins_a_project => _ = begun(ann.client, "Madame Bovary")
      :nothing_happens => {}
    }

    // A row that leaves the tray loses its tick. One that stays is recorded as it was, or refused.
    expected: (Int, List<Text>) = match meanwhile {
      :nothing_happens => (2, ["0004-A", "0010-A"])
      :she_cancels | :she_begins_a_project => (1, ["0010-A"])
      :copy_is_booked | :copy_is_withdrawn => (2, [])
    }

    wait(15s)
    desk.click("Hand over {expected.0} selected")
    out = librarian.send(Server.loans.current()).loans.filter(it => it.statuses == [:out])
    expect out.map(it => it.shelfmark) == expected.1
  })
}

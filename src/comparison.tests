import tasks
import test_tabs { css }
import server/scenarios { move_clock, wait }
import ./booking
import ./copies
import ./helpers {
  Cast, Translator, all_three, anthology, begun, book_set, booked_set_of, bookings, cast, hand,
  manners, march, new_version, play, promised, signed_in, statuses, stocked, translator,
}
import ./projects

with scenarios

fn all_promises(who: Translator) -> List<List<(Int, Int, Int)>> {
  all_three.map(number => promised(who.client, number))
}

test "a set is booked under seal, and handed over only once she has lifted it" {
  play(() => {
    (librarian, ann) = (stocked(), translator("ann"))
    book_set(ann, 1)
    expect all_promises(ann) == [[(0, 1, 14)], [(0, 1, 14)], [(0, 1, 14)]]
    expect statuses(ann.client, ann.project_id) == [:held, :held, :held]
    ids = booked_set_of(ann)?.loan_ids else []
    for id in ids {
      expect hand(librarian, id) fails e and e.message.contains("is sealed for ann")
    }

    ann.client.send(Server.projects.lift_seal(ann.project_id))
    for id in ids { hand(librarian, id) }
    expect statuses(ann.client, ann.project_id) == [:out, :out, :out]
  })
}

test "if one volume is taken, nothing is booked, and the set that she had stands" {
  play(() => {
    (_, ann, bo) = (stocked(), translator("ann"), translator("bo", "Inferno"))
    _ = bo.book(6, 30, 35)
    expect book_set(ann, 17) fails e
      and e.message.contains("no copy of “A Century of French Writing” is free")
    expect all_promises(ann) == [[], [], [(0, 30, 35)]]

    book_set(ann, 10)
    (before, promises_before) = (booked_set_of(ann), all_promises(ann))
    expect book_set(ann, 17) fails e and e.message.starts_with("Nothing was changed")
    expect booked_set_of(ann) == before and all_promises(ann) == promises_before

    book_set(ann, 16)  // Her own set isn't in the way.
    expect all_promises(ann) == [[(0, 16, 29)], [(0, 16, 29)], [(0, 30, 35), (0, 16, 29)]]
  })
}

test "a change that's refused names each volume that's taken, and she keeps her set" {
  play(() => {
    Cast { ann, di, .. } = cast()
    book_set(ann, 36)
    _ = (di.book(manners, 8, 14), di.book(anthology, 8, 14))
    expect book_set(ann, 8) fails e
      and e.message
        == "Nothing was changed, because no copy of “Madame Bovary: Provincial Manners” or “A Century of French Writing” is free for those weeks."
    expect bookings(ann) == all_three.map(it => (it, 36, 49))
  })
}

test "changing a set leaves what she has collected, her other bookings and her other sets" {
  play(() => {
    (librarian, ann) = (stocked(), translator("ann"))
    dante = Translator { ..ann, project_id: begun(ann.client, "Inferno") }
    book_set(dante, 1, volumes: [20])
    _ = ann.book(1, 1, 5)
    book_set(ann, 1)
    ann.client.send(Server.projects.lift_seal(ann.project_id))
    hand(librarian, booked_set_of(ann)?.loan_ids.first() else "")
    book_set(ann, 20, volumes: [4])
    expect all_promises(ann) == [[(0, 1, 14)], [(0, 20, 33)], []]
    expect promised(librarian, 1) == [(0, 1, 5)] and promised(librarian, 20) == [(0, 1, 14)]
  })
}

test "a set has only her work's translations, each once, and is hers alone to book" {
  play(() => {
    (librarian, ann, bo) = (stocked(), translator("ann"), translator("bo"))
    expect book_set(ann, 1, volumes: []) fails e and e.message.contains("at least one")
    expect book_set(ann, 1, volumes: [4, 4]) fails e and e.message.contains("once")
    expect book_set(ann, 1, volumes: [3, each(1, 5)]) fails e
      and e.message.contains("no translation")
    expect book_set(ann, 0) fails e and e.message.contains("already passed")

    call = Server.comparison.book(ann.project_id, Seen.of(none), all_three, march(1), 2)
    expect bo.client.send(call) fails e and e.kind is :not_found
    expect librarian.send(call) fails e and e.kind is :forbidden
    ann.client.send(call)
    expect ann.client.send(call) fails e and e.code == "changed_elsewhere"
    expect bo.client.send(
      Server.comparison.cancel(ann.project_id, Seen.of(booked_set_of(ann)))
    ) fails e and e.kind is :not_found
  })
}

test "a set counts toward her forty volumes, and the one that it replaces doesn't" {
  play(() => {
    (_, ann) = (stocked(), translator("ann"))
    for day in 1..=38 { _ = ann.book(1, day, day) }
    expect book_set(ann, 1) fails e and e.message.contains("up to 40")
    book_set(ann, 1, volumes: [3, 4])
    book_set(ann, 731, weeks: 12, volumes: [4, 6])
    expect book_set(ann, 1) fails e and e.message.contains("up to 40")
    expect all_promises(ann) == [[], [(0, 731, 814)], [(0, 731, 814)]]
  })
}

test "of three who race for the same weeks, one gets the whole set and the others get nothing" {
  play(() => {
    simulate(only: [], () => {
      _ = stocked()
      everyone = ["ann", "bo", "cy"].map(name => translator(name))
      _ = tasks.map_index(everyone.size, i => {
        volumes = if i == 0 { all_three } else { all_three.reversed() }
        everyone[i].client.post_call(
          Server.comparison.book(everyone[i].project_id, Seen.of(none), volumes, march(8 + i), 2)
        )
      })

      expect everyone.map(it => booked_set_of(it)?.loan_ids.size else 0).sorted() == [0, 0, 3]
    })
  })
}

test "a crash while a set is being moved leaves all of the old one or all of the new" {
  play(() => {
    (_, ann) = (stocked(), translator("ann"))
    book_set(ann, 1)
    call =
      Server.comparison.book(ann.project_id, Seen.of(booked_set_of(ann)), all_three, march(8), 2)
    _ = simulate(() => ann.client.post_call(call))
    promises = all_promises(ann)
    expect promises.all(it => it == [(0, 1, 14)]) or promises.all(it => it == [(0, 8, 21)])
  })
}

test "a booking in a set that has been changed is no longer listed, handed over or canceled" {
  play(() => {
    (librarian, ann) = (stocked(), translator("ann"))
    ann.client.send(Server.projects.lift_seal(ann.project_id))
    book_set(ann, 1)
    id = copy (booked_set_of(ann)?.loan_ids.first() else "")
    book_set(ann, 20)
    expect statuses(ann.client, ann.project_id) == [:upcoming, :upcoming, :upcoming]
    expect hand(librarian, id) fails e and e.message.contains("has been changed")
    expect ann.client.send(Server.booking.cancel(id)) fails e
      and e.message.contains("has been changed")
  })
}

// ## Through the page

test "the planner shows what's taken, finds weeks when all are free, and books them"
    with test_tabs {
  play(() => {
    (_, ann, bo) = (stocked(), translator("ann"), translator("bo", "Inferno"))
    _ = (
      bo.book(3, 1, 10),
      bo.book(4, 1, 60),
      bo.book(6, 25, 31),
      begun(ann.client, "Les Fleurs du mal"),
    )
    tab = ann.client.open_tab("/projects/{ann.project_id}")
    tab.click("Book the set")
    expect tab.texts(css(".verdict")) == ["Taken", "Free", "Free"]
    expect tab.texts(css(".candidate:has(.badge) cite")) == ["A Century of French Writing"]
    expect tab.is_visible("1 of 3 can’t be had for Mar 1 – Mar 21, 2027.")
    tab.click("Try Apr 1 – Apr 21, 2027")
    tab.click("Book the set")
    expect tab.is_visible("3 volumes are booked for Apr 1 – Apr 21, 2027.")

    tab.click("Change the set")
    expect tab.texts(css(".verdict")) == ["Free", "Free", "Free"]  // Her own set isn't in the way.
    tab.click("Madame Bovary: Provincial Manners")
    tab.type("Weeks", "1")
    tab.click("Change the set")
    expect tab.is_visible("2 volumes are booked for Apr 1 – Apr 7, 2027.")

    tab.click("Change the set")
    tab.click("Cancel the set")
    tab.click("Cancel it")
    expect booked_set_of(ann) is none
  })
}

test "she's told if someone takes a volume while her set is on its way" with test_tabs {
  play(() => {
    (_, ann, bo) = (stocked(), translator("ann"), translator("bo", "Inferno"))
    tab = ann.client.open_tab("/projects/{ann.project_id}/comparison")
    tab.set_network(:late_request(5s))
    tab.click("Book the set")
    _ = bo.book(6, 21, 22)
    wait(20s)
    expect tab.has_text(css("form"), "Nothing was changed") and booked_set_of(ann) is none
  })
}

test "her change is refused if a librarian cancels part of her set while it's on its way"
    with test_tabs {
  play(() => {
    (librarian, ann) = (stocked(), translator("ann"))
    book_set(ann, 8)
    anthologys_id = copy (booked_set_of(ann)?.loan_ids.last() else "")
    tab = ann.client.open_tab("/projects/{ann.project_id}/comparison")
    tab.type("First day", "2027-03-15")
    tab.set_network(:late_request(5s))
    tab.click("Change the set")
    librarian.send(Server.booking.cancel(anthologys_id))
    wait(20s)
    expect tab.is_visible("Your set has changed since you saw it. Look again, and then decide.")
    expect bookings(ann) == [(manners, 8, 21), (new_version, 8, 21)]
  })
}

test "the planner leaves out a volume that she already has, and explains a mistake" with test_tabs {
  play(() => {
    (librarian, ann) = (stocked(), translator("ann"))
    ann.client.send(Server.projects.lift_seal(ann.project_id))
    hand(librarian, ann.book(3, 1, 9))
    tab = ann.client.open_tab("/projects/{ann.project_id}/comparison")
    expect not tab.is_checked("Madame Bovary: Provincial Manners")
      and tab.count(css(".track .own")) == 1
    tab.type("Weeks", "13")
    tab.click("Book the set")
    expect tab.has_text(css("form"), "Choose from 1 to 12 weeks.") and booked_set_of(ann) is none
    tab.type("Weeks", "2")
    tab.click("Book the set")
    expect booked_set_of(ann)?.volume_numbers == [4, 6]
  })
}

test "a project's screen counts the set apart from her other loans" with test_tabs {
  play(() => {
    (librarian, ann) = (stocked(), translator("ann"))
    hand(librarian, ann.book(1, 1, 9))
    _ = ann.book(2, 1, 9)
    book_set(ann, 2)
    tab = ann.client.open_tab("/projects/{ann.project_id}")
    expect tab.is_visible("3 volumes are booked for Mar 2 – Mar 15, 2027.")
    ann.client.send(Server.projects.lift_seal(ann.project_id))
    for id in booked_set_of(ann)?.loan_ids else [] { hand(librarian, id) }
    wait(15s)
    expect tab.is_visible("3 volumes are out for comparison.")
  })
}

test "the planner opens with her weeks after a volume has moved to another copy" with test_tabs {
  play(() => {
    (librarian, ann) = (stocked(), translator("ann"))
    book_set(ann, 1, weeks: 3, volumes: [4, 6])
    wait(48h)
    _ = librarian.send(Server.copies.withdraw(4, 0))
    expect ann.client.open_tab("/projects/{ann.project_id}/comparison").value("Weeks") == "3"
  })
}

test "saving the planner as it opens never costs her a day" (
  weeks: Weeks,
  passed: u8,
  is_moved: Bool,
) with test_tabs {
  play(() => {
    (_, ann) = (stocked(), translator("ann"))
    book_set(ann, 1, weeks: weeks, volumes: [4, 6])
    move_clock(24h * (passed % (7 * weeks)))
    if is_moved { _ = signed_in("admin").send(Server.copies.withdraw(4, 0)) }
    later = Translator { ..ann, client: signed_in("ann") }
    tab = later.client.open_tab("/projects/{ann.project_id}/comparison")
    tab.click("Change the set")
    expect tab.address() == "/projects/{ann.project_id}"
    expect booked_set_of(later) is some(set) and set.days.last >= march(7 * weeks)
  })
}

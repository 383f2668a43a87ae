import test_tabs { css }
import server/scenarios { wait }
import ./helpers { book_set, hand, play, promised, statuses, stocked, translator }

with scenarios

test "a volume has no more copies than there are letters, and only a librarian adds one" {
  play(() => {
    (librarian, ann) = (stocked(), translator("ann"))
    expect ann.client.send(Server.copies.add(2)) fails e and e.kind is :forbidden
    for _ in 0..25 { librarian.send(Server.copies.add(2)) }
    expect librarian.send(Server.copies.add(2)) fails e and e.message.contains("up to 26")
  })
}

test "a withdrawn copy's bookings move where there's room, and the rest wait" with test_tabs {
  play(() => {
    (librarian, ann, bo) = (stocked(), translator("ann"), translator("bo"))
    _ = (ann.book(1, 10, 19), ann.book(1, 20, 29), bo.book(1, 25, 35))
    tab = librarian.open_tab("/volumes/1")
    tab.click("Withdraw 0001-A")
    tab.click("Withdraw it")
    expect tab.is_visible("0001-A is withdrawn, and 1 booking is waiting for a copy.")
    expect tab.texts(css(".standing")) == ["withdrawn", "in"]
    expect promised(librarian, 1) == [(1, 10, 19), (0, 20, 29), (1, 25, 35)]
    expect statuses(ann.client, ann.project_id) == [:upcoming, :no_copy]
    expect translator("cy").book(1, 30, 31) fails e and e.message.contains("No copy is free")

    tab.click("Put 0001-A back")
    expect statuses(ann.client, ann.project_id) == [:upcoming, :upcoming]
    tab.click("Add a copy")
    expect tab.texts(css(".standing")) == ["in", "in", "in"]
    expect not ann.client.open_tab("/volumes/1").is_visible("Add a copy")
  })
}

test "a booking that has lapsed doesn't keep another from moving to its copy" {
  play(() => {
    (librarian, ann, bo) = (stocked(), translator("ann"), translator("bo"))
    _ = (ann.book(1, 1, 10), bo.book(1, 1, 2))
    wait(48h)
    expect librarian.send(Server.copies.withdraw(1, 0)) == 0
    expect promised(librarian, 1) == [(1, 3, 10), (1, 1, 2)]
    expect translator("cy").book(1, 3, 4) fails e and e.message.contains("No copy is free")
  })
}

test "a copy that's out can't be withdrawn, but it can be recorded as lost" with test_tabs {
  play(() => {
    (librarian, ann, bo) = (stocked(), translator("ann"), translator("bo"))
    id = ann.book(1, 1, 9)
    _ = bo.book(1, 10, 19)
    expect librarian.send(Server.copies.record_lost(id)) fails e and e.kind is :invalid
    hand(librarian, id)
    expect librarian.send(Server.copies.withdraw(1, 0)) fails e and e.message.contains("is out")
    expect librarian.send(Server.copies.withdraw(1, each(-1, 2))) fails e and e.kind is :not_found
    expect ann.client.send(Server.copies.record_lost(id)) fails e and e.kind is :forbidden

    tab = librarian.open_tab("/desk?tray=out")
    tab.click("Madame Bovary: mœurs de province is lost")
    tab.click("It’s lost")
    expect tab.is_visible("0001-A is withdrawn.") and promised(librarian, 1) == [(1, 10, 19)]
    tab.visit("/projects/{ann.project_id}/account")
    expect tab.is_visible("Lost Mar 1, 2027")
    tab.visit("/projects/{ann.project_id}")
    expect tab.texts(css(".stock"))[0] == "1 of 1 in"
  })
}

test "a replacement copy goes to the booking that was waiting for one, and not to a latecomer" {
  play(() => {
    (librarian, ann, bo) = (stocked(), translator("ann"), translator("bo", "Inferno"))
    book_set(ann, 10)
    expect librarian.send(Server.copies.withdraw(3, 0)) == 1
    librarian.send(Server.copies.add(3))
    expect bo.book(3, 10, 20) fails e and e.message.contains("No copy is free")
    expect promised(librarian, 3) == [(1, 10, 23)]
  })
}

test "a copy that's put back goes to a booking that was waiting on another" {
  play(() => {
    (librarian, ann) = (stocked(), translator("ann"))
    _ = ann.book(1, 10, 19)
    for copy_index in [0, 1] { _ = librarian.send(Server.copies.withdraw(1, copy_index)) }
    librarian.send(Server.copies.restore(1, 0))
    expect promised(librarian, 1) == [(0, 10, 19)]
    expect statuses(ann.client, ann.project_id) == [:upcoming]
  })
}

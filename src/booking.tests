import tasks
import test_tabs { css, role }
import server/scenarios { kill, start, wait }
import ./helpers { Translator, begun, march, play, promised, stocked, translator }
import ./projects

with scenarios

test "a copy is promised to one person at a time, to the day" {
  play(() => {
    (_, ann, bo) = (stocked(), translator("ann"), translator("bo"))
    _ = ann.book(2, 10, 20)
    for (first, last) in [(1, 10), (20, 25), (12, 13), (5, 25), (10, 20)] {
      expect bo.book(2, first, last) fails e
        and e.message == "No copy is free for all of those days."
    }

    _ = (bo.book(2, 1, 9), bo.book(2, 21, 21))
    expect promised(bo.client, 2) == [(0, 10, 20), (0, 1, 9), (0, 21, 21)]
  })
}

test "five people race for two copies, and exactly two get one" {
  play(() => {
    simulate(only: [], () => {
      librarian = stocked()
      everyone = ["ann", "bo", "cy", "di", "flo"].map(name => translator(name))
      replies = tasks.map_index(everyone.size, i => {
        everyone[i].client.post_call(
          Server.booking.book(1, everyone[i].project_id, march(2), march(9))
        )
      })

      expect replies.count(reply => reply.status() == 200) == 2
      expect promised(librarian, 1) == [(0, 2, 9), (1, 2, 9)]
    })
  })
}

test "days that have passed, run backward, last too long or are too far off are refused" {
  play(() => {
    (_, ann) = (stocked(), translator("ann"))
    expect ann.book(1, 0, 5) fails e and e.message == "That day has already passed."
    expect ann.book(1, 6, 5) fails e and e.message.contains("before the first")
    expect ann.book(1, 1, 85) fails e and e.message.contains("up to 12 weeks")
    expect ann.book(1, 732, 733) fails e and e.message.contains("two years")
    expect ann.book(99, 1, 2) fails e and e.kind is :not_found
    _ = (ann.book(1, 1, 84), ann.book(1, 731, 731))
  })
}

test "she can't take both copies, or more than forty volumes" {
  play(() => {
    (_, ann) = (stocked(), translator("ann"))
    for day in 1..=40 { _ = ann.book(1, day, day) }
    expect ann.book(1, 40, 41) fails e and e.message.contains("You already have")
    expect ann.book(2, 1, 1) fails e and e.message.contains("up to 40")
    wait(24h)
    _ = ann.book(2, 2, 2)  // The booking for the first day has lapsed.
  })
}

test "a sealed volume can't be booked by itself, even for another project of hers" {
  play(() => {
    (_, ann) = (stocked(), translator("ann"))
    other = Translator { ..ann, project_id: begun(ann.client, "Un cœur simple", :german) }
    expect ann.book(3, 1, 5) fails e and e.message.contains("sealed for you")
    expect other.book(6, 1, 5) fails e and e.message.contains("sealed for you")
    _ = ann.book(5, 1, 5)  // This one is in German.
    ann.client.send(Server.projects.lift_seal(ann.project_id))
    _ = other.book(6, 1, 5)
  })
}

test "nobody books for someone else's project, and only she or a librarian cancels" {
  play(() => {
    (librarian, ann, bo) = (stocked(), translator("ann"), translator("bo"))
    expect Translator { ..ann, client: bo.client }.book(2, 1, 5) fails e and e.kind is :not_found
    expect Translator { ..ann, client: librarian }.book(2, 1, 5) fails e and e.kind is :forbidden

    id = ann.book(2, 1, 5)
    expect bo.client.send(Server.booking.cancel(id)) fails e and e.kind is :not_found
    ann.client.send(Server.booking.cancel(id))
    librarian.send(Server.booking.cancel(bo.book(2, 1, 5)))
    expect promised(librarian, 2) == []
  })
}

test "a booking is saved once, even if the server crashes or its disk fails" {
  play(() => {
    (_, ann) = (stocked(), translator("ann"))
    same_call = ann.client.with_header("idempotency-key", "first-booking")
    call = Server.booking.book(1, ann.project_id, march(2), march(9))
    _ = simulate(() => same_call.post_call(call))
    _ = same_call.send(call)
    kill()
    start([])
    expect promised(ann.client, 1) == [(0, 2, 9)]
  })
}

// ## Through the page

test "she sees when a copy is taken, is offered the next free days, and books them" with test_tabs {
  play(() => {
    (_, ann, bo) = (stocked(), translator("ann"), translator("bo"))
    _ = (bo.book(2, 15, 28), bo.book(2, 36, 42))
    tab = ann.client.open_tab("/volumes/2")

    // The chart is 140 days long, and March 15 is 14 days into it.
    style = tab.attribute(role(:img, "Promised: Mar 15 – Mar 28, 2027"), "style") else ""
    expect style.contains("left: 10%") and style.contains("width: 10%")
    expect tab.is_visible("Every copy is taken for some of those days.")
    expect not tab.received_text().contains(bo.project_id)
    tab.click("Book a copy")
    expect tab.is_visible("No copy is free for all of those days.")

    // The week between Bo's bookings is too short.
    tab.click("Try Apr 12 – May 9, 2027")
    tab.set_network(each(:ok, :lost_reply(1)))
    tab.click("Book a copy")
    wait(45s)
    expect promised(ann.client, 2) == [(0, 15, 28), (0, 36, 42), (0, 43, 70)]
    tab.visit("/volumes/2")
    expect tab.count(css(".track .own")) == 1 and tab.count(css(".track .taken")) == 2
  })
}

test "the keyboard can find out the days of every bar that the mouse can" with test_tabs {
  play(() => {
    (_, ann, bo) = (stocked(), translator("ann"), translator("bo", "Inferno"))
    ann.client.send(Server.projects.lift_seal(ann.project_id))
    _ = (bo.book(3, 15, 28), ann.book(3, 36, 42))
    tab = ann.client.open_tab(each("/volumes/3", "/projects/{ann.project_id}/comparison"))
    for label in ["Promised: Mar 15 – Mar 28, 2027", "Yours: Apr 5 – Apr 11, 2027"] {
      expect tab.attribute(role(:img, label), "tabindex") == "0"
      tab.focus(role(:img, label))
      wait(1s)
      expect tab.texts(css("[role=tooltip]")) == [label]
    }
  })
}

test "a day that has passed is explained" with test_tabs {
  play(() => {
    (_, ann) = (stocked(), translator("ann"))
    tab = ann.client.open_tab("/volumes/2")
    tab.type("First day", "2027-02-28")
    tab.click("Book a copy")
    expect tab.is_visible("That day has already passed.")
  })
}

test "there's no form for a sealed volume, or for someone with no project" with test_tabs {
  play(() => {
    (librarian, ann) = (stocked(), translator("ann"))
    tab = ann.client.open_tab("/volumes/6")
    expect tab.has_text(css(".taped"), "It has Madame Bovary in English")
    expect not tab.is_visible("Book a copy")
    expect librarian.open_tab("/volumes/6").has_text(css(".note"), "first begin a project")
  })
}

test "the form suggests the project that the volume is for" with test_tabs {
  play(() => {
    (_, ann) = (stocked(), translator("ann"))
    dante = begun(ann.client, "Inferno")
    expect ann.client.open_tab("/volumes/{each(1, 10)}").texts(css("option"))[0]
      == "My Madame Bovary"
    tab = ann.client.open_tab("/volumes/21")
    tab.click("Book a copy")
    expect tab.address() == "/projects/{dante}"
  })
}

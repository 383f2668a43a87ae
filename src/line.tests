// Serving the line.
import calls { Seen }
import tasks
import server/scenarios { kill, move_clock, start, wait }
import ../share/days { Days }
import ./booking
import ./cataloging
import ./comparison
import ./copies
import ./desk
import ./helpers {
  Cast, Translator, all_three, anthology, ask, ask_set, begun, book_and_collect, book_set,
  booked_set_of, bookings, cast, commentary, correct_entry, find_translation_in, hand, invited,
  manners, march, play, promised, source_text, statuses, stocked, take_back, translator, tresor,
  whole_line,
}
import ./people
import ./projects
import ./renewal
import ./requests

with scenarios

// ## Bookings that have lost their copy

test "a canceled booking's copy goes to the earliest booking that has lost its own" {
  play(() => {
    (librarian, ann, bo, cy) = (stocked(), translator("ann"), translator("bo"), translator("cy"))
    librarian.send(Server.copies.add(source_text))
    id = ann.book(source_text, 8, 14)
    _ = (bo.book(source_text, 9, 14), cy.book(source_text, 8, 14))
    expect [2, 1].map(it => librarian.send(Server.copies.withdraw(source_text, it))) == [1, 2]
    ann.client.send(Server.booking.cancel(id))
    expect promised(librarian, source_text) == [(0, 9, 14), (2, 8, 14)]
  })
}

test "a booking moves off an overdue copy as its first day begins, though nobody does anything" {
  play(() => {
    (librarian, ann, bo) = (stocked(), translator("ann"), translator("bo"))
    hand(librarian, ann.book(source_text, 1, 1))
    _ = bo.book(source_text, 3, 9)
    wait(38h + 55m)
    expect promised(librarian, source_text) == [(0, 1, 1), (0, 3, 9)]
    wait(6m)
    expect promised(librarian, source_text) == [(0, 1, 1), (1, 3, 9)]
  })
}

test "a new day is served before anyone books, even if it began while the server was down" {
  play(() => {
    (librarian, ann, bo, cy) = (stocked(), translator("ann"), translator("bo"), translator("cy"))
    hand(librarian, ann.book(source_text, 1, 1))
    _ = bo.book(source_text, 2, 9)
    is_down = each(true, false)
    if is_down { kill() }
    move_clock(24h)
    if is_down { start([]) }
    expect cy.book(source_text, 2, 3) fails e and e.message.contains("No copy is free")
    wait(5s)
    expect promised(librarian, source_text) == [(0, 1, 1), (1, 2, 9)]
  })
}

test "a booking on a withdrawn copy comes before a request" {
  play(() => {
    Cast { librarian, ann, bo, cy, .. } = cast()
    (id, _) = (bo.book(source_text, 8, 14), cy.book(source_text, 8, 14))
    ask(ann, source_text, 7, 8, 8)
    _ = librarian.send(Server.copies.withdraw(source_text, 1))
    bo.client.send(Server.booking.cancel(id))
    expect promised(librarian, source_text) == [(0, 8, 14)] and bookings(ann) == []
    librarian.send(Server.copies.restore(source_text, 1))
    expect bookings(ann) == [(source_text, 8, 14)] and bookings(cy) == [(source_text, 8, 14)]
  })
}

test "a booking on an overdue copy comes before a request" {
  play(() => {
    Cast { librarian, ann, bo, cy, di } = cast()
    (_, id) = (
      book_and_collect(librarian, bo, source_text, 7),
      book_and_collect(librarian, di, source_text, 20, 1),
    )
    _ = cy.book(source_text, 8, 14)
    ask(ann, source_text, 3, 8, 12)
    wait(8 * 24h)
    take_back(librarian, id)
    expect promised(librarian, source_text) == [(0, 1, 7), (1, 9, 14)]
    expect bookings(cy) == [(source_text, 9, 14)]
      and whole_line(librarian) == [("ann", [source_text])]
  })
}

// ## Requests

test "an early return goes to those in line, oldest first" {
  play(() => {
    Cast { librarian, ann, bo, cy, di } = cast()
    id = book_and_collect(librarian, bo, commentary, 28)
    expect ask(ann, commentary, 7, 1, 20) is none and ask(cy, commentary, 7, 1, 20) is none
    asks_again = each(false, true)
    if asks_again { ask(ann, commentary, 7, 1, 20) }
    wait(9 * 24h)
    take_back(librarian, id)
    (older, newer) = if asks_again { (cy, ann) } else { (ann, cy) }
    expect bookings(older) == [(commentary, 10, 16)] and bookings(newer) == [(commentary, 17, 23)]
    expect whole_line(librarian) == []
    expect di.book(commentary, 10, 12) fails e and e.message.contains("No copy is free")
  })
}

test "a booking that races a return doesn't jump the line" {
  play(() => {
    Cast { librarian, ann, bo, cy, di } = cast()
    id = book_and_collect(librarian, bo, commentary, 28)
    for who in [copy ann, copy cy] { ask(who, commentary, 7, 1, 20) }
    move_clock(9 * 24h)
    simulate(only: [], () => {
      replies = tasks.map_index(3, i => match i {
        0 => librarian.post_call(Server.desk.take_back([id]))
        1 => di.client.post_call(
          Server.booking.book(commentary, di.project_id, march(10), march(12))
        )
        else => di.client.post_call(
          Server.requests.ask_for_volume(di.project_id, commentary, 3, march(10), march(10))
        )
      })

      expect replies.map(it => it.status()) == [200, 400, 200]
      expect bookings(ann) == [(commentary, 10, 16)] and bookings(cy) == [(commentary, 17, 23)]
      expect bookings(di) == []
    })
  })
}

test "a set that's booked gives its old weeks to an older request" {
  play(() => {
    Cast { librarian, ann, bo, cy, .. } = cast()
    book_set(bo, 8, volumes: [anthology])
    book_set(ann, 36)
    ask_set(cy, [manners], 1, 36, 36)
    ask_set(ann, all_three, 2, 8, 15)
    expect bookings(ann) == all_three.map(it => (it, 36, 49))
    bo.client.send(Server.comparison.cancel(bo.project_id, Seen.of(booked_set_of(bo))))
    expect bookings(ann) == all_three.map(it => (it, 8, 21))
    expect statuses(ann.client, ann.project_id) == [:held, :held, :held]
    expect bookings(cy) == [(manners, 36, 42)] and whole_line(librarian) == []
  })
}

test "a set that can't be had whole is passed over, and keeps its place" {
  play(() => {
    Cast { librarian, ann, cy, di, .. } = cast()
    ids = [manners, anthology].map(it => book_and_collect(librarian, di, it, 28))
    ask_set(ann, [manners, anthology], 1, 1, 20)
    ask_set(cy, [manners], 1, 1, 20)
    wait(4 * 24h)
    take_back(librarian, ids[0])
    expect bookings(cy) == [(manners, 5, 11)] and bookings(ann) == []
    wait(24h)
    take_back(librarian, ids[1])
    expect bookings(ann) == [(manners, 12, 18), (anthology, 12, 18)]
  })
}

test "she's passed over while she has something overdue" {
  play(() => {
    Cast { librarian, ann, bo, cy, .. } = cast()
    (bos, anns) = (bo.book(commentary, 1, 28), book_and_collect(librarian, ann, tresor, 3))
    for who in [copy ann, copy cy] { ask(who, commentary, 7, 1, 20) }
    wait(4 * 24h)
    bo.client.send(Server.booking.cancel(bos))
    expect bookings(cy) == [(commentary, 5, 11)] and bookings(ann) == []
    wait(24h)
    take_back(librarian, anns)
    expect bookings(ann) == [(commentary, 12, 18)]
  })
}

test "a volume that has become sealed waits until she lifts her seal" {
  play(() => {
    Cast { librarian, ann, bo, cy, .. } = cast()
    id = bo.book(commentary, 1, 28)
    for who in [copy ann, copy cy] { ask(who, commentary, 7, 1, 20) }
    wait(4 * 24h)
    find_translation_in(librarian, commentary)
    bo.client.send(Server.booking.cancel(id))
    expect whole_line(librarian) == [("ann", [commentary]), ("cy", [commentary])]
    wait(48h)
    cy.client.send(Server.projects.lift_seal(cy.project_id))
    expect bookings(cy) == [(commentary, 7, 13)] and bookings(ann) == []
  })
}

test "moving her set comes before the line, and a request that needn't wait is booked at once" {
  play(() => {
    Cast { ann, cy, .. } = cast()
    book_set(ann, 8, volumes: [manners])
    ask_set(cy, [manners], 1, 8, 15)
    book_set(ann, 15, volumes: [manners])
    expect bookings(cy) == [(manners, 8, 14)]
    expect ask(ann, tresor, 7, 3, 9) == Days.between(march(3), march(9))
    expect bookings(ann) == [(manners, 15, 28), (tresor, 3, 9)]
  })
}

test "a disabled translator is passed over, and is served as soon as she's enabled" {
  play(() => {
    (Cast { librarian, bo, cy, .. }, (client, flos_id)) = (cast(), invited("flo"))
    flo = Translator { project_id: begun(client, "Inferno"), client }
    id = bo.book(commentary, 1, 28)
    for who in [copy flo, copy cy] { ask(who, commentary, 7, 1, 20) }
    librarian.send(Server.people.set_disabled(flos_id, true))
    bo.client.send(Server.booking.cancel(id))
    expect promised(librarian, commentary) == [(0, 1, 7)] and bookings(cy) == [(commentary, 1, 7)]
    librarian.send(Server.people.set_disabled(flos_id, false))
    expect promised(librarian, commentary) == [(0, 1, 7), (0, 8, 14)]
  })
}

test "a new day takes her under 40, and she's served before a renewal or an early handover" {
  play(() => {
    Cast { librarian, ann, bo, cy, .. } = cast()
    (out, early) = (book_and_collect(librarian, bo, commentary, 2), cy.book(commentary, 5, 6))
    blocker = cy.book(commentary, 3, 4)
    ask(ann, commentary, 2, 3, 3)
    for day in 1..=40 { _ = ann.book(tresor, day, day) }
    cy.client.send(Server.booking.cancel(blocker))
    is_renewal = each(true, false)
    if not is_renewal { take_back(librarian, out) }
    expect whole_line(librarian) == [("ann", [commentary])]

    move_clock(24h)
    if is_renewal {
      expect bo.client.send(Server.renewal.renew(out, march(3))) fails e
        and e.message.contains("promised")
    } else {
      expect hand(librarian, early) fails e and e.message.contains("promised")
    }

    wait(5s)
    expect bookings(ann).last() == (commentary, 3, 4)
  })
}

test "a new day is served before anyone books a set" {
  play(() => {
    Cast { ann, bo, cy, .. } = cast()
    book_set(bo, 3, volumes: [manners])
    ask_set(ann, [manners], 1, 3, 3)
    for day in 1..=40 { _ = ann.book(tresor, day, day) }
    bo.client.send(Server.comparison.cancel(bo.project_id, Seen.of(booked_set_of(bo))))
    move_clock(24h)
    call = Server.comparison.book(cy.project_id, Seen.of(none), [manners], march(3), 1)
    expect cy.client.send(call) fails e and e.message.starts_with("Nothing was changed")
  })
}

test "handing over another copy gives the promised one to the line" {
  play(() => {
    Cast { librarian, ann, bo, cy, .. } = cast()
    (id, passing) = (bo.book(source_text, 1, 5), bo.book(source_text, 6, 10))
    _ = cy.book(source_text, 6, 10)  // This is on copy B.
    bo.client.send(Server.booking.cancel(passing))
    expect ask(ann, source_text, 7, 1, 1) is none
    hand(librarian, id, 1)
    expect bookings(ann) == [(source_text, 1, 7)]
  })
}

test "a new copy, a loss and a correction each serve the line at once" {
  play(() => {
    Cast { librarian, ann, bo, cy, di } = cast()
    (_, late) = (bo.book(commentary, 1, 28), book_and_collect(librarian, cy, tresor, 1))
    for who in [copy ann, copy cy, copy di] { ask(who, commentary, 7, 2, 20) }
    entry = librarian.send(Server.cataloging.entry(commentary))
    find_translation_in(librarian, commentary)
    wait(24h)

    librarian.send(Server.copies.add(commentary))
    expect bookings(di) == [(commentary, 2, 8)]
    correct_entry(librarian, commentary, mistaken => { mistaken = entry })
    expect bookings(ann) == [(commentary, 9, 15)] and bookings(cy) == []
    _ = librarian.send(Server.copies.record_lost(late))
    expect bookings(cy) == [(commentary, 16, 22)]
  })
}

// Serving the line.
import server/scenarios { kill, move_clock, start, wait }
import ./booking { promised, translator }
import ./copies
import ./desk { hand }
import ./main { play }
import ./samples { stocked }

with scenarios

// These are volume numbers. Only the first has two copies.
const source_text = 1

test "a canceled booking's copy goes to the earliest booking that has lost its own" {
  play(() => {
    (librarian, ann, bo, cy) = (stocked(), translator("ann"), translator("bo"), translator("cy"))
    librarian.send(Server.copies.add(source_text))
    id = ann.book(source_text, 8, 14)
    _ = (bo.book(source_text, 9, 14), cy.book(source_text, 8, 14))
    expect [2, 1].map(it => librarian.send(Server.copies.withdraw(source_text, it))) == [1, 2]
    ann.client.send(Server.booking.cancel(id))
    expect promised(librarian, source_text) == [(0, 9, 14), (2, 8, 14)]
  })
}

test "a booking moves off an overdue copy as its first day begins, though nobody does anything" {
  play(() => {
    (librarian, ann, bo) = (stocked(), translator("ann"), translator("bo"))
    hand(librarian, ann.book(source_text, 1, 1))
    _ = bo.book(source_text, 3, 9)
    wait(38h + 55m)
    expect promised(librarian, source_text) == [(0, 1, 1), (0, 3, 9)]
    wait(6m)
    expect promised(librarian, source_text) == [(0, 1, 1), (1, 3, 9)]
  })
}

test "a new day is served before anyone books, even if it began while the server was down" {
  play(() => {
    (librarian, ann, bo, cy) = (stocked(), translator("ann"), translator("bo"), translator("cy"))
    hand(librarian, ann.book(source_text, 1, 1))
    _ = bo.book(source_text, 2, 9)
    is_down = each(true, false)
    if is_down { kill() }
    move_clock(24h)
    if is_down { start([]) }
    expect cy.book(source_text, 2, 3) fails e and e.message.contains("No copy is free")
    wait(5s)
    expect promised(librarian, source_text) == [(0, 1, 1), (1, 2, 9)]
  })
}

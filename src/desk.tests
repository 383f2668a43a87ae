import tasks
import server/scenarios { wait }
import ../share/loan_status { Status }
import ./booking
import ./helpers {
  begun, find_translation_in, hand, invited, march, play, promised, statuses, stocked, translator,
}
import ./loans
import ./projects

with scenarios

test "only a librarian records a handover or a return, and each only once" {
  play(() => {
    (librarian, ann) = (stocked(), translator("ann"))
    id = ann.book(2, 1, 20)
    expect hand(ann.client, id) fails e and e.kind is :forbidden
    expect librarian.send(Server.desk.take_back([id])) fails e
      and e.message.contains("no longer out")
    hand(librarian, id)
    expect hand(librarian, id) fails e and e.message.contains("already been handed over")
    expect ann.client.send(Server.booking.cancel(id)) fails e and e.message.contains("handed over")
    expect ann.client.send(Server.desk.take_back([id])) fails e and e.kind is :forbidden
    expect ann.client.send(Server.loans.current()) fails e and e.kind is :forbidden

    _ = librarian.send(Server.desk.take_back([id]))
    expect librarian.send(Server.desk.take_back([id])) fails e
      and e.message.contains("no longer out")
    expect statuses(ann.client, ann.project_id) == [:returned]
    _ = translator("bo").book(2, 1, 20)  // An early return frees the rest of its days.
  })
}

test "a volume that's sealed after it was booked waits for her, and one that's out is recalled" {
  play(() => {
    (librarian, ann) = (stocked(), translator("ann"))
    (collected, waiting) = (ann.book(2, 1, 20), ann.book(23, 1, 20))
    hand(librarian, collected)
    find_translation_in(librarian, 2)
    gogol = begun(ann.client, "Shinel")
    expect statuses(ann.client, ann.project_id) == [:recalled, :held]
    expect hand(librarian, waiting) fails e and e.message.contains("is sealed for ann")

    ann.client.send(Server.projects.lift_seal(ann.project_id))
    expect hand(librarian, waiting) fails e and e.message.contains("is sealed for ann")
    ann.client.send(Server.projects.lift_seal(gogol))
    hand(librarian, waiting)
  })
}

test "a librarian can't hand herself a volume that's sealed for her" {
  play(() => {
    (_, (lena, _)) = (stocked(), invited("lena", :staff))
    id = lena.send(Server.booking.book(3, begun(lena, "Inferno"), march(1), march(5)))
    _ = begun(lena, "Madame Bovary")
    expect hand(lena, id) fails e and e.message.contains("is sealed for lena")
  })
}

test "a booking can be collected three days early if its copy is free, and not after it ends" {
  play(() => {
    (librarian, ann, bo) = (stocked(), translator("ann"), translator("bo"))
    (soon, later, blocked) = (ann.book(2, 4, 9), ann.book(5, 5, 9), ann.book(11, 3, 9))
    bos = bo.book(11, 1, 2)
    expect statuses(ann.client, ann.project_id) == [:ready, :upcoming, :upcoming]
    expect hand(librarian, later) fails e and e.message.contains("isn't booked for today")
    expect hand(librarian, blocked) fails e and e.message.contains("promised to someone else")
    hand(librarian, soon)
    expect promised(librarian, 2) == [(0, 1, 9)]

    wait(48h)
    expect statuses(bo.client, bo.project_id) == [:missed]
    expect hand(librarian, bos) fails e and e.message.contains("isn't booked for today")
    hand(librarian, blocked)
  })
}

test "an overdue copy goes to nobody else, and its borrower books nothing until it's back" {
  play(() => {
    (librarian, ann, bo) = (stocked(), translator("ann"), translator("bo"))
    (anns, bos) = (ann.book(2, 1, 2), bo.book(2, 3, 9))
    hand(librarian, anns)
    wait(24h)
    expect statuses(ann.client, ann.project_id) == [:out]
    expect librarian.send(Server.booking.availability(2)).shelf.copies == [:out]
    wait(24h)
    expect statuses(ann.client, ann.project_id) == [:overdue]
    expect statuses(bo.client, bo.project_id) == [:no_copy]
    expect hand(librarian, bos) fails e and e.message.contains("0002-A is out")
    expect bo.book(2, 50, 55) fails e and e.message.contains("No copy is free")
    expect ann.book(1, 3, 9) fails e and e.message.contains("Please return “Lire Madame Bovary”")

    _ = librarian.send(Server.desk.take_back([anns]))
    hand(librarian, bos)
    _ = ann.book(1, 3, 9)
  })
}

test "if her copy is late, the desk offers another" {
  play(() => {
    (librarian, ann, bo) = (stocked(), translator("ann"), translator("bo"))
    (anns, bos) = (ann.book(1, 1, 1), bo.book(1, 2, 9))
    hand(librarian, anns)
    wait(24h)
    offered = copy bo.client.send(Server.loans.of_project(bo.project_id)).loans[0]
    expect offered.statuses == [:ready] and offered.copy_index == 1
    expect hand(librarian, bos, each(-1, 0, 2)) fails e and e.kind is :invalid
    hand(librarian, bos, 1)
    expect promised(librarian, 1) == [(0, 1, 1), (1, 2, 9)]
  })
}

test "she isn't handed a second copy, early or while her first is overdue" {
  play(() => {
    (librarian, ann) = (stocked(), translator("ann"))
    (first, next) = (ann.book(1, 1, 2), ann.book(1, 3, 9))
    expect statuses(ann.client, ann.project_id) == [:ready, :upcoming]
    hand(librarian, first)
    expect hand(librarian, next, 1) fails e
      and e.message.contains("ann (ann@example.com) already has")
    wait(48h)
    expect statuses(ann.client, ann.project_id) == [:overdue, :awaits_her_copy]
    expect hand(librarian, next, 1) fails e
      and e.message.contains("ann (ann@example.com) already has")
    _ = librarian.send(Server.desk.take_back([first]))
    hand(librarian, next, 1)
  })
}

test "if one handover of several is refused, none is recorded" {
  play(() => {
    (librarian, ann) = (stocked(), translator("ann"))
    both =
      [ann.book(1, 1, 9), ann.book(2, 20, 29)].map(loan_id => Handover { loan_id, copy_index: 0 })
    expect librarian.send(Server.desk.hand_over(both)) fails e and e.kind is :invalid
    expect statuses(ann.client, ann.project_id) == [:ready, :upcoming]
  })
}

test "when a handover races a cancellation, just one of them happens" {
  play(() => {
    simulate(only: [], () => {
      (librarian, ann) = (stocked(), translator("ann"))
      loan_id = ann.book(2, 1, 9)
      replies = tasks.map_index(2, i => if i == 0 {
        librarian.post_call(Server.desk.hand_over([Handover { loan_id, copy_index: 0 }]))
      } else {
        ann.client.post_call(Server.booking.cancel(loan_id))
      })

      expect replies.count(reply => reply.status() == 200) == 1
      expected: Status = if replies[0].status() == 200 { :out } else { :canceled }
      expect statuses(ann.client, ann.project_id) == [expected]
    })
  })
}

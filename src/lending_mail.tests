import test_tabs { css }
import server/scenarios { checkpoint, kill, set_peer, start, wait }
import ./booking
import ./desk
import ./helpers {
  Cast, all_three, anthology, ask, ask_set, book_and_collect, book_set, booked_set_of, bookings,
  cast, commentary, hand, id_of, mail_to, manners, new_version, play, play_with, promised,
  requests_of, statuses, take_back, tresor, whole_line,
}
import ./people
import ./projects

with scenarios

const anns_week =
  "Your request has been booked for March 10, 2027 to March 16, 2027:\n\n- Lire Madame Bovary"

test "when the line books for two people, each is mailed only her own days" {
  play(() => {
    Cast { librarian, ann, bo, cy, .. } = cast()
    (id, since) = (book_and_collect(librarian, bo, commentary, 28), checkpoint())
    for who in [copy ann, copy cy] { ask(who, commentary, 7, 1, 20) }
    wait(9 * 24h)
    take_back(librarian, id)
    wait(1m)
    expect mail_to("ann", since) == [anns_week]
    expect mail_to("cy", since) == [
      "Your request has been booked for March 17, 2027 to March 23, 2027:\n\n- Lire Madame Bovary",
    ]
    expect since.outgoing_calls("MAIL").size == 2
    expect since.places_reached("https://app.example/projects/{ann.project_id}")
      == [:mail("ann@example.com")]
    expect not since.was_logged("Lire Madame Bovary")
  })
}

test "mail waits for the relay, and a request lapses though nobody uses the site" {
  play(() => {
    Cast { librarian, ann, bo, cy, .. } = cast()
    (id, since) = (book_and_collect(librarian, bo, commentary, 28), checkpoint())
    ask(ann, commentary, 7, 1, 20)
    ask(cy, commentary, 7, 1, 16)
    wait(9 * 24h)
    set_peer("smtp", :down)
    take_back(librarian, id)
    expect bookings(ann) == [(commentary, 10, 16)]
      and whole_line(librarian) == [("cy", [commentary])]
    wait(4 * 24h)  // That's longer than a queue usually keeps trying.
    expect mail_to("ann", since) == [] and not since.was_logged("Lire Madame Bovary")

    kill()
    set_peer("smtp", :ok)
    start([])
    wait(2 * 24h + 14h)
    expect mail_to("ann", since) == [anns_week]
    expect requests_of(cy).size == 1 and mail_to("cy", since) == []
    wait(2h)
    expect mail_to("cy", since) == [
      "Your request for 7 days, starting March 1, 2027 to March 16, 2027, couldn't be booked and has lapsed:\n\n- Lire Madame Bovary",
    ]
    expect whole_line(librarian) == []
  })
}

test "only those who waited are mailed, and a set's mail has each title" {
  play(() => {
    (Cast { ann, cy, .. }, since) = (cast(), checkpoint())
    book_set(ann, 8, volumes: [manners])
    book_set(cy, 50, volumes: [anthology])
    ask_set(cy, [manners, anthology], 1, 8, 15)
    expect ask_set(ann, [manners], 2, 15, 15) is not none and ask(ann, tresor, 7, 3, 9) is not none
    wait(1m)
    expect mail_to("ann", since) == []
    expect mail_to("cy", since) == [
      """
        Your request has been booked for March 8, 2027 to March 14, 2027:

        - Madame Bovary: Provincial Manners
        - A Century of French Writing

        This replaces what you hadn't collected of the project's set.
        """,
    ]
  })
}

test "a set from the line replaces only what she hadn't collected, and its mail says so" {
  play(() => {
    (Cast { librarian, ann, di, .. }, since) = (cast(), checkpoint())
    book_set(ann, 1)
    ann.client.send(Server.projects.lift_seal(ann.project_id))
    collected = copy (booked_set_of(ann)?.loan_ids.first() else "")
    hand(librarian, collected)
    dis = di.book(anthology, 15, 28)
    expect ask_set(ann, [new_version, anthology], 1, 15, 15) is none
    di.client.send(Server.booking.cancel(dis))

    expect statuses(ann.client, ann.project_id) == [:out, :upcoming, :upcoming]
    expect all_three.map(it => promised(librarian, it))
      == [[(0, 1, 14)], [(0, 15, 21)], [(0, 15, 21)]]
    expect bookings(ann) == [(new_version, 15, 21), (anthology, 15, 21)]
    wait(1m)
    expect mail_to("ann", since).map(it => Text(it.lines().last() else ""))
      == ["This replaces what you hadn't collected of the project's set."]
    expect ann.client.send(Server.booking.cancel(collected)) fails e
      and e.message == "That has been handed over, so it can't be canceled."
  })
}

test "a disabled translator's request stays in line until it lapses, and she's mailed then"
    with test_tabs {
  play(() => {
    (Cast { librarian, ann, bo, .. }, since) = (cast(), checkpoint())
    bos = bo.book(commentary, 1, 28)
    ask(ann, commentary, 1, 5, 5)
    librarian.send(Server.people.set_disabled(id_of(librarian, "ann"), true))
    bo.client.send(Server.booking.cancel(bos))
    desk = librarian.open_tab("/desk?tray=line")
    expect desk.texts(css(".reasons span"))
      == ["Nothing is in its way, unless the account is disabled."]
    desk.close()  // Days pass slowly in a scene with an open tab.

    wait(4 * 24h)
    expect whole_line(librarian) == [("ann", [commentary])] and mail_to("ann", since) == []
    wait(24h)
    expect mail_to("ann", since) == [
      "Your request for 1 day, starting March 5, 2027, couldn't be booked and has lapsed:\n\n- Lire Madame Bovary",
    ]
  })
}

test "a request lapses at the library's own midnight" {
  play_with(["TZ=JST-9"], () => {
    (Cast { ann, cy, .. }, since) = (cast(), checkpoint())
    book_set(ann, 1, volumes: [manners])
    ask_set(cy, [manners], 2, 1, 1)
    wait(5h + 55m)  // A scene starts at 18:00 there.
    expect requests_of(cy).size == 1
    wait(6m)
    expect mail_to("cy", since) == [
      "Your request for 2 weeks, starting March 1, 2027, couldn't be booked and has lapsed:\n\n- Madame Bovary: Provincial Manners",
    ]
  })
}

test "after a crash or a failing disk, she has the booking and its mail, or else her place" {
  play(() => {
    Cast { librarian, ann, bo, .. } = cast()
    (id, since) = (book_and_collect(librarian, bo, commentary, 28), checkpoint())
    ask(ann, commentary, 7, 10, 10)
    _ = simulate(() => librarian.post_call(Server.desk.take_back([id])))
    wait(15m)
    if requests_of(ann).is_empty() {
      // A crash just as the relay takes a mail has it sent again.
      expect bookings(ann) == [(commentary, 10, 16)]
        and Set.of(mail_to("ann", since)) == Set.of([Text(anns_week)])
    } else {
      expect bookings(ann) == [] and mail_to("ann", since) == []
      take_back(librarian, id)
    }
  })
}

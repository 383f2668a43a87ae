// Lending a copy at the desk.
import tasks
import test_tabs { BrowserTab, css }
import server/scenarios {
  TestClient, becomes_true, checkpoint, kill, move_clock, set_peer, start, wait,
}
import ./booking
import ./copies
import ./helpers {
  Cast, Translator, ask, begun, bookings, cast, commentary, id_of, invited, joined_as, lend_at_desk,
  mail_to, march, play, play_with, promised, signed_in, source_text, stocked, take_back, translator,
  tresor, whole_line,
}
import ./loans { LoanList }
import ./people
import ./projects
import ./renewal
import ./requests { ListedRequest }
import ./statement { Statement }

with scenarios

// Returns the reason, once it has checked that nothing of hers has changed, and nobody was mailed.
fn refusal(librarian: TestClient, typed: Str, who: Translator, last: Int = 28) -> Text {
  wait(1m)  // for any mail that's on its way
  (before, since) = (records(librarian, who), checkpoint())
  _ = lend_at_desk(librarian, typed, who, last) catch e {
    wait(1m)
    expect e.kind is :invalid and records(librarian, who) == before
    expect since.outgoing_calls("MAIL").is_empty()
    return e.message
  }

  "It was accepted."
}

fn records(librarian: TestClient, who: Translator) -> (LoanList, List<ListedRequest>, Statement) {
  (
    librarian.send(Server.loans.of_project(who.project_id)),
    librarian.send(Server.requests.everyones()),
    librarian.send(Server.statement.of_project(who.project_id)),
  )
}

fn statement_of(who: Translator) -> Statement {
  who.client.send(Server.statement.of_project(who.project_id))
}

test "a librarian finds a copy by its shelfmark, or is told what's wrong with that" {
  play(() => {
    librarian = stocked()
    expect librarian.send(Server.walk_up.look_up("1-b")) == :found(ShelvedCopy {
      volume_number: 1,
      copy_index: 1,
      title: "Madame Bovary: mœurs de province",
    })

    for (typed, reason) in [
      ("9999-A", "No volume has the number 9999."),
      ("0-a", "No volume has the number 0000."),
      ("2-b", "“Lire Madame Bovary” has no copy 0002-B."),
      ("0002", "Enter a shelfmark such as 0002-A."),
    ] {
      expect librarian.send(Server.walk_up.look_up(typed)) == :unknown(reason)
    }

    expect translator("ann").client.send(Server.walk_up.look_up("1-b")) fails e
      and e.kind is :forbidden
  })
}

test "she has the very copy that she's lent, and renews and returns it like any other" {
  play(() => {
    (librarian, ann) = (stocked(), translator("ann"))
    id = lend_at_desk(librarian, "1-b", ann, 10)
    listed = ann.client.send(Server.loans.of_project(ann.project_id)).loans
    expect listed.map(it => (it.shelfmark, it.statuses, it.is_in_set))
      == [("0001-B", [:out], false)]
    expect librarian.send(Server.booking.availability(1)).shelf.copies == [:on_shelf, :out]
    expect promised(librarian, 1) == [(1, 1, 10)]

    wait(7 * 24h)
    ann.client.send(Server.renewal.renew(id, march(36)))
    expect promised(librarian, 1) == [(1, 1, 36)]
    wait(14 * 24h)
    take_back(librarian, id)
    expect statement_of(ann).before.map(it => (it.shelfmark, it.handed, it.closed))
      == [("0001-B", march(1), some(march(22)))]
  })
}

test "her account has each loan from the desk on its own side of the seal" {
  play(() => {
    (librarian, ann) = (stocked(), translator("ann"))
    _ = lend_at_desk(librarian, "0010-A", ann)
    ann.client.send(Server.projects.lift_seal(ann.project_id))
    _ = lend_at_desk(librarian, "0011-A", ann)
    expect statement_of(ann).before.map(it => it.shelfmark) == ["0010-A"]
    expect statement_of(ann).after.map(it => it.shelfmark) == ["0011-A"]
  })
}

test "each refusal has its own reason, and changes nothing" {
  play(() => {
    (librarian, ann, bo) = (stocked(), translator("ann"), translator("bo"))
    _ = lend_at_desk(librarian, "0010-A", bo)
    _ = librarian.send(Server.copies.withdraw(11, 0))
    for (typed, last, reason) in [
      ("9999-A", 28, "No volume has the number 9999."),
      ("0002-B", 28, "“Lire Madame Bovary” has no copy 0002-B."),
      ("0010-A", 28, "0010-A is already out to bo (bo@example.com)."),
      ("0011-A", 28, "0011-A is withdrawn."),
      ("0002-A", 0, "That last day has already passed."),
      ("0002-A", 85, "A loan can last up to 12 weeks."),
    ] {
      expect refusal(librarian, typed, ann, last) == reason
    }

    _ = (lend_at_desk(librarian, "0002-A", ann, 1), lend_at_desk(librarian, "0001-A", ann, 84))
    expect promised(librarian, 2) == [(0, 1, 1)] and promised(librarian, 1) == [(0, 1, 84)]
    wait(30 * 24h)  // Bo's days are over, but he still has the copy.
    expect refusal(signed_in("admin"), "0010-A", translator("cy"), 40).contains("already out to bo")
  })
}

test "her usual limits apply, and a disabled translator is lent nothing" {
  play(() => {
    (librarian, ann, bo) = (stocked(), translator("ann"), translator("bo"))
    _ = ann.book(source_text, 8, 14)
    expect refusal(librarian, "0001-B", ann, 8)
      == "ann (ann@example.com) already has “Madame Bovary: mœurs de province”, out or booked, for some of those days."
    _ = lend_at_desk(librarian, "0001-B", ann, 7)
    expect promised(librarian, source_text) == [(0, 8, 14), (1, 1, 7)]

    wait(8 * 24h)
    expect refusal(librarian, "0011-A", ann)
      == "ann (ann@example.com) has to return “Madame Bovary: mœurs de province” first. It's overdue."
    librarian.send(Server.people.set_disabled(id_of(librarian, "bo"), true))
    expect refusal(librarian, "0011-A", bo) == "The account of bo (bo@example.com) is disabled."
  })
}

test "her limits count the loans of all her projects" {
  play(() => {
    (librarian, ann) = (stocked(), translator("ann"))
    dante = Translator { ..ann, project_id: begun(ann.client, "Inferno") }
    for day in 1..=39 { _ = dante.book(tresor, day, day) }
    expect refusal(librarian, "0010-B", ann).contains("already has “Trésor")
    _ = lend_at_desk(librarian, "0001-A", ann)
    expect refusal(librarian, "0002-A", ann)
      == "ann (ann@example.com) can have up to 40 volumes out or booked at once."
  })
}

test "a translator can't lend, to herself or to anyone else" {
  play(() => {
    (librarian, ann, bo) = (stocked(), translator("ann"), translator("bo"))
    since = checkpoint()
    replies = [copy ann.project_id, copy bo.project_id, "no-such-project"].map(
      id => ann.client.post_call(Server.walk_up.lend("0002-A", id, march(28)))
    )
    expect replies.all(it => it.status() == 403 and it.body == replies[0].body)
    wait(1m)
    expect librarian.send(Server.loans.current()).loans == []
    expect since.outgoing_calls("MAIL").is_empty()
  })
}

test "a volume that any project of hers seals isn't lent, even to a librarian by herself" {
  play(() => {
    (_, (lena, _)) = (stocked(), invited("lena", :staff))
    emma = Translator { client: lena, project_id: begun(lena, "Madame Bovary") }
    dante = Translator { ..emma, project_id: begun(lena, "Inferno") }
    for who in [copy emma, copy dante] {
      expect refusal(lena, each("0003-A", "0006-A"), who)
        .ends_with("is sealed for lena (lena@example.com), who has to lift the seal first.")
    }

    lena.send(Server.projects.lift_seal(emma.project_id))
    _ = lend_at_desk(lena, "0003-A", dante)
    expect statement_of(emma).after.map(it => it.shelfmark) == ["0003-A"]
  })
}

test "a copy isn't lent for days that are promised, though another copy is free" {
  play(() => {
    Cast { librarian, ann, bo, cy, .. } = cast()
    _ = (bo.book(source_text, 20, 25), cy.book(source_text, 8, 14), bo.book(commentary, 1, 1))
    expect refusal(librarian, "0001-A", ann, each(8, 28))
      == "0001-A is booked, so it can only be lent until March 7, 2027."
    expect refusal(librarian, "0002-A", ann) == "0002-A is booked by someone else for today."
    _ = lend_at_desk(librarian, "0001-A", ann, 7)
    expect promised(librarian, source_text) == [(0, 20, 25), (0, 8, 14), (0, 1, 7)]
    wait(24h)
    _ = lend_at_desk(librarian, "0002-A", ann)  // Bo's booking has lapsed.
  })
}

test "a new day is served before a copy is lent, and her own request stays in line" {
  play(() => {
    Cast { librarian, ann, bo, cy, .. } = cast()
    blocker = bo.book(commentary, 3, 4)
    for who in [copy ann, copy cy] { ask(who, commentary, 2, 3, 3) }
    for day in 1..=40 { _ = ann.book(tresor, day, day) }
    librarian.send(Server.people.set_disabled(id_of(librarian, "cy"), true))
    bo.client.send(Server.booking.cancel(blocker))

    move_clock(24h)  // This takes Ann under 40.
    expect lend_at_desk(librarian, "0002-A", bo, 3) fails e and e.message.contains("until March 2")
    librarian.send(Server.people.set_disabled(id_of(librarian, "cy"), false))
    _ = lend_at_desk(librarian, "0002-A", cy, 2)
    expect promised(librarian, commentary) == [(0, 3, 4), (0, 2, 2)]
    expect bookings(ann).last() == (commentary, 3, 4)
    expect whole_line(librarian) == [("cy", [commentary])]
  })
}

test "when two librarians and a booking race for one copy, just one has it" {
  play(() => {
    (Cast { librarian, ann, bo, cy, .. }, (lena, _)) = (cast(), invited("lena", :staff))
    simulate(only: [], () => {
      replies = tasks.map_index(3, i => match i {
        0 => librarian.post_call(Server.walk_up.lend("2-a", ann.project_id, march(10)))
        1 => lena.post_call(Server.walk_up.lend("2-a", bo.project_id, march(11)))
        else => cy.client.post_call(Server.booking.book(2, cy.project_id, march(1), march(12)))
      })

      expect replies.map(it => it.status()).sorted() == [200, 400, 400]
      winner = replies.find_where(it => it.status() == 200) else panic("one was accepted")
      expect promised(librarian, commentary) == [(0, 1, 10 + winner)]
    })
  })
}

// ## Her mail

const anns_mail = """
  This copy has been lent to you at the desk, until March 28, 2027:

  - Lire Madame Bovary (0002-A)

  If you didn't borrow it, please tell a librarian.
  """

test "a loan is saved while the relay is down, and its mail follows" {
  play(() => {
    (librarian, ann) = (stocked(), translator("ann"))
    since = checkpoint()
    set_peer("smtp", :down)
    _ = lend_at_desk(librarian, "2-a", ann)
    wait(4 * 24h)  // That's longer than a queue usually keeps trying.
    expect promised(librarian, commentary) == [(0, 1, 28)] and mail_to("ann", since) == []

    kill()
    set_peer("smtp", :ok)
    start([])
    wait(1h)
    expect mail_to("ann", since) == [anns_mail] and not since.was_logged("Lire Madame Bovary")
    expect since.places_reached("https://app.example/projects/{ann.project_id}")
      == [:mail("ann@example.com")]
  })
}

test "a loan that's sent again after a crash or a failing disk is saved once, with its mail" {
  play(() => {
    (librarian, ann) = (stocked(), translator("ann"))
    (same_call, since) = (librarian.with_header("idempotency-key", "first-loan"), checkpoint())
    call = Server.walk_up.lend("0002-A", ann.project_id, march(28))
    _ = simulate(() => same_call.post_call(call))
    wait(15m)
    expect mail_to("ann", since).is_empty() == promised(librarian, commentary).is_empty()

    _ = same_call.send(call)
    wait(15m)
    expect promised(librarian, commentary) == [(0, 1, 28)]

    // A crash just as the relay takes a mail has it sent again.
    expect Set.of(mail_to("ann", since)) == Set.of([Text(anns_mail)])
  })
}

// ## Through the page

// Opens the form, and chooses the first project that's offered for those words.
fn filled_in(librarian: TestClient, shelfmark: Str, words: Str) -> BrowserTab {
  desk = librarian.open_tab("/desk")
  desk.click("Lend a copy")
  desk.type("Shelfmark", shelfmark)
  desk.type("Project", words)
  desk.press("down")
  desk.press("enter")
  desk
}

test "one press lends a copy, once, even if the reply is lost" with test_tabs {
  play(() => {
    (librarian, ann, _) = (stocked(), translator("ann"), translator("bo"))
    (desk, since) = (filled_in(librarian, "0002-A", "ann"), checkpoint())
    expect desk.texts(css(".looked-up")) == ["Lire Madame Bovary"]
    expect desk.value("Last day") == "2027-03-28"
    desk.set_network(each(:ok, :lost_reply(1)))
    desk.click("Lend it")
    expect becomes_true(45s, () => {
      desk.is_visible("Lent 0002-A to ann (ann@example.com), until Mar 28, 2027.")
    })

    wait(1m)
    hers = ann.client.open_tab("/projects/{ann.project_id}")
    expect not desk.is_visible("Lend it")
    desk.click("Out (1)")
    for tab in [copy desk, copy hers] {
      expect tab.texts(css(".loan-status")) == ["Out"]
      expect tab.is_visible("0002-A") and tab.is_visible("Mar 1 – Mar 28, 2027")
    }

    hers.click("Account of borrowing")
    expect hers.texts(css("#before cite")) == ["Lire Madame Bovary"]
    expect hers.texts(css("#before td:first-child")) == ["Mar 1, 2027"]
    expect mail_to("ann", since) == [anns_mail] and mail_to("bo", since) == []

    desk.click("Lend a copy")  // The next loan starts afresh.
    expect desk.value("Shelfmark") == "" and desk.value("Project") == ""
  })
}

test "after a refusal the form keeps what was entered, so one field can be mended" with test_tabs {
  play(() => {
    (librarian, ann, bo) = (stocked(), translator("ann"), translator("bo"))
    _ = bo.book(source_text, 8, 14)
    desk = filled_in(librarian, "1-c", "ann")
    unknown = "“Madame Bovary: mœurs de province” has no copy 0001-C."
    expect desk.texts(css(".looked-up")) == [unknown]
    desk.type("Last day", "2027-03-10")
    desk.click("Lend it")
    expect desk.texts(css(".form-error")) == [unknown]

    desk.type("Shelfmark", "1-a")
    desk.click("Lend it")
    wait(15s)
    expect desk.texts(css(".form-error"))
      == ["0001-A is booked, so it can only be lent until March 7, 2027."]
    expect ["Shelfmark", "Project", "Last day"].map(it => desk.value(it))
      == ["1-a", "ann (ann@example.com): My Madame Bovary, into English", "2027-03-10"]

    desk.type("Shelfmark", "1-b")
    desk.click("Lend it")
    expect promised(librarian, source_text) == [(0, 8, 14), (1, 1, 10)]
    expect statement_of(ann).before.map(it => it.shelfmark) == ["0001-B"]
  })
}

test "a project is found by its translator's name or address, and is never guessed" with test_tabs {
  play(() => {
    (librarian, ann, namesake) =
      (stocked(), joined_as("ann", "Ann Léger"), joined_as("al", "Ann Léger"))
    _ = (translator("bo"), begun(namesake, "Madame Bovary"))
    (english, _) = (begun(ann, "Madame Bovary"), begun(ann, "Madame Bovary", :german))
    desk = librarian.open_tab("/desk")
    desk.click("Lend a copy")
    desk.type("Shelfmark", "2-a")
    for (words, count) in [("leger ann", 3), ("AL@", 1), ("Bo", 1), ("cy", 0), ("ann@", 2)] {
      desk.type("Project", words)
      expect desk.count(css("[role=option]")) == count
    }

    desk.click("Lend it")
    expect desk.is_visible("Choose one of the options.")
    desk.type("Project", "Ann Léger (ann@example.com): My Madame Bovary, into English")
    desk.click("Lend it")
    expect librarian.send(Server.loans.current()).loans.map(it => it.project_id) == [english]
  })
}

test "the form offers 28 days from the library's own today, even overnight" with test_tabs {
  play_with(["TZ=JST-9"], () => {
    (librarian, _) = (stocked(), translator("ann"))
    desk = filled_in(librarian, "2-a", "ann")
    wait(7h)  // A scene starts at 18:00 there.
    expect desk.value("Last day") == "2027-03-29"
    desk.click("Lend it")
    expect promised(librarian, commentary) == [(0, 2, 29)]
  })
}

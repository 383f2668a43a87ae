// What she and the desk are told when something is wrong with a loan, or several things are.
import test_tabs { BrowserTab, css, in_row }
import server/scenarios { TestClient, wait }
import ./copies
import ./helpers {
  Translator, begun, book_set, hand, joined, lend_at_desk, play, statuses, stocked, take_back,
  translator,
}
import ./loans
import ./projects

with scenarios, test_tabs

const held = "Held under seal"
const no_copy = "Booked, but no copy"

fn screen_of(who: Translator) -> BrowserTab { who.client.open_tab("/projects/{who.project_id}") }

fn shown(tab: BrowserTab, row: Str) -> List<Text> { tab.texts(in_row(row, css(".loan-status"))) }

fn figure(desk: BrowserTab, label: Str) -> Text {
  at = desk.texts(css(".stats dt")).find(label) else panic("no such figure")
  copy desk.texts(css(".stats dd"))[at]
}

// ## A set that has lost a copy

// Di has the only copy of 0003 until March 5, and Ann's set has it from March 8. Returns Di's loan.
fn set_after_di(librarian: TestClient, ann: Translator) -> Text {
  client = joined("di")
  di = Translator { project_id: begun(client, "Madame Bovary", :german), client }
  id = lend_at_desk(librarian, "0003-A", di, 5)
  book_set(ann, 8, weeks: 3)
  id
}

fn set_statuses(tab: BrowserTab) -> List<List<Text>> {
  [
    "Madame Bovary: Provincial Manners",
    "Madame Bovary: A New Version",
    "A Century of French Writing",
  ].map(it => shown(tab, it))
}

// The titles in the question that she's asked before lifting the seal, which she then keeps.
fn named_before_lifting(hers: BrowserTab) -> List<Text> {
  hers.click("Lift the seal")
  named = hers.texts(css("dialog cite"))
  hers.click("Keep it sealed")
  named
}

test "a held booking whose copy is lost says so, and so does the question before she lifts the seal" {
  play(() => {
    (librarian, ann) = (stocked(), translator("ann"))
    dis = set_after_di(librarian, ann)
    (hers, desk) = (screen_of(ann), librarian.open_tab("/desk?tray=booked"))
    _ = librarian.send(Server.copies.record_lost(dis))
    wait(15s)
    for tab in [copy hers, copy desk] {
      expect set_statuses(tab) == [[held, no_copy], [held], [held]]
    }

    expect (figure(desk, held), figure(desk, no_copy)) == ("3", "1")
    expect named_before_lifting(hers) == ["Madame Bovary: Provincial Manners"]
    expect hers.is_visible("Sealed while drafting")

    librarian.send(Server.copies.add(3))
    wait(15s)
    for tab in [copy hers, copy desk] { expect set_statuses(tab) == [[held], [held], [held]] }
    expect (figure(desk, held), figure(desk, no_copy)) == ("3", "0")
    expect named_before_lifting(hers).is_empty()
  })
}

test "a held booking whose copy is late says so from its first day, until that's back" {
  play(() => {
    (librarian, ann) = (stocked(), translator("ann"))
    dis = set_after_di(librarian, ann)
    wait(24h * 6)
    (hers, desk) = (screen_of(ann), librarian.open_tab("/desk?tray=booked"))
    for tab in [copy hers, copy desk] { expect set_statuses(tab) == [[held], [held], [held]] }
    wait(24h)
    for tab in [copy hers, copy desk] {
      expect set_statuses(tab) == [[held, no_copy], [held], [held]]
    }

    take_back(librarian, dis)
    wait(15s)
    for tab in [copy hers, copy desk] { expect set_statuses(tab) == [[held], [held], [held]] }
    anns = copy ann.client.send(Server.loans.of_project(ann.project_id)).loans[0].id
    expect hand(librarian, anns) fails e and e.message.contains("is sealed for ann")
  })
}

test "the question follows a loss while it's open, names only that set, and doesn't stop her" {
  play(() => {
    (librarian, ann) = (stocked(), translator("ann"))
    dis = set_after_di(librarian, ann)
    _ = ann.book(2, 8, 14)
    book_set(Translator { ..ann, project_id: begun(ann.client, "Inferno") }, 8, volumes: [20])
    for number in [2, 20] { _ = librarian.send(Server.copies.withdraw(number, 0)) }
    hers = screen_of(ann)
    hers.click("Lift the seal")
    expect hers.count(css("dialog cite")) == 0 and hers.is_focused("Keep it sealed")
    _ = librarian.send(Server.copies.record_lost(dis))
    wait(15s)
    expect hers.texts(css("dialog cite")) == ["Madame Bovary: Provincial Manners"]
    hers.click("My draft is finished")
    expect hers.is_visible("Seal lifted") and hers.count(css("dialog")) == 0
    expect set_statuses(hers) == [[no_copy], ["Booked"], ["Booked"]]
  })
}

// ## A translation that she has at home

const recalled = "Now sealed: return unread"

fn recall_figures(desk: BrowserTab) -> (Text, Text) {
  (figure(desk, "Overdue"), figure(desk, "Out, but now sealed"))
}

fn recalls(tab: BrowserTab) -> List<Text> { tab.texts(css(".recall li")) }

test "a project that seals a volume which she has out warns her off it, even once it's overdue" {
  play(() => {
    (librarian, dante) = (stocked(), translator("ann", "Inferno"))
    id = lend_at_desk(librarian, "0003-A", dante, 5)
    flaubert = Translator { ..dante, project_id: begun(dante.client, "Madame Bovary") }
    wait(24h * 6)
    (sealing, borrowing) = (screen_of(flaubert), screen_of(dante))
    desk = librarian.open_tab("/desk?tray=out")
    for tab in [copy borrowing, copy desk] {
      expect shown(tab, "0003-A") == [recalled, "2 days overdue"]
    }

    expect recall_figures(desk) == ("1", "1") and desk.is_visible("Out (1)")
    expect recalls(sealing) == ["Madame Bovary: Provincial Manners 0003-A"]
    expect recalls(borrowing).is_empty()

    if each(true, false) {
      take_back(librarian, id)
      wait(15s)
      expect recall_figures(desk) == ("0", "0")
    } else {
      dante.client.send(Server.projects.lift_seal(flaubert.project_id))
      wait(15s)
      expect recall_figures(desk) == ("1", "0")
      for tab in [copy borrowing, copy desk] { expect shown(tab, "0003-A") == ["2 days overdue"] }
    }

    expect sealing.count(css(".recall")) == 0
  })
}

test "each project that seals it warns her as soon as it's begun, and a librarian sees that too" {
  play(() => {
    (librarian, dante) = (stocked(), translator("ann", "Inferno"))
    for mark in ["0003-A", "0006-A", "0010-B"] { _ = lend_at_desk(librarian, mark, dante, 5) }
    [flaubert, baudelaire] = ["Madame Bovary", "Les Fleurs du mal"].map(title => {
      Translator { ..dante, project_id: begun(dante.client, title) }
    }) else panic("there are two")

    in_both = "A Century of French Writing 0006-A"
    for reader in [copy dante.client, copy librarian] {
      tab = reader.open_tab("/projects/{flaubert.project_id}")
      expect recalls(tab) == ["Madame Bovary: Provincial Manners 0003-A", in_both]
      expect tab.has_text(css(".recall"), "return them unread")
      expect tab.has_text(css("#loans"), "Nothing is out or booked for this project.")
    }

    dante.client.send(Server.projects.lift_seal(flaubert.project_id))
    expect recalls(screen_of(flaubert)).is_empty()
    tab = screen_of(baudelaire)
    expect recalls(tab) == [in_both] and tab.has_text(css(".recall"), "return it unread")
    expect recalls(screen_of(translator("bo"))).is_empty()
  })
}

test "the warning asks her to return it, and tells a librarian who should" {
  play(() => {
    (librarian, dante) = (stocked(), translator("ann", "Inferno"))
    _ = lend_at_desk(librarian, "0003-A", dante)
    address = "/projects/{begun(dante.client, "Madame Bovary")}"
    expect dante.client.open_tab(address).texts(css(".recall strong"))
      == ["You have 1 volume out that this project seals. Please return it unread."]
    expect librarian.open_tab(address).texts(css(".recall strong"))
      == ["ann has 1 volume out that this project seals, and should return it unread."]
  })
}

// ## A booking that waits for her own copy

const waiting = "Waiting for her other copy to come back"

test "a booking whose copy is in waits for her other one, and isn't counted as having none" {
  play(() => {
    (librarian, ann) = (stocked(), translator("ann"))
    (booked, lent) = (ann.book(1, 8, 14), lend_at_desk(librarian, "0001-B", ann, 7))
    wait(24h * 7)
    (hers, desk) = (screen_of(ann), librarian.open_tab("/desk?tray=booked"))
    for tab in [copy hers, copy desk] { expect shown(tab, "0001-A") == [waiting] }
    expect figure(desk, no_copy) == "0"
      and hers.is_visible("Cancel Madame Bovary: mœurs de province")
    expect hand(librarian, booked) fails e and e.message.contains("already has")

    take_back(librarian, lent)
    wait(15s)
    desk.click("To hand over (1)")
    for tab in [copy hers, copy desk] { expect shown(tab, "0001-A") == ["Ready to collect"] }
  })
}

test "if the copy that she still has is the only one, her booking has no copy" {
  play(() => {
    (librarian, ann) = (stocked(), translator("ann"))
    _ = (ann.book(2, 8, 14), lend_at_desk(librarian, "0002-A", ann, 7))
    wait(24h * 7)
    desk = librarian.open_tab("/desk?tray=booked")
    expect screen_of(ann).texts(css(".loan-status")) == ["1 day overdue", no_copy]
    expect shown(desk, "0002-A") == [no_copy] and figure(desk, no_copy) == "1"
  })
}

test "it waits for her other copy from when it could be collected, and says so under seal too" {
  play(() => {
    (librarian, dante) = (stocked(), translator("ann", "Inferno"))
    _ = (dante.book(4, 8, 14), lend_at_desk(librarian, "0004-B", dante, 7))
    wait(24h * 3)
    hers = screen_of(dante)
    expect shown(hers, "0004-A") == ["Booked"]
    wait(24h)
    expect shown(hers, "0004-A") == [waiting]
    _ = begun(dante.client, "Madame Bovary")
    wait(15s)
    expect shown(hers, "0004-A") == [held, waiting] and shown(hers, "0004-B") == [recalled]
  })
}

test "a page from before a deploy is sent the statuses by the names that it knows" {
  play(() => {
    (librarian, ann) = (stocked(), translator("ann"))
    _ = (ann.book(1, 2, 9), lend_at_desk(librarian, "0001-B", ann, 1), ann.book(2, 1, 9))
    _ = librarian.send(Server.copies.withdraw(2, 0))
    expect statuses(ann.client, ann.project_id) == [:awaits_her_copy, :out, :no_copy]
    reply = ann.client.post_call(Server.loans.of_project(ann.project_id))
    expect [0, 2].map(i => reply.text_at("loans.{i}.statuses.0")) == ["blocked", "delayed"]
  })
}

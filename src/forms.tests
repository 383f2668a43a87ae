// A form saves only to the thing that it was opened on, whatever happens while it's open. Add a new
// form that saves to something to `Form`, and a new dialog to the last test.
import test_tabs { BrowserTab, css }
import server/scenarios { TestClient, wait }
import ../share/languages { Language }
import ./catalog
import ./helpers {
  Translator, begun, correct_work, invited, joined, play, stocked, translator, work_id,
}
import ./holdings { Work }
import ./loans
import ./projects
import ./requests
import ./statement
import ./works

with scenarios, test_tabs

type Form = correct_work | correct_entry | rename_project | book | wait_in_line | cancel_booking

// These add rows to the lists that the forms are opened from, and move rows or take them away.
type Meanwhile =
  | add_work(is_first: Bool)
  | change_author(is_first: Bool)
  | change_language(is_french: Bool)
  | begin_project
  | book_earlier

type Meanwhiles = List<Meanwhile> where 1 <= it.size <= 4

fn happen(librarian: TestClient, ann: Translator, step: Int, meanwhile: Meanwhile) {
  other = work_id(librarian, ["Les Fleurs du mal", "Un cœur simple", "Shinel"][step % 3])
  match meanwhile {
    :add_work(is_first) => _ = librarian.send(Server.works.add(Work {
      author: if is_first { "Balzac" } else { "Zola" },
      title: "Tome {step}",
      language: :french,
    }))
    :change_author(is_first) => correct_work(librarian, other, work => {
      work.author = if is_first { "Aragon" } else { "Verlaine" }
    })
    :change_language(is_french) => correct_work(librarian, other, work => {
      work.language = if is_french { :french } else { :german }
    })
    :begin_project => {
      language = [Language.german, :spanish, :italian, :russian][step]
      _ = ann.client.send(
        Server.projects.begin(
          "Into {language.label()}",
          work_id(librarian, "Madame Bovary"),
          language,
        )
      )
    }
    :book_earlier => _ = ann.book(21, 1 + step, 1 + step)
  }
}

// Opens the form and fills it in. Returns its tab, and the label of the button that saves it.
fn opened(form: Form, librarian: TestClient, ann: Translator) -> (BrowserTab, Text) {
  match form {
    :correct_work => {
      tab = librarian.open_tab("/catalog/french")
      tab.click("Correct Madame Bovary")
      tab.type("Date", "Typed")
      (tab, "Save")
    }
    :correct_entry => {
      tab = librarian.open_tab("/cataloging/6")
      tab.type("Title", "Typed")
      (tab, "Save")
    }
    :rename_project => {
      tab = ann.client.open_tab("/projects/{ann.project_id}")
      tab.click("Rename")
      tab.type("Project name", "Typed")
      (tab, "Save")
    }
    :book => (ann.client.open_tab("/volumes/1"), "Book a copy")
    :wait_in_line => {
      _ = translator("bo").book(2, 1, 80)
      tab = ann.client.open_tab("/volumes/2")
      tab.click("Wait in line")
      (tab, "Put it in line")
    }
    :cancel_booking => {
      _ = (ann.book(10, 10, 20), ann.book(11, 12, 20))
      tab = ann.client.open_tab("/projects/{ann.project_id}")
      tab.click("Cancel Glossaire du parler normand")
      (tab, "Cancel the booking")
    }
  }
}

// Names each thing that one of those forms has saved to.
fn saved_to(librarian: TestClient, ann: Translator) -> List<Text> {
  var found = List<Text>()
  for listed in librarian.send(Server.works.list()) {
    if listed.work.written == "Typed" { found.push("the work {listed.work.title}") }
  }

  for listing in librarian.send(Server.catalog.search("Typed")) {
    found.push("the entry {listing.number}")
  }

  for project in ann.client.send(Server.projects.mine()) {
    into = "Bovary in {project.language.label()}"
    if project.name == "Typed" { found.push("the name of {into}") }
    for _ in ann.client.send(Server.requests.of_project(project.id)) {
      found.push("a request for {into}")
    }

    for loan in ann.client.send(Server.loans.of_project(project.id)).loans {
      if loan.volume_number == 1 { found.push("a booking for {into}") }
      if loan.statuses == [:canceled] { found.push("the booking of {loan.shelfmark}") }
    }
  }

  found
}

table opened_on(form: Form) -> Str {
  :correct_work   => "the work Madame Bovary"
  :correct_entry  => "the entry 6"
  :rename_project => "the name of Bovary in English"
  :book           => "a booking for Bovary in English"
  :wait_in_line   => "a request for Bovary in English"
  :cancel_booking => "the booking of 0011-A"
}

fn expect_saves_in_place(form: Form, meanwhiles: [Meanwhile]) {
  play(() => {
    (librarian, ann) = (stocked(), translator("ann"))
    (tab, button) = opened(form, librarian, ann)
    for step, meanwhile in meanwhiles {
      happen(librarian, ann, step, meanwhile)
      wait(15s)
    }

    tab.click(button)
    expect saved_to(librarian, ann) == [opened_on(form)]
  })
}

test "each form saves to what it was opened on, whatever happens meanwhile" (
  form: Form,
  meanwhiles: Meanwhiles,
) {
  set_time_limit(5m)
  expect_saves_in_place(form, meanwhiles)
}

test "each form stays put when a row is added above it in every list" {
  meanwhiles: List<Meanwhile> = [
    :add_work(true), :change_author(true), :begin_project, :book_earlier,
  ]
  expect_saves_in_place(Form.all[each(0..Form.all.size)], meanwhiles)
}

test "a booking or a request stays with its project when she begins a likelier one" {
  expect_saves_in_place(each(:book, :wait_in_line), [:begin_project])
}

// The tests above type first, and look only at what's saved.
test "“Correct a work” keeps its work when another is added above it or moves below it" {
  play(() => {
    (librarian, (colleague, _)) = (stocked(), invited("lena", :staff))
    ann = translator("ann", "Les Fleurs du mal")
    (title, types_first, is_added) =
      ("Madame Bovary: mœurs de province", each(false, true), each(false, true))
    tab = librarian.open_tab("/catalog/french")
    tab.click("Correct Madame Bovary")
    if types_first { tab.type("Original title", title) }
    happen(colleague, ann, 0, if is_added { :add_work(true) } else { :change_author(false) })
    wait(15s)
    expect tab.value("Original title") == if types_first { title } else { "Madame Bovary" }
    if not types_first { tab.type("Original title", title) }
    tab.click("Save")

    french = librarian.send(Server.works.list()).filter(it => it.work.language is :french)
    expected: List<Text> = if is_added {
      ["Tome 0", "Les Fleurs du mal", title, "Un cœur simple"]
    } else {
      [title, "Un cœur simple", "Les Fleurs du mal"]
    }

    expect french.map(it => it.work.title) == expected

    // Ann's account lists the change to her own work's author, and nothing else.
    expect ann.client.send(Server.statement.of_project(ann.project_id)).corrections.size
      == if is_added { 0 } else { 1 }
  })
}

test "“Correct a work” keeps her typing when its own work is moved to another chapter" {
  play(() => {
    (librarian, (colleague, _)) = (stocked(), invited("lena", :staff))
    tab = librarian.open_tab("/catalog/french")
    tab.click("Correct Madame Bovary")
    tab.type("Date", "1856")
    correct_work(colleague, work_id(colleague, "Madame Bovary"), work => {
      work.language = :german
    })

    wait(15s)
    expect (tab.value("Original title"), tab.value("Date")) == ("Madame Bovary", "1856")
  })
}

test "with no project yet, the form for booking keeps the first that she begins" {
  play(() => {
    (_, ann) = (stocked(), joined("ann"))
    tab = ann.open_tab("/volumes/1")
    first = begun(ann, "Inferno")
    wait(15s)
    _ = begun(ann, "Madame Bovary")
    wait(15s)
    tab.click("Book a copy")
    expect tab.address() == "/projects/{first}"
  })
}

test "each dialog is in the middle of the window" {
  play(() => {
    (librarian, bo) = (stocked(), translator("bo"))
    _ = bo.book(2, 1, 80)
    project = "/projects/{begun(librarian, "Madame Bovary")}"
    tab = librarian.open_tab("/")
    tab.resize(1200, 800)
    for (address, button) in [
      ("/catalog", "Add a work"),
      ("/catalog/french", "Correct Madame Bovary"),
      ("/desk", "Lend a copy"),
      ("/projects", "Begin a project"),
      (project[..], "Rename"),
      (project[..], "Lift the seal"),
      ("/volumes/2", "Wait in line"),
    ] {
      tab.visit(address)
      tab.click(button)
      wait(1s)
      box = tab.bounding_box(css("dialog"))
      expect (box.x + box.width / 2.0 - 600.0).abs() < 10.0
      expect (box.y + box.height / 2.0 - 400.0).abs() < 10.0
    }
  })
}

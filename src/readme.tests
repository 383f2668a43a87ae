// Follows the steps under "Trying it" in README.md, so change the two together.
import test_tabs { css, in_row, open_tab }
import server/scenarios { checkpoint, wait }
import ./helpers { mailed_code, play, sign_in_by_form }

test "a newcomer gets from an empty library to a printed account" with scenarios, test_tabs {
  play(() => {
    office = open_tab("/")
    sign_in_by_form(office, "admin", "a-password")
    office.click("Enter volumes, or load the samples")
    office.click("Load the sample holdings")
    expect office.texts(css("h2")) == ["1French", "2German", "3Italian", "4Russian"]

    (ann, since) = (open_tab("/", browser: "another"), checkpoint())
    ann.click("Create an account")
    ann.type("Email", "ann@example.com")
    ann.type("Name", "Ann")
    ann.type("Password", "a-password")
    ann.click("Join")
    ann.type("Code", mailed_code("ann", since))
    ann.click("Join")

    ann.click("Begin a project")
    ann.type("Project name", "Emma")
    ann.type("Work", "Madame Bovary (Flaubert, Gustave)")
    ann.type("Translating into", "English")
    ann.click("Begin and seal")
    expect ann.is_visible("3 volumes are held back until you lift the seal.")

    source = "Madame Bovary: mœurs de province"
    ann.click(source)
    ann.click("Book a copy")
    expect ann.texts(css(".loan-status")) == ["Ready to collect"]
    office.click("Desk")
    office.click("Hand over {source}")
    wait(15s)
    expect ann.texts(css(".loan-status")) == ["Out"]

    ann.click("Book the set")
    expect ann.is_visible("3 volumes are free for Mar 1 – Mar 21, 2027.")
    ann.click("Book the set")
    wait(15s)
    expect ann.count(css(".loan-status", text: "Held under seal")) == 3
    expect office.is_visible("To hand over (0)")

    ann.click("Lift the seal")
    ann.click("My draft is finished")
    expect ann.is_visible("Seal lifted")
    expect ann.count(css(".loan-status", text: "Ready to collect")) == 3

    wait(15s)
    for mark in ["0003-A", "0004-A", "0006-A"] { office.click(in_row(mark, css("input"))) }
    office.click("Hand over 3 selected")
    wait(15s)
    expect ann.is_visible("3 volumes are out for comparison.")

    ann.click("Account of borrowing")
    expect ann.texts(css("#before :is(h2, cite)")) == ["Before the draft was finished", source]
    expect ann.texts(css("#after h2")) == ["After the draft was finished"]
    expect ann.count(css("#after cite")) == 3
    expect ann.is_visible(
      "The library’s records show no loan of an earlier English translation of this work to Ann before the seal was lifted."
    )
    ann.click("Print")
  })
}

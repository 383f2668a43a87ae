import test_tabs { css, open_tab }
import server/scenarios { anonymous }
import ./account { join_by_form, joined, signed_in }
import ./main { play }

with scenarios

const bovary = Work { author: "Flaubert, Gustave", title: "Madame Bovary", language: :french }

test "only a librarian adds a work, and a visitor can't list them" {
  play(() => {
    expect joined("ann").send(Server.works.add(bovary)) fails e and e.kind is :forbidden
    expect anonymous().send(Server.works.list()) fails e and e.kind is :signed_out
  })
}

test "a work can't be entered twice, however it's spelled" {
  play(() => {
    librarian = signed_in("admin")
    _ = librarian.send(Server.works.add(bovary))
    again = Work { ..bovary, author: "gustave  Flaubert", title: "MADAME BOVARY " }
    expect librarian.send(Server.works.add(again)) fails e and e.message.contains("already in")

    other = Work { ..bovary, title: "Salammbô" }
    id = librarian.send(Server.works.add(other))
    expect librarian.send(Server.works.update(id, Edit.of(other, again))) fails e
      and e.message.contains("already in")
    _ = librarian.send(Server.works.update(id, Edit.of(other, Work { ..other, written: "1862" })))
  })
}

test "a hyphen, a full stop or an invisible character doesn't make it another work" {
  play(() => {
    librarian = signed_in("admin")
    work = Work { author: "Saint-Exupéry, A. de", title: "Vol de nuit", language: :french }
    _ = librarian.send(Server.works.add(work))
    again = each(
      Work { ..work, author: "Saint Exupéry, A de" },
      Work { ..work, title: "Vol de nuit." },
      Work { ..work, title: "«Vol de nuit»" },
      Work { ..work, title: "Vol de nuit\u{200b}" },
    )

    expect librarian.send(Server.works.add(again)) fails e and e.message.contains("already in")
  })
}

test "a sign-out clears every tab" with test_tabs {
  play(() => {
    _ = signed_in("admin").send(Server.works.add(bovary))
    tab = open_tab("/catalog")
    join_by_form(tab, "ann")
    expect tab.has_text(css("main"), "Madame Bovary")
    open_tab("/").click("Sign out")
    expect tab.is_visible("Sign in") and not tab.has_text(css("body"), "Madame Bovary")
  })
}

import server/scenarios { anonymous }
import ./helpers {
  correct_work, joined, play, play_on_older_data, signed_in, stocked, work_by, work_id,
}
import ./state { Author }

with scenarios

const bovary = Work { author: "Flaubert, Gustave", title: "Madame Bovary", language: :french }

test "only a librarian adds a work, and a visitor can't list them" {
  play(() => {
    expect joined("ann").send(Server.works.add(bovary)) fails e and e.kind is :forbidden
    expect anonymous().send(Server.works.list()) fails e and e.kind is :signed_out
  })
}

test "case, spacing or the order of the author's names doesn't make it another work" {
  play(() => {
    librarian = signed_in("admin")
    _ = librarian.send(Server.works.add(bovary))
    again = Work { ..bovary, author: "gustave  Flaubert", title: "MADAME BOVARY " }
    expect librarian.send(Server.works.add(again)) fails e and e.message.contains("already in")

    other = Work { ..bovary, title: "Salammbô" }
    id = librarian.send(Server.works.add(other))
    expect librarian.send(Server.works.update(id, Edit.of(other, again))) fails e
      and e.message.contains("already in")
    _ = librarian.send(Server.works.update(id, Edit.of(other, Work { ..other, written: "1862" })))
  })
}

test "a hyphen, a full stop or an invisible character doesn't make it another work" {
  play(() => {
    librarian = signed_in("admin")
    work = Work { author: "Saint-Exupéry, A. de", title: "Vol de nuit", language: :french }
    _ = librarian.send(Server.works.add(work))
    again = each(
      Work { ..work, author: "Saint Exupéry, A de" },
      Work { ..work, title: "Vol de nuit." },
      Work { ..work, title: "«Vol de nuit»" },
      Work { ..work, title: "Vol de nuit\u{200b}" },
    )

    expect librarian.send(Server.works.add(again)) fails e and e.message.contains("already in")
  })
}

const already_there = "That work is already in the catalog."

test "a space or a mark inside a word doesn't make it another work, whether it's added or corrected" {
  play(() => {
    librarian = stocked()
    _ = librarian.send(Server.works.add(work_by("Tolstoy, Lev", "Smert' Ivana Il'icha")))
    _ = librarian.send(Server.works.add(work_by("Eliot, T. S.", "The Waste Land")))
    inferno = work_id(librarian, "Inferno")
    for again in [
      work_by("Tolstoy, Lev", "Smert Ivana Ilicha"),
      work_by("Tolstoy, Lev", "Smert\u{2b9} Ivana Il\u{2b9}icha"),  // as library catalogs print it
      work_by("Eliot, TS", "The Waste Land"),
      work_by("TS Eliot", "The Waste Land"),
      work_by("Eliot, T. S.", "The Wasteland"),
    ] {
      expect librarian.send(Server.works.add(again)) fails e and e.message == already_there
      expect correct_work(librarian, inferno, work => { work = again }) fails e
        and e.message == already_there
    }

    _ = librarian.send(Server.works.add(work_by("Tolstoi, Lev", "Smert Ivana Ilicha")))
  })
}

// An earlier release took these for two works.
fn save_both_wakes(edit db: State, _: Author) {
  db.works.insert("plain", work_by("Joyce, James", "Finnegans Wake"))
  db.works.insert("marked", work_by("Joyce, James", "Finnegan's Wake"))
  db.works.insert("other", work_by("Joyce, James", "Ulysses"))
}

test "two entries that were already saved for one work both stay, and can be corrected" {
  play_on_older_data(save_both_wakes, () => {
    librarian = signed_in("admin")
    for id in ["plain", "marked"] {
      correct_work(librarian, id, work => { work.written = "1939" })
    }

    correct_work(librarian, "marked", work => { work.author = "James Joyce" })
    listed = librarian.send(Server.works.list()).filter(it => it.work.written == "1939")
    expect listed.map(it => it.work.title) == ["Finnegan's Wake", "Finnegans Wake"]

    expect librarian.send(Server.works.add(work_by("Joyce, James", "Finnegans-Wake"))) fails e
      and e.message == already_there
    expect correct_work(librarian, "plain", work => { work.title = "Ulysses" }) fails e
      and e.message == already_there

    // Once it has become another work, it can't go back.
    correct_work(librarian, "marked", work => { work.title = "Dubliners" })
    expect correct_work(librarian, "marked", work => { work.title = "Finnegan's Wake" }) fails e
      and e.message == already_there
  })
}

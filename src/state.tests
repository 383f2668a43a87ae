// These tests break each rule in rules.stet on purpose. The mutations never do, so nothing else
// would notice if a rule were weakened or removed.

import ./holdings { Part }

const bovary = Work { author: "Flaubert", title: "Madame Bovary", language: :french }

// Two copies of an English Madame Bovary.
fn english_bovary() -> Volume {
  part = Part {
    id: 1,
    work_id: "bovary",
    form: :translation,
    language: :english,
    credit: "",
    extent: "",
  }

  Volume {
    title: "Madame Bovary",
    imprint: "",
    kind: :translation,
    note: "",
    tool_for: none,
    parts: [part],
    copies: [:in_service, :in_service],
  }
}

fn sample_state() -> State {
  var sample = State {}
  sample.works.insert("bovary", bovary)
  sample.volumes.insert(1, english_bovary())
  sample
}

// Returns whether the rules let someone make this edit. Lena is the librarian.
fn is_allowed(user_id: Str, make_edit: fn(edit State)) -> Bool {
  before = sample_state()
  role = if user_id == "lena" { Role.staff } else { Role.member }
  var after = copy before, tx = saved_state.fake_tx(user_id, Moment.epoch(), role.rank())
  make_edit(edit after)
  saved_state.run_rules(before, after, edit tx)
  tx.broken_rule is none
}

test "only a librarian sets someone else's name" {
  expect is_allowed(each("ann", "lena"), db => db.names.put("ann", "Ann"))
  expect not is_allowed("bo", db => db.names.put("ann", "Ann"))
}

test "only a librarian changes the catalog, and nothing leaves it" {
  expect is_allowed("lena", db => db.works.put("another", bovary))
  expect not is_allowed("ann", db => db.works.put("another", bovary))
  expect not is_allowed("lena", db => db.works.remove("bovary"))

  expect is_allowed("lena", db => db.volumes.put(2, english_bovary()))
  expect not is_allowed("ann", db => db.volumes.put(1, Volume { ..english_bovary(), parts: [] }))
  expect not is_allowed("lena", db => db.volumes.remove(1))
  expect not is_allowed("lena", db => db.volumes.put(1, Volume {
    ..english_bovary(),
    copies: [:in_service],
  }))
}

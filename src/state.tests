// These tests break each rule in rules.stet on purpose. The mutations never do, so nothing else
// would notice if a rule were weakened or removed.

const bovary = Work { author: "Flaubert", title: "Madame Bovary", language: :french }

fn sample_state() -> State {
  var sample = State {}
  sample.works.insert("bovary", bovary)
  sample
}

// Returns whether the rules let someone make this edit. Lena is the librarian.
fn is_allowed(user_id: Str, make_edit: fn(edit State)) -> Bool {
  before = sample_state()
  role = if user_id == "lena" { Role.staff } else { Role.member }
  var after = copy before, tx = saved_state.fake_tx(user_id, Moment.epoch(), role.rank())
  make_edit(edit after)
  saved_state.run_rules(before, after, edit tx)
  tx.broken_rule is none
}

test "only a librarian sets someone else's name" {
  expect is_allowed(each("ann", "lena"), db => db.names.put("ann", "Ann"))
  expect not is_allowed("bo", db => db.names.put("ann", "Ann"))
}

test "only a librarian changes the catalog, and nothing leaves it" {
  expect is_allowed("lena", db => db.works.put("another", bovary))
  expect not is_allowed("ann", db => db.works.put("another", bovary))
  expect not is_allowed("lena", db => db.works.remove("bovary"))
}

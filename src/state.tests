// These tests break each rule in rules.stet on purpose. The mutations never do, so nothing else
// would notice if a rule were weakened or removed.

import ../share/days { Days }
import ../share/languages { Language }
import ./helpers { march }
import ./holdings { Part }
import ./loan { Stage }

const bovary = Work { author: "Flaubert", title: "Madame Bovary", language: :french }

// Two copies of an English Madame Bovary.
fn english_bovary() -> Volume {
  part = Part {
    id: 1,
    work_id: "bovary",
    form: :translation,
    language: :english,
    credit: "",
    extent: "",
  }

  Volume {
    title: "Madame Bovary",
    imprint: "",
    kind: :translation,
    note: "",
    tool_for: none,
    parts: [part],
    copies: [:in_service, :in_service],
  }
}

const last_year = Moment.epoch() + 24h
const now = last_year + 8_760h

fn project_of(
  owner: Str,
  lifted_at: Moment? = none,
  begun_at: Moment = last_year,
  language: Language = :english,
) -> Private<Project> {
  Private(owner, Project { name: "Emma", work_id: "bovary", language, begun_at, lifted_at })
}

// A loan of that volume, for days in March.
fn loan_to(
  owner: Str,
  copy_index: Int,
  first: Int,
  last: Int,
  stage: Stage = :booked,
) -> Private<Loan> {
  days = Days { first: march(first), last: march(last) }
  Private(owner, Loan { project_id: "{owner}s", volume_number: 1, copy_index, days, stage })
}

// Ann and Bo both translate Madame Bovary into English. Ann's seal is on, and Bo has lifted his.
// Each has booked a copy.
fn sample_state() -> State {
  var sample = State {}
  sample.works.insert("bovary", bovary)
  sample.volumes.insert(1, english_bovary())
  sample.projects.insert("anns", project_of("ann"))
  sample.projects.insert("bos", project_of("bo", lifted_at: last_year))
  sample.loans.insert("anns", loan_to("ann", 0, 10, 20))
  sample.loans.insert("bos", loan_to("bo", 1, 10, 20))
  sample
}

// Returns whether the rules let someone make this edit. Lena is the librarian.
fn is_allowed(user_id: Str, before: State = sample_state(), make_edit: fn(edit State)) -> Bool {
  role = if user_id == "lena" { Role.staff } else { Role.member }
  var after = copy before, tx = saved_state.fake_tx(user_id, now, role.rank())
  make_edit(edit after)
  saved_state.run_rules(before, after, edit tx)
  tx.broken_rule is none
}

test "only a librarian sets someone else's name" {
  expect is_allowed(each("ann", "lena"), db => db.names.put("ann", "Ann"))
  expect not is_allowed("bo", db => db.names.put("ann", "Ann"))
}

test "nobody saves an address that isn't that account's, or removes one" {
  user_id = each("ann", "lena")
  expect not is_allowed(user_id, db => db.addresses.put("ann", Private("ann", "lee@example.com")))
  var saved = sample_state()
  saved.addresses.put("ann", Private("ann", "ann@example.com"))
  expect not is_allowed(user_id, saved, db => db.addresses.remove("ann"))
}

test "only a librarian changes the catalog, and nothing leaves it" {
  expect is_allowed("lena", db => db.works.put("another", bovary))
  expect not is_allowed("ann", db => db.works.put("another", bovary))
  expect not is_allowed("lena", db => db.works.remove("bovary"))

  expect is_allowed("lena", db => db.volumes.put(2, english_bovary()))
  expect not is_allowed("ann", db => db.volumes.put(1, Volume { ..english_bovary(), parts: [] }))
  expect not is_allowed("lena", db => db.volumes.remove(1))
  expect not is_allowed("lena", db => db.volumes.put(1, Volume {
    ..english_bovary(),
    copies: [:in_service],
  }))
}

const salammbo = Work { ..bovary, title: "Salammbô" }

fn retitling() -> Correction {
  Correction { librarian_id: "lena", made_at: now, change: :work("bovary", bovary, salammbo) }
}

fn retitle(edit db: State, record: Correction, number: Int = 1) {
  db.works.put("bovary", salammbo)
  db.corrections.put(number, record)
}

test "each correction to a work or to a volume's parts is recorded" {
  expect is_allowed("lena", db => retitle(edit db, retitling()))
  expect not is_allowed("lena", db => db.works.put("bovary", salammbo))

  emptied = Volume { ..english_bovary(), parts: [] }
  expect not is_allowed("lena", db => db.volumes.put(1, emptied))
  expect is_allowed("lena", db => db.volumes.put(1, Volume { ..english_bovary(), note: "Foxed" }))
  expect is_allowed("lena", db => {
    db.volumes.put(1, emptied)
    db.corrections.put(1, Correction {
      ..retitling(),
      change: :parts(1, english_bovary().parts, []),
    })
  })
}

test "a correction's record is true, and is never changed or removed" {
  expect not is_allowed(each("ann", "lena"), db => db.corrections.put(1, retitling()))
  expect not is_allowed("lena", db => retitle(edit db, retitling(), number: each(0, 2)))
  untrue = each(
    Correction { ..retitling(), librarian_id: "ann" },
    Correction { ..retitling(), made_at: last_year },
    Correction { ..retitling(), change: :work("bovary", salammbo, bovary) },
  )
  expect not is_allowed("lena", db => retitle(edit db, untrue))

  var corrected = sample_state()
  corrected.corrections.put(1, Correction { ..retitling(), made_at: last_year })
  expect is_allowed("lena", corrected, db => retitle(edit db, retitling(), number: 2))
  expect not is_allowed("lena", corrected, db => retitle(edit db, retitling()))
  expect not is_allowed("lena", corrected, db => db.corrections.remove(1))
}

test "a project is its translator's alone, and stays what it was begun as" {
  expect is_allowed("ann", db => db.projects.put("new", project_of("ann", begun_at: now)))
  expect not is_allowed("ann", db => db.projects.put("new", project_of("ann")))
  expect not is_allowed("lena", db => db.projects.put("new", project_of("ann", begun_at: now)))
  expect not is_allowed("bo", db => db.projects.put("anns", project_of("bo")))
  expect not is_allowed("ann", db => db.projects.put("anns", project_of("ann", language: :german)))
  expect not is_allowed(each("ann", "lena"), db => db.projects.remove("anns"))
}

fn lifting_by(owner: Str, handed_before: List<Text> = []) -> Private<Lifting> {
  Private(owner, Lifting { handed_before })
}

fn lift_anns(edit db: State, user_id: Str, lifted_at: Moment) {
  db.projects.put("anns", project_of("ann", lifted_at))
  db.liftings.put("anns", lifting_by(user_id))
}

test "what she had by then is recorded as she lifts her seal, and is never rewritten" {
  expect not is_allowed("ann", db => db.projects.put("anns", project_of("ann", now)))
  expect not is_allowed("ann", db => db.liftings.put("anns", lifting_by("ann")))
  expect not is_allowed("ann", db => lift_anns(edit db, "bo", now))
  expect not is_allowed("bo", db => db.liftings.put("bos", lifting_by("bo")))

  var lifted = sample_state()
  lifted.liftings.put("bos", lifting_by("bo", ["bos"]))
  expect not is_allowed("bo", lifted, db => db.liftings.put("bos", lifting_by("bo")))
  expect not is_allowed(each("bo", "lena"), lifted, db => db.liftings.remove("bos"))
}

test "only she lifts her seal, and its date is never rewritten" {
  expect is_allowed("ann", db => lift_anns(edit db, "ann", now))
  other = each("bo", "lena")
  expect not is_allowed(other, db => lift_anns(edit db, other, now))
  expect not is_allowed("ann", db => lift_anns(edit db, "ann", each(now - 1ms, now + 1ms)))
  expect not is_allowed("ann", db => db.projects.put("new", project_of("ann", last_year, now)))
  expect not is_allowed("bo", db => db.projects.put("bos", project_of("bo", now)))
  expect not is_allowed("bo", db => db.projects.put("bos", project_of("bo", none)))
}

test "she books in her own name, and only she or a librarian changes her loan" {
  expect is_allowed("ann", db => db.loans.put("new", loan_to("ann", 0, 1, 2)))
  expect not is_allowed(each("bo", "lena"), db => db.loans.put("new", loan_to("ann", 0, 1, 2)))
  expect not is_allowed(
    "bo",
    db => db.loans.put("new", Private("bo", inside(loan_to("ann", 0, 1, 2)))),
  )

  canceled = loan_to("ann", 0, 10, 20, :canceled)
  expect is_allowed(each("ann", "lena"), db => db.loans.put("anns", canceled))
  expect not is_allowed("bo", db => db.loans.put("anns", canceled))
  expect not is_allowed("bo", db => db.loans.remove("anns"))
  expect not is_allowed("lena", db => db.loans.put("anns", loan_to("bo", 0, 10, 20)))
}

// Bo's seal is lifted, and copy A is free until the 10th.
fn may_lend(user_id: Str, stored: Private<Loan>) -> Bool {
  is_allowed(user_id, db => {
    db.served_on = march(1)
    db.loans.put("new", stored)
  })
}

test "only a librarian makes a loan in someone else's name, and it's out from that moment" {
  lent = loan_to("bo", 0, 1, 9, :out(now))
  expect may_lend("lena", lent) and not may_lend(each("ann", "bo"), lent)
  for stage in [Stage.booked, :canceled, :out(last_year), :returned(now, now)] {
    expect not may_lend("lena", loan_to("bo", 0, 1, 9, stage))
  }

  expect not may_lend("lena", loan_to("bo", 0, each(0, 2), 9, :out(now)))
  expect not may_lend("lena", Private("bo", Loan { ..inside(lent), is_in_set: true }))
  expect not may_lend("lena", Private("bo", Loan { ..inside(lent), project_id: "anns" }))
}

test "a loan at the desk keeps her seal, and other people's bookings" {
  expect not may_lend("lena", loan_to("ann", 0, 1, 9, :out(now)))
  expect not may_lend("lena", loan_to("bo", 0, 1, 10, :out(now)))
}

// A week of that volume, starting from March 21 to 25.
fn request_by(owner: Str, is_set: Bool = false) -> Private<Request> {
  first_days = Days { first: march(21), last: march(25) }
  Private(owner, Request {
    project_id: "{owner}s",
    volume_numbers: [1],
    is_set,
    day_count: 7,
    first_days,
  })
}

fn with_anns_request(is_set: Bool = false) -> State {
  var sample = sample_state()
  sample.requests.put("asked", request_by("ann", is_set))
  sample
}

test "she asks in her own name, and a request is never edited" {
  expect is_allowed("ann", db => db.requests.put("asked", request_by("ann")))
  expect not is_allowed(each("bo", "lena"), db => db.requests.put("asked", request_by("ann")))
  expect not is_allowed(
    "bo",
    db => db.requests.put("asked", Private("bo", inside(request_by("ann")))),
  )
  user_id = each("ann", "bo")
  expect not is_allowed(
    user_id,
    with_anns_request(),
    db => db.requests.put("asked", request_by(user_id, true)),
  )
}

fn serve_anns(edit db: State, booking: Private<Loan>) {
  db.served_on = march(1)
  db.requests.remove("asked")
  db.loans.put("new", booking)
}

test "the line books only what she asked for, as her request leaves it" {
  (user_id, asked, week) = (each("bo", "lena"), with_anns_request(), loan_to("ann", 0, 25, 31))
  expect is_allowed(user_id, asked, db => serve_anns(edit db, week))
  expect not is_allowed(user_id, db => serve_anns(edit db, week))
  expect not is_allowed(user_id, with_anns_request(is_set: true), db => serve_anns(edit db, week))
  for (first, last) in [(26, 32), (25, 30), (25, 32), (1, 7)] {
    expect not is_allowed(user_id, asked, db => serve_anns(edit db, loan_to("ann", 0, first, last)))
  }

  expect not is_allowed(user_id, asked, db => {
    serve_anns(edit db, week)
    db.requests.put("asked", request_by("ann"))
  })
}

test "the line replaces only the set that she asked to have replaced" {
  (is_set, was_in_set) = (each(true, false), each(true, false))
  had = Loan { ..inside(loan_to("ann", 0, 10, 20)), is_in_set: was_in_set }
  var before = with_anns_request(is_set)
  before.loans.put("anns", Private("ann", had))
  expect (is_set and was_in_set) == is_allowed("bo", before, db => {
    serve_anns(edit db, Private("ann", Loan {
      ..inside(loan_to("ann", 0, 21, 27)),
      is_in_set: is_set,
    }))

    db.loans.put("anns", Private("ann", Loan { ..had, stage: :replaced }))
  })
}

test "a request stays until it's booked or lapses, or she or a librarian cancels it" {
  (user_id, day) = (each("ann", "lena", "bo"), each(25, 26))
  expect (user_id != "bo" or day == 26) == is_allowed(user_id, with_anns_request(), db => {
    db.served_on = march(day)
    db.requests.remove("asked")
  })
}

// Ann's booking of copy A is for March 10 to 20, and on the 12th Bo frees copy B.
fn may_move_anns(before: State, first: Int = 12, last: Int = 20, stage: Stage = :booked) -> Bool {
  is_allowed("bo", before, db => {
    db.served_on = march(12)
    db.loans.put("bos", loan_to("bo", 1, 10, 20, :canceled))
    db.loans.put("anns", loan_to("ann", 1, first, last, stage))
  })
}

test "the line moves only a booking that has lost its copy, with all the days that are left" {
  var withdrawn = sample_state(), overdue = sample_state()
  withdrawn.volumes.put(1, Volume { ..english_bovary(), copies: [:withdrawn, :in_service] })
  overdue.loans.put("late", loan_to("bo", 0, 1, 9, :out(last_year)))
  expect not may_move_anns(sample_state())
  for stranded in [copy withdrawn, copy overdue] {
    expect may_move_anns(stranded)
    expect not may_move_anns(stranded, first: 13) and not may_move_anns(stranded, last: 19)
    expect not may_move_anns(stranded, stage: :canceled)
  }

  overdue.loans.put("anns", loan_to("ann", 0, 13, 20))
  expect not may_move_anns(overdue, first: 13)
}

test "no copy is promised twice for the same day" {
  expect is_allowed("bo", db => db.loans.put("new", loan_to("bo", 0, 21, 30)))
  expect not is_allowed("bo", db => db.loans.put("new", loan_to("bo", 0, 20, 30)))
  expect not is_allowed("bo", db => db.loans.put("new", loan_to("bo", 0, 1, 10)))
  expect not is_allowed("bo", db => db.loans.put("bos", loan_to("bo", 0, 10, 20)))
}

test "a copy is never out on two loans, even on different days" {
  var db = sample_state()
  db.loans.put("late", loan_to("ann", 1, 1, 2, :out(last_year)))
  expect db.loans.has_conflict("next", loan_to("bo", 1, 3, 4, :out(now)))
  expect not db.loans.has_conflict("next", loan_to("bo", 0, 3, 4, :out(now)))
  expect not db.loans.has_conflict("next", loan_to("bo", 1, 3, 4))
}

test "a sealed volume is never handed to her" {
  expect is_allowed("lena", db => db.loans.put("bos", loan_to("bo", 1, 10, 20, :out(now))))
  handed = loan_to("ann", 0, 10, 20, :out(now))
  expect not is_allowed("lena", db => db.loans.put("anns", handed))

  // The seal is hers, so it holds when the project that she borrows for is another one.
  var two_projects = sample_state()
  two_projects.projects.put("anns", project_of("ann", language: :german))
  expect is_allowed("lena", two_projects, db => db.loans.put("anns", handed))
  two_projects.projects.put("second", project_of("ann"))
  expect not is_allowed("lena", two_projects, db => db.loans.put("anns", handed))
}

fn may_move(user_id: Str, from: Stage, to: Stage?, copy_index: Int = 1) -> Bool {
  var before = sample_state()
  before.loans.put("bos", loan_to("bo", 1, 1, 2, from))
  is_allowed(user_id, before, db => {
    if to is some(stage) {
      db.loans.put("bos", loan_to("bo", copy_index, 1, 2, stage))
    } else {
      db.loans.remove("bos")
    }
  })
}

test "only a librarian records a handover or a return, and it's never rewritten" {
  (out, back) = (Stage.out(last_year), Stage.returned(last_year, now))
  expect may_move("lena", :booked, :out(now)) and may_move("lena", out, back)
  expect not may_move("bo", :booked, :out(now)) and not may_move("bo", out, back)
  expect not may_move("lena", :booked, each(out, back))
  expect not may_move(
    "lena",
    out,
    each(Stage.booked, :canceled, :out(now), :returned(now, now), :returned(last_year, last_year)),
  )
  expect not may_move("lena", out, each(out, back), copy_index: 0)
  expect not may_move("lena", back, each(out, :lost(last_year, now)))
  expect not may_move("bo", each(Stage.booked, out, back), none)
  expect not is_allowed("bo", db => db.loans.put("new", loan_to("bo", 0, 1, 2, :out(now))))
}

test "a project and a handover each keep their true place among the corrections" {
  var corrected = sample_state()
  corrected.corrections.put(1, retitling())
  corrections_before = each(0..=2)
  project = Project { ..inside(project_of("ann", begun_at: now)), corrections_before }
  expect is_allowed("ann", corrected, db => db.projects.put("new", Private("ann", project)))
    == (corrections_before == 1)
  handed = Private("bo", Loan { ..inside(loan_to("bo", 1, 10, 20, :out(now))), corrections_before })
  expect is_allowed("lena", corrected, db => db.loans.put("bos", handed))
    == (corrections_before == 1)

  // Neither can be moved afterwards.
  moved = Private("ann", Project { ..inside(project_of("ann")), corrections_before })
  expect is_allowed("ann", corrected, db => db.projects.put("anns", moved))
    == (corrections_before == 0)
  corrected.loans.put("bos", loan_to("bo", 1, 10, 20, :out(now)))
  expect is_allowed("lena", corrected, db => db.loans.put("bos", handed))
    == (corrections_before == 0)
}

// The one function that saves a loan, and the proof that every mutation keeps loan_rules.stet.
//
// `save_loan` makes its caller prove that its step is allowed, and that its copy is free. The
// lemmas show that any run of such steps keeps the rules, which covers a mutation that saves many
// loans.
part of state

pub fn State.save_loan(edit self, author: Author, id: Str, stored: Private<Loan>) {
  proved require @allows(self, @loans.row(id), stored, author)
  proved require not inside(stored).is_open()
    or @is_unpromised(inside(stored).volume_number, inside(stored).promise(), [id])

  // A copy that's out isn't handed to anyone else, even if its loan's days are over.
  proved require inside(stored).stage is not :out(_)
    or @loan_of(stored.owner, id)?.stage is some(:out(_))
    or @is_in(inside(stored).volume_number, inside(stored).copy_index)
  claim @is_step_from(old self, author)
  claim identical(self, State { ..old self, loans: @loans })
  claim @loans.differs_only_at(old @loans, id) and identical(@loans.row(id), some(stored))
  claim identical(@loan_of(stored.owner, id), some(inside(stored)))

  spec before = self
  prove not clashes(@loans, id, inside(stored))
  @loans.put(id, stored)
  proof step_follows(before, before, self, id, stored, author)
  prove every start: State {
    if before.follows(start, author) { @follows(start, author) }
  } by {
    step_follows(start, before, self, id, stored, author)
  }
}

spec fn clashes(loans: Loans, id: Str, loan: Loan) -> Bool {
  any other_id: Text {
    other_id != id and loans.row(other_id) is some(other) and inside(other).clashes_with(loan)
  }
}

// If this step is a handover, the volume isn't sealed for her. `keeps_seals` is the same rule as
// code. It walks an index, so a claim that called it would have to assume that it returns.
spec fn respects_seals(
  projects: Projects,
  volumes: Volumes,
  before: Private<Loan>?,
  after: Private<Loan>,
) -> Bool {
  was_handed = before is some(earlier) and inside(earlier).handed_at() is not none
  if inside(after).handed_at() is not none and not was_handed {
    volumes.row(inside(after).volume_number) is some(volume)
      and not has_seal_on(projects, after.owner, volume)
  } else {
    true
  }
}

// She has a request in line for that project, with that volume in it.
pub spec fn State.has_asked_for(self, owner: Str, project_id: Str, volume_number: Int) -> Bool {
  any id: Text {
    @request_of(owner, id) is some(request)
      and request.project_id == project_id
      and request.volume_numbers.has(volume_number)
  }
}

pub spec fn State.has_asked_for_set(self, owner: Str, project_id: Str) -> Bool {
  any id: Text {
    @request_of(owner, id) is some(request) and request.project_id == project_id and request.is_set
  }
}

// What the line may do in a change that began from this State. It's the part of line_rules.stet
// that doesn't depend on today's date.
spec fn State.line_allows(self, before: Private<Loan>?, after: Private<Loan>) -> Bool {
  loan = inside(after)
  earlier = before else return @has_asked_for(after.owner, loan.project_id, loan.volume_number)
  was = inside(earlier)
  is_replaced =
    loan.stage is :replaced and was.is_in_set and @has_asked_for_set(after.owner, was.project_id)
  is_moved = loan == Loan { ..was, copy_index: loan.copy_index, days: loan.days }
    and was.days.first <= loan.days.first
    and was.days.last == loan.days.last
    and @is_away(was.volume_number, was.copy_index)
  was.stage is :booked and (is_replaced or is_moved)
}

// It's withdrawn, or out.
pub spec fn State.is_away(self, volume_number: Int, copy_index: Int) -> Bool {
  @volumes.row(volume_number)?.copies.get(copy_index) == :withdrawn
    or not @is_in(volume_number, copy_index)
}

spec fn State.allows(
  self,
  start: State,
  before: Private<Loan>?,
  after: Private<Loan>,
  author: Author,
) -> Bool {
  keeps_borrower(@projects, before, after)
    and (is_authors_to_make(before, after, author) or start.line_allows(before, after))
    and respects_seals(@projects, @volumes, before, after)
    and keeps_history(before, after, author, @corrections.size())
}

// This loan is as it was in `start`, or has changed in a way that the rules allow.
spec fn State.loan_follows(self, start: State, id: Text, author: Author) -> Bool {
  identical(@loans.row(id), start.loans.row(id))
    or (@loans.row(id) is some(stored)
      and @allows(start, start.loans.row(id), stored, author)
      and not clashes(@loans, id, inside(stored)))
}

spec fn State.keeps_loan_rules(self, start: State, author: Author) -> Bool {
  every id: Text { @loan_follows(start, id, author) }
}

// Since `start`, loans have changed only as the rules allow, and requests have only left the line.
pub spec fn State.follows(self, start: State, author: Author) -> Bool {
  identical(self, State { ..start, loans: @loans, requests: @requests, served_on: @served_on })
    and @keeps_loan_rules(start, author)
    and every id: Text {
      @requests.row(id) is none or identical(@requests.row(id), start.requests.row(id))
    }
}

// The step from `earlier` keeps the rules, by itself or at the end of a run that has kept them.
pub spec fn State.is_step_from(self, earlier: State, author: Author) -> Bool {
  @follows(earlier, author) and every start: State {
    if earlier.follows(start, author) { @follows(start, author) }
  }
}

// `after` is `before` with one loan saved, on a copy that was free.
spec fn saves_one(
  before: State,
  after: State,
  id: Text,
  stored: Private<Loan>,
  author: Author,
) -> Bool {
  identical(after, State { ..before, loans: after.loans })
    and after.loans.differs_only_at(before.loans, id)
    and identical(after.loans.row(id), some(stored))
    and before.allows(before, before.loans.row(id), stored, author)
    and not clashes(before.loans, id, inside(stored))
}

proof fn steps_add_up(
  db: State,
  first: Private<Loan>?,
  second: Private<Loan>,
  third: Private<Loan>,
  author: Author,
) {
  require db.allows(db, first, second, author) and db.allows(db, second, third, author)
  claim db.allows(db, first, third, author)
}

// A run of steps gives the line no right that it didn't have at the start.
proof fn was_allowed_at_start(
  start: State,
  db: State,
  before: Private<Loan>?,
  after: Private<Loan>,
  author: Author,
) {
  require db.follows(start, author) and db.allows(db, before, after, author)
  claim start.allows(start, before, after, author)
}

proof fn step_makes_no_clash(
  before: Loans,
  after: Loans,
  id: Text,
  stored: Private<Loan>,
  other_id: Text,
  other: Private<Loan>,
) {
  require after.differs_only_at(before, id) and identical(after.row(id), some(stored))
  require not clashes(before, id, inside(stored))
  require identical(after.row(other_id), some(other))
    and not clashes(before, other_id, inside(other))
  claim not clashes(after, other_id, inside(other))
}

proof fn step_keeps_loan(
  start: State,
  before: State,
  after: State,
  id: Text,
  stored: Private<Loan>,
  other_id: Text,
  author: Author,
) {
  require saves_one(before, after, id, stored, author)
  require before.follows(start, author)
  claim after.loan_follows(start, other_id, author)

  prove before.loan_follows(start, other_id, author)

  if other_id == id {
    was_allowed_at_start(start, before, before.loans.row(id), stored, author)
    step_makes_no_clash(before.loans, after.loans, id, stored, id, stored)
    if not identical(before.loans.row(id), start.loans.row(id))
        and before.loans.row(id) is some(middle) {
      steps_add_up(start, start.loans.row(id), middle, stored, author)
    }
  } else if not identical(before.loans.row(other_id), start.loans.row(other_id))
      and before.loans.row(other_id) is some(other) {
    step_makes_no_clash(before.loans, after.loans, id, stored, other_id, other)
  }
}

proof fn step_follows(
  start: State,
  before: State,
  after: State,
  id: Text,
  stored: Private<Loan>,
  author: Author,
) {
  require saves_one(before, after, id, stored, author)
  claim if before.follows(start, author) { after.follows(start, author) }

  if before.follows(start, author) {
    prove every other_id: Text { after.loan_follows(start, other_id, author) } by {
      step_keeps_loan(start, before, after, id, stored, other_id, author)
    }
  }
}

// What the line may do doesn't depend on the projects, so it can be served after a seal is lifted.
pub proof fn follows_across_projects(start: State, lifted: State, after: State, author: Author) {
  require identical(lifted, State { ..start, projects: lifted.projects, liftings: lifted.liftings })
  require after.follows(lifted, author)
  claim after.keeps_loan_rules(start, author)
}

// What `State.rules` asks of each loan that changes.
part of state

// Who is making a change, and when.
pub data Author { user_id: Text, is_librarian: Bool, now: Moment }

pub fn Author.new(tx: saved_state.Tx) -> Author {
  Author { user_id: tx.user_id, is_librarian: tx.role >= Role.staff.rank(), now: tx.now }
}

fn keeps_borrower(projects: Projects, before: Private<Loan>?, after: Private<Loan>) -> Bool {
  loan = inside(after)
  earlier = before else return projects.get(loan.project_id)?.owner == after.owner
  after.owner == earlier.owner
    and loan.project_id == inside(earlier).project_id
    and loan.volume_number == inside(earlier).volume_number
}

// A librarian may change anyone's loan, and lend them a copy at once, but may not book for them.
fn is_authors_to_make(before: Private<Loan>?, after: Private<Loan>, author: Author) -> Bool {
  is_new_booking = before is none and inside(after).handed_at() is none
  after.owner == author.user_id or (author.is_librarian and not is_new_booking)
}

// A loan that's handed over as it's made can't stand in for a booking of later days, or of a set.
fn keeps_desk_terms(before: Private<Loan>?, after: Private<Loan>, today: Date?) -> Bool {
  loan = inside(after)
  if before is not none or loan.handed_at() is none { return true }
  loan.stage is :out(_) and loan.days.first == today and not loan.is_in_set
}

fn keeps_seals(
  projects: Projects,
  volumes: Volumes,
  before: Private<Loan>?,
  after: Private<Loan>,
) -> Bool {
  claim result == respects_seals(projects, volumes, before, after)

  was_handed = before is some(earlier) and inside(earlier).handed_at() is not none
  if was_handed or inside(after).handed_at() is none { return true }
  volume = volumes.get(inside(after).volume_number) else return false
  not is_sealed_for(projects, private_rows.read_as(after.owner), volume)
}

fn keeps_history(
  before: Private<Loan>?,
  after: Private<Loan>,
  author: Author,
  correction_count: Int,
) -> Bool {
  loan = inside(after)
  if before is some(earlier) {
    was = inside(earlier)
    if not was.is_open() { return loan == was }
    if was.handed_at() is not none {
      return loan.handed_at() == was.handed_at()
        and loan.copy_index == was.copy_index
        and loan.corrections_before == was.corrections_before
        and may_record(author, loan.closed_at())
    }
  }

  may_record(author, loan.handed_at())
    and may_record(author, loan.closed_at())
    and (loan.handed_at() is none or loan.corrections_before == correction_count)
}

fn may_record(author: Author, moment: Moment?) -> Bool {
  moment is none or (author.is_librarian and moment == author.now)
}

// Whether a loan other than `id` has the same copy on any of the same days.
fn has_clash(loans: Loans, id: Str, loan: Loan) -> Bool {
  // Going by the index misses no loan.
  claim result == clashes(loans, id, loan)

  others = loans.all_with_key(it => it.open_by_volume, loan.volume_number).to_list()
  prove every other_id: Text {
    if loans.row(other_id) is some(other) and inside(other).clashes_with(loan) {
      any i in 0..others.size { others[i].0 == other_id and identical(others[i].1, other) }
    }
  }

  others.any(((other_id, other)) => other_id != id and inside(other).clashes_with(loan))
}

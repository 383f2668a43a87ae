// The rules that every change has to follow, whichever mutation makes it. A change that breaks one
// saves nothing. The mutations refuse first, in their own words, and `stet prove` shows that none
// of them can get as far as breaking a rule that has a `proved require`.
part of state

pub State is saved_state.Stored {
  keeps_members = true
  keeps_jobs = true
  staff_role = Role.staff.rank()  // The lowest rank for an export that takes `Staff`.

  fn rules(before: State, after: State, edit tx: saved_state.Tx) {
    // A new table won't compile until it's listed here.
    State { names, works, volumes, projects, loans } = after
    is_librarian = tx.role >= Role.staff.rank()

    only_own_name = names.all_changes(before.names, (member_id, _, _) => member_id == tx.user_id)
    tx.guard_rule("only a librarian sets someone else's name", only_own_name or is_librarian)

    catalog_is_kept = works.all_changes(
      before.works,
      (_, _, work) => is_librarian and work is not none,
    )
      and volumes.all_changes(
        before.volumes,
        (_, old_volume, volume) => is_librarian and keeps_copies(old_volume, volume),
      )
    kept_catalog =
      tx.keeps_rule("only a librarian changes the catalog, and nothing leaves it", catalog_is_kept)
    proved require kept_catalog

    projects_stay = projects.all_changes(
      before.projects,
      (_, old_row, new_row) => keeps_project(old_row, new_row, tx),
    )
    kept_projects = tx.keeps_rule(
      "a project is its translator's alone, and stays what it was begun as",
      projects_stay,
    )
    proved require kept_projects

    seal_dates_stand = projects.all_changes(
      before.projects,
      (_, old_row, new_row) => keeps_seal_date(old_row, new_row, tx),
    )
    kept_seal_dates =
      tx.keeps_rule("only she lifts her seal, and its date is never rewritten", seal_dates_stand)
    proved require kept_seal_dates

    only_own_loans = loans.all_changes(
      before.loans,
      (_, old_row, new_row) => keeps_borrower(after, old_row, new_row, tx),
    )
    kept_borrowers = tx.keeps_rule(
      "she books in her own name, and only she or a librarian changes her loan",
      only_own_loans,
    )
    proved require kept_borrowers

    no_clashes = loans.all_changes(
      before.loans,
      (id, _, row) => row is none
        or (row is some(stored) and not after.has_clash(id, inside(stored))),
    )
    kept_promises = tx.keeps_rule("no copy is promised twice for the same day", no_clashes)
    proved require kept_promises

    seals_hold =
      loans.all_changes(before.loans, (_, old_row, new_row) => keeps_seals(after, old_row, new_row))
    kept_seals = tx.keeps_rule("a sealed volume is never handed to her", seals_hold)
    proved require kept_seals

    history_stands =
      loans.all_changes(before.loans, (_, old_row, new_row) => keeps_history(old_row, new_row, tx))
    kept_history = tx.keeps_rule(
      "only a librarian records a handover or a return, and it's never rewritten",
      history_stands,
    )
    proved require kept_history
  }
}

fn keeps_copies(before: Volume?, after: Volume?) -> Bool {
  after is some(volume) and volume.copies.size >= (before?.copies.size else 0)
}

fn keeps_project(before: Private<Project>?, after: Private<Project>?, tx: saved_state.Tx) -> Bool {
  stored = after else return false
  if stored.owner != tx.user_id { return false }
  project = inside(stored)
  earlier = before else return project.begun_at == tx.now

  // Only the name and the seal may differ.
  earlier.owner == stored.owner
    and project == Project { ..inside(earlier), name: project.name, lifted_at: project.lifted_at }
}

fn keeps_seal_date(
  before: Private<Project>?,
  after: Private<Project>?,
  tx: saved_state.Tx,
) -> Bool {
  stored = after else return false
  earlier = before else return inside(stored).lifted_at is none
  (was, is_now) = (inside(earlier).lifted_at, inside(stored).lifted_at)
  is_now == was or (was is none and is_now == tx.now and earlier.owner == tx.user_id)
}

fn keeps_borrower(
  db: State,
  before: Private<Loan>?,
  after: Private<Loan>?,
  tx: saved_state.Tx,
) -> Bool {
  earlier = before
    else return after is some(added)
      and added.owner == tx.user_id
      and db.projects.get(inside(added).project_id)?.owner == tx.user_id

  stored = after else return false
  (was, loan) = (inside(earlier), inside(stored))
  (earlier.owner == tx.user_id or tx.role >= Role.staff.rank())
    and stored.owner == earlier.owner
    and loan.project_id == was.project_id
    and loan.volume_number == was.volume_number
}

fn keeps_seals(db: State, before: Private<Loan>?, after: Private<Loan>?) -> Bool {
  stored = after else return true
  was_handed = before is some(earlier) and inside(earlier).handed_at() is not none
  if was_handed or inside(stored).handed_at() is none { return true }
  volume = db.volumes.get(inside(stored).volume_number) else return false
  not db.is_sealed_for(private_rows.read_as(stored.owner), volume)
}

fn keeps_history(before: Private<Loan>?, after: Private<Loan>?, tx: saved_state.Tx) -> Bool {
  earlier = before else return after is some(added) and inside(added).stage is :booked
  stored = after else return false
  (was, loan) = (inside(earlier), inside(stored))
  is_librarian = tx.role >= Role.staff.rank()
  match (was.stage, loan.stage) {
    (:booked, :booked | :canceled | :replaced) => true
    (:booked, :out(handed_at)) => is_librarian and handed_at == tx.now
    (:out(_), :out(_)) => loan.stage == was.stage and loan.copy_index == was.copy_index
    (:out(_), :returned(_, closed_at) | :lost(_, closed_at)) => is_librarian
      and closed_at == tx.now
      and loan.handed_at() == was.handed_at()
      and loan.copy_index == was.copy_index
    else => loan == was
  }
}

fn State.has_clash(self, id: Str, loan: Loan) -> Bool {
  // Going by the index misses no loan.
  claim result == any other_id: Text {
    other_id != id and @loans.row(other_id) is some(other) and inside(other).clashes_with(loan)
  }

  others = @loans.all_with_key(it => it.open_by_volume, loan.volume_number).to_list()
  others.any(((other_id, other)) => other_id != id and inside(other).clashes_with(loan))
}

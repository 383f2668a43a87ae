// The rules that every change has to follow, whichever mutation makes it. A change that breaks one
// saves nothing. The mutations refuse first, in their own words, and `stet prove` shows that none
// of them can get as far as breaking a rule that has a `proved require`.
part of state

pub State is saved_state.Stored {
  keeps_members = true
  keeps_jobs = true
  staff_role = Role.staff.rank()  // The lowest rank for an export that takes `Staff`.

  fn rules(before: State, after: State, edit tx: saved_state.Tx) {
    // A new table won't compile until it's listed here.
    State {
      names,
      works,
      volumes,
      corrections,
      projects,
      loans: _,
      liftings,
      addresses,
      requests,
      served_on: _,
    } = after

    author = Author(tx)
    is_librarian = author.is_librarian

    only_own_name = names.all_changes(before.names, (member_id, _, _) => member_id == tx.user_id)
    kept_names =
      tx.keeps_rule("only a librarian sets someone else's name", only_own_name or is_librarian)
    proved require kept_names

    addresses_are_true = addresses.all_changes(before.addresses, (member_id, _, row) => {
      row is some(stored)
        and stored.owner == member_id
        and tx.members.get(member_id)?.name == inside(stored)
    })

    kept_addresses =
      tx.keeps_rule("a saved address is her own, and is private to her", addresses_are_true)
    proved require kept_addresses

    catalog_is_kept = works.all_changes(
      before.works,
      (_, _, work) => is_librarian and work is not none,
    )
      and volumes.all_changes(
        before.volumes,
        (_, old_volume, volume) => is_librarian and keeps_copies(old_volume, volume),
      )
    kept_catalog =
      tx.keeps_rule("only a librarian changes the catalog, and nothing leaves it", catalog_is_kept)
    proved require kept_catalog

    is_on_record = works.all_changes(before.works, (id, old_work, work) => {
      (some(was), some(now)) = (old_work, work) else return true
      was == now or is_recorded(before, after, :work(id, was, now))
    })
      and volumes.all_changes(before.volumes, (number, old_volume, volume) => {
        (some(was), some(now)) = (old_volume, volume) else return true
        was.parts == now.parts or is_recorded(before, after, :parts(number, was.parts, now.parts))
      })

    kept_on_record =
      tx.keeps_rule("each correction to a work or to a volume's parts is recorded", is_on_record)
    proved require kept_on_record

    records_stand = corrections.all_changes(before.corrections, (number, old_row, row) => {
      old_row is none
        and before.corrections.size() < number <= corrections.size()
        and row is some(correction)
        and correction.librarian_id == tx.user_id
        and correction.made_at == tx.now
        and is_made_between(before, after, correction.change)
    })

    kept_records =
      tx.keeps_rule("a correction's record is true, and is never changed or removed", records_stand)
    proved require kept_records

    projects_stay = projects.all_changes(
      before.projects,
      (_, old_row, new_row) => keeps_project(old_row, new_row, tx, corrections.size()),
    )
    kept_projects = tx.keeps_rule(
      "a project is its translator's alone, and stays what it was begun as",
      projects_stay,
    )
    proved require kept_projects

    seal_dates_stand = projects.all_changes(
      before.projects,
      (_, old_row, new_row) => keeps_seal_date(old_row, new_row, tx),
    )
    kept_seal_dates =
      tx.keeps_rule("only she lifts her seal, and its date is never rewritten", seal_dates_stand)
    proved require kept_seal_dates

    // A project's row in `liftings` is written by the change that lifts its seal, and by no other.
    liftings_stand = projects.all_changes(
      before.projects,
      (id, _, _) => liftings.has(id) or not is_lifted_between(before, after, id),
    )
      and liftings.all_changes(
        before.liftings,
        (id, _, row) => row?.owner == tx.user_id and is_lifted_between(before, after, id),
      )
    kept_liftings = tx.keeps_rule(
      "what she had by then is recorded as she lifts her seal, and is never rewritten",
      liftings_stand,
    )
    proved require kept_liftings

    requests_are_hers = requests.all_changes(before.requests, (_, old_row, row) => {
      stored = row else return true
      old_row is none
        and stored.owner == tx.user_id
        and projects.get(inside(stored).project_id)?.owner == tx.user_id
    })

    kept_requests =
      tx.keeps_rule("she asks in her own name, and a request is never edited", requests_are_hers)
    proved require kept_requests

    places_are_kept = requests.all_old_rows(before.requests, stored => {
      stored.owner == tx.user_id or is_librarian or is_lapsed_or_booked(before, after, stored)
    })

    tx.guard_rule(
      "a request stays until it's booked or lapses, or she or a librarian cancels it",
      places_are_kept,
    )

    desk_terms_hold = after.loans.all_changes(
      before.loans,
      (_, old_row, row) => keeps_desk_terms(old_row, row else return true, after.served_on),
    )
    tx.guard_rule("a copy that's lent at the desk is out from today, in no set", desk_terms_hold)

    // The guards run on every change. The last line has the same five rules proved together, though
    // it leaves the line's dates to the guards.
    guard_loans(before, after, edit tx)
    if not tx.skips_proof {
      proved require after.keeps_loan_rules(before, author)
    }
  }
}

fn guard_loans(before: State, after: State, edit tx: saved_state.Tx) {
  State { volumes, corrections, projects, loans, .. } = after
  author = Author(tx)
  tx.guard_rule(
    "a loan is never removed",
    loans.all_changes(before.loans, (_, _, row) => row is not none),
  )

  only_own = loans.all_changes(before.loans, (_, old_row, row) => {
    stored = row else return true
    keeps_borrower(projects, old_row, stored)
      and (is_authors_to_make(old_row, stored, author)
        or is_lines_doing(before, after, old_row, stored))
  })

  tx.guard_rule(
    "only she or the line books for her, and only they or a librarian change it",
    only_own,
  )

  no_clashes = loans.all_changes(
    before.loans,
    (id, _, row) => not has_clash(loans, id, inside(row else return true)),
  )
  tx.guard_rule("no copy is promised twice for the same day", no_clashes)

  seals_hold = loans.all_changes(
    before.loans,
    (_, old_row, row) => keeps_seals(projects, volumes, old_row, row else return true),
  )
  tx.guard_rule("a sealed volume is never handed to her", seals_hold)

  history_stands = loans.all_changes(
    before.loans,
    (_, old_row, row) => keeps_history(old_row, row else return true, author, corrections.size()),
  )
  tx.guard_rule(
    "only a librarian records a handover or a return, and it's never rewritten",
    history_stands,
  )
}

fn is_recorded(before: State, after: State, change: Change) -> Bool {
  after.corrections.all().after(before.corrections.size()).values().any(it => it.change == change)
}

fn is_made_between(before: State, after: State, change: Change) -> Bool {
  match change {
    :work(id, was, now) => was != now and before.works.get(id) == was and after.works.get(id) == now
    :parts(number, was, now) => was != now
      and before.volumes.get(number)?.parts == was
      and after.volumes.get(number)?.parts == now
  }
}

fn is_lifted_between(before: State, after: State, project_id: Str) -> Bool {
  before.projects.get(project_id) is some(earlier)
    and after.projects.get(project_id) is some(stored)
    and inside(earlier).lifted_at is none
    and inside(stored).lifted_at is not none
}

fn keeps_copies(before: Volume?, after: Volume?) -> Bool {
  after is some(volume) and volume.copies.size >= (before?.copies.size else 0)
}

fn keeps_project(
  before: Private<Project>?,
  after: Private<Project>?,
  tx: saved_state.Tx,
  correction_count: Int,
) -> Bool {
  stored = after else return false
  if stored.owner != tx.user_id { return false }
  project = inside(stored)
  earlier =
    before else return project.begun_at == tx.now and project.corrections_before == correction_count

  // Only the name and the seal may differ.
  earlier.owner == stored.owner
    and project == Project { ..inside(earlier), name: project.name, lifted_at: project.lifted_at }
}

fn keeps_seal_date(
  before: Private<Project>?,
  after: Private<Project>?,
  tx: saved_state.Tx,
) -> Bool {
  stored = after else return false
  earlier = before else return inside(stored).lifted_at is none
  (was, is_now) = (inside(earlier).lifted_at, inside(stored).lifted_at)
  is_now == was or (was is none and is_now == tx.now and earlier.owner == tx.user_id)
}

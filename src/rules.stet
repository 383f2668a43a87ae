// The rules that every change has to follow, whichever mutation makes it. A change that breaks one
// saves nothing. The mutations refuse first, in their own words, and `stet prove` shows that none
// of them can get as far as breaking a rule that has a `proved require`.
part of state

pub State is saved_state.Stored {
  keeps_members = true
  keeps_jobs = true
  staff_role = Role.staff.rank()  // The lowest rank for an export that takes `Staff`.

  fn rules(before: State, after: State, edit tx: saved_state.Tx) {
    // A new table won't compile until it's listed here.
    State { names, works, volumes } = after
    is_librarian = tx.role >= Role.staff.rank()

    only_own_name = names.all_changes(before.names, (member_id, _, _) => member_id == tx.user_id)
    tx.guard_rule("only a librarian sets someone else's name", only_own_name or is_librarian)

    catalog_is_kept = works.all_changes(
      before.works,
      (_, _, work) => is_librarian and work is not none,
    )
      and volumes.all_changes(
        before.volumes,
        (_, old_volume, volume) => is_librarian and keeps_copies(old_volume, volume),
      )
    kept_catalog =
      tx.keeps_rule("only a librarian changes the catalog, and nothing leaves it", catalog_is_kept)
    proved require kept_catalog
  }
}

fn keeps_copies(before: Volume?, after: Volume?) -> Bool {
  after is some(volume) and volume.copies.size >= (before?.copies.size else 0)
}

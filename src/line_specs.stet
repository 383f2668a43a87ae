// What the claims in line.stet mean. prospects_specs.stet says when she couldn't book.
part of line

// It has left the line, or else is rightly still in it.
spec fn is_passed_over(db: State, accounts: Members, id: Text, today: Date) -> Bool {
  stored = db.requests.row(id) else return true
  today <= inside(stored).first_days.last
    and (accounts.get(stored.owner)?.disabled != false
      or prospects.has_to_wait(db, stored.owner, inside(stored), today))
}

// They suit her, nothing of her own is in their way, and she couldn't have begun any sooner.
spec fn are_her_days(db: State, owner: Str, request: Request, days: Days, today: Date) -> Bool {
  prospects.suits(request, days, today)
    and not prospects.has_own_obstacle(db, owner, request, days, today)
    and every sooner: Days {
      if prospects.suits(request, sooner, today) and sooner.first < days.first {
        prospects.is_blocked(db, owner, request, sooner, today)
      }
    }
}

// The set that the request replaces is released, and every other loan is as it was.
spec fn releases(before: State, after: State, owner: Str, request: Request, today: Date) -> Bool {
  every id: Text {
    if prospects.is_replaced(before, owner, request, today, id) {
      sets.has_moved_to(before, after, owner, id, :replaced)
    } else {
      before.loans.row(id) is none or identical(after.loans.row(id), before.loans.row(id))
    }
  }
}

// The store's rules are kept, and the change is still the same person's.
spec fn is_step(before: State, after: State, tx_before: Tx, tx: Tx) -> Bool {
  after.is_step_from(before, Author(tx_before))
    and Author(tx) == Author(tx_before)
    and identical(tx.members, tx_before.members)
}

// Taking a request out of the line, and booking it, lets no other be booked.
proof fn stays_passed_over(before: State, after: State, accounts: Members, id: Text, today: Date) {
  require prospects.only_adds_loans(before, after)
  require after.requests.row(id) is none
    or identical(after.requests.row(id), before.requests.row(id))
  claim if is_passed_over(before, accounts, id, today) {
    is_passed_over(after, accounts, id, today)
  }

  if before.requests.row(id) is some(stored)
      and prospects.has_to_wait(before, stored.owner, inside(stored), today) {
    prospects.still_has_to_wait(before, after, stored.owner, inside(stored), today)
  }
}

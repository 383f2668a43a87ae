// What the claims about the line mean. These look at the saved rows, and follow NOTES.md.
part of prospects

// They're as long as she asked for, and begin on a day that suits her and can still be booked.
pub spec fn suits(request: Request, days: Days, today: Date) -> Bool {
  (first, last) = (Int(days.first.day_number()), Int(days.last.day_number()))
  last - first + 1 == request.day_count
    and request.first_days.first.day_number() <= first <= request.first_days.last.day_number()
    and 0 <= first - today.day_number() <= 730
}

// It's what she hasn't collected of the set that her request would replace.
pub spec fn is_replaced(db: State, owner: Str, request: Request, today: Date, id: Str) -> Bool {
  request.is_set and sets.is_waiting_in_set(db, owner, request.project_id, id, today)
}

// A loan that she has out or booked, and would still have.
spec fn kept_loan(db: State, owner: Str, request: Request, today: Date, id: Str) -> Loan? {
  loan = try db.loan_of(owner, id)
  is_current = loan.stage is :out(_) or (loan.stage is :booked and today <= loan.days.last)
  if is_current and not is_replaced(db, owner, request, today, id) { loan } else { none }
}

// A single volume is sealed for her, or one in a set has no translation for her project.
spec fn is_barred(db: State, owner: Str, request: Request, number: Int) -> Bool {
  volume = db.volumes.row(number) else return true
  if not request.is_set { return state.has_seal_on(db.projects, owner, volume) }
  (_, project) = db.project_with_id(request.project_id) else return true
  not project.is_translated_in(volume)
}

// It's overdue, or would leave her with two copies of a volume.
pub spec fn is_in_her_way(loan: Loan, volume_numbers: [Int], days: Days, today: Date) -> Bool {
  (loan.stage is :out(_) and loan.days.last < today)
    or (volume_numbers.has(loan.volume_number) and loan.days.overlaps(days))
}

pub spec fn has_own_obstacle(
  db: State,
  owner: Str,
  request: Request,
  days: Days,
  today: Date,
) -> Bool {
  (any number in request.volume_numbers { is_barred(db, owner, request, number) }) or any id: Text {
    kept_loan(db, owner, request, today, id) is some(loan)
      and is_in_her_way(loan, request.volume_numbers, days, today)
  }
}

// Those are different loans of hers, and with the request they come to more than 40.
spec fn are_too_many(db: State, owner: Str, request: Request, today: Date, ids: [Text]) -> Bool {
  ids.size + request.volume_numbers.size > 40 and every i in 0..ids.size {
    kept_loan(db, owner, request, today, ids[i]) is not none
      and every j in 0..i { ids[i] != ids[j] }
  }
}

spec fn has_no_free_copy(
  db: State,
  owner: Str,
  request: Request,
  days: Days,
  today: Date,
  number: Int,
) -> Bool {
  every copy_index: Int {
    if db.volumes.row(number)?.copies.get(copy_index) == :in_service {
      any id: Text {
        db.takes(id, number, Promise { copy_index, days }, today)
          and not is_replaced(db, owner, request, today, id)
      }
    }
  }
}

// She couldn't book those days herself.
pub spec fn is_blocked(db: State, owner: Str, request: Request, days: Days, today: Date) -> Bool {
  has_own_obstacle(db, owner, request, days, today)
    or (any ids: List<Text> { are_too_many(db, owner, request, today, ids) })
    or any number in request.volume_numbers {
      has_no_free_copy(db, owner, request, days, today, number)
    }
}

pub spec fn has_to_wait(db: State, owner: Str, request: Request, today: Date) -> Bool {
  every days: Days {
    if suits(request, days, today) { is_blocked(db, owner, request, days, today) }
  }
}

pub spec fn only_adds_loans(before: State, after: State) -> Bool {
  identical((after.volumes, after.projects), (before.volumes, before.projects)) and every id: Text {
    before.loans.row(id) is none or identical(after.loans.row(id), before.loans.row(id))
  }
}

// A new booking takes days and frees none, so it never lets a request be booked.
pub proof fn still_has_to_wait(
  before: State,
  after: State,
  owner: Str,
  request: Request,
  today: Date,
) {
  require only_adds_loans(before, after) and has_to_wait(before, owner, request, today)
  claim has_to_wait(after, owner, request, today)
}

// ## The same, of the facts that a Prospect has gathered

spec fn has_free_copy(shelf: Shelf, days: Days) -> Bool {
  any copy_index in 0..shelf.copies.size { shelf.is_free(copy_index, days) }
}

spec fn Prospect.has_room_on(self, days: Days) -> Bool {
  every shelf in @shelves { has_free_copy(shelf, days) }
}

spec fn Prospect.is_clear_on(self, days: Days) -> Bool {
  @from_catalog.is_empty()
    and @kept.size + @request.volume_numbers.size <= 40
    and every loan in @kept {
      not is_in_her_way(loan, @request.volume_numbers, days, @today)
    }
}

proof fn shelf_is_complete(
  db: State,
  owner: Str,
  request: Request,
  days: Days,
  today: Date,
  number: Int,
  shelf: Shelf,
  replaced_ids: [Text],
) {
  require every id: Text {
    replaced_ids.has(id) == is_replaced(db, owner, request, today, id)
  }

  require every wanted: Promise {
    if db.volumes.row(number)?.copies.get(wanted.copy_index) == :in_service {
      shelf.is_free(wanted.copy_index, wanted.days)
        or db.is_taken(number, wanted, today, replaced_ids)
    }
  }

  claim has_free_copy(shelf, days) or has_no_free_copy(db, owner, request, days, today, number)

  prove every copy_index: Int {
    if db.volumes.row(number)?.copies.get(copy_index) == :in_service
        and not has_free_copy(shelf, days) {
      db.is_taken(number, Promise { copy_index, days }, today, replaced_ids)
    }
  }
}

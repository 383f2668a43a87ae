// What `State.rules` lets the line do, in a change that someone else is making.
part of state

fn is_lines_doing(
  before: State,
  after: State,
  old_row: Private<Loan>?,
  row: Private<Loan>,
) -> Bool {
  today = after.served_on else return false
  served = before.requests
    .all_with_key(it => it.owner, row.owner)
    .to_list()
    .filter(((id, _)) => not after.requests.has(id))
    .map(((_, stored)) => inside(stored))
  loan = inside(row)
  earlier = old_row else return served.any(request => is_as_asked(loan, request, today))
  was = inside(earlier)
  is_moved(before, was, loan, today)
    or (loan.stage is :replaced and served.any(request => request.would_replace(was, today)))
}

fn is_as_asked(loan: Loan, request: Request, today: Date) -> Bool {
  loan.stage is :booked
    and (loan.project_id, loan.is_in_set) == (request.project_id, request.is_set)
    and request.volume_numbers.has(loan.volume_number)
    and loan.days.count() == request.day_count
    and request.first_days.has(loan.days.first)
    and today <= loan.days.first
}

// It had lost its copy, and keeps all the days that it had left.
fn is_moved(before: State, was: Loan, loan: Loan, today: Date) -> Bool {
  is_withdrawn = before.volumes.get(was.volume_number)?.copies.get(was.copy_index) == :withdrawn
  is_overdue = before.loans.find(it => it.out, (was.volume_number, was.copy_index))
      is some((_, out))
    and inside(out).is_overdue(today)

  was.stage is :booked
    and (is_withdrawn or (is_overdue and was.days.first <= today))
    and loan == Loan { ..was, copy_index: loan.copy_index, days: loan.days }
    and (loan.days.first, loan.days.last) == (max(today, was.days.first), was.days.last)
}

// It has lapsed, or she has a new booking of each of its volumes.
fn is_lapsed_or_booked(before: State, after: State, stored: Private<Request>) -> Bool {
  today = after.served_on else return false
  request = inside(stored)
  if request.has_lapsed(today) { return true }
  booked = after.loans
    .all_with_key(it => it.open_by_owner, stored.owner)
    .to_list()
    .filter(((id, row)) => not before.loans.has(id) and is_as_asked(inside(row), request, today))
    .map(((_, row)) => inside(row))
  booked.map(it => it.volume_number).sorted() == request.volume_numbers.sorted()
    and booked.all(it => it.days == booked[0].days)
}

// What `State.rules` lets the line do to a loan, in a change that someone else is making.
part of state

fn is_lines_doing(
  before: State,
  after: State,
  old_row: Private<Loan>?,
  row: Private<Loan>,
) -> Bool {
  today = after.served_on else return false
  earlier = old_row else return false
  is_moved(before, inside(earlier), inside(row), today)
}

// It had lost its copy, and keeps all the days that it had left.
fn is_moved(before: State, was: Loan, loan: Loan, today: Date) -> Bool {
  is_withdrawn = before.volumes.get(was.volume_number)?.copies.get(was.copy_index) == :withdrawn
  is_overdue = before.loans.find(it => it.out, (was.volume_number, was.copy_index))
      is some((_, out))
    and inside(out).is_overdue(today)

  was.stage is :booked
    and (is_withdrawn or (is_overdue and was.days.first <= today))
    and loan == Loan { ..was, copy_index: loan.copy_index, days: loan.days }
    and (loan.days.first, loan.days.last) == (max(today, was.days.first), was.days.last)
}

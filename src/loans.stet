// Loans as the screens list them, for one project or for the whole desk.
import fields
import time { Date }
import server/backend { Now, ServerZone, Staff, User }
import ../share/days { Days }
import ../share/loan_status { Status }
import ../share/shelfmarks
import ./access { Opened }
import ./account
import ./cataloging
import ./desk { Readiness }
import ./loan { Loan }
import ./renewal
import ./state { State }

// `statuses` has all that holds of a loan, so that no warning hides another. If it's ready,
// `copy_index` is the copy to fetch.
pub data ListedLoan {
  key id: Text,
  translator: Text,  // her name and her email address
  project_id: Text,
  project_name: Text,
  volume_number: Int,
  copy_index: Int,
  shelfmark: Text,
  title: Text,
  days: Days,
  is_in_set: Bool,
  statuses: List<Status>,
  closed: Date?,
  renewable_until: Date?,
}

pub ListedLoan is fields.Fields

pub data LoanList { today: Date, loans: List<ListedLoan> }

export query of_project(
  user: User,
  db: State,
  now: Now,
  zone: ServerZone,
  project_id: Text,
) -> LoanList {
  owner = access.project(db, user, project_id).owner
  loan_list(
    db,
    user,
    now,
    zone,
    access.loans_of(db, user, owner)
      .filter(it => it.row.project_id == project_id and it.row.stage is not :replaced),
  )
}

// Everyone's loans that are out or still to be collected.
export query current(staff: Staff, db: State, now: Now, zone: ServerZone) -> LoanList {
  (user, today) = (User.of_staff(staff), zone.to_local(now).date)
  open = db.loans.all_by(it => it.open_by_volume).keys().map(id => access.loan(db, user, id))
  loan_list(db, user, now, zone, open.filter(it => it.row.is_current(today)))
}

// A copy that she has out, and should return unread.
pub data Recall { key loan_id: Text, title: Text, shelfmark: Text }

// What she has out that this project seals, whichever project she borrowed it for.
export query recalled_by(user: User, db: State, project_id: Text) -> List<Recall> {
  claim every id: Text {
    if succeeds {
      result.any(it => it.loan_id == id) == is_recalled_by(db, project_id, id)
    }
  }

  Opened { owner, row: project, .. } = access.project(db, user, project_id)
  access.loans_of(db, user, owner).filter_map(opened => {
    Loan { volume_number, copy_index, stage, .. } = opened.row
    if stage is not :out(_) { return none }
    volume = cataloging.find(db, volume_number)
    if not project.seals(volume) { return none }
    shelfmark = shelfmarks.shelfmark(volume_number, copy_index)
    some(Recall { loan_id: opened.id, title: volume.title, shelfmark })
  })
}

spec fn is_recalled_by(db: State, project_id: Str, loan_id: Str) -> Bool {
  db.project_with_id(project_id) is some((owner, project))
    and db.loan_of(owner, loan_id) is some(loan)
    and loan.stage is :out(_)
    and db.volumes.row(loan.volume_number) is some(volume)
    and project.seals(volume)
}

fn loan_list(
  db: State,
  user: User,
  now: Moment,
  zone: ServerZone,
  loans: [Opened<Loan>],
) -> LoanList {
  today = zone.to_local(now).date
  LoanList { today, loans: loans.map(opened => listed(db, user, today, zone, opened)) }
}

fn listed(
  db: State,
  user: User,
  today: Date,
  zone: ServerZone,
  opened: Opened<Loan>,
) -> ListedLoan {
  Opened { id, owner, row: loan } = opened
  volume = cataloging.find(db, loan.volume_number)
  is_sealed = access.is_sealed(db, user, owner, volume)
  readiness = desk.readiness(db, opened, today)
  copy_index = if not is_sealed and readiness is :ready(to_fetch) {
    to_fetch
  } else {
    loan.copy_index
  }

  facts = Facts {
    is_sealed,
    readiness,
    is_copy_withdrawn: volume.copies.get(loan.copy_index) == :withdrawn,
  }

  ListedLoan {
    id,
    translator: account.name_and_address(db, user, owner),
    project_id: loan.project_id,
    project_name: access.project(db, user, loan.project_id).row.name,
    volume_number: loan.volume_number,
    copy_index,
    shelfmark: shelfmarks.shelfmark(loan.volume_number, copy_index),
    title: volume.title,
    days: loan.days,
    is_in_set: loan.is_in_set,
    statuses: statuses_of(loan, today, facts),
    closed: loan.closed_at().map(moment => zone.to_local(moment).date),
    renewable_until: renewal.offer(db, user, opened, today),
  }
}

data Facts { is_sealed: Bool, readiness: Readiness, is_copy_withdrawn: Bool }

fn statuses_of(loan: Loan, today: Date, facts: Facts) -> List<Status> {
  claim not result.is_empty()

  // Nobody is told that a sealed volume is waiting for them.
  claim if facts.is_sealed { not result.has(:ready) }

  // Nor that there's no copy while one is waiting for them.
  claim if result.has(:no_copy) { facts.readiness is :not_ready }

  // Each of these is said just when it's so, whatever else is.
  spec is_waiting = loan.stage is :booked and today <= loan.days.last
  claim result.has(:held) == (is_waiting and facts.is_sealed)
  claim result.has(:awaits_her_copy) == (is_waiting and facts.readiness is :once_hers_is_back)
  claim result.has(:recalled) == (facts.is_sealed and loan.stage is :out(_))
  claim result.has(:overdue) == (loan.stage is :out(_) and loan.days.last < today)

  // Each status has the loan's own phase, so the screens list it in the right place.
  claim every it in result {
    (it.phase is :booked) == is_waiting and (it.phase is :out) == (loan.stage is :out(_))
  }

  status = status_if_unsealed(loan, today, facts)
  if not facts.is_sealed { return [status] }
  match status {
    :upcoming | :ready => [:held]
    :no_copy | :awaits_her_copy => [:held, status]
    :out => [:recalled]
    :overdue => [:recalled, status]
    else => [status]
  }
}

fn status_if_unsealed(loan: Loan, today: Date, facts: Facts) -> Status {
  match loan.stage {
    :booked if loan.is_missed(today) => :missed
    :booked if facts.readiness is :ready(_) => :ready
    :booked if facts.readiness is :once_hers_is_back => :awaits_her_copy
    :booked if facts.is_copy_withdrawn or loan.days.has(today) => :no_copy
    :booked => :upcoming
    :out(_) if loan.is_overdue(today) => :overdue
    :out(_) => :out
    :returned(_, _) => :returned
    :lost(_, _) => :lost
    :canceled | :replaced => :canceled
  }
}

// A seal neither hides a warning nor makes one up. This covers a status that's added later.
pub proof fn seal_hides_nothing(loan: Loan, today: Date, facts: Facts, status: Status) {
  require status is not (:upcoming | :ready | :out | :held | :recalled)
  claim statuses_of(loan, today, Facts { ..facts, is_sealed: true }).has(status)
    == statuses_of(loan, today, Facts { ..facts, is_sealed: false }).has(status)
}

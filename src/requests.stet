// Putting a request in line, canceling it, and listing requests. line.stet serves them.
import calls
import fields
import time { Date }
import server/backend { Now, ServerZone, Staff, Tx, User }
import server/private_rows { Private }
import ../share/days { Days, days_from }
import ../share/policy { max_days_apart, max_loan_weeks, max_requests }
import ./access { Opened }
import ./account
import ./cataloging { title_of }
import ./comparison { Weeks }
import ./line
import ./prospects { Obstacle, Prospect }
import ./refusals
import ./request { Request }
import ./state { State }

pub type DayCount = Int where 1 <= it <= 7 * max_loan_weeks, "A loan can last up to 12 weeks."

// Each of these two returns her days if it was booked at once, and none if she has to wait.
export mutation ask_for_volume(
  user: User,
  edit db: State,
  edit tx: Tx,
  zone: ServerZone,
  project_id: Text,
  volume_number: Int,
  day_count: DayCount,
  earliest: Date,
  latest: Date,
) -> Days? {
  _ = access.own_project(db, user, project_id)
  refusals.check_not_sealed(db, refusals.herself(user), cataloging.find(db, volume_number))
  first_days = check_first_days(earliest, latest, zone.to_local(tx.now).date)
  request = Request {
    project_id,
    volume_numbers: [volume_number],
    is_set: false,
    day_count,
    first_days,
  }

  join_line(user, edit db, edit tx, zone, request)
}

export mutation ask_for_set(
  user: User,
  edit db: State,
  edit tx: Tx,
  zone: ServerZone,
  project_id: Text,
  volume_numbers: List<Int>,
  weeks: Weeks,
  earliest: Date,
  latest: Date,
) -> Days? {
  refusals.check_set(db, access.own_project(db, user, project_id), volume_numbers)
  first_days = check_first_days(earliest, latest, zone.to_local(tx.now).date)
  request = Request { project_id, volume_numbers, is_set: true, day_count: 7 * weeks, first_days }
  join_line(user, edit db, edit tx, zone, request)
}

fn check_first_days(earliest: Date, latest: Date, today: Date) -> Days {
  refusals.check_first_day(earliest, today)
  first_days = Days.between(earliest, latest)
    else fail calls.invalid("The latest first day can't be before the earliest.")
  refusals.check_first_day(latest, today)
  if days_from(earliest, latest) > max_days_apart {
    fail calls.invalid("Those first days can be up to {max_days_apart} days apart.")
  }

  first_days
}

fn join_line(user: User, edit db: State, edit tx: Tx, zone: ServerZone, request: Request) -> Days? {
  proved require db.projects.row(request.project_id)?.owner == user.id

  today = zone.to_local(tx.now).date
  days = request.starting(request.first_days.first)
  refusals.check_loans(db, refusals.herself(user), request.volume_numbers, days, today, request)

  id = tx.new_id()
  if db.requests.has(id) { panic("a new id is never one that's in use") }

  // One that has lapsed is still saved if the line hasn't been served yet today.
  hers = access.requests_of(db, user, user.id).filter(it => not it.row.has_lapsed(today))
  if hers.first_where(it => request.replaces(it.row)) is some(older) {
    db.requests.remove(older.id)
  } else if hers.size >= max_requests {
    fail calls.invalid("You can have up to {max_requests} requests in line.")
  }

  db.requests.insert(id, Private(user.id, request))

  // The proof of the rule that she asks only for her own projects needs this.
  prove db.request_of(user.id, id)?.project_id == request.project_id
  served =
    try line.serve(edit db, edit tx, zone, just_asked: id).first_where(it => it.request_id == id)
  access.loan(db, user, served.loan_ids[0]).row.days
}

// She may cancel her own request, and a librarian anyone's.
export mutation cancel(user: User, edit db: State, id: Text) {
  db.requests.remove(access.request(db, user, id).id)
}

// ## Lists

// `title` is that of the volume that it's about, if any.
pub data Reason { obstacle: Obstacle, title: Text }

pub data ListedRequest {
  key id: Text,
  translator: Text,  // her name and her email address
  project_id: Text,
  project_name: Text,
  volume_numbers: List<Int>,
  titles: List<Text>,  // in the same order
  is_set: Bool,
  day_count: Int,
  first_days: Days,
  reasons: List<Reason>,  // what it's waiting for
}

pub ListedRequest is fields.Fields

// Oldest first.
export query of_project(
  user: User,
  db: State,
  now: Now,
  zone: ServerZone,
  project_id: Text,
) -> List<ListedRequest> {
  owner = access.project(db, user, project_id).owner
  access.requests_of(db, user, owner)
    .filter(it => it.row.project_id == project_id)
    .map(opened => listed(db, user, zone.to_local(now).date, opened))
}

// Oldest first.
export query everyones(staff: Staff, db: State, now: Now, zone: ServerZone) -> List<ListedRequest> {
  (user, today) = (User.of_staff(staff), zone.to_local(now).date)
  db.requests.all().keys().map(id => listed(db, user, today, access.request(db, user, id)))
}

fn listed(db: State, user: User, today: Date, opened: Opened<Request>) -> ListedRequest {
  Opened { id, owner, row: request } = opened
  Request { project_id, volume_numbers, is_set, day_count, first_days } = request
  reader = access.reader_for(user, owner) else fail calls.not_found()
  reasons = Prospect(db, reader, request, today).obstacles().map(obstacle => Reason {
    obstacle,
    title: if obstacle.volume_number() is some(number) { title_of(db, number) } else { "" },
  })

  ListedRequest {
    id,
    translator: account.name_and_address(db, user, owner),
    project_id,
    project_name: access.project(db, user, project_id).row.name,
    titles: volume_numbers.map(number => title_of(db, number)),
    volume_numbers,
    is_set,
    day_count,
    first_days,
    reasons,
  }
}

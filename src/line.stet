// Serving the line, which is the only way in which one person's action books for another. It looks
// inside everyone's rows (see main.stet), so it returns only ids, and never refuses.
part line_specs

import time { Date }
import server/backend { ServerZone, Tx }
import server/jobs
import server/members { Members }
import server/private_rows { Private }
import ../share/days { Days }
import ../share/shelf { Promise, Shelf }
import ./lending_mail
import ./loan { Loan }
import ./prospects { Prospect }
import ./request { Request }
import ./sets
import ./shelves { shelf_of }
import ./state { Author, State, database }

// A request that the line has booked. Only she or a librarian can open its loans.
pub data Served { request_id: Text, loan_ids: List<Text> }

// Call this last in any change that could free a copy, or clear something of a translator's own out
// of her way. `just_asked` is the id of a request that this change added, which needs no mail.
pub fn serve(
  edit db: State,
  edit tx: Tx,
  zone: ServerZone,
  just_asked: Text? = none,
) -> ignorable List<Served> fails nothing {
  claim is_step(old db, db, old tx, tx)

  // No request is left in line while it could be booked, or after it has lapsed.
  claim every id: Text {
    is_passed_over(db, tx.members, id, zone.to_local(old tx.now).date)
  }

  today = zone.to_local(tx.now).date
  db.served_on = today
  var served = List<Served>()
  loop {
    invariant is_step(old db, db, old tx, tx)

    has_freed_days = {
      move_stranded(edit db, Author(tx), today)
      book_requests(edit db, edit tx, today, just_asked, edit served)
    } catch _ {
      panic("no volume leaves the catalog")
    }

    if not has_freed_days { return served }
  }
}

// Serves the line as each day begins, until the server stops.
pub fn serve_daily() {
  zone = backend.server_zone()
  jobs.daily(database, "serve the line", zone, (db, tx) => catch_up(edit db, edit tx, zone))
}

// Call this before anyone takes a copy's days, since `serve_daily` may be late.
pub fn catch_up(edit db: State, edit tx: Tx, zone: ServerZone) {
  claim is_step(old db, db, old tx, tx)
  claim if old db.served_on == zone.to_local(old tx.now).date { identical(db, old db) }

  if db.served_on != zone.to_local(tx.now).date { serve(edit db, edit tx, zone) }
}

// ## Bookings that have lost their copy

// A move takes nothing from another volume, so each is done by itself, earliest booked first.
fn move_stranded(edit db: State, author: Author, today: Date) {
  claim if succeeds { db.is_step_from(old db, author) }

  withdrawn = db.volumes.all_by(it => it.has_withdrawn_copy).keys()
  overdue = db.loans.all_by(it => it.due).before(today).values().map(it => inside(it).volume_number)
  for volume_number in Set.of(withdrawn + overdue) {
    invariant db.is_step_from(old db, author)

    shelf = shelf_of(db, volume_number, today)
    movable =
      db.holds_on(volume_number).filter(it => new_place(shelf, it.promise, today) is not none)
    for hold in movable {
      invariant db.is_step_from(old db, author)

      move_booking(edit db, author, hold.loan_id, today)
    }
  }
}

// This looks at the shelf afresh, since an earlier move may have taken the free copy.
fn move_booking(edit db: State, author: Author, id: Text, today: Date) {
  claim if succeeds { db.is_step_from(old db, author) }

  stored = db.loans.get(id) else panic("a loan is never removed")
  loan = inside(stored)
  if loan.stage is not :booked { return }
  shelf = shelf_of(db, loan.volume_number, today)
  Promise { copy_index, days } = new_place(shelf, loan.promise(), today) else return
  prove db.is_unpromised(loan.volume_number, Promise { copy_index, days }, [])
  db.save_loan(author, id, Private(stored.owner, Loan { ..loan, copy_index, days }))
}

// Returns none if the booking has no need to move, or nowhere to go.
fn new_place(shelf: Shelf, booked: Promise, today: Date) -> Promise? {
  is_stranded = match try shelf.copies.get(booked.copy_index) {
    :withdrawn => true
    :overdue => booked.days.first <= today
    :on_shelf | :out => false
  }

  if not is_stranded { return none }

  // Only the days that are left move, since a lapsed booking may still have the others.
  days = try Days.between(max(today, booked.days.first), booked.days.last)
  Promise { copy_index: try shelf.free_copy(days), days }
}

// ## Requests

// Books what it can, oldest first. A booking only takes days, so whatever was passed over still
// can't be booked, unless a set gave up its old ones. This then stops, and returns true.
fn book_requests(
  edit db: State,
  edit tx: Tx,
  today: Date,
  just_asked: Text?,
  edit served: List<Served>,
) -> Bool {
  claim if succeeds { is_step(old db, db, old tx, tx) }
  claim every id: Text {
    if succeeds and not result { is_passed_over(db, tx.members, id, today) }
  }

  ids = db.requests.all().keys()
  for done, request_id in ids {
    invariant is_step(old db, db, old tx, tx)
    invariant every i in 0..done { is_passed_over(db, tx.members, ids[i], today) }

    spec before = db
    stored = db.requests.get(request_id) else panic("only its own turn removes it")
    (owner, request) = (stored.owner, inside(stored))
    if request.has_lapsed(today) {
      db.requests.remove(request_id)
      lending_mail.tell_lapsed(db, edit tx, owner, request)
    } else if tx.members.get(owner)?.disabled == false {
      prospect = Prospect(db, private_rows.read_as(owner), request, today)
      days = prospect.earliest_days() else continue
      loan_ids =
        book_request(edit db, edit tx, request_id, stored, prospect.replaced_ids, days, today)
      served.push(Served { request_id, loan_ids })
      has_replaced = not prospect.replaced_ids.is_empty()
      if request_id != just_asked {
        lending_mail.tell_booked(db, edit tx, owner, request, days, has_replaced)
      }

      if has_replaced { return true }
    }

    prove every i in 0..done { is_passed_over(db, tx.members, ids[i], today) } by {
      stays_passed_over(before, db, tx.members, ids[i], today)
    }
  }

  false
}

// Returns the new loans' ids.
fn book_request(
  edit db: State,
  edit tx: Tx,
  request_id: Text,
  stored: Private<Request>,
  replaced_ids: [Text],
  days: Days,
  today: Date,
) -> List<Text> {
  proved require identical(db.requests.row(request_id), some(stored))
  proved require every id: Text {
    replaced_ids.has(id) == prospects.is_replaced(db, stored.owner, inside(stored), today, id)
  }

  // Nobody jumps the line.
  proved require every older: Text {
    if older < request_id { is_passed_over(db, tx.members, older, today) }
  }

  // She could have booked those days herself.
  proved require tx.members.get(stored.owner)?.disabled == false
    and are_her_days(db, stored.owner, inside(stored), days, today)

  // She gets just what she asked for, and it leaves the line, so she gets it once.
  claim if succeeds {
    Request { project_id, volume_numbers, is_set, .. } = inside(stored)
    sets.adds_set(old db, db, stored.owner, project_id, volume_numbers, days, is_set)
      and releases(old db, db, stored.owner, inside(stored), today)
      and db.requests.row(request_id) is none
      and db.requests.differs_only_at(old db.requests, request_id)
  }

  claim if succeeds { is_step(old db, db, old tx, tx) }

  owner = stored.owner
  Request { project_id, volume_numbers, is_set, .. } = inside(stored)
  if db.projects.get(project_id)?.owner != owner { panic("she asks only for her own projects") }
  if is_set {
    reader = private_rows.read_as(owner)
    sets.release(edit db, Author(tx), reader, project_id, replaced_ids, :replaced, today)
  }

  order = sets.Order { owner, project_id, volume_numbers, days, is_in_set: is_set }
  reserved = sets.reserve_each(edit db, edit tx, Author(tx), order, today)
  if not reserved.without_copy.is_empty() { panic("a copy was free") }
  db.requests.remove(request_id)
  reserved.loan_ids
}

fn inside<T: Copy + Owned>(stored: Private<T>) -> T {
  stored.read(private_rows.read_as(stored.owner)) else panic("that's its owner's reader")
}

// Serving the line, which is the only way in which one person's action books for another. It looks
// inside everyone's rows (see main.stet), so it returns only ids, and never refuses.
import time { Date }
import server/backend { ServerZone, Tx }
import server/jobs
import server/private_rows { Private }
import ../share/days { Days }
import ../share/shelf { Promise, Shelf }
import ./booking { Wanted }
import ./line_mail
import ./loan { Loan }
import ./prospects { Prospect }
import ./request { Request }
import ./shelves { shelf_of }
import ./state { Author, State, database }

// A request that the line has booked. Only she or a librarian can open its loans.
pub data Served { request_id: Text, loan_ids: List<Text> }

// Call this last in any change that could free a copy, or clear something of a translator's own out
// of her way. `just_asked` is the id of a request that this change added, which needs no mail.
pub fn serve(
  edit db: State,
  edit tx: Tx,
  zone: ServerZone,
  just_asked: Text? = none,
) -> ignorable List<Served> fails nothing {
  claim db.is_step_from(old db, Author(old tx))

  today = zone.to_local(tx.now).date
  db.served_on = today
  var served = List<Served>()
  loop {
    invariant db.is_step_from(old db, Author(old tx))

    has_freed_days = {
      move_stranded(edit db, Author(tx), today)
      book_requests(edit db, edit tx, today, just_asked, edit served)
    } catch _ {
      panic("no volume leaves the catalog")
    }

    if not has_freed_days { return served }
  }
}

// Serves the line as each day begins, until the server stops.
pub fn serve_daily() {
  zone = backend.server_zone()
  jobs.daily(database, "serve the line", zone, (db, tx) => catch_up(edit db, edit tx, zone))
}

// Call this before anyone takes a copy's days, since `serve_daily` may be late.
pub fn catch_up(edit db: State, edit tx: Tx, zone: ServerZone) {
  if db.served_on != zone.to_local(tx.now).date { serve(edit db, edit tx, zone) }
}

// ## Bookings that have lost their copy

// A move takes nothing from another volume, so each is done by itself, earliest booked first.
fn move_stranded(edit db: State, author: Author, today: Date) {
  claim if succeeds { db.is_step_from(old db, author) }

  withdrawn = db.volumes.all_by(it => it.has_withdrawn_copy).keys()
  overdue = db.loans.all_by(it => it.due).before(today).values().map(it => inside(it).volume_number)
  for volume_number in Set.of(withdrawn + overdue) {
    invariant db.is_step_from(old db, author)

    shelf = shelf_of(db, volume_number, today)
    movable =
      db.holds_on(volume_number).filter(it => new_place(shelf, it.promise, today) is not none)
    for hold in movable {
      invariant db.is_step_from(old db, author)

      move_booking(edit db, author, hold.loan_id, today)
    }
  }
}

// This looks at the shelf afresh, since an earlier move may have taken the free copy.
fn move_booking(edit db: State, author: Author, id: Text, today: Date) {
  claim if succeeds { db.is_step_from(old db, author) }

  stored = db.loans.get(id) else panic("a loan is never removed")
  loan = inside(stored)
  if loan.stage is not :booked { return }
  shelf = shelf_of(db, loan.volume_number, today)
  Promise { copy_index, days } = new_place(shelf, loan.promise(), today) else return
  prove db.is_unpromised(loan.volume_number, Promise { copy_index, days }, [])
  db.save_loan(author, id, Private(stored.owner, Loan { ..loan, copy_index, days }))
}

// Returns none if the booking has no need to move, or nowhere to go.
fn new_place(shelf: Shelf, booked: Promise, today: Date) -> Promise? {
  is_stranded = match try shelf.copies.get(booked.copy_index) {
    :withdrawn => true
    :overdue => booked.days.first <= today
    :on_shelf | :out => false
  }

  if not is_stranded { return none }

  // Only the days that are left move, since a lapsed booking may still have the others.
  days = try Days.between(max(today, booked.days.first), booked.days.last)
  Promise { copy_index: try shelf.free_copy(days), days }
}

// ## Requests

// Books what it can, oldest first. A booking only takes days, so whatever was passed over still
// can't be booked, unless a set gave up its old ones. This then stops, and returns true.
fn book_requests(
  edit db: State,
  edit tx: Tx,
  today: Date,
  just_asked: Text?,
  edit served: List<Served>,
) -> Bool {
  for (request_id, stored) in db.requests.all().to_list() {
    (owner, request) = (stored.owner, inside(stored))
    if request.has_lapsed(today) {
      db.requests.remove(request_id)
      line_mail.tell_lapsed(db, edit tx, owner, request)
      continue
    }

    if tx.members.get(owner)?.disabled != false { continue }
    prospect = Prospect(db, private_rows.read_as(owner), request, today)
    days = prospect.earliest_days() else continue
    for id in prospect.replaced_ids { replace_booking(edit db, Author(tx), id) }
    loan_ids = book_volumes(edit db, edit tx, stored, days, today)
    db.requests.remove(request_id)
    served.push(Served { request_id, loan_ids })
    has_replaced = not prospect.replaced_ids.is_empty()
    if request_id != just_asked {
      line_mail.tell_booked(db, edit tx, owner, request, days, has_replaced)
    }

    if has_replaced { return true }
  }

  false
}

fn replace_booking(edit db: State, author: Author, id: Text) {
  stored = db.loans.get(id) else panic("a loan is never removed")
  db.save_loan(author, id, Private(stored.owner, Loan { ..inside(stored), stage: :replaced }))
}

fn book_volumes(
  edit db: State,
  edit tx: Tx,
  stored: Private<Request>,
  days: Days,
  today: Date,
) -> List<Text> {
  Request { project_id, volume_numbers, is_set, .. } = inside(stored)
  var loan_ids = List<Text>()
  for volume_number in volume_numbers {
    id = tx.new_id()
    wanted = Wanted { owner: stored.owner, project_id, volume_number, days, is_in_set: is_set }
    if not booking.reserve(edit db, Author(tx), id, wanted, today) { panic("a copy was free") }
    loan_ids.push(id)
  }

  loan_ids
}

fn inside<T: Copy + Owned>(stored: Private<T>) -> T {
  stored.read(private_rows.read_as(stored.owner)) else panic("that's its owner's reader")
}

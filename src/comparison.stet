// Booking a project's earlier translations as one set, for her comparison weeks. A mutation is one
// transaction, so a refusal here leaves everything as it was.
import calls { Seen }
import time { Date }
import server/backend { Now, ServerZone, Tx, User }
import ../share/days { Days }
import ../share/policy { max_loan_weeks }
import ../share/shelf { Promise, Shelf }
import ./access
import ./catalog { Listing }
import ./cataloging
import ./line
import ./loan { Stage }
import ./refusals
import ./sets
import ./shelves { shelf_of }
import ./state { Author, State }

pub type Weeks = Int where 1 <= it <= max_loan_weeks, "Choose from 1 to 12 weeks."

// The part of her set that she hasn't collected yet.
pub data BookedSet { days: Days, loan_ids: List<Text>, volume_numbers: List<Int> }

// `shelf` leaves out her own set, since a new one would replace that. `own` has her other
// promises of the volume, such as one that she has already collected.
pub data Candidate { listing: Listing, shelf: Shelf, own: List<Promise>, has_other_seal: Bool }

pub data Plan { today: Date, booked: BookedSet?, candidates: List<Candidate> }

export query plan(user: User, db: State, now: Now, zone: ServerZone, project_id: Text) -> Plan {
  today = zone.to_local(now).date
  project = access.own_project(db, user, project_id)
  booked = booked_set(db, user, project_id, today)
  set_ids = booked?.loan_ids else []
  outside_set = access.loans_of(db, user, user.id)
    .filter(it => it.row.is_current(today) and not set_ids.has(it.id))
  others = access.own_projects(db, user).filter(it => it.id != project_id).map(it => it.row)

  listings = catalog.listings(
    db,
    access.projects_of(db, user, user.id),
    (_, volume) => project.is_translated_in(volume),
  )
  candidates = listings.map(listing => Candidate {
    shelf: shelf_of(db, listing.number, today, ignoring: set_ids),
    own: outside_set
      .filter(it => it.row.volume_number == listing.number)
      .map(it => it.row.promise()),
    has_other_seal: others.any(other => other.seals(cataloging.find(db, listing.number))),
    listing,
  })

  Plan { today, booked, candidates }
}

// This takes the place of the set that she has booked, which `seen` has as her screen showed it.
export mutation book(
  user: User,
  edit db: State,
  edit tx: Tx,
  zone: ServerZone,
  project_id: Text,
  seen: Seen<BookedSet?>,
  volume_numbers: List<Int>,
  first: Date,
  weeks: Weeks,
) {
  _ = access.own_project(db, user, project_id)  // A stranger is refused before anything is done.
  line.catch_up(edit db, edit tx, zone)
  replace_set(user, edit db, edit tx, zone, project_id, seen, volume_numbers, first, weeks)
  line.serve(edit db, edit tx, zone)
}

fn replace_set(
  user: User,
  edit db: State,
  edit tx: Tx,
  zone: ServerZone,
  project_id: Text,
  seen: Seen<BookedSet?>,
  volume_numbers: List<Int>,
  first: Date,
  weeks: Weeks,
) {
  // The new loans are the volumes and weeks that she chose, all of them and no others.
  claim if succeeds {
    any days: Days {
      days.first == first
        and days.last.day_number() == first.day_number() + 7 * weeks - 1
        and sets.adds_set(old db, db, user.id, project_id, volume_numbers, days, true)
    }
  }

  claim if succeeds {
    db.is_step_from(old db, access.author(user, old tx.now)) and Author(tx) == Author(old tx)
  }

  // They replace what was waiting in this project's set, and nothing else changes.
  claim if succeeds {
    sets.releases_set(old db, db, user.id, project_id, :replaced, zone.to_local(old tx.now).date)
  }

  (author, today) = (access.author(user, tx.now), zone.to_local(tx.now).date)
  refusals.check_set(db, access.own_project(db, user, project_id), volume_numbers)
  days = Days.starting(first, 7 * weeks) else fail calls.invalid("That's too far ahead.")
  refusals.check_days(days, today)

  release_as_seen(edit db, author, user, project_id, seen, :replaced, today)
  refusals.check_loans(db, refusals.herself(user), volume_numbers, days, today)
  order = sets.Order { owner: user.id, project_id, volume_numbers, days, is_in_set: true }
  reserved = sets.reserve_each(edit db, edit tx, author, order, today)
  if not reserved.without_copy.is_empty() {
    titles = reserved.without_copy.map(number => "“{cataloging.title_of(db, number)}”")
    fail calls.invalid(
      "Nothing was changed, because no copy of {titles.join(" or ")} is free for those weeks."
    )
  }
}

export mutation cancel(
  user: User,
  edit db: State,
  edit tx: Tx,
  zone: ServerZone,
  project_id: Text,
  seen: Seen<BookedSet?>,
) {
  _ = access.own_project(db, user, project_id)
  (author, today) = (access.author(user, tx.now), zone.to_local(tx.now).date)
  release_as_seen(edit db, author, user, project_id, seen, :canceled, today)
  line.serve(edit db, edit tx, zone)
}

// Refuses if her set is no longer as she saw it.
fn release_as_seen(
  edit db: State,
  author: Author,
  user: User,
  project_id: Str,
  seen: Seen<BookedSet?>,
  stage: Stage,
  today: Date,
) {
  proved require author.user_id == user.id and stage is :canceled | :replaced
  claim if succeeds { db.is_step_from(old db, author) }

  // It releases all that's waiting in this project's set, and changes nothing else.
  claim if succeeds {
    sets.releases_set(old db, db, user.id, project_id, stage, today)
      and sets.adds_no_loan(old db, db)
  }

  booked = booked_set(db, user, project_id, today)
  seen.check_unchanged(
    booked,
    message: "Your set has changed since you saw it. Look again, and then decide.",
  )
  reader = access.reader_for(user, user.id) else panic("she may read her own rows")
  sets.release(edit db, author, reader, project_id, booked?.loan_ids else [], stage, today)
}

fn booked_set(db: State, user: User, project_id: Str, today: Date) -> BookedSet? {
  claim every id: Text {
    if succeeds {
      (result is some(set) and set.loan_ids.has(id))
        == sets.is_waiting_in_set(db, user.id, project_id, id, today)
    }
  }

  waiting =
    access.loans_of(db, user, user.id).filter(it => it.row.is_waiting_in_set(project_id, today))
  BookedSet {
    days: (try waiting.first()).row.days,
    loan_ids: waiting.map(it => it.id),
    volume_numbers: waiting.map(it => it.row.volume_number),
  }
}

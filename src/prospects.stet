// Whether a translator could book what she asked for, and what's in the way if she couldn't.
// refusals.stet words that for a call that's refused.
part prospects_specs

import time { Date }
import server/private_rows { Reader }
import ../share/days { Days, days_from }
import ../share/policy { max_days_ahead, max_open_loans }
import ../share/shelf { Promise, Shelf }
import ./cataloging
import ./loan { Loan }
import ./request { Request }
import ./sets
import ./shelves { shelf_of }
import ./state { State }

// What keeps her from booking. All but the last are her own.
pub type Obstacle =
  | sealed(Int)
  | no_translation(Int)  // It has been corrected, and no longer belongs in her set.
  | overdue(Int)
  | already_has(Int)
  | too_many
  | no_free_copy(Int)

pub fn Obstacle.volume_number(self) -> Int? {
  match self {
    :sealed(number)
      | :no_translation(number)
      | :overdue(number)
      | :already_has(number)
      | :no_free_copy(number) => number
    :too_many => none
  }
}

// The obstacles that come from what she already has, and so can refuse a loan at the desk too.
pub type LoanObstacle = overdue(Int) | already_has(Int) | too_many

fn LoanObstacle.as_obstacle(self) -> Obstacle {
  match self {
    :overdue(number) => :overdue(number)
    :already_has(number) => :already_has(number)
    :too_many => :too_many
  }
}

// How her current loans stand in the way of booking these volumes, by hand or in line.
pub fn from_loans(
  current: [Loan],
  today: Date,
  volume_numbers: [Int],
  days: Days,
) -> List<LoanObstacle> {
  claim result.is_empty()
    == (current.size + volume_numbers.size <= 40
      and every loan in current { not is_in_her_way(loan, volume_numbers, days, today) })

  var found = List<LoanObstacle>()
  for held in current {
    if held.is_overdue(today) {
      found.push(:overdue(held.volume_number))
    } else if volume_numbers.has(held.volume_number) and held.days.overlaps(days) {
      found.push(:already_has(held.volume_number))
    }
  }

  if current.size + volume_numbers.size > max_open_loans { found.push(:too_many) }
  found
}

// All that decides whether a request can be booked. `replaced_ids` is what she hasn't collected of
// the set that it would replace, and `kept` and `shelves` leave that out.
pub data Prospect {
  request: Request,
  today: Date,
  from_catalog: List<Obstacle>,
  kept: List<Loan>,
  replaced_ids: List<Text>,
  shelves: List<Shelf>,  // in the order of the request's volumes
}

// `reader` is for the translator who made the request.
pub fn Prospect.new(db: State, reader: Reader, request: Request, today: Date) -> Prospect {
  claim if succeeds { identical(result.request, request) and result.today == today }
  claim every id: Text {
    if succeeds {
      result.replaced_ids.has(id) == is_replaced(db, reader.owner, request, today, id)
    }
  }

  claim every days: Days {
    if succeeds and result.is_clear_on(days) {
      not has_own_obstacle(db, reader.owner, request, days, today)
    }
  }

  claim every days: Days {
    if succeeds and not (result.is_clear_on(days) and result.has_room_on(days)) {
      is_blocked(db, reader.owner, request, days, today)
    }
  }

  hers = open_loans(db, reader)
  replaced_ids = hers.filter(it => request.would_replace(it.1, today)).map(it => it.0)
  kept = hers.filter(it => it.1.is_current(today) and not request.would_replace(it.1, today))
  prove every id: Text {
    if kept_loan(db, reader.owner, request, today, id) is some(loan) { kept.has((id, loan)) }
  }

  prove every (id, loan) in kept { kept_loan(db, reader.owner, request, today, id) == loan }
  prove if kept.size + request.volume_numbers.size > 40 {
    are_too_many(db, reader.owner, request, today, kept.map(it => it.0))
  }

  from_catalog = request.volume_numbers.filter_map(it => catalog_obstacle(db, reader, request, it))
  prove from_catalog.is_empty()
    == every number in request.volume_numbers { not is_barred(db, reader.owner, request, number) }

  shelves = request.volume_numbers.map(it => shelf_of(db, it, today, ignoring: replaced_ids))
  prove every days: Days {
    every i, shelf in shelves {
      has_free_copy(shelf, days)
        or has_no_free_copy(db, reader.owner, request, days, today, request.volume_numbers[i])
    }
  } by {
    shelf_is_complete(
      db,
      reader.owner,
      request,
      days,
      today,
      request.volume_numbers[i],
      shelf,
      replaced_ids,
    )
  }

  Prospect { request, today, from_catalog, kept: kept.map(it => it.1), replaced_ids, shelves }
}

// Each has its id.
fn open_loans(db: State, reader: Reader) -> List<(Text, Loan)> {
  claim every (id, loan) in result { db.loan_of(reader.owner, id) == loan }
  claim every id: Text {
    if db.loan_of(reader.owner, id) is some(loan) and loan.is_open() { result.has((id, loan)) }
  }

  claim every i in 0..result.size {
    every j in 0..i { result[i].0 != result[j].0 }
  }

  rows = db.loans.all_with_key(it => it.open_by_owner, reader.owner).to_list()
  prove every id: Text {
    if db.loans.row(id) is some(stored) and db.loan_of(reader.owner, id)?.is_open() == true {
      any i in 0..rows.size { rows[i].0 == id and identical(rows[i].1, stored) }
    }
  }

  rows.map(((id, stored)) => (id, stored.read(reader) else panic("the index has only hers")))
}

fn catalog_obstacle(db: State, reader: Reader, request: Request, number: Int) -> Obstacle? {
  claim if succeeds {
    (result is not none) == is_barred(db, reader.owner, request, number)
  }

  volume = cataloging.find(db, number)
  if not request.is_set {
    return if state.is_sealed_for(db.projects, reader, volume) { :sealed(number) } else { none }
  }

  stored = db.projects.get(request.project_id) else panic("a project is never removed")
  project = stored.read(reader) else panic("she asks only for her own projects")
  if project.is_translated_in(volume) { none } else { :no_translation(number) }
}

// The earliest days that suit her, and that she could book herself.
pub fn Prospect.earliest_days(self) -> Days? {
  claim if result is some(days) { suits(@request, days, @today) and @is_clear_on(days) }
  claim every days: Days {
    if suits(@request, days, @today) and @is_clear_on(days) and @has_room_on(days) {
      result is some(earliest) and earliest.first <= days.first
    }
  }

  // A popular volume has many promises, and few of them are near her days.
  reach = Days {
    first: @request.first_days.first,
    last: @request.starting(@request.first_days.last).last,
  }

  shelves = @shelves.map(shelf => shelf.during(reach))
  latest = min(days_from(@today, @request.first_days.last), max_days_ahead)
  for ahead in days_from(@today, @soonest())..=latest {
    invariant every days: Days {
      if suits(@request, days, @today) and @is_clear_on(days) and @has_room_on(days) {
        ahead <= days_from(@today, days.first)
      }
    }

    days = @request.starting(@today.plus_days(ahead) else panic("that's one of her days"))
    prove every other: Days {
      if suits(@request, other, @today) and days_from(@today, other.first) == ahead {
        identical(other, days)
      }
    }

    if shelves.all(shelf => shelf.free_copy(days) is not none) and @own_obstacles(days).is_empty() {
      return days
    }
  }

  none
}

// What would be in its way if it began as early as it still could.
pub fn Prospect.obstacles(self) -> List<Obstacle> {
  days = @request.starting(@soonest())
  var found = @own_obstacles(days)
  if not found.is_empty() { return found }
  for i, shelf in @shelves {
    if shelf.free_copy(days) is none { found.push(:no_free_copy(@request.volume_numbers[i])) }
  }

  found
}

fn Prospect.soonest(self) -> Date { max(@today, @request.first_days.first) }

fn Prospect.own_obstacles(self, days: Days) -> List<Obstacle> {
  @from_catalog
    + from_loans(@kept, @today, @request.volume_numbers, days).map(it => it.as_obstacle())
}

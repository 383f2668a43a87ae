// Which corrections to the catalog her account has to own up to.
part corrections_specs

import fields
import time { Date }
import server/backend { ServerZone }
import ./access { Opened }
import ./account
import ./cataloging
import ./correction { Change, Correction }
import ./holdings { Part, Work }
import ./loan { Loan }
import ./seal { Project }
import ./state { State }

// `taken_off` and `added` have only translations of her work into her language.
pub type Effect =
  | work(was: Work, now: Work)
  | volume(number: Int, title: Text, taken_off: List<Part>, added: List<Part>)

pub data ListedCorrection {
  key number: Int,
  date: Date,
  librarian: Text,
  is_her_own: Bool,  // whether the project's translator made it
  effect: Effect,
}

pub ListedCorrection is fields.Fields

pub fn ListedCorrection.is_of_volume(self, volume_number: Int) -> Bool {
  @effect is :volume(number, _, _, _) and number == volume_number
}

// In the order in which they were made. `loans` is all of hers, for any project.
pub fn of_project(
  db: State,
  zone: ServerZone,
  project: Opened<Project>,
  loans: [Opened<Loan>],
) -> List<ListedCorrection> {
  proved require db.project_with_id(project.id) == some((project.owner, project.row))
  proved require are_all_loans_of(db, project.owner, loans)
  claim if succeeds { is_true_list(db, zone, project.id, result) }

  var listed = List<ListedCorrection>()
  rows = db.corrections.all().to_list()
  for done, (number, correction) in rows {
    invariant every i in 0..done {
      if belongs(db, project.id, rows[i].0) {
        any item in listed { item.number == rows[i].0 }
      }
    }

    invariant every item in listed {
      belongs(db, project.id, item.number)
        and is_true_item(db, zone, project.id, item)
        and any i in 0..done { rows[i].0 == item.number }
    }

    invariant is_in_order(listed)

    effect = effect_on(db, project, loans, number, correction) else continue
    listed.push(ListedCorrection {
      number,
      date: zone.to_local(correction.made_at).date,
      librarian: account.name_of(db, correction.librarian_id),
      is_her_own: correction.librarian_id == project.owner,
      effect,
    })
  }

  listed
}

// Returns none if the correction doesn't belong on the project's account.
fn effect_on(
  db: State,
  opened: Opened<Project>,
  loans: [Opened<Loan>],
  number: Int,
  correction: Correction,
) -> Effect? {
  proved require are_all_loans_of(db, opened.owner, loans)
  claim if succeeds {
    (result is not none) == concerns(db, opened.owner, opened.row, number, correction.change)
  }

  claim if succeeds and result is some(effect) {
    is_true_effect(db, opened.row, correction.change, effect)
  }

  project = opened.row
  is_since_begun = number > project.corrections_before
  match correction.change {
    :work(id, was, now) => {
      is_renamed = (was.title, was.author, was.language) != (now.title, now.author, now.language)
      if id != project.work_id or not is_since_begun or not is_renamed { return none }
      :work(was, now)
    }
    :parts(volume_number, was, now) => {
      (taken_off, added) = differences(project, was, now)
      if taken_off.is_empty() and added.is_empty() { return none }
      spec example = if taken_off.is_empty() { added[0] } else { taken_off[0] }
      prove count_translations(project, was, example.id)
        != count_translations(project, now, example.id)

      is_hers = loans.any(it => {
        it.row.volume_number == volume_number
          and it.row.handed_at() is not none
          and (is_since_begun or number > it.row.corrections_before)
      })

      if not is_hers { return none }
      :volume(volume_number, cataloging.find(db, volume_number).title, taken_off, added)
    }
  }
}

// The translations that were taken off, and those that were added. A part is known by its id, so a
// new name doesn't make it another. Two parts may share an id, so unchanged ones are paired first.
fn differences(project: Project, was: [Part], now: [Part]) -> (List<Part>, List<Part>) {
  claim are_missing_from(project, now, was, result.0)
    and are_missing_from(project, was, now, result.1)

  var taken_off = was.filter(part => project.is_translated_by(part))
  var added = now.filter(part => project.is_translated_by(part))
  pair_off(edit taken_off, edit added, only_equal: true)
  pair_off(edit taken_off, edit added, only_equal: false)
  (taken_off, added)
}

// Removes pairs of parts that have the same id, one from each list.
fn pair_off(edit parts: List<Part>, edit others: List<Part>, only_equal: Bool = false) {
  claim every id: Int {
    count_id(parts, id) - count_id(others, id) == count_id(old parts, id) - count_id(old others, id)
  }

  claim every id: Int {
    only_equal or count_id(parts, id) == 0 or count_id(others, id) == 0
  }

  claim every part in parts { (old parts).has(part) }
  claim every part in others { (old others).has(part) }

  var left = List<Part>()
  for done, part in parts {
    invariant every id: Int {
      count_id(left, id) - count_id(others, id)
        == count_id(parts[..done], id) - count_id(old others, id)
    }

    invariant every id: Int {
      only_equal or count_id(left, id) == 0 or count_id(others, id) == 0
    }

    invariant every kept in left { parts.has(kept) }
    invariant every other in others { (old others).has(other) }

    if others.find_where(it => it.id == part.id and (it == part or not only_equal)) is some(at) {
      _ = others.remove(at)
    } else {
      left.push(part)
    }
  }

  parts = left
}

// Which corrections to the catalog her account has to own up to.
import fields
import time { Date }
import server/backend { ServerZone }
import ./access { Opened }
import ./account
import ./cataloging
import ./correction { Correction }
import ./holdings { Part, Work }
import ./loan { Loan }
import ./seal { Project }
import ./state { State }

// `taken_off` and `added` have the translator of each translation of her work into her language,
// which is blank if the catalog didn't name one.
pub type Effect =
  | work(was: Work, now: Work)
  | volume(number: Int, title: Text, taken_off: List<Text>, added: List<Text>)

pub data ListedCorrection {
  key number: Int,
  date: Date,
  librarian: Text,
  is_her_own: Bool,  // whether the project's translator made it
  effect: Effect,
}

pub ListedCorrection is fields.Fields

pub fn ListedCorrection.is_of_volume(self, volume_number: Int) -> Bool {
  @effect is :volume(number, _, _, _) and number == volume_number
}

// In the order in which they were made. `loans` is all of hers, for any project.
pub fn of_project(
  db: State,
  zone: ServerZone,
  project: Opened<Project>,
  loans: [Opened<Loan>],
) -> List<ListedCorrection> {
  var listed = List<ListedCorrection>()
  for (number, correction) in db.corrections.all().to_list() {
    effect = effect_on(db, project.row, loans, number, correction) else continue
    listed.push(ListedCorrection {
      number,
      date: zone.to_local(correction.made_at).date,
      librarian: account.name_of(db, correction.librarian_id),
      is_her_own: correction.librarian_id == project.owner,
      effect,
    })
  }

  listed
}

// Returns none if the correction doesn't belong on the project's account.
fn effect_on(
  db: State,
  project: Project,
  loans: [Opened<Loan>],
  number: Int,
  correction: Correction,
) -> Effect? {
  is_since_begun = number > project.corrections_before
  match correction.change {
    :work(id, was, now) => {
      is_renamed = (was.title, was.author, was.language) != (now.title, now.author, now.language)
      if id != project.work_id or not is_since_begun or not is_renamed { return none }
      :work(was, now)
    }
    :parts(volume_number, old_parts, new_parts) => {
      was = old_parts.filter(part => project.is_translated_by(part))
      now = new_parts.filter(part => project.is_translated_by(part))
      (taken_off, added) = (translators_missing(was, now), translators_missing(now, was))
      if taken_off.is_empty() and added.is_empty() { return none }
      is_hers = loans.any(it => {
        it.row.volume_number == volume_number
          and it.row.handed_at() is not none
          and (is_since_begun or number > it.row.corrections_before)
      })

      if not is_hers { return none }
      :volume(volume_number, cataloging.find(db, volume_number).title, taken_off, added)
    }
  }
}

// The translator of each of `parts` that isn't among `others`. A part is known by its id, so a new
// name doesn't make it another. Nothing keeps ids distinct, so unchanged parts are paired off
// first.
fn translators_missing(parts: [Part], others: [Part]) -> List<Text> {
  changed = unpaired(parts, others, part => (part.id, part.credit))
  changed_others = unpaired(others, parts, part => (part.id, part.credit))
  unpaired(changed, changed_others, part => part.id).map(part => Text(part.credit))
}

// What's left of `parts` once each of `others` has taken away one that has the same key.
fn unpaired<K: Key + Copy + Owned>(
  parts: [Part],
  others: [Part],
  key_of: fn(Part) -> K,
) -> List<Part> {
  var spare = Map<K, Int>(), left = List<Part>()
  for other in others { spare.get_or_insert(key_of(other), 0) += 1 }
  for part in parts {
    edit count = spare.get_or_insert(key_of(part), 0)
    if count > 0 { count -= 1 } else { left.push(part) }
  }

  left
}

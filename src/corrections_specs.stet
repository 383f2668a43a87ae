// What the claims about her account's corrections mean. These read the saved rows for themselves,
// and share no helper with the code that they check.
part of corrections

// It has each correction that belongs in the project's account, once and in order, and no other.
pub spec fn is_true_list(
  db: State,
  zone: ServerZone,
  project_id: Str,
  listed: [ListedCorrection],
) -> Bool {
  (every number: Int {
    if belongs(db, project_id, number) {
      any item in listed { item.number == number }
    }
  })
    and (every item in listed {
      belongs(db, project_id, item.number) and is_true_item(db, zone, project_id, item)
    })
    and is_in_order(listed)
}

spec fn is_in_order(listed: [ListedCorrection]) -> Bool {
  every i in 1..listed.size { listed[i - 1].number < listed[i].number }
}

// Whether a correction to this volume belongs in the project's account.
pub spec fn is_corrected_volume(db: State, project_id: Str, volume_number: Int) -> Bool {
  any number: Int {
    belongs(db, project_id, number)
      and db.corrections.row(number)?.change is some(:parts(corrected, _, _))
      and corrected == volume_number
  }
}

spec fn belongs(db: State, project_id: Str, number: Int) -> Bool {
  (owner, project) = db.project_with_id(project_id) else return false
  db.corrections.row(number) is some(correction)
    and concerns(db, owner, project, number, correction.change)
}

spec fn concerns(db: State, owner: Str, project: Project, number: Int, change: Change) -> Bool {
  match change {
    :work(id, was, now) => id == project.work_id
      and project.corrections_before < number
      and Work { ..was, written: now.written } != now
    :parts(volume_number, was, now) => (any id: Int {
      count_translations(project, was, id) != count_translations(project, now, id)
    })
      and any loan_id: Text {
        db.loan_of(owner, loan_id) is some(loan)
          and loan.volume_number == volume_number
          and loan.stage is :out(_) | :returned(_, _) | :lost(_, _)
          and min(project.corrections_before, loan.corrections_before) < number
      }
  }
}

spec fn is_true_item(db: State, zone: ServerZone, project_id: Str, item: ListedCorrection) -> Bool {
  (owner, project) = db.project_with_id(project_id) else return false
  correction = db.corrections.row(item.number) else return false
  item.date == zone.to_local(correction.made_at).date
    and item.librarian == (db.names.row(correction.librarian_id) else "")
    and item.is_her_own == (correction.librarian_id == owner)
    and is_true_effect(db, project, correction.change, item.effect)
}

spec fn is_true_effect(db: State, project: Project, change: Change, effect: Effect) -> Bool {
  match change {
    :work(_, was, now) => effect == :work(was, now)
    :parts(volume_number, was, now) => effect is :volume(number, title, taken_off, added)
      and number == volume_number
      and db.volumes.row(number)?.title == title
      and are_missing_from(project, now, was, taken_off)
      and are_missing_from(project, was, now, added)
  }
}

// `missing` is the translations of her work that `whole` has and `parts` doesn't, going by their
// ids.
spec fn are_missing_from(project: Project, parts: [Part], whole: [Part], missing: [Part]) -> Bool {
  (every part in missing { whole.has(part) and translates(project, part) }) and every id: Int {
    count_id(missing, id)
      == max(0, count_translations(project, whole, id) - count_translations(project, parts, id))
  }
}

spec fn translates(project: Project, part: Part) -> Bool {
  part.work_id == project.work_id and part.language == project.language and part.form != :commentary
}

spec fn count_translations(project: Project, parts: [Part], id: Int) -> Int {
  parts.count(part => part.id == id and translates(project, part))
}

spec fn count_id(parts: [Part], id: Int) -> Int { parts.count(part => part.id == id) }

spec fn are_all_loans_of(db: State, owner: Str, loans: [Opened<Loan>]) -> Bool {
  (every opened in loans { db.loan_of(owner, opened.id) == opened.row }) and every id: Text {
    if db.loan_of(owner, id) is not none {
      any opened in loans { opened.id == id }
    }
  }
}

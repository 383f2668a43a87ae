// Her dated account of what she borrowed before and after drafting.
part statement_specs

import fields
import time { Date }
import server/backend { Now, ServerZone, User }
import ../share/shelfmarks { shelfmark }
import ./access { Opened }
import ./cataloging
import ./corrections { ListedCorrection }
import ./holdings { Kind }
import ./loan { Loan }
import ./projects { Summary }
import ./seal { Lifting, Project }
import ./state { State }

// One volume that was handed to her. `translated_by` has an item for each translation in it of her
// work into her language, which is blank if the catalog doesn't name its translator.
pub data Line {
  key id: Text,
  shelfmark: Text,
  title: Text,
  imprint: Text,
  kind: Kind,
  translated_by: List<Text>,
  is_for_other_project: Bool,
  is_corrected: Bool,  // whether its volume is among the account's corrections
  handed: Date,
  closed: Date?,
  is_lost: Bool,
}

pub Line is fields.Fields

pub data Statement {
  project: Summary,
  issued: Date,
  corrections: List<ListedCorrection>,
  before: List<Line> = [],
  after: List<Line> = [],
}

// Besides this project's loans, it lists any that she had for another project of an earlier
// translation, or of a volume in its corrections. Otherwise it could say that she had seen none
// when she had.
export query of_project(
  user: User,
  db: State,
  now: Now,
  zone: ServerZone,
  project_id: Text,
) -> Statement {
  // Each handover that belongs in it is listed once, on its own side of the seal, and nothing else
  // is.
  claim every id: Text {
    if succeeds {
      lists_once_if(result.before, id, side_of(db, project_id, id) == :before)
        and lists_once_if(result.after, id, side_of(db, project_id, id) == :after)
    }
  }

  claim if succeeds {
    (every line in result.before { is_true_line(db, zone, project_id, line) })
      and (every line in result.after { is_true_line(db, zone, project_id, line) })
  }

  claim if succeeds {
    corrections.is_true_list(db, zone, project_id, result.corrections)
  }

  // The date that's printed between the two sides is the seal's own.
  claim if succeeds {
    db.project_with_id(project_id) is some((_, project))
      and result.project.lifted?.date == project.lifted_at.map(moment => zone.to_local(moment).date)
      and result.project.lifted?.time == project.lifted_at.map(moment => zone.to_local(moment).time)
  }

  opened = access.project(db, user, project_id)
  lifting = access.lifting(db, user, project_id)
  loans = access.loans_of(db, user, opened.owner).sorted_by(it => it.row.handed_at()?.ms() else 0)
  listed = corrections.of_project(db, zone, opened, loans)
  var statement = Statement {
    project: projects.summary(db, user, zone, opened),
    issued: zone.to_local(now).date,
    corrections: listed,
  }

  for done, loan in loans {
    invariant every id: Text {
      is_done = any i in 0..done { loans[i].id == id }
      lists_once_if(statement.before, id, is_done and side_of(db, project_id, id) == :before)
        and lists_once_if(statement.after, id, is_done and side_of(db, project_id, id) == :after)
    }

    invariant every line in statement.before { is_true_line(db, zone, project_id, line) }
    invariant every line in statement.after { is_true_line(db, zone, project_id, line) }

    handed_at = loan.row.handed_at() else continue
    line = line_for(db, zone, opened, listed, loan, handed_at)
    if line.is_for_other_project and line.translated_by.is_empty() and not line.is_corrected {
      continue
    }

    if is_before_lifting(opened.row, lifting, loan.id, handed_at) {
      statement.before.push(line)
    } else {
      statement.after.push(line)
    }
  }

  statement
}

fn is_before_lifting(
  project: Project,
  lifting: Lifting?,
  loan_id: Text,
  handed_at: Moment,
) -> Bool {
  lifted_at = project.lifted_at else return true
  if lifting is some(recorded) {
    recorded.handed_before.has(loan_id)
  } else {
    handed_at < lifted_at
  }
}

fn line_for(
  db: State,
  zone: ServerZone,
  project: Opened<Project>,
  listed: [ListedCorrection],
  opened: Opened<Loan>,
  handed_at: Moment,
) -> Line {
  proved require corrections.is_true_list(db, zone, project.id, listed)
  proved require handover_of(opened.row) == handed_at
  claim if succeeds {
    result.id == opened.id and describes(db, zone, project.id, project.row, opened.row, result)
  }

  loan = opened.row
  volume = cataloging.find(db, loan.volume_number)
  Line {
    id: opened.id,
    shelfmark: shelfmark(loan.volume_number, loan.copy_index),
    title: volume.title,
    imprint: volume.imprint,
    kind: volume.kind,
    translated_by: volume.parts
      .filter(part => project.row.is_translated_by(part))
      .map(part => Text(part.credit)),
    is_for_other_project: loan.project_id != project.id,
    is_corrected: listed.any(it => it.is_of_volume(loan.volume_number)),
    handed: zone.to_local(handed_at).date,
    closed: loan.closed_at().map(moment => zone.to_local(moment).date),
    is_lost: loan.stage is :lost(_, _),
  }
}

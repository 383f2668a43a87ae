// What the claims in statement.stet mean. These read the saved rows for themselves, and share no
// helper with the code that they check.
part of statement

type Side = before | after

spec fn lists_once_if(lines: [Line], id: Text, is_listed: Bool) -> Bool {
  lines.count(line => line.id == id) == if is_listed { 1 } else { 0 }
}

// Where a loan belongs in a project's account. It's none if the loan doesn't belong there.
spec fn side_of(db: State, project_id: Str, loan_id: Str) -> Side? {
  (owner, project) = try db.project_with_id(project_id)
  loan = try db.loan_of(owner, loan_id)
  handed_at = try handover_of(loan)
  if loan.project_id != project_id
      and not has_earlier_translation(db, loan, project)
      and not corrections.is_corrected_volume(db, project_id, loan.volume_number) {
    return none
  }

  lifted_at = project.lifted_at else return :before
  if db.lifting_of(project_id) is some(lifting) {
    return if lifting.handed_before.has(loan_id) { :before } else { :after }
  }

  // A seal that an earlier release lifted has only its date to go by.
  if lifted_at <= handed_at { :after } else { :before }
}

spec fn handover_of(loan: Loan) -> Moment? {
  if loan.stage is :out(moment) | :returned(moment, _) | :lost(moment, _) { moment } else { none }
}

spec fn has_earlier_translation(db: State, loan: Loan, project: Project) -> Bool {
  db.volumes.row(loan.volume_number) is some(volume) and any part in volume.parts {
    part.work_id == project.work_id
      and part.language == project.language
      and part.form != :commentary
  }
}

spec fn is_true_line(db: State, zone: ServerZone, project_id: Str, line: Line) -> Bool {
  (owner, project) = db.project_with_id(project_id) else return false
  db.loan_of(owner, line.id) is some(loan) and describes(db, zone, project_id, project, loan, line)
}

// The line names the loan's volume, has its dates, and says whether it was an earlier translation.
spec fn describes(
  db: State,
  zone: ServerZone,
  project_id: Str,
  project: Project,
  loan: Loan,
  line: Line,
) -> Bool {
  handed_at = handover_of(loan) else return false
  has_its_end = match loan.stage {
    :returned(_, moment) => line.closed == zone.to_local(moment).date and not line.is_lost
    :lost(_, moment) => line.closed == zone.to_local(moment).date and line.is_lost
    else => line.closed is none and not line.is_lost
  }

  db.volumes.row(loan.volume_number)?.title == line.title
    and line.handed == zone.to_local(handed_at).date
    and has_its_end
    and line.is_for_other_project == (loan.project_id != project_id)
    and line.is_corrected == corrections.is_corrected_volume(db, project_id, loan.volume_number)
    and line.translated_by.is_empty() != has_earlier_translation(db, loan, project)
}

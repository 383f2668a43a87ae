// A translator's projects, and lifting a seal.
import calls { Edit }
import fields
import time { Date, TimeOfDay }
import server/backend { ServerZone, Staff, Tx, User }
import server/private_rows { Private }
import ../share/languages { Language }
import ./access { Opened }
import ./account
import ./catalog { Listing }
import ./holdings { Title, Work }
import ./line
import ./seal { Lifting, Project }
import ./state { State }
import ./works

// A moment as the library's own calendar and clock showed it. `offset` is how far that clock was
// from UTC then, as in "UTC+01:00".
pub data Stamp { date: Date, time: TimeOfDay, offset: Text }

pub data Summary {
  key id: Text,
  name: Title,
  translator: Text,
  address: Text,  // her email address
  is_mine: Bool,
  work_id: Text,
  work: Work,
  language: Language,
  begun: Date,
  lifted: Stamp?,
}

pub Summary is fields.Fields

// What the catalog has for a project. `tools` is all that isn't a translation into her language.
pub data Bench { tools: List<Listing>, translations: List<Listing> }

export query mine(user: User, db: State, zone: ServerZone) -> List<Summary> {
  access.own_projects(db, user).reversed().map(opened => summary(db, user, zone, opened))
}

export query everyones(staff: Staff, db: State, zone: ServerZone) -> List<Summary> {
  user = User.of_staff(staff)
  db.projects.all()
    .reversed()
    .keys()
    .map(id => summary(db, user, zone, access.project(db, user, id)))
}

export query one(user: User, db: State, zone: ServerZone, id: Text) -> Summary {
  summary(db, user, zone, access.project(db, user, id))
}

// Seals are shown as they are for the project's translator, even to a librarian.
export query bench(user: User, db: State, id: Text) -> Bench {
  Opened { owner, row: project, .. } = access.project(db, user, id)
  source = works.find(db, project.work_id).language
  seals = access.projects_of(db, user, owner)
  var tools = catalog.listings(db, seals, (_, volume) => {
    (volume.has_work(project.work_id) or volume.tool_for == source)
      and not project.is_translated_in(volume)
  })

  tools.sort_by(listing => Int(listing.kind))
  Bench {
    tools,
    translations: catalog.listings(db, seals, (_, volume) => project.is_translated_in(volume)),
  }
}

export mutation begin(
  user: User,
  edit db: State,
  edit tx: Tx,
  name: Title,
  work_id: Text,
  language: Language,
) -> Text {
  work = works.find(db, work_id)
  if language == work.language {
    fail calls.invalid("{work.title} is already in {language.label()}.", field: "language")
  }

  // With two such projects, lifting one seal would open nothing.
  for other in access.projects_of(db, user, user.id) {
    if other.work_id == work_id and other.language == language and other.lifted_at is none {
      fail calls.invalid("You're already drafting that, in “{other.name}”.")
    }
  }

  id = tx.new_id()
  project = Project {
    name,
    work_id,
    language,
    begun_at: tx.now,
    corrections_before: db.corrections.size(),
  }

  db.projects.insert(id, Private(user.id, project))
  account.save_address(edit db, tx, user.id)
  id
}

export mutation rename(user: User, edit db: State, id: Text, change: Edit<Title>) -> Title {
  project = access.own_project(db, user, id)
  name = change.over(project.name)
  db.projects.put(id, Private(user.id, Project { ..project, name }))
  name
}

export mutation lift_seal(user: User, edit db: State, edit tx: Tx, zone: ServerZone, id: Text) {
  // Nothing can stop her from lifting it, and no other seal is lifted with it.
  claim succeeds
    == ((old db).project_with_id(id) is some((owner, was))
      and owner == user.id
      and was.lifted_at is none)
  claim if succeeds {
    (old db).project_with_id(id) is some((owner, was))
      and identical(db.project_with_id(id), some((owner, Project { ..was, lifted_at: tx.now })))
      and db.projects.differs_only_at(old db.projects, id)
  }

  // It records just the loans that she has been handed so far.
  claim every loan_id: Text {
    if succeeds {
      db.lifting_of(id) is some(lifting)
        and lifting.handed_before.has(loan_id) == was_handed(old db, user.id, loan_id)
    }
  }

  project = access.own_project(db, user, id)
  if project.lifted_at is not none {
    fail calls.invalid("You've already lifted this seal, and its date stands.")
  }

  lifting = Lifting { handed_before: handed_so_far(db, user) }
  db.liftings.put(id, Private(user.id, lifting))
  db.projects.put(id, Private(user.id, Project { ..project, lifted_at: tx.now }))
  spec lifted = db
  line.serve(edit db, edit tx, zone)
  proof state.follows_across_projects(old db, lifted, db, state.Author(old tx))
}

spec fn was_handed(db: State, owner: Str, loan_id: Str) -> Bool {
  db.loan_of(owner, loan_id)?.stage is some(:out(_) | :returned(_, _) | :lost(_, _))
}

fn handed_so_far(db: State, user: User) -> List<Text> {
  claim every id: Text {
    if succeeds { result.has(id) == was_handed(db, user.id, id) }
  }

  access.loans_of(db, user, user.id).filter(it => it.row.handed_at() is not none).map(it => it.id)
}

pub fn summary(db: State, user: User, zone: ServerZone, opened: Opened<Project>) -> Summary {
  Opened { id, owner, row: project } = opened
  Summary {
    id,
    name: project.name,
    translator: account.name_of(db, owner),
    address: access.address(db, user, owner),
    is_mine: owner == user.id,
    work_id: project.work_id,
    work: works.find(db, project.work_id),
    language: project.language,
    begun: zone.to_local(project.begun_at).date,
    lifted: project.lifted_at.map(moment => stamp(zone, moment)),
  }
}

pub fn stamp(zone: ServerZone, moment: Moment) -> Stamp {
  local = zone.to_local(moment)
  Stamp { date: local.date, time: local.time, offset: zone.format("UTC%:z", moment) }
}

// What the server saves. Rows are held in memory, and each change is synced to a log on disk before
// the reply is sent. rules.stet has what every change must obey.
part line_rules
part loan_rules
part loan_steps
part rules

import time { Date }
import server/members
import server/private_rows { Private, Reader }
import server/saved_state
import server/store
import ../share/shelf { Promise }
import ./correction { Change, Correction }
import ./holdings { Name, Volume, Work }
import ./loan { Loan }
import ./request { Request }
import ./roles { Role }
import ./seal { Lifting, Project }

pub data VolumeIndexes { has_withdrawn_copy: store.Index<Int> }

pub VolumeIndexes is store.Indexes<Int, Volume> {
  fn add_keys(edit self, number: Int, volume: Volume) {
    if volume.copies.has(:withdrawn) { @has_withdrawn_copy.add(number) }
  }
}

pub data ProjectIndexes { owner: store.Index<Text> }

pub ProjectIndexes is store.Indexes<Text, Private<Project>> {
  fn add_keys(edit self, _id: Text, stored: Private<Project>) { @owner.add(stored.owner) }
}

pub data LoanIndexes {
  owner: store.Index<Text>,
  open_by_volume: store.Index<Int>,
  open_by_owner: store.Index<Text>,
  out: store.Index<(Int, Int)>,
  due: store.Index<Date>,
}

pub LoanIndexes is store.Indexes<Text, Private<Loan>> {
  fn add_keys(edit self, _id: Text, stored: Private<Loan>) {
    @owner.add(stored.owner)
    loan = stored.read_for_index(@open_by_volume)
    if loan.is_open() { @open_by_volume.add(loan.volume_number) }
    if loan.is_open() { @open_by_owner.add(stored.owner) }

    // The store refuses a change that would have one copy out on two loans.
    if loan.stage is :out(_) { @out.add_unique((loan.volume_number, loan.copy_index)) }
    if loan.stage is :out(_) { @due.add(loan.days.last) }
  }
}

pub data RequestIndexes { owner: store.Index<Text> }

pub RequestIndexes is store.Indexes<Text, Private<Request>> {
  fn add_keys(edit self, _id: Text, stored: Private<Request>) { @owner.add(stored.owner) }
}

pub type Volumes = store.Table<Int, Volume, store.InMemory, VolumeIndexes>
pub type Projects = store.Table<Text, Private<Project>, store.InMemory, ProjectIndexes>
pub type Loans = store.Table<Text, Private<Loan>, store.InMemory, LoanIndexes>
pub type Requests = store.Table<Text, Private<Request>, store.InMemory, RequestIndexes>

pub type State {
  pub names: store.Table<Text, Name> = store.Table(),  // by account id
  pub works: store.Table<Text, Work> = store.Table(),  // by id
  pub volumes: Volumes = store.Table(),                // by part number

  // By number. A correction that was made before this table was added has no row.
  pub corrections: store.Table<Int, Correction> = store.Table(),

  // By id. The owner of a project or a loan is its translator.
  pub projects: Projects = store.Table(),
  pub loans: Loans = store.Table(),

  // By project id. A seal that was lifted before this table was added has no row.
  pub liftings: store.Table<Text, Private<Lifting>> = store.Table(),

  // The email address of each translator who has a project, by account id. It's a copy of her
  // account's, which a query that reads this State can't reach.
  pub addresses: store.Table<Text, Private<Text>> = store.Table(),

  // The line. It's by id, and so oldest first.
  pub requests: Requests = store.Table(),
  pub served_on: Date? = none,  // the day on which the line was last served
}

pub State is store.Tables

pub const database = saved_state.Database<State>.new()

// Users sign in with an email address that they've shown is theirs. Their session is in a cookie.
pub const store_options: saved_state.Options = saved_state.Options {
  members: members.Options {
    token_transport: :cookie,
    names: :confirmed_emails,
    top_role: Role.admin.rank(),  // so that a head librarian who leaves can be removed by another
  },
}

// Call this in the change that corrects a work, or a volume's list of parts.
pub fn State.record_correction(edit self, tx: saved_state.Tx, take change: Change) {
  correction = Correction { librarian_id: tx.user_id, made_at: tx.now, change }
  @corrections.insert(@corrections.size() + 1, correction)
}

// Whether any of a translator's projects seals the volume, whichever she would borrow it for.
pub spec fn has_seal_on(projects: Projects, owner: Str, volume: Volume) -> Bool {
  any id: Text {
    projects.row(id) is some(stored) and stored.owner == owner and inside(stored).seals(volume)
  }
}

pub fn is_sealed_for(projects: Projects, reader: Reader, volume: Volume) -> Bool {
  // The rules and the desk both call this, so only this claim would notice a mistake in it.
  claim result == has_seal_on(projects, reader.owner, volume)

  theirs = projects.all_with_key(it => it.owner, reader.owner).values()
  theirs.any(stored => stored.read(reader) is some(project) and project.seals(volume))
}

// A project, and its translator's id.
pub spec fn State.project_with_id(self, id: Str) -> (Text, Project)? {
  stored = try @projects.row(id)
  (stored.owner, inside(stored))
}

pub spec fn State.lifting_of(self, project_id: Str) -> Lifting? {
  inside(try @liftings.row(project_id))
}

// The loan with that id, if it's hers.
pub spec fn State.loan_of(self, owner: Str, id: Str) -> Loan? {
  stored = try @loans.row(id)
  if stored.owner == owner { inside(stored) } else { none }
}

// The request with that id, if it's hers.
pub spec fn State.request_of(self, owner: Str, id: Str) -> Request? {
  stored = try @requests.row(id)
  if stored.owner == owner { inside(stored) } else { none }
}

// The part of an open loan that any code may know. It says nothing of the borrower or her project.
pub data Hold { loan_id: Text, promise: Promise, is_out: Bool }

fn Hold.new(loan_id: Str, loan: Loan) -> Hold {
  Hold { loan_id, promise: loan.promise(), is_out: loan.stage is :out(_) }
}

// The hold that a loan has on this volume, if it has one.
pub spec fn State.hold_of(self, loan_id: Str, volume_number: Int) -> Hold? {
  loan = inside(try @loans.row(loan_id))
  if loan.is_open() and loan.volume_number == volume_number { Hold(loan_id, loan) } else { none }
}

// No loan has that copy on any of those days, unless it's one of `ignoring`.
pub spec fn State.is_unpromised(
  self,
  volume_number: Int,
  wanted: Promise,
  ignoring: [Text],
) -> Bool {
  every id: Text {
    if @hold_of(id, volume_number) is some(hold) and not ignoring.has(id) {
      hold.promise.copy_index != wanted.copy_index or not hold.promise.days.overlaps(wanted.days)
    }
  }
}

// No loan has that copy out.
pub spec fn State.is_in(self, volume_number: Int, copy_index: Int) -> Bool {
  every id: Text {
    if @loans.row(id) is some(stored) and inside(stored).stage is :out(_) {
      (inside(stored).volume_number, inside(stored).copy_index) != (volume_number, copy_index)
    }
  }
}

// That loan has the copy on some of those days, or is overdue with it.
pub spec fn State.takes(self, id: Str, volume_number: Int, wanted: Promise, today: Date) -> Bool {
  stored = @loans.row(id) else return false
  loan = inside(stored)
  (loan.volume_number, loan.copy_index) == (volume_number, wanted.copy_index) and match loan.stage {
    :booked => loan.days.overlaps(wanted.days)
    :out(_) => loan.days.overlaps(wanted.days) or loan.days.last < today
    else => false
  }
}

// Some loan does, other than a booking that's among `ignoring`.
pub spec fn State.is_taken(
  self,
  volume_number: Int,
  wanted: Promise,
  today: Date,
  ignoring: [Text],
) -> Bool {
  any id: Text {
    @takes(id, volume_number, wanted, today)
      and (not ignoring.has(id) or @hold_of(id, volume_number)?.is_out == true)
  }
}

pub fn State.holds_on(self, volume_number: Int) -> List<Hold> {
  claim every id: Text {
    if @hold_of(id, volume_number) is some(hold) { result.has(hold) }
  }

  claim every hold in result { @hold_of(hold.loan_id, volume_number) == hold }

  rows = @loans.all_with_key(it => it.open_by_volume, volume_number).to_list()
  prove every id: Text {
    if @hold_of(id, volume_number) is some(hold) {
      any i in 0..rows.size { rows[i].0 == id and Hold(id, inside(rows[i].1)) == hold }
    }
  }

  rows.map(((id, stored)) => Hold(id, inside(stored)))
}

// The claim in main.stet lets only the rules and `holds_on` call this.
fn inside<T: Copy + Owned>(stored: Private<T>) -> T {
  stored.read(private_rows.read_as(stored.owner)) else panic("that's its owner's reader")
}

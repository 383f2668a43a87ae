// Who may see and do what. Queries and mutations get their rows from these functions, and don't
// test the user themselves. Everyone who is signed in may read the catalog, and an export that
// takes `Staff` is for librarians.
import calls
import time { Date }
import server/backend { Staff, Tx, User }
import server/private_rows { Private, Reader }
import ./holdings { Volume }
import ./loan { Loan }
import ./request { Request }
import ./roles { Role }
import ./seal { Lifting, Project }
import ./state { Author, State }

// A private row that the user may see. `owner` is its translator.
pub data Opened<T> { id: Text, owner: Text, row: T }

pub fn is_librarian(user: User) -> Bool { user.role >= Role.staff.rank() }

// The Author of a change to loans, for `State.save_loan`.
pub fn author(user: User, now: Moment) -> Author {
  Author { user_id: user.id, is_librarian: is_librarian(user), now }
}

pub fn at_desk(_: Staff, tx: Tx) -> Author {
  Author { user_id: tx.user_id, is_librarian: true, now: tx.now }
}

// This is the only way for a query or a mutation to look inside a private row (see main.stet).
pub fn reader_for(user: User, owner: Str) -> Reader? {
  claim (result is not none) == (user.id == owner or user.role >= Role.staff.rank())
  claim if result is some(reader) { reader.owner == owner }

  if user.id == owner or is_librarian(user) { private_rows.read_as(owner) } else { none }
}

fn open<T: Copy + Owned>(user: User, id: Str, stored: Private<T>) -> Opened<T>? {
  reader = try reader_for(user, stored.owner)
  Opened { id, owner: stored.owner, row: try stored.read(reader) }
}

// ## Projects

// A stranger gets the same answer as for a project that doesn't exist.
pub fn project(db: State, user: User, id: Str) -> Opened<Project> {
  stored = db.projects.get(id) else fail calls.not_found()
  open(user, id, stored) else fail calls.not_found()
}

// For a change that only its translator may make.
pub fn own_project(db: State, user: User, id: Str) -> Project {
  claim if succeeds { identical(db.project_with_id(id), some((user.id, result))) }

  opened = project(db, user, id)
  if opened.owner != user.id {
    fail calls.forbidden("Only the project's translator can do that.")
  }

  opened.row
}

pub fn own_projects(db: State, user: User) -> List<Opened<Project>> {
  db.projects.all_with_key(it => it.owner, user.id).keys().map(id => project(db, user, id))
}

pub fn projects_of(db: State, user: User, owner: Str) -> List<Project> {
  db.projects.all_with_key(it => it.owner, owner).keys().map(id => project(db, user, id).row)
}

pub fn lifting(db: State, user: User, project_id: Str) -> Lifting? {
  stored = try db.liftings.get(project_id)
  (open(user, project_id, stored) else fail calls.not_found()).row
}

// The email address of someone who has a project.
pub fn address(db: State, user: User, owner: Str) -> Text {
  stored = db.addresses.get(owner) else panic("it's saved when she begins a project")
  (open(user, owner, stored) else fail calls.not_found()).row
}

pub fn is_sealed(db: State, user: User, owner: Str, volume: Volume) -> Bool {
  state.is_sealed_for(db.projects, reader_for(user, owner) else fail calls.not_found(), volume)
}

// ## Loans

pub fn loan(db: State, user: User, id: Str) -> Opened<Loan> {
  claim if succeeds {
    result.id == id and identical(db.loan_of(result.owner, id), some(result.row))
  }

  stored = db.loans.get(id) else fail calls.not_found()
  open(user, id, stored) else fail calls.not_found()
}

// Oldest first.
pub fn loans_of(db: State, user: User, owner: Str) -> List<Opened<Loan>> {
  claim if succeeds {
    every opened in result {
      opened.owner == owner and db.loan_of(owner, opened.id) == opened.row
    }
  }

  claim every id: Text {
    if succeeds and db.loan_of(owner, id) is not none {
      any opened in result { opened.id == id }
    }
  }

  claim if succeeds {
    every i in 0..result.size {
      every j in 0..i { result[i].id != result[j].id }
    }
  }

  db.loans.all_with_key(it => it.owner, owner).keys().map(id => loan(db, user, id))
}

// What she has out, and what she has booked and can still collect.
pub fn current_loans(db: State, user: User, owner: Str, today: Date) -> List<Loan> {
  loans_of(db, user, owner).map(it => it.row).filter(it => it.is_current(today))
}

// ## Requests

pub fn request(db: State, user: User, id: Str) -> Opened<Request> {
  stored = db.requests.get(id) else fail calls.not_found(not_in_line)
  open(user, id, stored) else fail calls.not_found(not_in_line)
}

// The line may book a request while she's deciding to cancel it.
pub const not_in_line = "That request isn't in line."

// Oldest first.
pub fn requests_of(db: State, user: User, owner: Str) -> List<Opened<Request>> {
  db.requests.all_with_key(it => it.owner, owner).keys().map(id => request(db, user, id))
}

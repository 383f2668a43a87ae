// What the server saves. Rows are held in memory, and each change is synced to a log on disk before
// the reply is sent. rules.stet has what every change must obey.
part rules

import server/members
import server/private_rows { Private }
import server/saved_state
import server/store
import ./holdings { Name, Volume, Work }
import ./roles { Role }
import ./seal { Project }

pub data ProjectIndexes { owner: store.Index<Text> }

pub ProjectIndexes is store.Indexes<Text, Private<Project>> {
  fn add_keys(edit self, _id: Text, stored: Private<Project>) { @owner.add(stored.owner) }
}

pub type State {
  pub names: store.Table<Text, Name> = store.Table(),     // by account id
  pub works: store.Table<Text, Work> = store.Table(),     // by id
  pub volumes: store.Table<Int, Volume> = store.Table(),  // by part number

  // By id. A project's owner is its translator.
  pub projects: store.Table<Text, Private<Project>, store.InMemory, ProjectIndexes> = store.Table(),
}

pub State is store.Tables

pub const database = saved_state.Database<State>.new()

// Users sign in with an email address that they've shown is theirs. Their session is in a cookie.
pub const store_options: saved_state.Options = saved_state.Options {
  members: members.Options {
    token_transport: :cookie,
    names: :confirmed_emails,
    top_role: Role.admin.rank(),  // so that a head librarian who leaves can be removed by another
  },
}

// Joining, signing in, and a user's own account.
import calls
import server/backend { Password, Session, Tx, User }
import server/private_rows { Private }
import server/rules
import ../share/joining { anyone_may_join }
import ./access
import ./account_mail
import ./holdings
import ./roles { Role }
import ./state { database, State }

pub type UserName = holdings.Name

pub fn name_of(db: State, user_id: Str) -> Text { db.names.get(user_id) else "" }

// Two people may have the same name, so this is how the desk names a translator.
pub fn name_and_address(db: State, user: User, owner: Str) -> Text {
  "{name_of(db, owner)} ({access.address(db, user, owner)})"
}

pub fn save_address(edit db: State, tx: Tx, user_id: Str) {
  member = tx.members.get(user_id) else panic("an account that has been used is never removed")
  address = Private(user_id, member.name)
  if db.addresses.get(user_id) != address { db.addresses.put(user_id, address) }
}

// An earlier release didn't save a translator's address when she began a project.
pub fn save_missing_addresses() {
  database.change(rules.no_caller(), (db, tx) => {
    spec before = db
    for stored in db.projects.all().values() {
      invariant identical(db, State { ..before, addresses: db.addresses })
      invariant every id: Text {
        identical(db.addresses.row(id), before.addresses.row(id))
          or (tx.members.get(id) is some(member)
            and identical(db.addresses.row(id), some(Private(id, member.name))))
      }

      save_address(edit db, tx, stored.owner)
    }
  })
}

export query my_name(user: User, db: State) -> Text { name_of(db, user.id) }

export query is_librarian(user: User) -> Bool { access.is_librarian(user) }
export query is_admin(user: User) -> Bool { user.role >= Role.admin.rank() }

// The page calls this twice: the first call mails a code, and the second brings it. Without that, a
// stranger could take someone's address, and be given their records by staff who go by it. The
// function that's passed last runs in the transaction that adds the user. It can refuse them or
// save rows.
export mutation join(
  edit session: Session,
  name: UserName,
  email: Text,
  password: Password,
  code: Text?,
) by anyone {
  safe to repeat

  if not anyone_may_join { fail calls.forbidden("You need an invitation to join.") }
  account_mail.check_can_send()
  backend.sign_up_with_code(edit session, email, password, code, database, (draft, user) => {
    draft.state.names.insert(user.id, name)
  })
}

export mutation sign_in(edit session: Session, email: Text, password: Password) by anyone {
  safe to repeat

  backend.sign_in(edit session, email, password, database)
}

export mutation change_password(
  edit session: Session,
  user: User,
  old_password: Password,
  new_password: Password,
) {
  backend.change_password(edit session, user, old_password, new_password, database, (_, _) => {})
}

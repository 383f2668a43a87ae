// Who may see and do what. Queries and mutations get their rows from these functions, and don't
// test the user themselves. Everyone who is signed in may read the catalog, and an export that
// takes `Staff` is for librarians.
import server/backend { User }
import ./roles { Role }

pub fn is_librarian(user: User) -> Bool { user.role >= Role.staff.rank() }

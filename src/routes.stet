// The server's routes.
import server/backend
import server/http
import ./account
import ./account_mail
import ./booking
import ./catalog
import ./cataloging
import ./comparison
import ./copies
import ./desk
import ./line
import ./lending_mail
import ./loans
import ./people
import ./projects
import ./renewal
import ./requests
import ./reset
import ./samples
import ./state { database }
import ./statement
import ./walk_up
import ./works

// To keep one user from filling the server, add `calls_per_tenant` (`stet doc OVERLOAD`).
pub fn config() -> http.Config {
  http.Config {
    logged_params: ["id"],  // The log shows each mutation's id, so it mustn't be a secret.
  }
}

// A file's add_routes serves its queries and mutations.
pub fn add(edit router: backend.Router) {
  account.add_routes(edit router)
  booking.add_routes(edit router)
  catalog.add_routes(edit router)
  cataloging.add_routes(edit router)
  comparison.add_routes(edit router)
  copies.add_routes(edit router)
  desk.add_routes(edit router)
  loans.add_routes(edit router)
  people.add_routes(edit router)
  projects.add_routes(edit router)
  renewal.add_routes(edit router)
  requests.add_routes(edit router)
  reset.add_routes(edit router)
  samples.add_routes(edit router)
  statement.add_routes(edit router)
  walk_up.add_routes(edit router)
  works.add_routes(edit router)
  backend.add_sign_out(edit router, database)
  router.background(() => account_mail.send_codes(database))
  router.background(() => account_mail.send_links(database))
  router.background(() => line.serve_daily())
  router.background(() => lending_mail.send_letters())
}

// Says who sent each request.
pub fn identify(request: backend.Credentials) -> backend.Identity {
  backend.identify(request, database.members())
}

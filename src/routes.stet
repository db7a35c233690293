// The server's routes.
import server/backend
import server/http
import ./account
import ./account_mail
import ./bookings
import ./caseload
import ./clients
import ./credentials
import ./example
import ./handover
import ./holdings
import ./occupations
import ./people
import ./plans
import ./qualifications
import ./reset
import ./state { database }
import ./times_away

// To keep one user from filling the server, add `calls_per_tenant` (`stet doc OVERLOAD`).
pub fn config() -> http.Config {
  http.Config {
    logged_params: ["id"],  // The log shows each mutation's id, so it mustn't be a secret.
  }
}

// A file's add_routes serves its queries and mutations.
pub fn add(edit router: backend.Router) {
  account.add_routes(edit router)
  bookings.add_routes(edit router)
  caseload.add_routes(edit router)
  clients.add_routes(edit router)
  credentials.add_routes(edit router)
  example.add_routes(edit router)
  handover.add_routes(edit router)
  holdings.add_routes(edit router)
  occupations.add_routes(edit router)
  people.add_routes(edit router)
  plans.add_routes(edit router)
  qualifications.add_routes(edit router)
  reset.add_routes(edit router)
  times_away.add_routes(edit router)
  backend.add_sign_out(edit router, database)
  router.background(() => account_mail.send_codes(database))
  router.background(() => account_mail.send_links(database))
}

// Says who sent each request.
pub fn identify(request: backend.Credentials) -> backend.Identity {
  backend.identify(request, database.members())
}

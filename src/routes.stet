// The server's routes.
import server/backend
import server/http
import ./account
import ./account_mail
import ./approvals
import ./closures
import ./example
import ./history
import ./outings
import ./overview
import ./paths
import ./people
import ./reset
import ./sections
import ./state { database }
import ./traverses
import ./waypoints

pub fn config() -> http.Config {
  http.Config {
    logged_params: ["id"],  // The log shows each mutation's id, so it mustn't be a secret.
  }
}

// A file's add_routes serves its queries and mutations.
pub fn add(edit router: backend.Router) {
  account.add_routes(edit router)
  approvals.add_routes(edit router)
  closures.add_routes(edit router)
  example.add_routes(edit router)
  history.add_routes(edit router)
  outings.add_routes(edit router)
  overview.add_routes(edit router)
  paths.add_routes(edit router)
  people.add_routes(edit router)
  reset.add_routes(edit router)
  sections.add_routes(edit router)
  traverses.add_routes(edit router)
  waypoints.add_routes(edit router)
  backend.add_sign_out(edit router, database)
  router.background(() => account_mail.send_links(database))
}

// Says who sent each request.
pub fn identify(request: backend.Credentials) -> backend.Identity {
  backend.identify(request, database.members())
}

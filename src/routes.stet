// The server's routes.
import server/backend
import server/http
import ./account
import ./account_mail
import ./family
import ./gaps
import ./houses
import ./inventory
import ./linking
import ./matches
import ./passes
import ./people
import ./progress
import ./reset
import ./rooms
import ./spreadsheet
import ./state { database }
import ./valuing

// To keep one user from filling the server, add `calls_per_tenant` (`stet doc OVERLOAD`).
pub fn config() -> http.Config {
  http.Config {
    logged_params: ["id"],  // The log shows each mutation's id, so it mustn't be a secret.
  }
}

// A file's add_routes serves its queries and mutations.
pub fn add(edit router: backend.Router) {
  account.add_routes(edit router)
  family.add_routes(edit router)
  gaps.add_routes(edit router)
  houses.add_routes(edit router)
  inventory.add_routes(edit router)
  linking.add_routes(edit router)
  matches.add_routes(edit router)
  passes.add_routes(edit router)
  people.add_routes(edit router)
  progress.add_routes(edit router)
  reset.add_routes(edit router)
  rooms.add_routes(edit router)
  spreadsheet.add_routes(edit router)
  valuing.add_routes(edit router)
  backend.add_sign_out(edit router, database)
  router.background(() => account_mail.send_codes(database))
  router.background(() => account_mail.send_links(database))
}

// Says who sent each request.
pub fn identify(request: backend.Credentials) -> backend.Identity {
  backend.identify(request, database.members())
}

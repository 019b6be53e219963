// The server's routes.
import error
import server/backend
import server/http
import ./account
import ./account_mail
import ./family
import ./gaps
import ./houses
import ./instalments
import ./inventory
import ./limits
import ./linking
import ./matches
import ./passes
import ./payments
import ./people
import ./progress
import ./reset
import ./rooms
import ./spreadsheet
import ./state { database }
import ./valuing

pub fn config() -> http.Config {
  http.Config {
    logged_params: ["id"],  // The log shows each mutation's id, so it mustn't be a secret.
    max_kept_response: limits.max_kept_reply_bytes,
  }
}

// The library's own refusal of too many changes doesn't name the limit.
pub fn error_response(request: http.Request, failure: error.Error) -> http.Response {
  if failure.server_kind() is not :too_many_keys { return backend.error_response(request, failure) }
  refusal = error.with_sentence(
    error.conflict(),
    `An account can save up to {most} changes in 24 hours. Please try again later.`,
    [("most", limits.max_changes_a_day.with_commas())],
  )

  backend.error_response(request, refusal)
}

// A file's add_routes serves its queries and mutations.
pub fn add(edit router: backend.Router) {
  account.add_routes(edit router)
  family.add_routes(edit router)
  gaps.add_routes(edit router)
  houses.add_routes(edit router)
  instalments.add_routes(edit router)
  inventory.add_routes(edit router)
  linking.add_routes(edit router)
  matches.add_routes(edit router)
  passes.add_routes(edit router)
  payments.add_routes(edit router)
  people.add_routes(edit router)
  progress.add_routes(edit router)
  reset.add_routes(edit router)
  rooms.add_routes(edit router)
  spreadsheet.add_routes(edit router)
  valuing.add_routes(edit router)
  backend.add_sign_out(edit router, database)
  router.background(() => account_mail.send_codes(database))
  router.background(() => account_mail.send_links(database))
}

// Says who sent each request.
pub fn identify(request: backend.Credentials) -> backend.Identity {
  backend.identify(request, database.members())
}

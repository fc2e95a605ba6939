// The server's routes.
import server/backend
import server/http
import ./account
import ./account_mail
import ./firings
import ./kiln
import ./loads
import ./people
import ./pots
import ./ready_mail
import ./reset
import ./shelf_list
import ./state { database }

// To keep one user from filling the server, add `calls_per_tenant` (`stet doc OVERLOAD`).
pub fn config() -> http.Config {
  http.Config {
    logged_params: ["id"],  // The log shows each mutation's id, so it mustn't be a secret.
  }
}

// Confirming a load sends its whole plan back. A pot with the longest names and note takes under
// 3 KB, so this has room for 10,000 of those.
const largest_plan = 30_000_000

// A file's add_routes serves its queries and mutations.
pub fn add(edit router: backend.Router) {
  account.add_routes(edit router)
  firings.add_routes(edit router)
  kiln.add_routes(edit router)
  router.with(http.Options { max_body: largest_plan }, group => loads.add_routes(edit group))
  people.add_routes(edit router)
  pots.add_routes(edit router)
  reset.add_routes(edit router)
  shelf_list.add_routes(edit router)
  backend.add_sign_out(edit router, database)
  router.background(() => account_mail.send_codes(database))
  router.background(() => account_mail.send_links(database))
  router.background(() => ready_mail.send_all())
}

// Says who sent each request.
pub fn identify(request: backend.Credentials) -> backend.Identity {
  backend.identify(request, database.members())
}

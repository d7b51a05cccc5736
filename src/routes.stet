// The server's routes.
import server/backend
import server/http
import ./account
import ./account_mail
import ./counts
import ./history
import ./imports
import ./people
import ./picks
import ./pools
import ./reports
import ./reset
import ./saves
import ./standings
import ./state { database }
import ./undos

// This doesn't limit how often one user calls. `calls_per_tenant` would (`stet doc OVERLOAD`).
pub fn config() -> http.Config {
  http.Config {
    // The log shows each mutation's id, so it mustn't be a secret.
    logged_params: ["id", "pool_id"],
  }
}

// A file's add_routes serves its queries and mutations.
pub fn add(edit router: backend.Router) {
  account.add_routes(edit router)
  counts.add_routes(edit router)
  history.add_routes(edit router)
  people.add_routes(edit router)
  picks.add_routes(edit router)
  pools.add_routes(edit router)
  reports.add_routes(edit router)
  reset.add_routes(edit router)
  saves.add_routes(edit router)
  standings.add_routes(edit router)
  undos.add_routes(edit router)

  // A save sends its preview back, with every count that differs, which can be several megabytes.
  // This is as much as the store saves in one change.
  router.with(http.Options { max_body: 64 << 20 }, group => imports.add_routes(edit group))

  backend.add_sign_out(edit router, database)
  router.background(() => account_mail.send_links(database))
}

// Says who sent each request.
pub fn identify(request: backend.Credentials) -> backend.Identity {
  backend.identify(request, database.members())
}

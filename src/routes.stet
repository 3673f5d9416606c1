// The server's routes.
import server/backend
import server/http
import ./account
import ./account_mail
import ./batches
import ./costume
import ./ledger
import ./overview
import ./people
import ./recording
import ./reset
import ./state { database }
import ./trim_report
import ./trims
import ./worktables

// To keep one user from filling the server, add `calls_per_tenant` (`stet doc OVERLOAD`).
pub fn config() -> http.Config {
  http.Config {
    logged_params: ["id"],  // The log shows each mutation's id, so it mustn't be a secret.
  }
}

// A file's add_routes serves its queries and mutations.
pub fn add(edit router: backend.Router) {
  account.add_routes(edit router)
  batches.add_routes(edit router)
  costume.add_routes(edit router)
  ledger.add_routes(edit router)
  overview.add_routes(edit router)
  people.add_routes(edit router)
  recording.add_routes(edit router)
  reset.add_routes(edit router)
  trim_report.add_routes(edit router)
  trims.add_routes(edit router)
  worktables.add_routes(edit router)
  backend.add_sign_out(edit router, database)
  router.background(() => account_mail.send_links(database))
}

// Says who sent each request.
pub fn identify(request: backend.Credentials) -> backend.Identity {
  backend.identify(request, database.members())
}

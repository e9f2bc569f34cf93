// The server's routes.
import server/backend
import server/http
import ./account
import ./account_mail
import ./classes
import ./corrections
import ./lessons
import ./marks
import ./people
import ./progress
import ./reassessments
import ./reset
import ./revisions
import ./sample
import ./state { database }

// To keep one user from filling the server, add `calls_per_tenant` (`stet doc OVERLOAD`).
pub fn config() -> http.Config {
  http.Config {
    logged_params: ["id"],  // The log shows each mutation's id, so it mustn't be a secret.
  }
}

// A file's add_routes serves its queries and mutations.
pub fn add(edit router: backend.Router) {
  account.add_routes(edit router)
  classes.add_routes(edit router)
  corrections.add_routes(edit router)
  lessons.add_routes(edit router)
  marks.add_routes(edit router)
  people.add_routes(edit router)
  progress.add_routes(edit router)
  reassessments.add_routes(edit router)
  reset.add_routes(edit router)
  revisions.add_routes(edit router)
  sample.add_routes(edit router)
  backend.add_sign_out(edit router, database)
  router.background(() => account_mail.send_links(database))
}

// Says who sent each request.
pub fn identify(request: backend.Credentials) -> backend.Identity {
  backend.identify(request, database.members())
}

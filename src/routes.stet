// The server's routes.
import server/backend
import server/http
import ./account
import ./account_mail
import ./amendments
import ./calendar
import ./comments
import ./labs
import ./motions
import ./notices
import ./overview
import ./people
import ./plans
import ./proposing
import ./records { LaterMail }
import ./reset
import ./retiring
import ./setup
import ./state { database }
import ./versions
import ./voting

// To keep one user from filling the server, add `calls_per_tenant` (`stet doc OVERLOAD`).
pub fn config() -> http.Config {
  http.Config {
    logged_params: ["id"],  // The log shows each mutation's id, so it mustn't be a secret.
  }
}

// A file's add_routes serves its queries and mutations.
pub fn add(edit router: backend.Router) {
  account.add_routes(edit router)
  amendments.add_routes(edit router)
  calendar.add_routes(edit router)
  comments.add_routes(edit router)
  labs.add_routes(edit router)
  motions.add_routes(edit router)
  notices.add_routes(edit router)
  overview.add_routes(edit router)
  people.add_routes(edit router)
  plans.add_routes(edit router)
  proposing.add_routes(edit router)
  reset.add_routes(edit router)
  retiring.add_routes(edit router)
  setup.add_routes(edit router)
  versions.add_routes(edit router)
  voting.add_routes(edit router)
  backend.add_sign_out(edit router, database)
  router.background(() => account_mail.send_codes(database))
  router.background(() => account_mail.send_links(database))
  for mail in LaterMail.all { router.background(() => notices.queue_when_due(mail)) }
  router.background(() => notices.send_all())
}

// Says who sent each request.
pub fn identify(request: backend.Credentials) -> backend.Identity {
  backend.identify(request, database.members())
}

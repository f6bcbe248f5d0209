// The server's routes.
import server/backend
import server/http
import ./account
import ./account_mail
import ./checking
import ./crews
import ./failures
import ./home
import ./lesson_page
import ./people
import ./progress
import ./reset
import ./seasons
import ./state { database }
import ./statuses
import ./teaching
import ./topics
import ./worker_accounts
import ./workers

// To keep one user from filling the server, add `calls_per_tenant` (`stet doc OVERLOAD`).
pub fn config() -> http.Config {
  http.Config {
    logged_params: ["id"],  // The log shows each mutation's id, so it mustn't be a secret.
  }
}

// A file's add_routes serves its queries and mutations.
pub fn add(edit router: backend.Router) {
  account.add_routes(edit router)
  checking.add_routes(edit router)
  crews.add_routes(edit router)
  failures.add_routes(edit router)
  home.add_routes(edit router)
  lesson_page.add_routes(edit router)
  people.add_routes(edit router)
  progress.add_routes(edit router)
  reset.add_routes(edit router)
  seasons.add_routes(edit router)
  statuses.add_routes(edit router)
  teaching.add_routes(edit router)
  topics.add_routes(edit router)
  worker_accounts.add_routes(edit router)
  workers.add_routes(edit router)
  backend.add_sign_out(edit router, database)
  router.background(() => account_mail.send_links(database))
}

// Says who sent each request.
pub fn identify(request: backend.Credentials) -> backend.Identity {
  backend.identify(request, database.members())
}

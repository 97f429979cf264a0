// The server's routes.
import server/backend
import server/http
import ./account
import ./account_mail
import ./catalogue
import ./collections
import ./download
import ./entries
import ./finder
import ./parts
import ./people
import ./plans
import ./queue
import ./reset
import ./reviews
import ./runs
import ./state { database }
import ./writing

// To keep one user from filling the server, add `calls_per_tenant` (`stet doc OVERLOAD`).
pub fn config() -> http.Config {
  http.Config {
    logged_params: ["id"],  // The log shows each mutation's id, so it mustn't be a secret.
  }
}

// A file's add_routes serves its queries and mutations.
pub fn add(edit router: backend.Router) {
  account.add_routes(edit router)
  catalogue.add_routes(edit router)
  collections.add_routes(edit router)
  entries.add_routes(edit router)
  finder.add_routes(edit router)
  parts.add_routes(edit router)
  people.add_routes(edit router)
  plans.add_routes(edit router)
  queue.add_routes(edit router)
  reset.add_routes(edit router)
  reviews.add_routes(edit router)
  runs.add_routes(edit router)
  writing.add_routes(edit router)
  download.add_route(edit router)
  backend.add_sign_out(edit router, database)
  router.background(() => account_mail.send_links(database))
}

// Says who sent each request.
pub fn identify(request: backend.Credentials) -> backend.Identity {
  backend.identify(request, database.members())
}

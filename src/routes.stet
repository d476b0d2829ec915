// The server's routes.
import server/backend
import server/http
import ./account
import ./account_mail
import ./asking
import ./companies
import ./deciding
import ./desk
import ./hearing
import ./mornings
import ./moving
import ./news
import ./people
import ./requests
import ./reset
import ./state { database }

pub fn config() -> http.Config {
  http.Config {
    logged_params: ["id"],  // The log shows each mutation's id, so it mustn't be a secret.
  }
}

// A file's add_routes serves its queries and mutations.
pub fn add(edit router: backend.Router) {
  account.add_routes(edit router)
  asking.add_routes(edit router)
  companies.add_routes(edit router)
  deciding.add_routes(edit router)
  desk.add_routes(edit router)
  hearing.add_routes(edit router)
  moving.add_routes(edit router)
  people.add_routes(edit router)
  requests.add_routes(edit router)
  reset.add_routes(edit router)
  backend.add_sign_out(edit router, database)
  router.background(() => account_mail.send_codes(database))
  router.background(() => account_mail.send_links(database))
  router.background(() => news.queue_when_due())
  router.background(() => news.send_queued())
  router.background(() => mornings.queue_daily())
  router.background(() => mornings.send_queued())
}

// Says who sent each request.
pub fn identify(request: backend.Credentials) -> backend.Identity {
  backend.identify(request, database.members())
}

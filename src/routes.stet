// The server's routes.
import server/backend
import server/http
import ./account
import ./account_mail
import ./burials
import ./dates
import ./diary
import ./funerals
import ./graves
import ./holder_mail
import ./holders
import ./people
import ./promises
import ./register
import ./requests
import ./reset
import ./state { database }

pub fn config() -> http.Config {
  http.Config {
    logged_params: ["id"],  // The log shows each mutation's id, so it mustn't be a secret.
  }
}

// A file's add_routes serves its queries and mutations.
pub fn add(edit router: backend.Router) {
  account.add_routes(edit router)
  burials.add_routes(edit router)
  dates.add_routes(edit router)
  diary.add_routes(edit router)
  funerals.add_routes(edit router)
  graves.add_routes(edit router)
  holders.add_routes(edit router)
  people.add_routes(edit router)
  promises.add_routes(edit router)
  register.add_routes(edit router)
  requests.add_routes(edit router)
  reset.add_routes(edit router)
  backend.add_sign_out(edit router, database)
  router.background(() => account_mail.send_links(database))
  router.background(() => holder_mail.send_queued())
}

// Says who sent each request.
pub fn identify(request: backend.Credentials) -> backend.Identity {
  backend.identify(request, database.members())
}

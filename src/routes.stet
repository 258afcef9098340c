// The server's routes, and the work that it does in the background.
import server/backend
import server/http
import ./account
import ./account_mail
import ./ballots
import ./canon
import ./disputes
import ./invitations
import ./leading
import ./people
import ./postman
import ./reset
import ./reviews
import ./room
import ./stances
import ./state { database }
import ./summaries
import ./takeover
import ./timekeeper

pub fn config() -> http.Config {
  http.Config {
    logged_params: ["id"],  // The log shows each mutation's id, so it mustn't be a secret.
  }
}

// A file's add_routes serves its queries and mutations.
pub fn add(edit router: backend.Router) {
  account.add_routes(edit router)
  ballots.add_routes(edit router)
  canon.add_routes(edit router)
  disputes.add_routes(edit router)
  leading.add_routes(edit router)
  people.add_routes(edit router)
  reset.add_routes(edit router)
  reviews.add_routes(edit router)
  room.add_routes(edit router)
  stances.add_routes(edit router)
  summaries.add_routes(edit router)
  takeover.add_routes(edit router)
  backend.add_sign_out(edit router, database)
  postman.add_work(edit router)
  router.background(() => timekeeper.run())
  router.background(() => account_mail.send_links())
  router.background(() => invitations.watch())
}

// Says who sent each request.
pub fn identify(request: backend.Credentials) -> backend.Identity {
  backend.identify(request, database.members())
}

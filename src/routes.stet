// The server's routes.
import server/backend
import server/http
import server/verbs { Verbs }
import ./account
import ./account_mail
import ./agenda
import ./board
import ./closing
import ./forum
import ./hiding
import ./lane_changes
import ./lanes
import ./people
import ./photos
import ./promises
import ./reset
import ./residents
import ./state { database }
import ./threads

pub fn config() -> http.Config {
  http.Config {
    logged_params: ["id"],  // The log shows each mutation's id, so it mustn't be a secret.
  }
}

// A file's add_routes serves its queries and mutations.
pub fn add(edit router: backend.Router) {
  account.add_routes(edit router)
  agenda.add_routes(edit router)
  board.add_routes(edit router)
  closing.add_routes(edit router)
  forum.add_routes(edit router)
  hiding.add_routes(edit router)
  lane_changes.add_routes(edit router)
  lanes.add_routes(edit router)
  people.add_routes(edit router)
  photos.add_routes(edit router)
  promises.add_routes(edit router)
  reset.add_routes(edit router)
  residents.add_routes(edit router)
  threads.add_routes(edit router)
  router.stream("GET /photos/:id", photos.send)
  backend.add_sign_out(edit router, database)
  router.background(() => account_mail.send_codes(database))
  router.background(() => account_mail.send_links(database))
}

// Says who sent each request.
pub fn identify(request: backend.Credentials) -> backend.Identity {
  backend.identify(request, database.members())
}

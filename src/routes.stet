// The server's routes.
import server/backend
import server/http
import server/verbs { Verbs }
import ./account
import ./account_mail
import ./crits
import ./threads
import ./walk
import ./wall
import ./word_list
import ./discussion
import ./impressions
import ./moves
import ./notebook
import ./people
import ./photos
import ./portfolio
import ./progress
import ./reset
import ./results
import ./state { database }

pub fn config() -> http.Config {
  http.Config {
    logged_params: ["id"],  // The log shows each mutation's id, so it mustn't be a secret.
  }
}

// A file's add_routes serves its queries and mutations.
pub fn add(edit router: backend.Router) {
  account.add_routes(edit router)
  crits.add_routes(edit router)
  results.add_routes(edit router)
  threads.add_routes(edit router)
  walk.add_routes(edit router)
  wall.add_routes(edit router)
  word_list.add_routes(edit router)
  discussion.add_routes(edit router)
  impressions.add_routes(edit router)
  moves.add_routes(edit router)
  notebook.add_routes(edit router)
  people.add_routes(edit router)
  portfolio.add_routes(edit router)
  progress.add_routes(edit router)
  reset.add_routes(edit router)
  router.stream("GET /photos/:id", photos.send)
  backend.add_sign_out(edit router, database)
  router.background(() => account_mail.send_codes(database))
  router.background(() => account_mail.send_links(database))
}

// Says who sent each request.
pub fn identify(request: backend.Credentials) -> backend.Identity {
  backend.identify(request, database.members())
}

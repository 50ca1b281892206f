// The server's routes.
import server/backend
import server/http
import ./account
import ./account_mail
import ./board
import ./case_file
import ./certifying
import ./hearing
import ./history
import ./index_saving
import ./notes
import ./people
import ./planning
import ./reset
import ./sample_data
import ./scoring
import ./state { database }

pub fn config() -> http.Config {
  http.Config {
    logged_params: ["id"],  // The log shows each mutation's id, so it mustn't be a secret.
  }
}

// A file's add_routes serves its queries and mutations.
pub fn add(edit router: backend.Router) {
  account.add_routes(edit router)
  board.add_routes(edit router)
  case_file.add_routes(edit router)
  certifying.add_routes(edit router)
  hearing.add_routes(edit router)
  history.add_routes(edit router)
  index_saving.add_routes(edit router)
  notes.add_routes(edit router)
  people.add_routes(edit router)
  planning.add_routes(edit router)
  reset.add_routes(edit router)
  sample_data.add_routes(edit router)
  scoring.add_routes(edit router)
  backend.add_sign_out(edit router, database)
  router.background(() => account_mail.send_codes(database))
  router.background(() => account_mail.send_links(database))
}

// Says who sent each request.
pub fn identify(request: backend.Credentials) -> backend.Identity {
  backend.identify(request, database.members())
}

// The server's routes.
import server/backend
import server/http
import ./account
import ./account_mail
import ./agenda
import ./booking
import ./contents
import ./history
import ./notes
import ./offers
import ./people
import ./replacements
import ./reports
import ./reset
import ./runs
import ./schedule
import ./state { database }
import ./tubes
import ./warnings

pub fn config() -> http.Config {
  http.Config {
    logged_params: ["id"],  // The log shows each mutation's id, so it mustn't be a secret.
  }
}

// A file's add_routes serves its queries and mutations.
pub fn add(edit router: backend.Router) {
  account.add_routes(edit router)
  agenda.add_routes(edit router)
  booking.add_routes(edit router)
  contents.add_routes(edit router)
  history.add_routes(edit router)
  notes.add_routes(edit router)
  offers.add_routes(edit router)
  people.add_routes(edit router)
  replacements.add_routes(edit router)
  reports.add_routes(edit router)
  reset.add_routes(edit router)
  runs.add_routes(edit router)
  schedule.add_routes(edit router)
  tubes.add_routes(edit router)
  warnings.add_routes(edit router)
  backend.add_sign_out(edit router, database)
  router.background(() => account_mail.send_links(database))
}

// Says who sent each request.
pub fn identify(request: backend.Credentials) -> backend.Identity {
  backend.identify(request, database.members())
}

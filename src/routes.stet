// The files whose exports the page can call, and the jobs that send mail and close bidding.
import server/backend
import server/http
import server/jobs
import ./account
import ./account_mail
import ./announcements
import ./bids
import ./closing
import ./cover
import ./fill
import ./months
import ./overview
import ./people
import ./reset
import ./roster
import ./schedules
import ./seniority
import ./state { database }
import ./trip_import
import ./trips

pub fn config() -> http.Config {
  http.Config {
    logged_params: ["id"],  // The log says which month or person a mutation was about.
  }
}

pub fn add(edit router: backend.Router) {
  account.add_routes(edit router)
  bids.add_routes(edit router)
  closing.add_routes(edit router)
  cover.add_routes(edit router)
  fill.add_routes(edit router)
  months.add_routes(edit router)
  overview.add_routes(edit router)
  people.add_routes(edit router)
  reset.add_routes(edit router)
  roster.add_routes(edit router)
  schedules.add_routes(edit router)
  seniority.add_routes(edit router)
  trip_import.add_routes(edit router)
  trips.add_routes(edit router)
  backend.add_sign_out(edit router, database)
  router.background(() => account_mail.send_links(database))
  router.background(() => announcements.send_until_stopped())
  router.background(
    () => jobs.when_due(database, db => db.months.times(it => it.closes), closing.close_when_due)
  )
}

pub fn identify(request: backend.Credentials) -> backend.Identity {
  backend.identify(request, database.members())
}

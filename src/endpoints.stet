// The calls that the server answers, and the jobs that it runs in the background.
import server/backend
import server/http
import server/jobs
import ./account
import ./account_mail
import ./board
import ./desk
import ./loads
import ./news_mail
import ./offer_mail
import ./pairing
import ./partners
import ./people
import ./rates
import ./reset
import ./shipments
import ./state { database }
import ./updates
import ./weighings

pub fn config() -> http.Config {
  http.Config {
    logged_params: ["id"],  // The log shows each mutation's id, so it mustn't be a secret.
  }
}

// A file's add_routes serves its queries and mutations.
pub fn add(edit router: backend.Router) {
  account.add_routes(edit router)
  rates.add_routes(edit router)
  board.add_routes(edit router)
  desk.add_routes(edit router)
  loads.add_routes(edit router)
  partners.add_routes(edit router)
  people.add_routes(edit router)
  reset.add_routes(edit router)
  shipments.add_routes(edit router)
  updates.add_routes(edit router)
  weighings.add_routes(edit router)
  backend.add_sign_out(edit router, database)
  router.background(() => account_mail.send_codes(database))
  router.background(() => account_mail.send_links(database))
  router.background(() => news_mail.send_queued())
  router.background(
    () => jobs.when_due(database, db => db.pairings.times(it => it.expires), pairing.expire)
  )
  router.background(
    () => jobs.when_due(
      database,
      db => db.unmailed.times(it => it.due),
      offer_mail.mail_newest_offer,
    )
  )
}

// Says who sent each request.
pub fn identify(request: backend.Credentials) -> backend.Identity {
  backend.identify(request, database.members())
}

// The server's routes.
import server/backend
import server/http
import ./account
import ./account_mail
import ./answer_by
import ./answers
import ./asks
import ./dates
import ./fixing
import ./gatherings
import ./guests
import ./home
import ./invitations
import ./matching
import ./news_old_queue
import ./news_pacing
import ./news_sending
import ./overview
import ./people
import ./reminders
import ./reset
import ./state { database }

pub fn config() -> http.Config {
  http.Config {
    logged_params: ["id"],  // The log shows each mutation's id, so it mustn't be a secret.
  }
}

// A file's add_routes serves its queries and mutations.
pub fn add(edit router: backend.Router) {
  account.add_routes(edit router)
  answers.add_routes(edit router)
  asks.add_routes(edit router)
  dates.add_routes(edit router)
  fixing.add_routes(edit router)
  gatherings.add_routes(edit router)
  guests.add_routes(edit router)
  home.add_routes(edit router)
  invitations.add_routes(edit router)
  matching.add_routes(edit router)
  overview.add_routes(edit router)
  people.add_routes(edit router)
  reminders.add_routes(edit router)
  reset.add_routes(edit router)
  backend.add_sign_out(edit router, database)
  router.background(() => account_mail.send_codes(database))
  router.background(() => account_mail.send_links(database))
  router.background(() => news_sending.send_all())
  router.background(() => news_pacing.end_pauses())
  router.background(() => news_old_queue.drain())
  router.background(() => answer_by.keep_days())
}

// Says who sent each request.
pub fn identify(request: backend.Credentials) -> backend.Identity {
  backend.identify(request, database.members())
}

// The server's routes.
import server/backend
import server/http
import ./account
import ./account_mail
import ./alarms
import ./applause
import ./bookmarks
import ./chairs
import ./cues
import ./discussions
import ./lobby
import ./people
import ./posts
import ./reminders
import ./requests
import ./reset
import ./stage
import ./state { database }
import ./transcript

pub fn config() -> http.Config {
  http.Config {
    logged_params: ["id"],  // The log shows each mutation's id, so it mustn't be a secret.
  }
}

// A file's add_routes serves its queries and mutations.
pub fn add(edit router: backend.Router) {
  account.add_routes(edit router)
  applause.add_routes(edit router)
  bookmarks.add_routes(edit router)
  chairs.add_routes(edit router)
  cues.add_routes(edit router)
  discussions.add_routes(edit router)
  lobby.add_routes(edit router)
  people.add_routes(edit router)
  posts.add_routes(edit router)
  reminders.add_routes(edit router)
  requests.add_routes(edit router)
  reset.add_routes(edit router)
  stage.add_routes(edit router)
  transcript.add_routes(edit router)
  backend.add_sign_out(edit router, database)
  alarms.add_job(edit router)
  reminders.add_jobs(edit router)
  router.background(() => account_mail.send_codes(database))
  router.background(() => account_mail.send_links(database))
}

// Says who sent each request.
pub fn identify(request: backend.Credentials) -> backend.Identity {
  backend.identify(request, database.members())
}

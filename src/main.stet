// Starts the server, which embeds the built page. Its settings are HOST, PORT, HOSTS, DATA,
// STET_BEHIND_PROXY, ADMIN_EMAIL, ADMIN_PASSWORD and those in mail_settings.stet.

import cores
import settings
import system
import server/backend
import server/built_page
import server/compression
import server/config
import server/earlier_pages
import server/http
import server/private_rows
import server/saved_state
import ./access
import ./alarms
import ./chairs
import ./floor { Floor }
import ./people
import ./promises  // so that they are proved
import ./requests
import ./routes
import ./state { database }

// Only its owner can look inside a bookmark.
claim never uses private_rows.read_as except [access.own_bookmark]

// `State.rules` can't tell whether a caller asked to give up their place or their chair. So no
// other mutation may do that for them.
claim never uses Floor.leave_line except [
  chairs.leave_line,
  chairs.take_chair,
  chairs.seat_by_request,
  chairs.skip,
  chairs.lapse,
]

claim never uses Floor.stand_up except [chairs.stand_up]

// Nor can they tell whether a caller asked to sit, to be seated later, or to take their place back.
claim never uses Floor.take_chair except [chairs.take_chair, chairs.seat_by_request]
claim never uses requests.choose except [chairs.join_line, chairs.take_place_back, requests.set]
claim never uses Floor.join_at_front except [chairs.take_place_back]

fn main() {
  system.private_file_modes()  // so that this machine's other users can't read what it saves
  host = settings.host("HOST") else "127.0.0.1"
  port = settings.port("PORT") else 8080
  routes.config().validate(host)  // so that a bad setting stops it before it upgrades the data
  var page = built_page.load()
  with saved_state.Store = database.open(state.store_options) {
    // After a deploy, a returning visitor then downloads only what has changed in the scripts.
    earlier_pages.remember(edit page, database.upload_folder().path)
    people.add_first_admin()
    alarms.try_to_note_start()

    // Up to four cores serve requests. They share what's provided above, and each has its own
    // copy of anything that's created inside this call (stet doc SERVICE.cores).
    cores.each(config.core_count(port), _ => {
      http.serve(
        host,
        port,
        routes.config(),
        routes.identify,
        backend.error_response,
        store: database.upkeep(),
        router => {
          routes.add(edit router)

          router.public_page("GET /*", page)
          router.health("/healthz", () => true)
        },
        order: compression.Gzipped(),
      )
    })
  }
}

import calls { Seen }
import server/access_test { Customer }
import server/scenarios { TestClient, anonymous, move_clock, served_routes, wait }
import server/two_worlds
import ./account { joined, signed_in }
import ./discussions { Topic, opened }
import ./main { play }
import ./people { invited }
import ./chairs
import ./stage
import ./posts
import ./applause
import ./bookmarks

// This fails if a user can see or change what's another's, or use what's only for staff. It finds
// each export by itself. What the app is meant to share is listed here.
test "each route keeps users apart" with scenarios {
  set_time_limit(5m)
  access_test.run(play, set_up_users, [
    :shared("/_calls/account/join"),
    :shared("/_calls/reset/*"),
    :shared("/_calls/discussions/heading"),
    :shared("/_calls/lobby/page"),
    :shared("/_calls/stage/*"),
    :shared("/_calls/transcript/page"),
    :shared("/_calls/transcript/author"),
    :shared("/_calls/applause/set"),
    :shared("/_calls/chairs/join_line"),
    :shared_input("POST /_calls/bookmarks/move_to", "id"),
  ])
}

// The test above lets a `:shared` route send anything. This one plays a scene twice, changing only
// a secret, and fails if any route then sends an outsider something different.
test "only staff can tell what a member's email address is" with scenarios {
  set_time_limit(5m)
  two_worlds.run(play, worlds => {
    (admin, (bo, _)) = (signed_in("admin"), invited("bo"))
    _ = worlds.secretly_either(
      owner: admin,
      outsiders: [bo, anonymous()],
      () => admin.post_call(Server.people.invite("Ann", "ann@example.com", :member)),
      () => admin.post_call(Server.people.invite("Ann", "amy@example.com", :member)),
    )
    take_part(bo, admin)
  })
}

test "nobody can tell how far someone else has read" with scenarios {
  set_time_limit(5m)
  two_worlds.run(play, worlds => {
    (ann, (bo, _)) = (joined("ann"), invited("bo"))
    id = with_two_posts(bo)
    _ = worlds.secretly(
      owner: ann,
      outsiders: [bo, signed_in("admin")],
      () => ann.post_call(Server.bookmarks.move_to(id, 2)),
    )
    take_part(bo, ann)
  })
}

test "only the count of applause shows, and not whose it is" with scenarios {
  set_time_limit(5m)
  two_worlds.run(play, worlds => {
    (ann, cy, (bo, _)) = (joined("ann"), joined("cy"), invited("bo"))
    id = with_two_posts(bo)
    _ = worlds.secretly_either(
      owner: ann,
      outsiders: [bo],
      () => ann.post_call(Server.applause.set(id, 2, true)),
      () => cy.post_call(Server.applause.set(id, 2, true)),
    )
    take_part(bo, ann)
  })
}

const open_to_visitors: List<Text> = [
  "/_calls/account/join",
  "/_calls/account/sign_in",
  "/_calls/live",  // Stet's stream of changes, which runs only the queries that its caller may.
  "/_calls/reset/is_other_signed_in",
  "/_calls/reset/send_link",
  "/_calls/reset/set_password",
  "/_calls/session",
  "/_calls/sign_out",
]

// The first test would let a `:shared` route be opened to visitors too.
test "every other export, including any new one, refuses a visitor" with scenarios {
  play(() => {
    for (method, path) in served_routes() {
      if method == "GET" or open_to_visitors.has(path) { continue }
      expect (path, anonymous().post(path, "\{}").status()) == (path, 401)
    }
  })
}

// List what a lower role may use after `except`, so that a route that's added later is refused too.
const only_for_admins = """
  /_calls/people/* except /_calls/people/list /_calls/people/invite /_calls/people/withdraw
  /_calls/people/set_disabled /_calls/people/rename
  """

// This is called for each of two users, on one server. If the test can't make an export work, it
// prints a line to add here, and a release waits for that.
fn set_up_users(name: Str) -> Customer {
  (user, signed_out, admin) = (joined(name), joined("old-{name}"), signed_in("admin"))
  expect signed_out.post("/_calls/sign_out", "").status() == 204
  ((clerk, _), (leaver, leaver_id)) =
    (invited("clerk-{name}", :staff), invited("left-{name}", :staff))
  take_part(user, clerk)
  Customer {
    people: [user],
    staff: [copy admin, copy clerk],  // They may see every user's data.
    staff_only: ["/_calls/people/*"],
    refused: [(signed_out, "/_calls/account/my_name"), (clerk, only_for_admins)],
    leavers: [(leaver, admin.new_call(Server.people.set_disabled(leaver_id, true)))],
  }
}

// Makes the calls that only work in the right order, which the tests above couldn't guess.
fn take_part(member: TestClient, other: TestClient) {
  member.send(Server.posts.remove(with_two_posts(member), 3))
  id = with_two_posts(other)
  member.send(Server.applause.set(id, 2, true))
  member.send(Server.bookmarks.move_to(id, 2))
  skip_and_line_up_again(member)
  lapse_and_take_a_place_back(member)
}

// This leaves a second lapse, so that the tests' own presses aren't all refused.
fn lapse_and_take_a_place_back(host: TestClient) {
  opening = Server.discussions.open(Topic { title: "Ban vans?", introduction: "" }, :quarter_hour)
  ids = [host.send(opening), host.send(opening)]
  for id in ids { host.send(Server.chairs.join_line(id)) }
  move_clock(15m)
  wait(5s)
  host.send(Server.chairs.take_place_back(ids[0]))
}

// This leaves someone absent, so that the tests' own skips aren't all refused as too early.
fn skip_and_line_up_again(host: TestClient) {
  id = opened(host)
  host.send(Server.chairs.join_line(id))
  move_clock(10m)
  host.send(Server.chairs.skip(id, host.send(Server.stage.current(id)).line[0].person_id))
  host.send(Server.chairs.join_line(id))
  move_clock(10m)
}

// Opens a discussion in which entries 2 and 3 are this member's posts, and returns its id.
fn with_two_posts(member: TestClient) -> Text {
  id = opened(member)
  member.send(Server.chairs.join_line(id))
  member.send(Server.chairs.take_chair(id, Seen.of(member.send(Server.stage.current(id)).offer)))
  member.send(Server.posts.add(id, none, "Yes"))
  member.send(Server.posts.add(id, 2, "Or maybe not"))
  id
}

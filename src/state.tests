// These tests break each rule in `State.rules` on purpose. The mutations never do, so nothing else
// would notice if a rule were weakened or removed. Each names the rule that has to refuse, since
// another might refuse the same edit. They're in the order of rule_list.stet.
import ./floor { full_floor }

// Returns the first rule that `user_id` breaks by this edit, starting from a State in which Hana
// hosts every discussion. In "cars" and in "closed", Ann, Bo, Cy and Di are seated, and Ed and Flo
// are in line. Di's count of posts is two and Ann's one, so Ed is called the next day. All that has
// happened in "trams" is a skip, in "marked" an edit by staff, and in "shut" its closing. `tallies`
// are the user's for today, before the edit and after it. `rows` has anything else that was there
// before. Unless it says otherwise, the server started at the epoch.
fn broken_rule(
  user_id: Str,
  role: Int = 0,
  now: Moment = Moment.epoch(),
  tallies: (Tally, Tally) = (Tally {}, Tally {}),
  rows: State = State {},
  make_edit: fn(edit State),
) -> Text? {
  var before = copy rows
  if not before.starts.has(this_run) { before.starts.insert(this_run, Moment.epoch()) }
  today = (Text(user_id), now.round_down(24h))
  before.tallies.insert(today, tallies.0)
  var cars = Discussion { ..hosted_by("hana"), floor: floor_with_line(), post_count: 1 }
  _ = cars.floor.count_post("ann")
  before.discussions.insert("cars", cars)
  before.cues.insert("cars", Cue { call: new_call("ed", next_day, :two_hours) })
  before.discussions.insert("closed", Discussion { ..cars, is_closed: true })
  before.discussions.insert("trams", hosted_by("hana"))
  before.discussions.insert("marked", Discussion { ..hosted_by("hana"), is_edited_by_staff: true })
  before.discussions.insert("shut", Discussion { ..hosted_by("hana"), is_closed: true })
  for id in ["cars", "closed"] { before.entries.insert((id, 1), post_by("ann", "Yes")) }
  before.entries.insert(("trams", 1), flo_skipped)
  var after = copy before, tx = saved_state.fake_tx(user_id, now, role)
  after.tallies.put(today, tallies.1)
  make_edit(edit after)
  saved_state.run_rules(before, after, edit tx)
  tx.broken_rule.map(it => "{it.text()}")
}

// Each of these has asked for a seat in "cars".
fn with_requests(askers: [Text]) -> State {
  var rows = State {}
  for name in askers { rows.requests.insert((name, "cars"), Moment.epoch()) }
  rows
}

fn with_start(at: Moment) -> State {
  var rows = State {}
  rows.starts.insert(this_run, at)
  rows
}

fn with_notice(notice: Notice?, key: (Text, Text) = ("gus", "cars")) -> State {
  var rows = State {}
  if notice is some(it) { rows.notices.insert(key, it) }
  rows
}

const one_topic = (Tally {}, Tally { topics: 1 })
const one_join = (Tally {}, Tally { joins: 1 })
const one_post = (Tally {}, Tally { posts: 1 })

const next_day = Moment.epoch() + 24h

const flo_skipped = Entry { person_id: "hana", at: Moment.epoch(), event: :skipped("flo") }

fn hosted_by(host_id: Str) -> Discussion {
  topic = Topic { title: "Ban cars?", introduction: "" }
  Discussion { host_id, topic, opened_at: Moment.epoch(), active_at: Moment.epoch() }
}

fn floor_with_line() -> Floor {
  var floor = full_floor()
  for name in ["ed", "flo"] { floor.join_line(name) }
  for _ in 0..2 { _ = floor.count_post("di") }
  floor
}

fn post_by(person_id: Text, text: PostText, chair: Chair = 1) -> Entry {
  Entry { person_id, at: Moment.epoch(), event: :posted(Post { text, chair, reply_to: none }) }
}

// Like `broken_rule`, for an edit of the floor in "cars" that adds `event` to its transcript.
fn foul(
  user_id: Str,
  now: Moment = next_day,
  event: Event? = none,
  make_edit: fn(edit Floor),
) -> Text? {
  broken_rule(user_id, now: now, db => {
    _ = db.discussions.update("cars", cars => make_edit(edit cars.floor))
    if event is some(added) { record(edit db, user_id, added, now) }
  })
}

fn record(edit db: State, person_id: Text, event: Event, at: Moment = Moment.epoch()) {
  db.entries.insert(("cars", 2), Entry { person_id, at, event })
  _ = db.discussions.update("cars", it => it.active_at = next_day)
}

// ## Members

test "only staff can set someone else's name" {
  rule = "only staff can set someone else's name"
  expect broken_rule("ann", current => current.names.put("ann", "Ann")) is none
  expect broken_rule("bo", current => current.names.put("ann", "Ann")) == rule
  expect broken_rule("bo", Role.staff.rank(), current => current.names.put("ann", "Ann")) is none
}

test "a member's settings and bookmarks are their own" {
  rule = "a member's settings and bookmarks are their own"
  bookmark = Private("ann", Bookmark { last_entry: 1, post_count: 1 })
  expect broken_rule("ann", db => db.bookmarks.put(("ann", "cars"), bookmark)) is none
  expect broken_rule("bo", db => db.bookmarks.put(("ann", "cars"), bookmark)) == rule
  expect broken_rule("bo", db => db.bookmarks.put(("bo", "cars"), bookmark)) == rule
  expect broken_rule("ann", db => db.wants_reminders.put("ann", false)) is none
  expect broken_rule("bo", db => db.wants_reminders.put("ann", false)) == rule
}

// ## Discussions

fn bo_opens(edit db: State) { db.discussions.put("new", hosted_by("bo")) }

test "whoever opens a discussion is its host for good" {
  rule = "whoever opens a discussion is its host for good"
  expect broken_rule("bo", tallies: one_topic, db => bo_opens(edit db)) is none
  expect broken_rule("bo", db => db.discussions.put("new", hosted_by("hana"))) == rule
  expect broken_rule("bo", db => db.discussions.put("cars", hosted_by("bo"))) == rule
  expect broken_rule(each("bo", "hana"), db => db.discussions.remove("cars")) == rule
}

test "nobody posts or moves in a closed discussion" {
  rule = "nobody posts or moves in a closed discussion"
  id = each("closed", "missing")
  expect broken_rule("bo", db => db.entries.put((id, 2), post_by("bo", "No"))) == rule
  expect rule == broken_rule(
    "gus",
    db => _ = db.discussions.update("closed", it => it.floor.join_line("gus")),
  )
}

test "closing is for good, even for a host who is an admin" {
  expect "nobody posts or moves in a closed discussion" == broken_rule(
    "hana",
    Role.admin.rank(),
    db => _ = db.discussions.update("closed", it => it.is_closed = false),
  )
}

fn close_quietly(edit db: State) { _ = db.discussions.update("cars", it => it.is_closed = true) }

fn closing_by(user_id: Str, role: Int = 0) -> Text? {
  broken_rule(user_id, role, db => {
    close_quietly(edit db)
    record(edit db, user_id, :closed)
  })
}

test "only the host or staff can close a discussion" {
  expect closing_by("hana") is none
  expect closing_by("sam", Role.staff.rank()) is none
  expect closing_by(each("ann", "ed", "gus", "")) == "only the host or staff can close a discussion"
}

fn reword(edit db: State, id: Text) {
  topic = each(
    Topic { title: "Ban vans?", introduction: "" },
    Topic { title: "Ban cars?", introduction: "Only red ones." },
  )
  _ = db.discussions.update(id, it => it.topic = topic)
}

fn set_mark(edit db: State, id: Text, is_marked: Bool) {
  _ = db.discussions.update(id, it => it.is_edited_by_staff = is_marked)
}

test "only staff, or at first the host, can reword a topic" {
  rule = "only staff, or at first the host, can reword a topic"
  expect broken_rule("hana", db => reword(edit db, "trams")) is none
  expect broken_rule("hana", db => reword(edit db, each("cars", "marked", "shut"))) == rule
  expect broken_rule("sam", db => reword(edit db, "trams")) == rule
}

test "a topic is marked exactly when staff have edited it" {
  (rule, staff) = ("a topic is marked exactly when staff have edited it", Role.staff.rank())
  (name, id) = each(("sam", "trams"), ("sam", "cars"), ("sam", "closed"), ("hana", "cars"))
  expect broken_rule(name, staff, db => reword(edit db, id)) == rule
  expect broken_rule(name, staff, db => set_mark(edit db, id, true)) == rule
  expect broken_rule(name, staff, db => set_mark(edit db, "marked", false)) == rule
  broken = broken_rule(name, staff, db => {
    reword(edit db, id)
    set_mark(edit db, id, true)
  })

  expect broken is none
}

test "a new name or topic is one line of visible text" {
  rule = "a new name or topic is one line of visible text"
  text = each("eve\u{202e}", "\u{200e}", "Two\nlines")
  expect broken_rule("eve", db => db.names.put("eve", text)) == rule
  odd = Discussion { ..hosted_by("hana"), topic: Topic { title: text, introduction: "" } }
  expect broken_rule("hana", db => db.discussions.put(each("new", "trams"), odd)) == rule
}

// ## The chairs and the line

test "only the person at the front can take a chair" {
  rule = "only the person at the front can take a chair"
  expect foul("ed", event: :sat(1, "ann"), it => it.take_chair("ed", next_day)) is none
  expect foul(each("hana", "flo"), it => it.take_chair("ed", next_day)) == rule
  expect foul("ed", it => it.take_chair("ed", next_day + 1h)) == rule
}

test "nobody loses their chair before their time" {
  rule = "nobody loses their chair before their time"
  expect foul("bo", event: :stood(2), it => _ = it.stand_up("bo")) is none
  expect foul(each("hana", "ed"), it => _ = it.stand_up(each("ann", "bo"))) == rule
  expect foul("ed", it => _ = it.count_post("ann")) == rule

  // Ann hasn't had her day yet, and Bo hasn't sat longest.
  (victim, now) = each(("ann", next_day - 1s), ("bo", next_day))
  expect rule == foul("ed", now, it => {
    _ = it.stand_up(victim)
    it.take_chair("ed", now)
  })
}

test "sitters stay in the order that they sat down" {
  // Ann gets her own chair back at the instant that she first took it, but as the newest sitter.
  expect "sitters stay in the order that they sat down" == foul("ann", it => {
    for name in ["ed", "flo"] { it.leave_line(name) }
    _ = it.stand_up("ann")
    it.join_line("ann")
    it.take_chair("ann", Moment.epoch())
    for name in ["ed", "flo"] { it.join_line(name) }
  })
}

fn gus_joins(edit db: State, id: Text = "cars") {
  _ = db.discussions.update(id, it => it.floor.join_line("gus"))
}

test "the line keeps its order" {
  rule = "the line keeps its order"
  expect broken_rule("gus", tallies: one_join, db => gus_joins(edit db)) is none
  expect foul("hana", it => it.join_line("gus")) == rule
  expect foul("ed", it => it.leave_line("ed")) is none
  expect foul("hana", next_day + 10m, :skipped("ed"), it => it.leave_line("ed")) is none
  expect foul("flo", it => it.leave_line("ed")) == rule
  expect foul("hana", it => it.leave_line("flo")) == rule
  expect rule == foul("hana", it => {
    it.leave_line("ed")
    it.join_line("ed")
  })
}

test "nobody counts as having sat unless they were seen in a chair" {
  var fresh = hosted_by("ed")
  fresh.floor.join_line("ed")
  fresh.floor.take_chair("ed", next_day)
  _ = fresh.floor.stand_up("ed")
  expect broken_rule("ed", db => db.discussions.put("new", fresh))
    == "only those who have never sat are first-timers"
}

// ## Posts and the transcript

// Adds to a sitter's count of posts, and to the discussion's.
fn count(edit db: State, person_id: Text, toward_turn: Int = 1, in_total: Int = 1) {
  _ = db.discussions.update("cars", cars => {
    for _ in 0..toward_turn { _ = cars.floor.count_post(person_id) }
    cars.post_count += in_total
  })
}

fn bo_posts(edit db: State, number: Int = 2, toward_turn: Int = 1, in_total: Int = 1) {
  db.entries.put(("cars", number), post_by("bo", "No", chair: 2))
  count(edit db, "bo", toward_turn, in_total)
}

test "only someone who has a chair can post" {
  rule = "only someone who has a chair can post"
  expect broken_rule("bo", tallies: one_post, db => bo_posts(edit db)) is none
  expect broken_rule("bo", db => db.entries.put(("trams", 2), post_by("bo", "No"))) == rule
  name = each("ed", "hana")
  expect broken_rule(name, db => db.entries.put(("cars", 2), post_by(name, "No"))) == rule
}

test "nobody puts words in another's mouth" {
  rule = "nobody puts words in another's mouth"
  expect broken_rule("bo", db => db.entries.put(("cars", 2), post_by("ann", "No"))) == rule
  name = each("ann", "hana")
  expect broken_rule(name, db => db.entries.put(("cars", 1), post_by("ann", "No"))) == rule
  expect broken_rule(name, db => db.entries.remove(("cars", 1))) == rule
}

test "only its author, the host or staff can remove a post, and only in their own name" {
  (name, role) = each(("ann", 0), ("hana", 0), ("sam", Role.staff.rank()), ("bo", 0))
  by_id = each(name, "cy")
  removed = Entry { ..post_by("ann", "Yes"), event: :removed(by_id) }
  broken = broken_rule(name, role, db => db.entries.put(("cars", 1), removed))
  if name != "bo" and by_id == name {
    expect broken is none
  } else {
    expect broken == "nobody puts words in another's mouth"
  }
}

test "a host can't hide a skip afterward, even if they're an admin" {
  hidden = Entry { ..flo_skipped, event: :removed("hana") }
  expect "nobody puts words in another's mouth" == broken_rule("hana", Role.admin.rank(), db => {
    if each(false, true) {
      db.entries.remove(("trams", 1))
    } else {
      db.entries.put(("trams", 1), hidden)
    }
  })
}

test "a new entry comes last, and is dated now" {
  rule = "a new entry comes last, and is dated now"
  expect broken_rule("bo", db => bo_posts(edit db, number: each(0, 3))) == rule
  expect broken_rule("bo", now: next_day, db => bo_posts(edit db)) == rule

  // A second post can't go uncounted by coming along with the first.
  expect rule == broken_rule("bo", db => {
    bo_posts(edit db)
    bo_posts(edit db, number: 3, toward_turn: 0, in_total: 0)
  })
}

test "an entry comes with a change to its discussion" {
  rule = "an entry comes with a change to its discussion"
  expect broken_rule("bo", db => bo_posts(edit db, toward_turn: 0, in_total: 0)) == rule
  event: Event = each(:sat(1, "ann"), :stood(1), :skipped("ed"), :removed("ann"), :closed)
  entry = Entry { person_id: "hana", at: Moment.epoch(), event }
  expect broken_rule("hana", db => db.entries.put(("cars", 2), entry)) == rule
}

test "each post counts once toward its author's turn" {
  rule = "each post counts once toward its author's turn"
  expect broken_rule("bo", db => bo_posts(edit db, toward_turn: each(0, 2))) == rule
  expect broken_rule("bo", db => count(edit db, "bo", in_total: 0)) == rule
}

test "a sitter can't set their count back, even by withdrawing the post" {
  expect "each post counts once toward its author's turn" == broken_rule("ann", db => {
    _ = db.discussions.update("cars", cars => cars.floor = floor_with_line())
    if each(false, true) {
      _ = db.entries.update(("cars", 1), it => it.event = :removed("ann"))
    }
  })
}

test "each post counts once in its discussion's total" {
  rule = "each post counts once in its discussion's total"
  expect broken_rule("bo", db => bo_posts(edit db, in_total: each(0, 2))) == rule
  expect broken_rule("hana", db => count(edit db, "hana", toward_turn: 0, in_total: -1)) == rule
  busy = Discussion { ..hosted_by("bo"), post_count: 9 }
  expect broken_rule("bo", db => db.discussions.put("new", busy)) == rule
}

test "every sit, stand and skip shows in the transcript" {
  rule = "every sit, stand and skip shows in the transcript"

  // Each of these is missing, or is wrong for all three moves.
  events: List<Event?> = [
    none, :sat(1, none), :sat(1, "bo"), :sat(2, "ann"), :stood(1), :skipped("flo"),
  ]
  for event in events {
    expect foul("ed", event: event, it => it.take_chair("ed", next_day)) == rule
    expect foul("bo", event: event, it => _ = it.stand_up("bo")) == rule
    expect foul("hana", event: event, it => it.leave_line("ed")) == rule
  }
}

test "the transcript shows only what happened" {
  rule = "the transcript shows only what happened"
  events: List<Event> = [
    :sat(1, "ann"), :sat(2, "bo"), :stood(2), :skipped("ed"), :skipped("gus"), :removed("hana"),
  ]
  name = each("bo", "ed", "hana")
  for event in events {
    expect foul(name, event: event, _ => {}) == rule
  }

  // Ed leaves by himself, and Bo passes his post off as coming from Ann's chair.
  expect foul("ed", event: :skipped("ed"), it => it.leave_line("ed")) == rule
  expect rule == broken_rule("bo", db => {
    db.entries.put(("cars", 2), post_by("bo", "No", chair: 1))
    count(edit db, "bo")
  })
}

test "the transcript shows a closing when there is one" {
  rule = "the transcript shows a closing when there is one"
  expect broken_rule("hana", db => close_quietly(edit db)) == rule
  expect broken_rule("hana", db => record(edit db, "hana", :closed)) == rule
}

// ## Applause

test "nobody applauds for someone else" {
  expect broken_rule("bo", db => db.applause.put(("cars", 1, "bo"), next_day)) is none
  expect broken_rule("ann", db => db.applause.put(("cars", 1, "bo"), next_day))
    == "nobody applauds for someone else"
}

test "applause is for another's post in an open discussion" {
  (id, number, name) =
    each(("cars", 1, "ann"), ("cars", 2, "bo"), ("closed", 1, "bo"), ("trams", 1, "bo"))
  expect broken_rule(name, db => db.applause.put((id, number, name), next_day))
    == "applause is for another's post in an open discussion"
}

// ## Requests

test "only someone in line can ask for their own seat" {
  (rule, admin) = ("only someone in line can ask for their own seat", Role.admin.rank())
  expect broken_rule("ed", db => db.requests.put(("ed", "cars"), next_day)) is none
  expect broken_rule("ed", db => db.requests.put(("ed", "trams"), next_day)) == rule
  expect broken_rule("hana", admin, db => db.requests.put(("ed", "cars"), next_day)) == rule

  (name, role) = each(("ed", 0), ("sam", Role.staff.rank()), ("hana", 0))
  broken =
    broken_rule(name, role, rows: with_requests(["ed"]), db => db.requests.remove(("ed", "cars")))
  if name == "hana" { expect broken == rule } else { expect broken is none }
}

test "a request ends when its person is out of the line" {
  (name, now) = (each("ed", "flo", "hana"), next_day + 10m)
  (leaver, is_ended) = (if name == "hana" { "ed" } else { name }, each(false, true))
  broken = broken_rule(name, now: now, rows: with_requests(["ed", "flo"]), db => {
    _ = db.discussions.update("cars", cars => cars.floor.leave_line(leaver))
    if name == "hana" { record(edit db, name, :skipped(leaver), now) }
    if is_ended { db.requests.remove((leaver, "cars")) }
  })

  expect broken
    == if is_ended { none } else { some("a request ends when its person is out of the line") }
}

// The server seats someone in Ann's chair, with no caller.
fn seating(
  name: Text,
  now: Moment,
  askers: [Text],
  event: Event = :sat_by_request(1, "ann"),
) -> Text? {
  broken_rule("", now: now, rows: with_requests(askers), db => {
    _ = db.discussions.update("cars", cars => {
      if name != "ed" { cars.floor.leave_line("ed") }
      _ = cars.floor.stand_up("ann")
      cars.floor.take_chair(name, now)
    })

    db.requests.remove((name, "cars"))
    record(edit db, name, event, now)
  })
}

test "nobody is seated unless they press or have asked" {
  expect seating("ed", next_day, ["ed"]) is none
  expect seating("ed", next_day, ["flo"]) == "nobody is seated unless they press or have asked"
  expect seating("ed", next_day, ["ed"], :sat(1, "ann"))
    == "only the person at the front can take a chair"
}

test "a seating by request is held to the rules of any sitting" {
  expect seating("flo", next_day, ["flo"]) == "only the person at the front can take a chair"
  expect seating("ed", next_day - 1ms, ["ed"]) == "nobody loses their chair before their time"
  expect seating("ed", next_day, ["ed"], each(:sat_by_request(2, "ann"), :sat_by_request(1, none)))
    == "every sit, stand and skip shows in the transcript"
  expect broken_rule(
    "",
    rows: with_requests(["ed"]),
    db => record(edit db, "ed", :sat_by_request(1, "ann")),
  ) == "the transcript shows only what happened"
}

// ## Calls, skips and lapses

test "only the host or staff can say how long calls last" {
  (name, role, id, rule) = each<(Text, Int, Text, Text?)>(
    ("hana", 0, "cars", none),
    ("sam", Role.staff.rank(), "cars", none),
    ("ann", 0, "cars", "only the host or staff can say how long calls last"),
    ("sam", Role.staff.rank(), "closed", "nobody posts or moves in a closed discussion"),
  )
  expect rule
    == broken_rule(name, role, db => _ = db.discussions.update(id, it => it.call_length = :day))
}

test "nobody is skipped before their call has ten minutes" {
  now = each(Moment.epoch() + 1h, next_day, next_day + 10m - 1ms)
  expect foul("hana", now, :skipped("ed"), it => it.leave_line("ed"))
    == "nobody is skipped before their call has ten minutes"
}

test "staff can skip on the same terms as the host" {
  (now, rule) = each<(Moment, Text?)>(
    (next_day + 10m, none),
    (next_day + 10m - 1ms, some("nobody is skipped before their call has ten minutes")),
  )
  expect rule == broken_rule("sam", Role.staff.rank(), now, db => {
    _ = db.discussions.update("cars", cars => cars.floor.leave_line("ed"))
    record(edit db, "sam", :skipped("ed"), now)
  })
}

// The server says that someone's call has lapsed, and puts `leaver` out of the line.
fn lapse(name: Text, now: Moment, leaver: Text?, started_at: Moment = next_day) -> Text? {
  broken_rule("", now: now, rows: with_start(started_at), db => {
    if leaver is some(id) {
      _ = db.discussions.update("cars", cars => cars.floor.leave_line(id))
    }

    record(edit db, name, :lapsed, now)
  })
}

test "no call lapses before it has run its length" {
  (rule, due) = ("no call lapses before it has run its length", next_day + 2h)
  expect lapse("ed", due, "ed") is none
  expect lapse("ed", each(next_day - 1h, due - 1ms), "ed") == rule
  expect lapse("flo", due, "flo") == rule
  expect lapse("ed", due, "flo") == "the line keeps its order"
  expect lapse("ed", due, none) == "the transcript shows only what happened"
}

test "no skip or lapse comes within ten minutes of a start" {
  (rule, now) = ("no skip or lapse comes within ten minutes of a start", next_day + 5h)
  expect broken_rule("", now: now, db => db.starts.put(this_run, now - 10m)) == rule

  (started_at, expected) = each<(Moment, Text?)>((now - 10m, none), (now - 10m + 1ms, rule))
  expect lapse("ed", now, "ed", started_at) == expected
  (name, role) = each(("hana", 0), ("sam", Role.staff.rank()))
  expect expected == broken_rule(name, role, now, rows: with_start(started_at), db => {
    _ = db.discussions.update("cars", cars => cars.floor.leave_line("ed"))
    record(edit db, name, :skipped("ed"), now)
  })
}

test "a call's times change only with its discussion" {
  overdue = Cue { call: new_call("ed", Moment.epoch()) }
  expect broken_rule("hana", db => db.cues.put("cars", overdue))
    == "a call's times change only with its discussion"
}

test "a call that an earlier release saved counts from when it was called, and has one email" {
  (is_reminded, emailed, has_had_email) =
    each((false, "bo", false), (true, "bo", true), (false, "ann", true))
  email = Email { person_id: emailed, at: Moment.epoch(), cast_size: 4 }
  cue = Cue.upgrade(CueV1 { person_id: "ann", ready_at: next_day, is_reminded, emails: [email] })
  expect cue.pause is none
    and cue.call == Call {
      person_id: "ann",
      ready_at: next_day,
      ten_minutes_at: next_day + 10m,
      is_reminded: has_had_email,
    }
}

// ## Second chances

const lapse_notice = Notice.lapsed(Moment.epoch())

// Gus takes his place back in "cars", and `also` is done in the same change.
fn taking_back(rows: State, now: Moment = Moment.epoch(), also: fn(edit State)) -> Text? {
  broken_rule("gus", now: now, tallies: one_join, rows: rows, db => {
    _ = db.discussions.update("cars", cars => cars.floor.join_at_front("gus"))
    db.notices.remove(("gus", "cars"))
    db.second_chances.put(("gus", "cars"), now)
    record(edit db, "gus", :took_place_back, now)
    also(edit db)
  })
}

test "a place is taken back once, within a day of a lapse" {
  rule = "a place is taken back once, within a day of a lapse"
  key: (Text, Text) = ("gus", "cars")
  lapsed = with_notice(lapse_notice)
  expect taking_back(lapsed, next_day - 1ms, _ => {}) is none
  expect taking_back(lapsed, next_day, _ => {}) == rule
  for rows in [
    with_notice(none),
    with_notice(:skipped(Moment.epoch())),
    with_notice(lapse_notice, ("gus", "trams")),
    with_notice(lapse_notice, ("hal", "cars")),
  ] {
    expect taking_back(rows, _ => {}) == rule
  }

  var used = copy lapsed
  used.second_chances.insert(key, Moment.epoch())
  expect taking_back(used, _ => {}) == rule
  expect taking_back(lapsed, db => db.second_chances.remove(key)) == rule

  // It isn't given back, or used up by anything else.
  name = each("gus", "hana")
  expect broken_rule(name, rows: used, db => db.second_chances.remove(key)) == rule
  expect broken_rule(name, db => db.second_chances.put(key, next_day)) == rule
}

test "taking a place back moves only its own person, and shows in the transcript" {
  (rule, lapsed) = ("the line keeps its order", with_notice(lapse_notice))
  expect foul(each("gus", "hana"), it => it.join_at_front("gus")) == rule
  expect foul("hana", event: :took_place_back, it => it.join_at_front("gus")) == rule
  expect foul("ed", event: :took_place_back, _ => {}) == rule
  expect rule == taking_back(lapsed, db => {
    _ = db.discussions.update("cars", cars => {
      cars.floor.leave_line("ed")
      if each(false, true) { cars.floor.join_line("ed") }
    })
  })
}

test "a notice is of a real lapse, and ends at a join" {
  (rule, due) = ("a notice is of a real lapse, and ends at a join", next_day + 2h)
  expect broken_rule("gus", db => db.notices.put(("gus", "cars"), lapse_notice)) == rule
  expect rule == broken_rule(
    "gus",
    tallies: one_join,
    rows: with_notice(lapse_notice),
    db => gus_joins(edit db),
  )

  (name, at, expected) =
    each<(Text, Moment, Text?)>(("ed", due, none), ("ed", due + 1h, rule), ("gus", due, rule))
  expect expected == broken_rule("", now: due, db => {
    _ = db.discussions.update("cars", cars => cars.floor.leave_line("ed"))
    record(edit db, "ed", :lapsed, due)
    db.notices.put((name, "cars"), :lapsed(at))
  })
}

// ## Daily limits

test "each topic, join and post counts once in its day" {
  rule = "each topic, join and post counts once in its day"
  expect broken_rule("bo", db => bo_opens(edit db)) == rule
  expect broken_rule("gus", db => gus_joins(edit db)) == rule
  expect broken_rule("bo", db => bo_posts(edit db)) == rule
  expect rule == broken_rule("gus", tallies: one_join, db => {
    for id in ["cars", "trams"] { gus_joins(edit db, id) }
  })

  // Nothing is counted that wasn't done, given back, or charged to someone else.
  (fewer, more) = each(one_topic, one_join, one_post)
  expect broken_rule("bo", tallies: each((fewer, more), (more, fewer)), _ => {}) == rule
  expect broken_rule("bo", db => db.tallies.put(("ann", Moment.epoch()), more)) == rule
}

test "no member gets past a daily limit" {
  (over, rule) = each<(Int, Text?)>((0, none), (1, "no member gets past a daily limit"))
  role = each(0, Role.admin.rank())
  topics = (Tally { topics: 9 + over }, Tally { topics: 10 + over })
  expect broken_rule("bo", role, tallies: topics, db => bo_opens(edit db)) == rule
  joins = (Tally { joins: 99 + over }, Tally { joins: 100 + over })
  expect broken_rule("gus", role, tallies: joins, db => gus_joins(edit db)) == rule

  // This is Bo's first post of the sitting, and Di's third.
  posts = (Tally { posts: 199 + over }, Tally { posts: 200 + over })
  expect broken_rule("bo", role, tallies: posts, db => bo_posts(edit db)) is none
  expect rule == broken_rule("di", role, tallies: posts, db => {
    db.entries.put(("cars", 2), post_by("di", "No", chair: 4))
    count(edit db, "di")
  })
}

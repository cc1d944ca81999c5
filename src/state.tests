// These tests break each rule in `State.rules` on purpose. The mutations never do, so nothing else
// would notice if a rule were weakened or removed.
import ./floor { full_floor }

// Returns whether the rules let `user_id` make this edit, starting from a State in which Hana hosts
// an open discussion and a closed one. Ann, Bo, Cy and Di are seated, and Ed and Flo are in line.
fn is_allowed(
  user_id: Str,
  role: Int = 0,
  now: Moment = Moment.epoch(),
  make_edit: fn(edit State),
) -> Bool {
  var before = State {}
  var cars = Discussion { ..hosted_by("hana"), floor: full_floor() }
  for name in ["ed", "flo"] { cars.floor.join_line(name) }
  before.discussions.insert("cars", cars)
  before.discussions.insert("closed", Discussion { ..cars, is_closed: true })
  before.entries.insert(("cars", 1), post_by("ann", "Yes"))
  var after = copy before, tx = saved_state.fake_tx(user_id, now, role)
  make_edit(edit after)
  saved_state.run_rules(before, after, edit tx)
  tx.broken_rule is none  // It's an Error, whose text() is the rule's message, or else its name.
}

test "only staff can set someone else's name" {
  expect is_allowed("ann", current => current.names.put("ann", "Ann"))
  expect not is_allowed("bo", current => current.names.put("ann", "Ann"))
  expect is_allowed("bo", Role.staff.rank(), current => current.names.put("ann", "Ann"))
}

fn hosted_by(host_id: Str) -> Discussion {
  topic = Topic { title: "Ban cars?", introduction: "" }
  Discussion { host_id, topic, opened_at: Moment.epoch(), active_at: Moment.epoch() }
}

test "whoever opens a discussion is its host for good" {
  expect is_allowed("bo", db => db.discussions.put("new", hosted_by("bo")))
  expect not is_allowed("bo", db => db.discussions.put("new", hosted_by("hana")))
  expect not is_allowed("bo", db => db.discussions.put("cars", hosted_by("bo")))
  expect not is_allowed(each("bo", "hana"), db => db.discussions.remove("cars"))
}

const next_day = Moment.epoch() + 24h

fn is_fair(user_id: Str, now: Moment = next_day, make_edit: fn(edit Floor)) -> Bool {
  is_allowed(
    user_id,
    now: now,
    db => _ = db.discussions.update("cars", cars => make_edit(edit cars.floor)),
  )
}

test "only the person at the front can take a chair" {
  expect is_fair("ed", it => it.take_chair("ed", next_day))
  expect not is_fair(each("hana", "flo"), it => it.take_chair("ed", next_day))
  expect not is_fair("ed", it => it.take_chair("ed", next_day + 1h))
}

test "nobody loses their chair before their time" {
  expect is_fair("bo", it => _ = it.stand_up("bo"))
  expect not is_fair(each("hana", "ed"), it => _ = it.stand_up(each("ann", "bo")))
  expect not is_fair("ed", it => _ = it.count_post("ann"))

  // Ann hasn't had her day yet, and Bo hasn't sat longest.
  (victim, now) = each(("ann", next_day - 1s), ("bo", next_day))
  expect not is_fair("ed", now, it => {
    _ = it.stand_up(victim)
    it.take_chair("ed", now)
  })
}

test "the line keeps its order" {
  expect is_fair("gus", it => it.join_line("gus"))
  expect not is_fair("hana", it => it.join_line("gus"))
  expect is_fair(each("ed", "hana"), it => it.leave_line("ed"))
  expect not is_fair("flo", it => it.leave_line("ed"))
  expect not is_fair("hana", it => it.leave_line("flo"))
  expect not is_fair("hana", it => {
    it.leave_line("ed")
    it.join_line("ed")
  })
}

test "nobody counts as having sat unless they were seen in a chair" {
  var fresh = hosted_by("ed")
  fresh.floor.join_line("ed")
  fresh.floor.take_chair("ed", next_day)
  _ = fresh.floor.stand_up("ed")
  expect not is_allowed("ed", db => db.discussions.put("new", fresh))
}

fn post_by(person_id: Text, text: PostText) -> Entry {
  Entry { person_id, at: Moment.epoch(), event: :posted(Post { text, chair: 1, reply_to: none }) }
}

test "only someone who has a chair can post" {
  expect is_allowed("bo", db => db.entries.put(("cars", 2), post_by("bo", "No")))
  expect not is_allowed("bo", db => db.entries.put(("trams", 1), post_by("bo", "No")))
  name = each("ed", "hana")
  expect not is_allowed(name, db => db.entries.put(("cars", 2), post_by(name, "No")))
}

test "nobody puts words in another's mouth" {
  expect not is_allowed("bo", db => db.entries.put(("cars", 2), post_by("ann", "No")))
  name = each("ann", "hana")
  expect not is_allowed(name, db => db.entries.put(("cars", 1), post_by("ann", "No")))
  expect not is_allowed(name, db => db.entries.remove(("cars", 1)))
}

test "only its author, the host or staff can remove a post, and only in their own name" {
  (name, role) = each(("ann", 0), ("hana", 0), ("sam", Role.staff.rank()), ("bo", 0))
  by_id = each(name, "cy")
  removed = Entry { ..post_by("ann", "Yes"), event: :removed(by_id) }
  expect is_allowed(name, role, db => db.entries.put(("cars", 1), removed))
    == (name != "bo" and by_id == name)
}

test "nobody posts or moves in a closed discussion" {
  expect not is_allowed("bo", db => db.entries.put(("closed", 1), post_by("bo", "No")))
  expect not is_allowed(
    "gus",
    db => _ = db.discussions.update("closed", it => it.floor.join_line("gus")),
  )
}

test "a member's settings and bookmarks are their own" {
  bookmark = Private("ann", Bookmark { last_entry: 1, post_count: 1 })
  expect is_allowed("ann", db => db.bookmarks.put(("ann", "cars"), bookmark))
  expect not is_allowed("bo", db => db.bookmarks.put(("ann", "cars"), bookmark))
  expect is_allowed("ann", db => db.wants_reminders.put("ann", false))
  expect not is_allowed("bo", db => db.wants_reminders.put("ann", false))
}

test "nobody applauds for someone else" {
  expect is_allowed("bo", db => db.applause.put(("cars", 1, "bo"), next_day))
  expect not is_allowed("ann", db => db.applause.put(("cars", 1, "bo"), next_day))
}

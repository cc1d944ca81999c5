// state.tests breaks the rest of these rules through the store.
import ./call_times { Pause, new_call }
import ./floor { full_floor }

test "the longest sitter can't become the newest in one change" {
  before = full_floor()
  var after = full_floor()
  _ = after.stand_up("ann")
  after.join_line("ann")
  after.take_chair("ann", Moment.epoch())
  change = Change {
    before,
    after,
    event: none,
    cue_before: none,
    cue_after: none,
    call_length: :no_limit,
    actor_id: "ann",
    may_skip: false,
    now: Moment.epoch(),
  }

  expect not change.keeps_the_seating_order()
}

const next_day = Moment.epoch() + 24h

// Ed and then Flo are in line, and Ed is called when Ann's day is up.
fn allows_cue(cue_after: Cue, now: Moment, event: Event? = none) -> Bool {
  var floor = full_floor()
  for name in ["ed", "flo"] { floor.join_line(name) }
  change = Change {
    before: floor,
    after: floor,
    event,
    cue_before: Cue { call: new_call("ed", next_day) },
    cue_after,
    call_length: :no_limit,
    actor_id: "hana",
    may_skip: true,
    now,
  }

  change.cuts_no_call_short()
}

// The store would put a wrong cue right before the rules saw it.
test "a call counts only time in which they could sit" {
  (eds, now) = (new_call("ed", next_day), next_day + 5m)
  expect allows_cue(Cue { call: eds }, now)
  expect not allows_cue(Cue { call: eds }, now, :sat(1, none))
  expect not allows_cue(Cue { call: Call { ..eds, ten_minutes_at: eds.ten_minutes_at - 1ms } }, now)
  expect not allows_cue(Cue { call: new_call("ed", next_day - 1h) }, next_day - 1h)
  expect not allows_cue(Cue { call: new_call("flo", now) }, now)

  // Flo hasn't had a minute at the front, and Gus isn't in line.
  call = each(new_call("flo", now - 1m), new_call("gus", now))
  expect not allows_cue(Cue { call: eds, pause: Pause { call, since: now } }, now)
}

test "a call that loses the front to a place that's taken back isn't merely paused" {
  var before = full_floor()
  _ = before.stand_up("ann")
  before.join_line("ann")
  var after = copy before
  after.join_at_front("ed")
  (anns, now, is_paused) = (new_call("ann", next_day), next_day + 5m, each(false, true))
  pause = if is_paused { some(Pause { call: anns, since: now }) } else { none }
  change = Change {
    before,
    after,
    event: :took_place_back,
    cue_before: Cue { call: anns },
    cue_after: Cue { call: new_call("ed", now), pause },
    call_length: :no_limit,
    actor_id: "ed",
    may_skip: false,
    now,
  }

  expect change.cuts_no_call_short() != is_paused
}

test "a call keeps the length that was set when it began" {
  (long, short) = (new_call("ed", next_day, :day), new_call("ed", next_day, :quarter_hour))
  (call, is_paused) = (each(long, short), each(false, true))
  cue = if is_paused {
    Cue { call: new_call("flo", next_day, :quarter_hour), pause: Pause { call, since: next_day } }
  } else {
    Cue { call }
  }

  expect keeps_each_length(Cue { call: long }, cue, :quarter_hour, next_day) == (call == long)
  expect keeps_each_length(Cue { call: long }, cue, :quarter_hour, next_day - 1ms)
    == (call == short)
}

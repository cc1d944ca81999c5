import ./cues { running_call }
import ./state { Cue }

// The server last started at `start`, and Ann was called at the epoch.
fn can_skip(name: Text, start: Moment?, now: Moment) -> Bool {
  var db = State {}
  if start is some(at) { db.starts.insert(this_run, at) }
  cue = Cue { call: new_call("ann", Moment.epoch()) }
  check_is_absent(db, running_call(cue, name, now), now) catch _ { return false }
  true
}

test "someone is absent from exactly ten minutes, and only in their own call" {
  (start, due) = (Moment.epoch() - 1h, Moment.epoch() + 10m)
  expect can_skip("ann", start, due)
  expect not can_skip("ann", start, due - 1us) and not can_skip("bo", start, due)
}

test "a start that's yet to be noted holds off a skip, but isn't in the time of a lapse" {
  (call, now) = (new_call("ann", Moment.epoch(), :quarter_hour), Moment.epoch() + 1h)
  var db = State {}
  expect absent_at(db, call, now) == now + 10m and not can_skip("ann", none, now)
  expect lapses_at(db, "cars", call) == Moment.epoch() + 15m

  db.starts.insert(this_run, now - 1m)
  expect absent_at(db, call, now) == now + 9m and lapses_at(db, "cars", call) == now + 9m
}

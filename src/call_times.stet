// A call, and every sum on one: when it brings an email, when its person can be skipped, and when
// it lapses. src/cues.stet says whose call is running.
import calls
import server/store
import ../share/call_length { CallLength }
import ./requests { has_asked }
import ./state { State, this_run }

// ## Counted time
// A call counts only time at the front of the line, with a chair ready. Nothing in this section
// knows of a restart.

const time_to_email = 2m
const time_to_sit = 10m

// Someone's chance to sit. It begins at `ready_at`, which may be yet to come. It will have counted
// ten minutes at `ten_minutes_at`, which each pause puts off. `length` is what was set when it
// began.
pub data Call {
  person_id: Text,
  ready_at: Moment,
  ten_minutes_at: Moment,
  is_reminded: Bool = false,
  length: CallLength = :no_limit,
}

pub Call is store.Row { ten_minutes_at as "due_at" }

pub fn new_call(person_id: Text, ready_at: Moment, length: CallLength = :no_limit) -> Call {
  Call { person_id, ready_at, ten_minutes_at: ready_at + time_to_sit, length }
}

// When it has this much counted time, unless it's paused before then.
fn Call.reaches(self, counted: Duration) -> Moment { @ten_minutes_at + (counted - time_to_sit) }

pub fn Call.email_at(self) -> Moment { @reaches(time_to_email) }
fn Call.runs_out_at(self) -> Moment? { @reaches(try @length.limit) }

// A call that a first-timer is holding up. The time from `since` isn't in its sums yet.
pub data Pause { call: Call, since: Moment }

// The call, as it would be if it went on from `now`.
pub fn Pause.resumed(self, now: Moment) -> Call {
  Call { ..@call, ten_minutes_at: @call.ten_minutes_at + (now - @since) }
}

// A job can run late, so a call may be paused after its email has fallen due, or it has run out.
pub fn Pause.owes_email(self) -> Bool { @call.email_at() <= @since and not @call.is_reminded }
pub fn Pause.has_run_out(self) -> Bool { @call.runs_out_at() is some(end) and end <= @since }

// ## Losing a place

// Nobody could sit while the server was down, so nothing lapses and nobody is skipped for this long
// after it starts.
const grace = 10m

// A start is noted only once the server can save, which a full disk can put off.
fn grace_ends(db: State) -> Moment? { (try db.starts.get(this_run)) + grace }

// From this time on, the person called is absent, which means that they can be skipped. A press of
// Skip may come before the start is noted, so that's taken to be now, the soonest that it could be.
pub fn absent_at(db: State, call: Call, now: Moment) -> Moment {
  max(call.ten_minutes_at, grace_ends(db) else now + grace)
}

// Refuses a skip that comes too soon. `running` is the front's call, unless it's yet to begin.
pub fn check_is_absent(db: State, running: Call?, now: Moment) {
  if running is some(call) and absent_at(db, call, now) <= now { return }
  if running is some(call) and call.ten_minutes_at <= now {
    fail calls.invalid("The server has been back for under ten minutes, so nobody was skipped.")
  }

  fail calls.invalid("They haven't had ten minutes with a chair ready, so nobody was skipped.")
}

// Someone who has asked to be seated is waiting only for the server, so their call doesn't lapse.
//
// Unlike a skip, a lapse can't come before the start is noted, since the job that makes lapses
// notes it first and then asks again. Until then this can leave the grace out, and be too early.
pub fn lapses_at(db: State, id: Text, call: Call) -> Moment? {
  if has_asked(db, id, call.person_id) { return none }
  end = try call.runs_out_at()
  max(end, grace_ends(db) else end)
}

// The moves that nobody presses for. A discussion's alarm says when its next one falls due. Each is
// a change of its own, so it passes the same rules as a member's move, and sets the alarm again.
import error
import server/backend { Tx }
import server/jobs
import server/rules
import ./call_times { Call, lapses_at }
import ./chairs
import ./requests { has_asked }
import ./state { Cue, State, database, this_run }

// After a crash on a full disk, the store refuses even this. The server then still serves readers,
// and the job tries again.
pub fn try_to_note_start() {
  note_start() catch e {
    if e.status != 507 { fail e }
  }
}

fn note_start() {
  if database.state().starts.has(this_run) { return }
  database.change(rules.no_caller(), (db, tx) => db.starts.put(this_run, tx.now))
}

pub fn add_job(edit router: backend.Router) {
  router.background(() => {
    note_start()
    jobs.when_due(database, db => db.alarms.times(it => it.due), ring)
  })
}

// The store calls this whenever a discussion or one of its requests changes.
pub fn update(before: State, edit after: State, id: Text) {
  move = next_move(after, id) else {
    after.alarms.remove(id)
    return
  }

  // Two moves can fall due at one instant, and a job saves nothing unless its alarm's time changes.
  has_just_rung = before.alarms.get(id) == move.at and not after.alarms.has(id)
  after.alarms.put(id, if has_just_rung { move.at + 1ms } else { move.at })
}

type Kind = seating | lapse
data Move { kind: Kind, person_id: Text, at: Moment }

fn next_move(db: State, id: Text) -> Move? {
  cue = try db.cues.get(id)
  fronts = if has_asked(db, id, cue.call.person_id) {
    some(Move { kind: :seating, person_id: cue.call.person_id, at: cue.call.ready_at })
  } else {
    lapse_of(db, id, cue.call)
  }

  overdue = overdue_lapse(db, id, cue) else return fronts
  if fronts is some(move) and move.at < overdue.at { move } else { overdue }
}

// A call that had run out before it was paused still lapses.
fn overdue_lapse(db: State, id: Text, cue: Cue) -> Move? {
  pause = try cue.pause
  if pause.call.person_id == cue.call.person_id { panic("nobody has two calls in one line") }
  if pause.has_run_out() { lapse_of(db, id, pause.call) } else { none }
}

fn lapse_of(db: State, id: Text, call: Call) -> Move? {
  Move { kind: :lapse, person_id: call.person_id, at: try lapses_at(db, id, call) }
}

pub fn ring(edit db: State, edit tx: Tx, id: Text) {
  if not db.starts.has(this_run) { panic("the job notes the start first") }
  move = next_move(db, id) else panic("an alarm is for a move")

  // A restart may have put a lapse off since this alarm was set.
  if move.at > tx.now { return db.alarms.put(id, move.at) }
  db.alarms.remove(id)
  {
    match move.kind {
      :seating => chairs.seat_by_request(edit db, edit tx, id, move.person_id)
      :lapse => chairs.lapse(edit db, tx, id, move.person_id)
    }
  } catch _ {
    fail error.other("a move that had fallen due was refused")
  }
}

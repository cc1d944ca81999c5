// The moves that nobody presses for. A discussion's alarm says when its next one falls due. Each is
// a change of its own, so it passes the same rules as a member's move, and sets the alarm again.
import error
import server/backend { Tx }
import server/jobs
import ./chairs
import ./requests { has_asked }
import ./state { State, database }

pub fn add_job(edit router: backend.Router) {
  router.background(() => jobs.when_due(database, db => db.alarms.times(it => it.due), ring))
}

// The store calls this whenever a discussion or one of its requests changes.
pub fn update(edit db: State, id: Text) {
  if next_move(db, id) is some(move) { db.alarms.put(id, move.at) } else { db.alarms.remove(id) }
}

data Move { person_id: Text, at: Moment }

fn next_move(db: State, id: Text) -> Move? {
  call = try db.cues.get(id)?.call
  if not has_asked(db, id, call.person_id) { return none }
  Move { person_id: call.person_id, at: call.ready_at }
}

pub fn ring(edit db: State, edit tx: Tx, id: Text) {
  move = next_move(db, id) else panic("an alarm is for a move")
  db.alarms.remove(id)
  chairs.seat_by_request(edit db, edit tx, id, move.person_id) catch _ {
    fail error.other("a move that had fallen due was refused")
  }
}

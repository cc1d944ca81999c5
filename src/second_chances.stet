// Someone whose call has lapsed can take their place back, once in a discussion. This goes by their
// notice, which says when it lapsed and is gone once they've joined that line again.
import calls
import ./state { State }

const time_to_return = 24h

pub fn is_used(db: State, id: Text, person_id: Text) -> Bool {
  db.second_chances.has((person_id, id))
}

fn refusal(db: State, id: Text, person_id: Text, now: Moment) -> Str? {
  if is_used(db, id, person_id) {
    return "You can take your place back only once in a discussion, and you've done that here."
  }

  match db.notices.get((person_id, id)) {
    some(:lapsed(at)) if now < at + time_to_return => none
    some(:lapsed(_)) =>
      "It's been 24 hours since your call lapsed, so you can't take your place back."
    some(:skipped(_)) => "You were skipped, so you can't take your place back."
    none =>
      "You can take your place back only if your call has lapsed since you last joined this line."
  }
}

// This is none unless they could use it now.
pub fn ends_at(db: State, id: Text, person_id: Text, now: Moment) -> Moment? {
  some(:lapsed(at)) = db.notices.get((person_id, id)) else return none
  if refusal(db, id, person_id, now) is none { at + time_to_return } else { none }
}

pub fn use_up(edit db: State, id: Text, person_id: Text, now: Moment) {
  if refusal(db, id, person_id, now) is some(reason) { fail calls.invalid(reason) }
  db.second_chances.insert((person_id, id), now)
}

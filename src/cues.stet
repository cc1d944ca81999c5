// A cue says who is at the front of a discussion's line, and from when a chair is ready for them.
// Cues only tell people things. Whether someone may sit is always up to the floor.
import server/backend { Now, User }
import ./access
import ./state { Cue, Discussion, State }

// Brings a discussion's cue up to date. The store calls this whenever a discussion changes.
pub fn update(edit db: State, id: Text, now: Moment) {
  discussion = db.discussions.get(id) else return
  if next_cue(discussion, db.cues.get(id), now) is some(cue) {
    db.cues.put(id, cue)
  } else {
    db.cues.remove(id)
  }
}

fn next_cue(discussion: Discussion, previous: Cue?, now: Moment) -> Cue? {
  // Until the next change, the front is told that it's their turn exactly when they could sit.
  claim (result is none) == (discussion.is_closed or discussion.floor.front() is none)
  claim if result is some(cue) {
    discussion.floor.front() == cue.person_id and every later: Moment {
      if later >= now {
        (cue.ready_at <= later) == discussion.floor.is_chair_ready(later)
      }
    }
  }

  if discussion.is_closed { return none }
  floor = discussion.floor
  person_id = try floor.front()
  emails = (previous?.emails else []).filter(
    it => it.cast_size == floor.have_sat.size and floor.is_waiting(it.person_id)
  )
  if floor.next_to_go() is some(sitter) and not sitter.has_had_turn(now) {
    return Cue { person_id, ready_at: sitter.turn_ends(), emails }
  }

  if previous is some(cue) and cue.person_id == person_id and cue.ready_at <= now {
    return Cue { ..cue, emails }
  }

  Cue { person_id, ready_at: now, emails }
}

pub data ReadyChair { key discussion_id: Text, title: Text }

// The discussions in which it's this member's turn.
export query mine(user: User, now: Now, db: State) -> List<ReadyChair> {
  var ready = List<ReadyChair>()
  for (id, cue) in access.own_cues(db, user) {
    if now < cue.ready_at { continue }
    title = access.discussion(db, user, id, :read).topic.title
    ready.push(ReadyChair { discussion_id: id, title })
  }

  ready
}

// A cue says who is at the front of a discussion's line, and from when a chair is ready for them.
// This begins, pauses and ends their call, and src/call_times.stet does the sums on it. Whether
// they may sit is up to the floor.
import server/backend { Now, User }
import ./access
import ./call_times { Call, Pause, new_call }
import ./fair_play { keeps_each_length, keeps_everyones_time }
import ./floor { Floor }
import ./second_chances
import ./state { Cue, Discussion, State }

// This person's call, if it has begun. One that's paused is given as if it went on from `now`.
pub fn call_of(cue: Cue?, person_id: Text, now: Moment) -> Call? {
  saved = try cue
  call = if saved.call.person_id == person_id { saved.call } else { (try saved.pause).resumed(now) }

  if call.person_id == person_id and call.ready_at <= now { call } else { none }
}

// The same, but none while it's paused.
pub fn running_call(cue: Cue?, person_id: Text, now: Moment) -> Call? {
  if cue?.call.person_id == person_id { call_of(cue, person_id, now) } else { none }
}

// Brings a discussion's cue up to date. The store calls this whenever a discussion changes.
pub fn update(before: State, edit after: State, id: Text, now: Now) {
  discussion = after.discussions.get(id) else return
  earlier = before.discussions.get(id)?.floor else Floor()

  // Every call ends when somebody sits down.
  has_new_sitter = discussion.floor.sitters.any(it => not earlier.is_seated(it.person_id))

  // A call that loses the front to a place that's taken back ends too, where a join would pause it.
  // With a first-timer in line already, the call that's paused isn't the one that loses the front.
  is_passed = earlier.first_timers.is_empty()
    and discussion.floor.front() is some(front)
    and second_chances.is_used(after, id, front)
    and not second_chances.is_used(before, id, front)
  previous = if has_new_sitter or is_passed { none } else { before.cues.get(id) }
  if next_cue(discussion, previous, now) is some(cue) {
    after.cues.put(id, cue)
  } else {
    after.cues.remove(id)
  }
}

fn next_cue(discussion: Discussion, previous: Cue?, now: Now) -> Cue? {
  // Until the next change, the front is told that it's their turn exactly when they could sit.
  claim (result is none) == (discussion.is_closed or discussion.floor.front() is none)
  claim if result is some(cue) {
    discussion.floor.front() == cue.call.person_id and every later: Moment {
      if later >= now {
        (cue.call.ready_at <= later) == discussion.floor.is_chair_ready(later)
      }
    }
  }

  // Nobody is brought nearer to a skip or a lapse, except by time in which they could sit.
  claim if result is some(cue) { keeps_everyones_time(previous, cue, discussion.floor, now) }
  claim if result is some(cue) {
    keeps_each_length(previous, cue, discussion.call_length, now)
  }

  if discussion.is_closed { return none }
  floor = discussion.floor
  person_id = try floor.front()
  if floor.next_to_go() is some(sitter) and not sitter.has_had_turn(now) {
    return Cue { call: new_call(person_id, sitter.turn_ends(), discussion.call_length) }
  }

  Cue {
    call: call_of(previous, person_id, now) else new_call(person_id, now, discussion.call_length),
    pause: next_pause(floor, previous, now),
  }
}

fn next_pause(floor: Floor, previous: Cue?, now: Moment) -> Pause? {
  if floor.first_timers.is_empty() { return none }
  Pause { call: try call_of(previous, try floor.returners.first(), now), since: now }
}

pub data ReadyChair { key discussion_id: Text, title: Text }

// The discussions in which it's this member's turn.
export query mine(user: User, now: Now, db: State) -> List<ReadyChair> {
  var ready = List<ReadyChair>()
  for (id, cue) in access.own_cues(db, user) {
    if now < cue.call.ready_at { continue }
    title = access.discussion(db, user, id, :read).topic.title
    ready.push(ReadyChair { discussion_id: id, title })
  }

  ready
}

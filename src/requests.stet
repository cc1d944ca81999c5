// Someone in line can ask to be seated when it's their turn. Each request is a row of its own, so
// ending all of one person's doesn't rewrite every line that they're in.
import calls
import server/backend { Now, User }
import ./access
import ./state { State }

export mutation set(user: User, now: Now, edit db: State, id: Text, is_asking: Bool) {
  discussion = access.discussion(db, user, id, :take_part)
  if not discussion.floor.is_waiting(user.id) { fail calls.invalid("You're not in line.") }
  choose(edit db, id, user.id, now, is_asking)
}

pub fn has_asked(db: State, id: Text, person_id: Text) -> Bool { db.requests.has((person_id, id)) }

pub fn choose(edit db: State, id: Text, person_id: Text, now: Now, is_asking: Bool) {
  if is_asking { db.requests.put((person_id, id), now) } else { end(edit db, id, person_id) }
}

pub fn end(edit db: State, id: Text, person_id: Text) { db.requests.remove((person_id, id)) }

pub fn end_all(edit db: State, person_id: Text) { _ = db.requests.remove_range(:under(person_id)) }

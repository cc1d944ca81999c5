// Applause is the audience's one way to answer. It has no effect on whose turn it is.
import calls
import server/backend { Now, User }
import ./access
import ./state { State }

export mutation set(
  user: User,
  now: Now,
  edit db: State,
  id: Text,
  number: Int,
  is_applauding: Bool,
) {
  discussion = access.discussion(db, user, id, :take_part)
  if not access.may_applaud(user, discussion, access.post(db, user, id, number)) {
    fail calls.forbidden("You can't applaud your own post.")
  }

  key = (id, number, user.id)
  if is_applauding { db.applause.put(key, now) } else { db.applause.remove(key) }
}

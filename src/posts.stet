// What the seated write.
import server/backend { Tx, User }
import ../share/turns { posts_per_turn }
import ./access
import ./allowances
import ./state { Post, State }
import ./transcript

pub type PostText = state.PostText

// `reply_to` is the number of an earlier post in this discussion.
export mutation add(
  user: User,
  edit db: State,
  edit tx: Tx,
  id: Text,
  reply_to: Int?,
  text: PostText,
) {
  var discussion = access.discussion(db, user, id, :take_part)
  is_part_of_turn =
    discussion.floor.sitters.any(it => it.person_id == user.id and it.posts < posts_per_turn)
  chair = discussion.floor.count_post(user.id)
  if reply_to is some(number) { _ = access.post(db, user, id, number) }
  allowances.count_post(edit db, tx, is_part_of_turn)
  discussion.post_count += 1
  transcript.record(edit db, tx, id, discussion, :posted(Post { text, chair, reply_to }))
}

// The post still counts toward its author's turn, or removing it would let them keep their chair.
export mutation remove(user: User, edit db: State, id: Text, number: Int) {
  var entry = access.post_to_remove(db, user, id, number)
  entry.event = :removed(user.id)
  db.entries.put((id, number), entry)
}

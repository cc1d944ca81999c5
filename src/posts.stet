// What the seated write.
import calls
import server/backend { Tx, User }
import ./access
import ./state { Post, State }
import ./transcript

pub type PostText = state.PostText

// `reply_to` is the number of an earlier post in this discussion.
export mutation add(
  user: User,
  edit db: State,
  edit tx: Tx,
  id: Text,
  reply_to: Int?,
  text: PostText,
) {
  var discussion = access.discussion(db, user, id, :take_part)
  chair = discussion.floor.count_post(user.id)
  if reply_to is some(number) and db.entries.get((id, number))?.event is not some(:posted(_)) {
    fail calls.invalid("The post that you're replying to isn't in this discussion.")
  }

  discussion.post_count += 1
  transcript.record(edit db, tx, id, discussion, :posted(Post { text, chair, reply_to }))
}

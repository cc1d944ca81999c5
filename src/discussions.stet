// Opening a discussion, and what heads its screen.
import server/backend { Tx, User }
import ./access
import ./account
import ./state { Discussion, State }

pub type Topic = state.Topic

pub data Heading { topic: Topic, host: Text, opened_at: Moment }

export query heading(user: User, db: State, id: Text) -> Heading {
  discussion = access.discussion(db, user, id, :read)
  Heading {
    topic: discussion.topic,
    host: account.name_of(db, discussion.host_id),
    opened_at: discussion.opened_at,
  }
}

// Returns the new discussion's id.
export mutation open(edit db: State, edit tx: Tx, topic: Topic) -> Text {
  id = tx.new_id()
  discussion = Discussion { host_id: tx.user_id, topic, opened_at: tx.now, active_at: tx.now }
  db.discussions.insert(id, discussion)
  id
}

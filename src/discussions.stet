// Opening, changing and closing a discussion, and what heads its screen.
import calls { Edit }
import server/backend { Tx, User }
import ../share/call_length { CallLength, preset_call_length }
import ./access
import ./account
import ./allowances
import ./plain_text { check_plain }
import ./state { Discussion, State }
import ./transcript

pub type Topic = state.Topic

pub data Heading {
  topic: Topic,
  is_edited_by_staff: Bool,
  host: Text,
  opened_at: Moment,
  may_reword: Bool,
  may_close: Bool,
}

export query heading(user: User, db: State, id: Text) -> Heading {
  discussion = access.discussion(db, user, id, :read)
  Heading {
    topic: discussion.topic,
    is_edited_by_staff: discussion.is_edited_by_staff,
    host: account.name_of(db, discussion.host_id),
    opened_at: discussion.opened_at,
    may_reword: access.may(user, discussion, :reword),
    may_close: access.may(user, discussion, :close),
  }
}

// Returns the new discussion's id.
export mutation open(
  edit db: State,
  edit tx: Tx,
  topic: Topic,
  call_length: CallLength = preset_call_length,
) -> Text {
  check_plain(topic.title, field: "topic.title")
  allowances.count_topic(edit db, tx)
  id = tx.new_id()
  discussion = Discussion {
    host_id: tx.user_id,
    topic,
    opened_at: tx.now,
    active_at: tx.now,
    call_length,
  }

  db.discussions.insert(id, discussion)
  id
}

export query topic_to_reword(user: User, db: State, id: Text) -> Topic {
  access.discussion(db, user, id, :reword).topic
}

export query would_mark_edit(user: User, db: State, id: Text) -> Bool {
  access.edits_as_staff(user, access.discussion(db, user, id, :reword))
}

export mutation reword(user: User, edit db: State, id: Text, topic: Edit<Topic>) -> Topic {
  var discussion = access.discussion(db, user, id, :reword)
  edited = topic.over(discussion.topic)
  check_plain(edited.title, field: "topic.title")
  if edited != discussion.topic and access.edits_as_staff(user, discussion) {
    discussion.is_edited_by_staff = true
  }

  discussion.topic = edited
  db.discussions.put(id, discussion)
  discussion.topic
}

export query call_length_to_set(user: User, db: State, id: Text) -> CallLength {
  access.discussion(db, user, id, :time_calls).call_length
}

export mutation set_call_length(
  user: User,
  edit db: State,
  id: Text,
  length: Edit<CallLength>,
) -> CallLength {
  var discussion = access.discussion(db, user, id, :time_calls)
  discussion.call_length = length.over(discussion.call_length)
  db.discussions.put(id, discussion)
  discussion.call_length
}

export mutation close(user: User, edit db: State, edit tx: Tx, id: Text) {
  var discussion = access.discussion(db, user, id, :close)
  discussion.is_closed = true
  transcript.record(edit db, tx, id, discussion, :closed)
}

// How far each member has read, so that they can be shown what's new. Nobody else sees it.
import server/backend { User }
import server/private_rows { Private }
import ./access
import ./state { Bookmark, Discussion, State }

// Nothing counts as new in a discussion that they've never opened.
pub fn new_post_count(db: State, user: User, id: Text, discussion: Discussion) -> Int {
  bookmark = access.own_bookmark(db, user, id) else return 0
  discussion.post_count - bookmark.post_count
}

// The number of the first entry that has come since they last looked.
export query first_new(user: User, db: State, id: Text) -> Int? {
  number = (try access.own_bookmark(db, user, id)).last_entry + 1
  if db.entries.has((id, number)) { number } else { none }
}

// A bookmark only moves forward, so rereading an early page doesn't make the rest new again.
export mutation move_to(user: User, edit db: State, id: Text, number: Int) {
  run in background

  discussion = access.discussion(db, user, id, :read)
  last_entry = number.clamp(0, db.entries.count_under(id))
  if access.own_bookmark(db, user, id) is some(saved) and saved.last_entry >= last_entry { return }

  unread = db.entries.all_by(it => it.posts).under(id).after((id, last_entry))
  post_count = discussion.post_count - unread.count()
  db.bookmarks.put((user.id, id), Private(user.id, Bookmark { last_entry, post_count }))
}

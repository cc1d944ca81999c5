// Who may see and do what. Queries and mutations get their rows from these functions, and the page
// is sent their answers, so that it offers only what the server would allow.
import calls
import server/backend { Staff, User }
import server/members { Member }
import server/private_rows
import server/store
import ./roles { Role }
import ./state { Bookmark, Cue, Discussion, Entry, State }

// To take part is to line up, sit, stand, post or applaud. The floor then says whose turn it is.
pub type Action = read | take_part | skip | reword | time_calls | close

// What someone is to one discussion. Staff may do all that a host may, so one who is both is staff.
type Part = host | staff | member

// Gives the reason for refusing, if there is one. The first row that matches wins.
table refusals(
  action: Action,
  part: Part,
  has_posts: Bool,
  is_marked: Bool,
  is_closed: Bool,
) -> Str? {
  :read       | _               | _    | _    | _    => none
  :reword     | :staff          | _    | _    | _    => none
  _           | _               | _    | _    | true => "This discussion has closed."
  :take_part  | _               | _    | _    | _    => none
  :skip       | :host or :staff | _    | _    | _    => none
  :skip       | _               | _    | _    | _    => "Only the host or staff can skip someone."
  :reword     | :host           | _    | true | _    => "Staff have edited this topic, so only they can change it."
  :reword     | :host           | true | _    | _    => "Someone has posted, so the topic has to stay as it is."
  :reword     | :host           | _    | _    | _    => none
  :reword     | _               | _    | _    | _    => "Only the host or staff can edit the topic."
  :time_calls | :host or :staff | _    | _    | _    => none
  :time_calls | _               | _    | _    | _    => "Only the host or staff can change how long calls last."
  :close      | :host or :staff | _    | _    | _    => none
  :close      | _               | _    | _    | _    => "Only the host or staff can close a discussion."
}

fn part_of(user: User, saved: Discussion) -> Part {
  if user.role >= Role.staff.rank() { return :staff }
  if saved.host_id == user.id { :host } else { :member }
}

fn refusal(user: User, saved: Discussion, action: Action) -> Str? {
  refusals(
    action,
    part_of(user, saved),
    has_posts: saved.post_count > 0,
    is_marked: saved.is_edited_by_staff,
    is_closed: saved.is_closed,
  )
}

pub fn may(user: User, saved: Discussion, action: Action) -> Bool {
  refusal(user, saved, action) is none
}

// Returns the discussion if `user` may do `action` in it. Otherwise the page shows why not.
pub fn discussion(db: State, user: User, id: Str, action: Action) -> Discussion {
  saved = db.discussions.get(id) else fail calls.not_found("There's no such discussion.")
  if refusal(user, saved, action) is some(reason) { fail calls.forbidden(reason) }
  saved
}

// For a move that the server makes. A closed discussion has no alarm, so none should fall due.
pub fn open_discussion(db: State, id: Str) -> Discussion {
  saved = db.discussions.get(id) else panic("no discussion is ever removed")
  if saved.is_closed { fail calls.forbidden("This discussion has closed.") }
  saved
}

// Whether their edit would get the mark "Edited by staff". Any host's is an ordinary one until the
// first post.
pub fn edits_as_staff(user: User, saved: Discussion) -> Bool {
  saved.host_id != user.id or saved.post_count > 0
}

// Every member may read every discussion.
pub fn newest_discussions(
  db: State,
  _user: User,
) -> store.Iter<Text, Discussion, store.InMemory, store.ByIndex<Moment>> {
  from db
  claim not result.has_started

  db.discussions.all_by(it => it.activity).reversed()
}

pub fn may_applaud(user: User, saved: Discussion, post: Entry) -> Bool {
  post.person_id != user.id and may(user, saved, :take_part)
}

pub fn may_remove(user: User, saved: Discussion, post: Entry) -> Bool {
  post.person_id == user.id or part_of(user, saved) is not :member
}

pub fn post_to_remove(db: State, user: User, id: Text, number: Int) -> Entry {
  saved = discussion(db, user, id, :read)
  entry = post(db, user, id, number)
  if not may_remove(user, saved, entry) {
    fail calls.forbidden("Only its author, the host or staff can remove a post.")
  }

  entry
}

// Every member may read every post.
pub fn post(db: State, _user: User, id: Text, number: Int) -> Entry {
  entry = db.entries.get((id, number)) else fail calls.invalid("There's no such post.")
  match entry.event {
    :posted(_) => entry
    :removed(_) => fail calls.invalid("That post has been removed.")
    else => fail calls.invalid("There's no such post.")
  }
}

// Whom staff may disable or rename. For disabling, server/members enforces this.
pub fn may_change(staff: Staff, member: Member) -> Bool {
  member.role < staff.role
    or (member.role == staff.role and staff.role >= Role.admin.rank() and member.id != staff.id)
}

// The user's cues, each with its discussion's id.
pub fn own_cues(db: State, user: User) -> List<(Text, Cue)> {
  db.cues.all_with_key(it => it.person, user.id).to_list()
}

pub fn own_bookmark(db: State, user: User, id: Text) -> Bookmark? {
  claim if result is not none { db.bookmarks.row((user.id, id))?.owner == user.id }

  stored = try db.bookmarks.get((user.id, id))
  stored.read(private_rows.read_as(user.id))
}

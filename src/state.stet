// What the server saves, and the rules that it follows. Rows are held in memory, and each change is
// synced to a log on disk before the reply is sent.
import server/members
import server/private_rows { Private }
import server/saved_state
import server/store
import ../share/call_length { CallLength }
import ../share/turns { Chair }
import ./alarms
import ./call_times { Call, Pause, new_call }
import ./cues
import ./floor { Floor }
import ./roles { Role }
import ./rule_list

// A form shows the message that follows each `where`.
pub type UserName = Text
  where not it.is_blank() and it.char_count() <= 100, "Enter a name of up to 100 characters."

pub type Title = Text
  where not it.is_blank() and it.char_count() <= 120, "Enter a topic of up to 120 characters."

pub type Introduction = Text
  where it.char_count() <= 1_000, "Keep the introduction to 1,000 characters."

pub type PostText = Text
  where not it.is_blank() and it.char_count() <= 3_000, "Write a post of up to 3,000 characters."

pub data Topic { title: Title, introduction: Introduction }

// `active_at` is when it was opened, or when its transcript last grew.
pub data Discussion {
  host_id: Text,
  topic: Topic,
  opened_at: Moment,
  active_at: Moment,
  floor: Floor = Floor(),
  post_count: Int = 0,
  is_closed: Bool = false,
  is_edited_by_staff: Bool = false,
  call_length: CallLength = :no_limit,
}

pub data DiscussionIndexes { activity: store.Index<Moment> }

pub DiscussionIndexes is store.Indexes<Text, Discussion> {
  fn add_keys(edit self, _id: Text, discussion: Discussion) { @activity.add(discussion.active_at) }
}

pub data Post { text: PostText, chair: Chair, reply_to: Int? }

pub type Event =
  | posted(Post)
  | removed(by_id: Text)  // This takes the place of a post.
  | sat(chair: Chair, replaced_id: Text?)
  | stood(chair: Chair)
  | skipped(person_id: Text)
  | closed
  | sat_by_request(chair: Chair, replaced_id: Text?)
  | lapsed
  | took_place_back

// Whether the server makes this move, with no caller.
pub fn Event.is_automatic(self) -> Bool { self is :sat_by_request(_, _) | :lapsed }

// One item in a transcript. `person_id` is whoever did it, or whom an automatic move was for.
pub data Entry { person_id: Text, at: Moment, event: Event }

// `posts` has the key of each post, even if it has been removed.
pub data EntryIndexes { posts: store.Index<(Text, Int)> }

pub EntryIndexes is store.Indexes<(Text, Int), Entry> {
  fn add_keys(edit self, key: (Text, Int), entry: Entry) {
    if entry.event is :posted(_) | :removed(_) { @posts.add(key) }
  }
}

// `call` is for the front of a line. A join takes the front only from someone who has sat, and
// pauses their call. A place that's taken back may take it from anyone, but ends their call. So at
// most one call is paused.
pub data Cue { call: Call, pause: Pause? = none }

pub Cue is store.Row {
  version = 2

  fn upgrade(take old: CueV1) -> Cue {
    is_reminded = old.is_reminded or old.emails.any(it => it.person_id == old.person_id)
    Cue { call: Call { ..new_call(old.person_id, old.ready_at), is_reminded } }
  }
}

// A Cue from before calls could pause. `emails` has those in line who had been told of their turn.
data CueV1 {
  person_id: Text,
  ready_at: Moment,
  is_reminded: Bool = false,
  emails: List<Email> = [],
}

pub CueV1 is store.Row

data Email { person_id: Text, at: Moment, cast_size: Int }

pub data CueIndexes { person: store.Index<Text>, reminder: store.Due }

pub CueIndexes is store.Indexes<Text, Cue> {
  fn add_keys(edit self, _id: Text, cue: Cue) {
    @person.add(cue.call.person_id)
    if not cue.call.is_reminded { @reminder.add(cue.call.email_at()) }
    if cue.pause is some(pause) and pause.owes_email() { @reminder.add(pause.call.email_at()) }
  }
}

// How and when someone lost their place in a line.
pub type Notice = skipped(at: Moment) | lapsed(at: Moment)

pub data AlarmIndexes { due: store.Due }

pub AlarmIndexes is store.Indexes<Text, Moment> {
  fn add_keys(edit self, _id: Text, at: Moment) { @due.add(at) }
}

// The last entry that someone has been shown, and how many posts there were up to it.
pub data Bookmark { last_entry: Int, post_count: Int }

// What one member has done in one day.
pub data Tally { topics: Int = 0, joins: Int = 0, posts: Int = 0 }

pub type State {
  // By user id. Show these to others, and not email addresses.
  pub names: store.Table<Text, UserName> = store.Table(),
  pub discussions: store.Table<Text, Discussion, store.InMemory, DiscussionIndexes> = store.Table(),

  // By discussion, and then by a number that counts from 1.
  pub entries: store.Table<(Text, Int), Entry, store.InMemory, EntryIndexes> = store.Table(),

  // When someone applauded, by discussion, post number and user id.
  pub applause: store.Table<(Text, Int, Text), Moment> = store.Table(),
  pub cues: store.Table<Text, Cue, store.InMemory, CueIndexes> = store.Table(),  // by discussion
  pub wants_reminders: store.Table<Text, Bool> = store.Table(),                  // by user id

  // By user id and discussion.
  pub bookmarks: store.Table<(Text, Text), Private<Bookmark>> = store.Table(),

  // By user id, and the start of the day in UTC.
  pub tallies: store.Table<(Text, Moment), Tally> = store.Table(),

  // When someone in line asked to be seated, by user id and discussion.
  pub requests: store.Table<(Text, Text), Moment> = store.Table(),

  // By user id and discussion. Each stays until they next join that line.
  pub notices: store.Table<(Text, Text), Notice> = store.Table(),

  // When someone took their place back, by user id and discussion.
  pub second_chances: store.Table<(Text, Text), Moment> = store.Table(),

  // When the next automatic move falls due, by discussion.
  pub alarms: store.Table<Text, Moment, store.InMemory, AlarmIndexes> = store.Table(),

  // Whose password each used link set, by the hash of its code.
  pub used_links: store.Table<[u8; 32], Text> = store.Table(),

  // When the server started. This has only the row `this_run`, and isn't saved, so that a start
  // needs no room on the disk.
  pub starts: store.Table<Int, Moment, store.Unsaved> = store.Table(),
}

pub State is store.Tables

pub const this_run = 0

pub const database = saved_state.Database<State>.new()

// Users sign in with an email address that they've shown is theirs. Their session is in a cookie.
pub const store_options: saved_state.Options = saved_state.Options {
  members: members.Options {
    token_transport: :cookie,
    names: :confirmed_emails,
    // So that an admin who leaves can be removed by another. Any admin can then demote or disable
    // the rest.
    top_role: Role.admin.rank(),
  },
}

pub State is saved_state.Stored {
  keeps_members = true
  keeps_jobs = true
  staff_role = Role.staff.rank()  // The lowest rank for an export that takes `Staff`.

  // This keeps the cues and the alarms up to date, so that no mutation has to remember to.
  fn add_to_change(before: State, edit after: State, edit tx: saved_state.Tx) {
    var changed = List<Text>()
    _ = after.discussions.all_changes(before.discussions, (id, _, _) => {
      changed.push(id)
      true
    })

    for id in changed { cues.update(before, edit after, id, tx.now) }
    _ = after.requests.all_changes(before.requests, ((_, id), _, _) => {
      changed.push(id)
      true
    })

    for id in changed { alarms.update(before, edit after, id) }
  }

  // This runs after every change, whichever mutation, job or sign-up made it. If a rule is broken,
  // nothing is saved.
  fn rules(before: State, after: State, edit tx: saved_state.Tx) {
    rule_list.on_members(before, after, edit tx)
    rule_list.on_discussions(before, after, edit tx)
    rule_list.on_chairs_and_line(before, after, edit tx)
    rule_list.on_posts_and_transcript(before, after, edit tx)
    rule_list.on_applause(before, after, edit tx)
    rule_list.on_requests(before, after, edit tx)
    rule_list.on_calls_skips_and_lapses(before, after, edit tx)
    rule_list.on_second_chances(before, after, edit tx)
    rule_list.on_daily_limits(before, after, edit tx)

    // Only a function that has such a line passes on those of the functions that it calls. That's
    // what has each rule above proved of every mutation, job and sign-up.
    proved require true
  }
}

// What the server saves, and the rules that it follows. Rows are held in memory, and each change is
// synced to a log on disk before the reply is sent.
import server/members
import server/private_rows { Private }
import server/saved_state
import server/store
import ../share/call_length { CallLength }
import ../share/turns { Chair }
import ./alarms
import ./call_times { Call, Pause, new_call }
import ./cues
import ./floor { Floor }
import ./roles { Role }
import ./rules

// A form shows the message that follows each `where`.
pub type UserName = Text
  where not it.is_blank() and it.char_count() <= 100, "Enter a name of up to 100 characters."

pub type Title = Text
  where not it.is_blank() and it.char_count() <= 120, "Enter a topic of up to 120 characters."

pub type Introduction = Text
  where it.char_count() <= 1_000, "Keep the introduction to 1,000 characters."

pub type PostText = Text
  where not it.is_blank() and it.char_count() <= 3_000, "Write a post of up to 3,000 characters."

pub data Topic { title: Title, introduction: Introduction }

// `active_at` is when it was opened, or when its transcript last grew.
pub data Discussion {
  host_id: Text,
  topic: Topic,
  opened_at: Moment,
  active_at: Moment,
  floor: Floor = Floor(),
  post_count: Int = 0,
  is_closed: Bool = false,
  is_edited_by_staff: Bool = false,
  call_length: CallLength = :no_limit,
}

pub data DiscussionIndexes { activity: store.Index<Moment> }

pub DiscussionIndexes is store.Indexes<Text, Discussion> {
  fn add_keys(edit self, _id: Text, discussion: Discussion) { @activity.add(discussion.active_at) }
}

pub data Post { text: PostText, chair: Chair, reply_to: Int? }

pub type Event =
  | posted(Post)
  | removed(by_id: Text)  // This takes the place of a post.
  | sat(chair: Chair, replaced_id: Text?)
  | stood(chair: Chair)
  | skipped(person_id: Text)
  | closed
  | sat_by_request(chair: Chair, replaced_id: Text?)
  | lapsed
  | took_place_back

// Whether the server makes this move, with no caller.
pub fn Event.is_automatic(self) -> Bool { self is :sat_by_request(_, _) | :lapsed }

// One item in a transcript. `person_id` is whoever did it, or whom an automatic move was for.
pub data Entry { person_id: Text, at: Moment, event: Event }

// `posts` has the key of each post, even if it has been removed.
pub data EntryIndexes { posts: store.Index<(Text, Int)> }

pub EntryIndexes is store.Indexes<(Text, Int), Entry> {
  fn add_keys(edit self, key: (Text, Int), entry: Entry) {
    if entry.event is :posted(_) | :removed(_) { @posts.add(key) }
  }
}

// `call` is for the front of a line. A join takes the front only from someone who has sat, and
// pauses their call. A place that's taken back may take it from anyone, but ends their call. So at
// most one call is paused.
pub data Cue { call: Call, pause: Pause? = none }

pub Cue is store.Row {
  version = 2

  fn upgrade(take old: CueV1) -> Cue {
    is_reminded = old.is_reminded or old.emails.any(it => it.person_id == old.person_id)
    Cue { call: Call { ..new_call(old.person_id, old.ready_at), is_reminded } }
  }
}

// A Cue from before calls could pause. `emails` has those in line who had been told of their turn.
data CueV1 {
  person_id: Text,
  ready_at: Moment,
  is_reminded: Bool = false,
  emails: List<Email> = [],
}

pub CueV1 is store.Row

data Email { person_id: Text, at: Moment, cast_size: Int }

pub data CueIndexes { person: store.Index<Text>, reminder: store.Due }

pub CueIndexes is store.Indexes<Text, Cue> {
  fn add_keys(edit self, _id: Text, cue: Cue) {
    @person.add(cue.call.person_id)
    if not cue.call.is_reminded { @reminder.add(cue.call.email_at()) }
    if cue.pause is some(pause) and pause.owes_email() { @reminder.add(pause.call.email_at()) }
  }
}

// How and when someone lost their place in a line.
pub type Notice = skipped(at: Moment) | lapsed(at: Moment)

pub data AlarmIndexes { due: store.Due }

pub AlarmIndexes is store.Indexes<Text, Moment> {
  fn add_keys(edit self, _id: Text, at: Moment) { @due.add(at) }
}

// The last entry that someone has been shown, and how many posts there were up to it.
pub data Bookmark { last_entry: Int, post_count: Int }

// What one member has done in one day.
pub data Tally { topics: Int = 0, joins: Int = 0, posts: Int = 0 }

pub type State {
  // By user id. Show these to others, and not email addresses.
  pub names: store.Table<Text, UserName> = store.Table(),
  pub discussions: store.Table<Text, Discussion, store.InMemory, DiscussionIndexes> = store.Table(),

  // By discussion, and then by a number that counts from 1.
  pub entries: store.Table<(Text, Int), Entry, store.InMemory, EntryIndexes> = store.Table(),

  // When someone applauded, by discussion, post number and user id.
  pub applause: store.Table<(Text, Int, Text), Moment> = store.Table(),
  pub cues: store.Table<Text, Cue, store.InMemory, CueIndexes> = store.Table(),  // by discussion
  pub wants_reminders: store.Table<Text, Bool> = store.Table(),                  // by user id

  // By user id and discussion.
  pub bookmarks: store.Table<(Text, Text), Private<Bookmark>> = store.Table(),

  // By user id, and the start of the day in UTC.
  pub tallies: store.Table<(Text, Moment), Tally> = store.Table(),

  // When someone in line asked to be seated, by user id and discussion.
  pub requests: store.Table<(Text, Text), Moment> = store.Table(),

  // By user id and discussion. Each stays until they next join that line.
  pub notices: store.Table<(Text, Text), Notice> = store.Table(),

  // When someone took their place back, by user id and discussion.
  pub second_chances: store.Table<(Text, Text), Moment> = store.Table(),

  // When the next automatic move falls due, by discussion.
  pub alarms: store.Table<Text, Moment, store.InMemory, AlarmIndexes> = store.Table(),

  // Whose password each used link set, by the hash of its code.
  pub used_links: store.Table<[u8; 32], Text> = store.Table(),

  // When the server started. This has only the row `this_run`, and isn't saved, so that a start
  // needs no room on the disk.
  pub starts: store.Table<Int, Moment, store.Unsaved> = store.Table(),
}

pub State is store.Tables

pub const this_run = 0

pub const database = saved_state.Database<State>.new()

// Users sign in with an email address that they've shown is theirs. Their session is in a cookie.
pub const store_options: saved_state.Options = saved_state.Options {
  members: members.Options {
    token_transport: :cookie,
    names: :confirmed_emails,
    // So that an admin who leaves can be removed by another. Any admin can then demote or disable
    // the rest.
    top_role: Role.admin.rank(),
  },
}

pub State is saved_state.Stored {
  keeps_members = true
  keeps_jobs = true
  staff_role = Role.staff.rank()  // The lowest rank for an export that takes `Staff`.

  // This keeps the cues and the alarms up to date, so that no mutation has to remember to.
  fn add_to_change(before: State, edit after: State, edit tx: saved_state.Tx) {
    var changed = List<Text>()
    _ = after.discussions.all_changes(before.discussions, (id, _, _) => {
      changed.push(id)
      true
    })

    for id in changed { cues.update(before, edit after, id, tx.now) }
    _ = after.requests.all_changes(before.requests, ((_, id), _, _) => {
      changed.push(id)
      true
    })

    for id in changed { alarms.update(before, edit after, id) }
  }

  // This runs after every change, whichever mutation, job or sign-up made it. If a rule is broken,
  // nothing is saved. Each `proved require` shows that none of them can break that rule.
  fn rules(before: State, after: State, edit tx: saved_state.Tx) {
    State { names, applause, .. } = after

    only_own_name = names.all_changes(before.names, (member_id, _, _) => member_id == tx.user_id)
    kept_names = tx.keeps_rule(
      "only staff can set someone else's name",
      only_own_name or tx.role >= Role.staff.rank(),
    )
    proved require kept_names

    own_settings = rules.only_own_settings_change(before, after, tx)
    kept_settings = tx.keeps_rule("a member's settings and bookmarks are their own", own_settings)
    proved require kept_settings

    hosts_stay = rules.hosts_stay(before, after, tx)
    kept_hosts = tx.keeps_rule("whoever opens a discussion is its host for good", hosts_stay)
    proved require kept_hosts

    stays_closed = rules.closed_discussions_stay_still(before, after)
    kept_closed = tx.keeps_rule("nobody posts or moves in a closed discussion", stays_closed)
    proved require kept_closed

    may_close = rules.only_host_or_staff_close(before, after, tx)
    kept_open = tx.keeps_rule("only the host or staff can close a discussion", may_close)
    proved require kept_open

    topics_stay = rules.topics_stay_once_answered(before, after, tx)
    kept_topics = tx.keeps_rule("only staff, or at first the host, can reword a topic", topics_stay)
    proved require kept_topics

    in_turn = rules.all_floors(before, after, tx, change => change.seats_only_the_front())
    kept_turns = tx.keeps_rule("only the person at the front can take a chair", in_turn)
    proved require kept_turns

    not_early = rules.all_floors(before, after, tx, change => change.unseats_nobody_early())
    kept_chairs = tx.keeps_rule("nobody loses their chair before their time", not_early)
    proved require kept_chairs

    by_seniority = rules.all_floors(before, after, tx, change => change.keeps_the_seating_order())
    kept_seniority = tx.keeps_rule("sitters stay in the order that they sat down", by_seniority)
    proved require kept_seniority

    in_order = rules.all_floors(before, after, tx, change => change.keeps_the_line_in_order())
    kept_order = tx.keeps_rule("the line keeps its order", in_order)
    proved require kept_order

    remembered = rules.all_floors(before, after, tx, change => change.remembers_who_sat())
    kept_memory = tx.keeps_rule("only those who have never sat are first-timers", remembered)
    proved require kept_memory

    from_chairs = rules.posts_come_from_chairs(before, after, tx)
    kept_posting = tx.keeps_rule("only someone who has a chair can post", from_chairs)
    proved require kept_posting

    is_faithful = rules.transcript_is_faithful(before, after, tx)
    kept_words = tx.keeps_rule("nobody puts words in another's mouth", is_faithful)
    proved require kept_words

    at_the_end = rules.transcripts_grow_at_the_end(before, after, tx)
    kept_sequence = tx.keeps_rule("a new entry comes last, and is dated now", at_the_end)
    proved require kept_sequence

    accompanied = rules.entries_come_with_changes(before, after)
    kept_company = tx.keeps_rule("an entry comes with a change to its discussion", accompanied)
    proved require kept_company

    counted = rules.all_floors(before, after, tx, change => change.counts_each_post_once())
    kept_counts = tx.keeps_rule("each post counts once toward its author's turn", counted)
    proved require kept_counts

    totaled = rules.totals_count_each_post_once(before, after)
    kept_totals = tx.keeps_rule("each post counts once in its discussion's total", totaled)
    proved require kept_totals

    is_complete = rules.all_floors(before, after, tx, change => change.records_every_move())
    kept_record = tx.keeps_rule("every sit, stand and skip shows in the transcript", is_complete)
    proved require kept_record

    is_true = rules.all_floors(before, after, tx, change => change.records_only_what_happened())
    kept_truth = tx.keeps_rule("the transcript shows only what happened", is_true)
    proved require kept_truth

    closings_show = rules.closings_show(before, after)
    kept_ending = tx.keeps_rule("the transcript shows a closing when there is one", closings_show)
    proved require kept_ending

    own_applause = applause.all_changes(before.applause, ((_, _, id), _, _) => id == tx.user_id)
    kept_applause = tx.keeps_rule("nobody applauds for someone else", own_applause)
    proved require kept_applause

    for_others = rules.applause_is_for_others_posts(before, after)
    kept_modesty = tx.keeps_rule("applause is for another's post in an open discussion", for_others)
    proved require kept_modesty

    are_plain = rules.names_and_topics_are_plain(before, after)
    kept_plain = tx.keeps_rule("a new name or topic is one line of visible text", are_plain)
    proved require kept_plain

    only_absent = rules.all_floors(before, after, tx, change => change.skips_only_the_absent())
    kept_places = tx.keeps_rule("nobody is skipped before their call has ten minutes", only_absent)
    proved require kept_places

    are_marked = rules.staff_edits_are_marked(before, after, tx)
    kept_marks = tx.keeps_rule("a topic is marked exactly when staff have edited it", are_marked)
    proved require kept_marks

    // A proof can't tell which discussions `add_to_change` finds, so these two are only checked.
    // The times that it works out are proved in cues.stet.
    are_timed = rules.all_floors(before, after, tx, change => change.cuts_no_call_short())
    tx.guard_rule("a call counts only time in which they could sit", are_timed)

    cues_follow = rules.cues_come_with_changes(before, after)
    tx.guard_rule("a call's times change only with its discussion", cues_follow)

    are_tallied = rules.tallies_count_each_act_once(before, after, tx)
    kept_tallies = tx.keeps_rule("each topic, join and post counts once in its day", are_tallied)
    proved require kept_tallies

    within_limits = rules.daily_limits_hold(before, after, tx)
    kept_limits = tx.keeps_rule("no member gets past a daily limit", within_limits)
    proved require kept_limits

    own_requests = rules.requests_are_ones_own(before, after, tx)
    kept_requests = tx.keeps_rule("only someone in line can ask for their own seat", own_requests)
    proved require kept_requests

    requests_end = rules.requests_end_with_places(before, after, tx)
    kept_ends = tx.keeps_rule("a request ends when its person is out of the line", requests_end)
    proved require kept_ends

    were_asked = rules.seatings_were_asked_for(before, after)
    kept_consent = tx.keeps_rule("nobody is seated unless they press or have asked", were_asked)
    proved require kept_consent

    may_time = rules.only_host_or_staff_time_calls(before, after, tx)
    kept_lengths = tx.keeps_rule("only the host or staff can say how long calls last", may_time)
    proved require kept_lengths

    ran_out = rules.all_floors(before, after, tx, change => change.lapses_only_a_spent_call())
    kept_calls = tx.keeps_rule("no call lapses before it has run its length", ran_out)
    proved require kept_calls

    // Like the two other rules about cues, this is only checked.
    lengths_stay = rules.all_floors(before, after, tx, change => change.resizes_no_call())
    tx.guard_rule("a call keeps the length that was set when it began", lengths_stay)

    had_grace = rules.places_are_safe_after_a_start(before, after, tx)
    kept_grace = tx.keeps_rule("no skip or lapse comes within ten minutes of a start", had_grace)
    proved require kept_grace

    are_earned = rules.places_are_taken_back_once(before, after, tx)
    kept_chances = tx.keeps_rule("a place is taken back once, within a day of a lapse", are_earned)
    proved require kept_chances

    notices_hold = rules.notices_follow_lapses(before, after, tx)
    kept_notices = tx.keeps_rule("a notice is of a real lapse, and ends at a join", notices_hold)
    proved require kept_notices
  }
}

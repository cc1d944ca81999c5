// The conditions of the rules in rule_list.stet, under the same subjects.
import server/saved_state { Tx }
import ./fair_play { Change }
import ./floor { Floor }
import ./plain_text { is_plain }
import ./roles { Role }
import ./state { Cue, Discussion, Entry, Event, State, Tally, this_run }

// ## Members

pub fn only_staff_rename_others(before: State, after: State, tx: Tx) -> Bool {
  after.names.all_changes(before.names, (member_id, _, _) => member_id == tx.user_id)
    or tx.role >= Role.staff.rank()
}

pub fn only_own_settings_change(before: State, after: State, tx: Tx) -> Bool {
  after.wants_reminders.all_changes(before.wants_reminders, (id, _, _) => id == tx.user_id)
    and after.bookmarks.all_changes(before.bookmarks, ((id, _), _, later) => {
      id == tx.user_id and (later?.owner else id) == id
    })
}

// ## Discussions

pub fn hosts_stay(before: State, after: State, tx: Tx) -> Bool {
  after.discussions.all_changes(before.discussions, (_, earlier, later) => {
    later is some(discussion) and discussion.host_id == (earlier?.host_id else tx.user_id)
  })
}

pub fn closed_discussions_stay_still(before: State, after: State) -> Bool {
  only_topics_change = after.discussions.all_changes(before.discussions, (_, earlier, later) => {
    if earlier?.is_closed != true { return true }
    Discussion { topic, is_edited_by_staff, .. } = later else return false
    later == earlier.map(it => Discussion { ..it, topic, is_edited_by_staff })
  })

  only_topics_change and after.entries.all_changes(before.entries, ((id, _), earlier, _) => {
    earlier is not none or before.discussions.get(id)?.is_closed == false
  })
}

pub fn only_host_or_staff_close(before: State, after: State, tx: Tx) -> Bool {
  after.discussions.all_changes(before.discussions, (_, earlier, later) => {
    is_closing = later?.is_closed == true and earlier?.is_closed != true
    not is_closing or earlier?.host_id == tx.user_id or tx.role >= Role.staff.rank()
  })
}

// Otherwise a post could be made to seem to answer a different question.
pub fn topics_stay_once_answered(before: State, after: State, tx: Tx) -> Bool {
  after.discussions.all_changes(before.discussions, (_, earlier, later) => {
    discussion = earlier else return true
    is_up_to_host =
      discussion.post_count <= 0 and not discussion.is_edited_by_staff and not discussion.is_closed
    may_reword =
      tx.role >= Role.staff.rank() or (discussion.host_id == tx.user_id and is_up_to_host)
    may_reword or later?.topic == discussion.topic
  })
}

// By the rule above, only staff can make an edit that isn't ordinary.
pub fn staff_edits_are_marked(before: State, after: State, tx: Tx) -> Bool {
  after.discussions.all_changes(before.discussions, (_, earlier, later) => {
    discussion = earlier else return later?.is_edited_by_staff == false
    is_ordinary = discussion.host_id == tx.user_id and discussion.post_count <= 0
    earns_mark = later?.topic != discussion.topic and not is_ordinary
    later?.is_edited_by_staff == (discussion.is_edited_by_staff or earns_mark)
  })
}

// A `where` on their types would refuse rows that an earlier release saved.
pub fn names_and_topics_are_plain(before: State, after: State) -> Bool {
  after.names.all_new_values(before.names, name => name, name => is_plain(name))
    and after.discussions.all_new_values(
      before.discussions,
      it => it.topic.title,
      title => is_plain(title),
    )
}

// ## The chairs and the line
// Their conditions are in fair_play.stet, as are all that compare one floor with the next.

// Tests the floor of each discussion that has changed. A new one starts from an empty floor.
pub fn all_floors(before: State, after: State, tx: Tx, rule: fn(Change) -> Bool) -> Bool {
  empty = Floor()
  after.discussions.all_changes(before.discussions, (id, earlier, later) => {
    discussion = later else return true
    rule(Change {
      before: if earlier is some(saved) { saved.floor } else { empty },
      after: discussion.floor,
      event: new_event(before, after, id),
      cue_before: before.cues.get(id),
      cue_after: after.cues.get(id),
      call_length: discussion.call_length,
      actor_id: actor(before, after, tx, id),
      may_skip: discussion.host_id == tx.user_id or tx.role >= Role.staff.rank(),
      now: tx.now,
    })
  })
}

// An automatic move is held to all the rules that its person's own move would be.
fn actor(before: State, after: State, tx: Tx, id: Text) -> Text {
  entry = new_entry(before, after, id) else return tx.user_id
  if entry.event.is_automatic() { entry.person_id } else { tx.user_id }
}

fn is_in_line(db: State, id: Text, person_id: Text) -> Bool {
  db.discussions.get(id)?.floor.is_waiting(person_id) == true
}

// ## Posts and the transcript

pub fn posts_come_from_chairs(before: State, after: State, tx: Tx) -> Bool {
  after.entries.all_changes(before.entries, ((id, _), earlier, later) => {
    is_new_post = earlier is none and later?.event is some(:posted(_))
    not is_new_post or before.discussions.get(id)?.floor.is_seated(tx.user_id) == true
  })
}

pub fn transcript_is_faithful(before: State, after: State, tx: Tx) -> Bool {
  after.entries.all_changes(before.entries, ((id, _), earlier, later) => {
    entry =
      earlier else return later?.person_id == tx.user_id or later?.event.is_automatic() == true
    may_remove = entry.person_id == tx.user_id
      or before.discussions.get(id)?.host_id == tx.user_id
      or tx.role >= Role.staff.rank()
    is_removal = entry.event is :posted(_)
      and later == Entry { ..entry, event: :removed(tx.user_id) }
    may_remove and is_removal
  })
}

pub fn transcripts_grow_at_the_end(before: State, after: State, tx: Tx) -> Bool {
  after.entries.all_changes(before.entries, ((id, number), earlier, later) => {
    earlier is not none or (number == before.entries.count_under(id) + 1 and later?.at == tx.now)
  })
}

// The rules that use `new_event` look only at discussions that have changed. This keeps an entry
// from getting past them by coming alone.
pub fn entries_come_with_changes(before: State, after: State) -> Bool {
  after.entries.all_changes(before.entries, ((id, _), earlier, _) => {
    earlier is not none or after.discussions.get(id) != before.discussions.get(id)
  })
}

// A discussion's total is what says whether its host can still reword its topic.
pub fn totals_count_each_post_once(before: State, after: State) -> Bool {
  after.discussions.all_changes(before.discussions, (id, earlier, later) => {
    added = if new_event(before, after, id) is some(:posted(_)) { 1 } else { 0 }
    later?.post_count == (earlier?.post_count else 0) + added
  })
}

pub fn closings_show(before: State, after: State) -> Bool {
  after.discussions.all_changes(before.discussions, (id, earlier, later) => {
    is_closing = later?.is_closed == true and earlier?.is_closed != true
    is_closing == (new_event(before, after, id) is some(:closed))
  })
}

// What this change added to a discussion's transcript. By `transcripts_grow_at_the_end`, there's
// nothing more.
fn new_entry(before: State, after: State, id: Text) -> Entry? {
  key = (id, before.entries.count_under(id) + 1)
  if before.entries.has(key) { none } else { after.entries.get(key) }
}

// A sitting by request is an ordinary one, so the rules are given it as that.
fn new_event(before: State, after: State, id: Text) -> Event? {
  event = try new_entry(before, after, id)?.event
  if event is :sat_by_request(chair, replaced_id) { :sat(chair, replaced_id) } else { event }
}

// ## Applause

pub fn applause_is_ones_own(before: State, after: State, tx: Tx) -> Bool {
  after.applause.all_changes(before.applause, ((_, _, id), _, _) => id == tx.user_id)
}

pub fn applause_is_for_others_posts(before: State, after: State) -> Bool {
  after.applause.all_changes(before.applause, ((id, number, person_id), _, _) => {
    entry = before.entries.get((id, number)) else return false
    entry.event is :posted(_)
      and entry.person_id != person_id
      and before.discussions.get(id)?.is_closed == false
  })
}

// ## Requests

// Staff end the requests of someone whom they disable. Nobody else can end one that's still of use.
pub fn requests_are_ones_own(before: State, after: State, tx: Tx) -> Bool {
  after.requests.all_changes(before.requests, ((person_id, id), _, later) => {
    if later is not none {
      return person_id == tx.user_id and is_in_line(after, id, person_id)
    }

    person_id == tx.user_id or tx.role >= Role.staff.rank() or not is_in_line(after, id, person_id)
  })
}

// By `keeps_the_line_in_order`, only the actor or the front can lose their place.
pub fn requests_end_with_places(before: State, after: State, tx: Tx) -> Bool {
  after.discussions.all_changes(before.discussions, (id, earlier, _) => {
    front = earlier?.floor.front() else return true
    leaves_no_request(before, after, id, actor(before, after, tx, id))
      and leaves_no_request(before, after, id, front)
  })
}

fn leaves_no_request(before: State, after: State, id: Text, person_id: Text) -> Bool {
  not after.requests.has((person_id, id))
    or is_in_line(after, id, person_id)
    or not is_in_line(before, id, person_id)
}

// Any other sitting is the caller's own, by `seats_only_the_front`.
pub fn seatings_were_asked_for(before: State, after: State) -> Bool {
  after.entries.all_changes(before.entries, ((id, _), _, later) => {
    entry = later else return true
    entry.event is not :sat_by_request(_, _) or before.requests.has((entry.person_id, id))
  })
}

// ## Calls, skips and lapses

pub fn only_host_or_staff_time_calls(before: State, after: State, tx: Tx) -> Bool {
  after.discussions.all_changes(before.discussions, (_, earlier, later) => {
    discussion = earlier else return true
    later?.call_length == discussion.call_length
      or discussion.host_id == tx.user_id
      or tx.role >= Role.staff.rank()
  })
}

// By `records_every_move`, nobody loses their place against their will in any other way.
pub fn places_are_safe_after_a_start(before: State, after: State, tx: Tx) -> Bool {
  has_waited = before.starts.get(this_run) is some(start) and tx.now >= start + 10m
  after.starts.all_changes(before.starts, (_, _, later) => later == tx.now)
    and after.entries.all_changes(before.entries, (_, _, later) => {
      has_waited or later?.event is not some(:lapsed | :skipped(_))
    })
}

// The rules on calls look only at discussions that have changed. This keeps a cue from getting past
// them by changing alone, though its emails may be noted at any time.
pub fn cues_come_with_changes(before: State, after: State) -> Bool {
  after.cues.all_changes(before.cues, (id, earlier, later) => {
    later.map(cue => without_emails(cue)) == earlier.map(cue => without_emails(cue))
      or after.discussions.get(id) != before.discussions.get(id)
  })
}

fn without_emails(take cue: Cue) -> Cue {
  cue.call.is_reminded = false
  if edit cue.pause is some(pause) { pause.call.is_reminded = false }
  cue
}

// ## Second chances

// By `keeps_the_line_in_order`, nobody else goes to the front of a queue that has people in it.
pub fn places_are_taken_back_once(before: State, after: State, tx: Tx) -> Bool {
  are_earned = after.entries.all_changes(before.entries, ((id, _), _, later) => {
    if later?.event is not some(:took_place_back) { return true }
    key = (tx.user_id, id)
    some(:lapsed(at)) = before.notices.get(key) else return false
    tx.now < at + 24h and not before.second_chances.has(key) and after.second_chances.has(key)
  })

  // Nothing else uses up a second chance, and none is given back.
  are_earned and after.second_chances.all_changes(before.second_chances, (key, earlier, _) => {
    (person_id, id) = key
    earlier is none
      and person_id == tx.user_id
      and new_event(before, after, id) is some(:took_place_back)
  })
}

// The rule above trusts the notice, which this makes right.
pub fn notices_follow_lapses(before: State, after: State, tx: Tx) -> Bool {
  are_true = after.notices.all_changes(before.notices, ((person_id, id), _, later) => {
    some(:lapsed(at)) = later else return true
    new_entry(before, after, id) == Entry { person_id, at, event: :lapsed }
  })

  are_true and after.discussions.all_changes(before.discussions, (id, _, _) => {
    is_joining = is_in_line(after, id, tx.user_id) and not is_in_line(before, id, tx.user_id)
    not is_joining or not after.notices.has((tx.user_id, id))
  })
}

// ## Daily limits

// Only the caller's tally for today changes, and by just what they did. Nothing is given back.
pub fn tallies_count_each_act_once(before: State, after: State, tx: Tx) -> Bool {
  topics = after.discussions.total_change(before.discussions, _ => 1)
  posts = after.discussions.total_change(before.discussions, it => it.post_count)
  places = after.discussions.total_change(before.discussions, it => {
    if it.floor.is_waiting(tx.user_id) { 1 } else { 0 }
  })

  (earlier, later) = (tally(before, tx), tally(after, tx))
  after.tallies.all_changes(before.tallies, (key, _, _) => key == tally_key(tx))
    and later.topics == earlier.topics + topics
    and later.posts == earlier.posts + posts
    and later.joins == earlier.joins + max(places, 0)
}

pub fn daily_limits_hold(before: State, after: State, tx: Tx) -> Bool {
  today = tally(after, tx)
  after.discussions.all_changes(
    before.discussions,
    (_, earlier, _) => earlier is not none or today.topics <= 10,
  )
    and all_floors(before, after, tx, change => {
      is_joining = change.after.is_waiting(tx.user_id) and not change.before.is_waiting(tx.user_id)
      is_owed_a_post = change.before.sitters.any(it => it.person_id == tx.user_id and it.posts < 2)
      (not is_joining or tally(before, tx).joins < today.joins <= 100)
        and (change.event is not some(:posted(_)) or is_owed_a_post or today.posts <= 200)
    })
}

fn tally_key(tx: Tx) -> (Text, Moment) { (tx.user_id, tx.now.round_down(24h)) }

fn tally(db: State, tx: Tx) -> Tally { db.tallies.get(tally_key(tx)) else Tally {} }

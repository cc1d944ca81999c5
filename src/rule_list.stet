// The rules that every saved change has to keep, by subject. Their conditions are under the same
// subjects in rules.stet. Each `proved require` shows that no mutation, job or sign-up can break
// the rule above it.
import server/saved_state { Tx }
import ./rules { all_floors }
import ./state { State }

pub fn on_members(before: State, after: State, edit tx: Tx) {
  only_staff_rename = tx.keeps_rule(
    "only staff can set someone else's name",
    rules.only_staff_rename_others(before, after, tx),
  )
  proved require only_staff_rename

  settings_are_own = tx.keeps_rule(
    "a member's settings and bookmarks are their own",
    rules.only_own_settings_change(before, after, tx),
  )
  proved require settings_are_own
}

pub fn on_discussions(before: State, after: State, edit tx: Tx) {
  hosts_stay = tx.keeps_rule(
    "whoever opens a discussion is its host for good",
    rules.hosts_stay(before, after, tx),
  )
  proved require hosts_stay

  closed_stays_still = tx.keeps_rule(
    "nobody posts or moves in a closed discussion",
    rules.closed_discussions_stay_still(before, after),
  )
  proved require closed_stays_still

  only_host_or_staff_close = tx.keeps_rule(
    "only the host or staff can close a discussion",
    rules.only_host_or_staff_close(before, after, tx),
  )
  proved require only_host_or_staff_close

  answered_topics_stay = tx.keeps_rule(
    "only staff, or at first the host, can reword a topic",
    rules.topics_stay_once_answered(before, after, tx),
  )
  proved require answered_topics_stay

  staff_edits_are_marked = tx.keeps_rule(
    "a topic is marked exactly when staff have edited it",
    rules.staff_edits_are_marked(before, after, tx),
  )
  proved require staff_edits_are_marked

  text_is_plain = tx.keeps_rule(
    "a new name or topic is one line of visible text",
    rules.names_and_topics_are_plain(before, after),
  )
  proved require text_is_plain
}

pub fn on_chairs_and_line(before: State, after: State, edit tx: Tx) {
  only_front_sits = tx.keeps_rule(
    "only the person at the front can take a chair",
    all_floors(before, after, tx, change => change.seats_only_the_front()),
  )
  proved require only_front_sits

  nobody_is_unseated_early = tx.keeps_rule(
    "nobody loses their chair before their time",
    all_floors(before, after, tx, change => change.unseats_nobody_early()),
  )
  proved require nobody_is_unseated_early

  sitters_stay_in_order = tx.keeps_rule(
    "sitters stay in the order that they sat down",
    all_floors(before, after, tx, change => change.keeps_the_seating_order()),
  )
  proved require sitters_stay_in_order

  line_stays_in_order = tx.keeps_rule(
    "the line keeps its order",
    all_floors(before, after, tx, change => change.keeps_the_line_in_order()),
  )
  proved require line_stays_in_order

  first_timers_never_sat = tx.keeps_rule(
    "only those who have never sat are first-timers",
    all_floors(before, after, tx, change => change.remembers_who_sat()),
  )
  proved require first_timers_never_sat
}

pub fn on_posts_and_transcript(before: State, after: State, edit tx: Tx) {
  only_sitters_post = tx.keeps_rule(
    "only someone who has a chair can post",
    rules.posts_come_from_chairs(before, after, tx),
  )
  proved require only_sitters_post

  words_are_own = tx.keeps_rule(
    "nobody puts words in another's mouth",
    rules.transcript_is_faithful(before, after, tx),
  )
  proved require words_are_own

  entries_come_last = tx.keeps_rule(
    "a new entry comes last, and is dated now",
    rules.transcripts_grow_at_the_end(before, after, tx),
  )
  proved require entries_come_last

  no_entry_comes_alone = tx.keeps_rule(
    "an entry comes with a change to its discussion",
    rules.entries_come_with_changes(before, after),
  )
  proved require no_entry_comes_alone

  turns_count_each_post = tx.keeps_rule(
    "each post counts once toward its author's turn",
    all_floors(before, after, tx, change => change.counts_each_post_once()),
  )
  proved require turns_count_each_post

  totals_count_each_post = tx.keeps_rule(
    "each post counts once in its discussion's total",
    rules.totals_count_each_post_once(before, after),
  )
  proved require totals_count_each_post

  every_move_shows = tx.keeps_rule(
    "every sit, stand and skip shows in the transcript",
    all_floors(before, after, tx, change => change.records_every_move()),
  )
  proved require every_move_shows

  only_real_moves_show = tx.keeps_rule(
    "the transcript shows only what happened",
    all_floors(before, after, tx, change => change.records_only_what_happened()),
  )
  proved require only_real_moves_show

  closings_show = tx.keeps_rule(
    "the transcript shows a closing when there is one",
    rules.closings_show(before, after),
  )
  proved require closings_show
}

pub fn on_applause(before: State, after: State, edit tx: Tx) {
  applause_is_own =
    tx.keeps_rule("nobody applauds for someone else", rules.applause_is_ones_own(before, after, tx))
  proved require applause_is_own

  applause_is_for_others = tx.keeps_rule(
    "applause is for another's post in an open discussion",
    rules.applause_is_for_others_posts(before, after),
  )
  proved require applause_is_for_others
}

pub fn on_requests(before: State, after: State, edit tx: Tx) {
  requests_are_own = tx.keeps_rule(
    "only someone in line can ask for their own seat",
    rules.requests_are_ones_own(before, after, tx),
  )
  proved require requests_are_own

  requests_end_with_places = tx.keeps_rule(
    "a request ends when its person is out of the line",
    rules.requests_end_with_places(before, after, tx),
  )
  proved require requests_end_with_places

  seatings_were_asked_for = tx.keeps_rule(
    "nobody is seated unless they press or have asked",
    rules.seatings_were_asked_for(before, after),
  )
  proved require seatings_were_asked_for
}

pub fn on_calls_skips_and_lapses(before: State, after: State, edit tx: Tx) {
  only_host_or_staff_time_calls = tx.keeps_rule(
    "only the host or staff can say how long calls last",
    rules.only_host_or_staff_time_calls(before, after, tx),
  )
  proved require only_host_or_staff_time_calls

  no_skip_is_early = tx.keeps_rule(
    "nobody is skipped before their call has ten minutes",
    all_floors(before, after, tx, change => change.skips_only_the_absent()),
  )
  proved require no_skip_is_early

  no_lapse_is_early = tx.keeps_rule(
    "no call lapses before it has run its length",
    all_floors(before, after, tx, change => change.lapses_only_a_spent_call()),
  )
  proved require no_lapse_is_early

  places_are_safe_after_a_start = tx.keeps_rule(
    "no skip or lapse comes within ten minutes of a start",
    rules.places_are_safe_after_a_start(before, after, tx),
  )
  proved require places_are_safe_after_a_start

  // A proof can't tell which discussions `add_to_change` finds, so these three are only checked.
  // The times and lengths that it works out are proved in cues.stet.
  tx.guard_rule(
    "a call counts only time in which they could sit",
    all_floors(before, after, tx, change => change.cuts_no_call_short()),
  )

  tx.guard_rule(
    "a call keeps the length that was set when it began",
    all_floors(before, after, tx, change => change.resizes_no_call()),
  )

  tx.guard_rule(
    "a call's times change only with its discussion",
    rules.cues_come_with_changes(before, after),
  )
}

pub fn on_second_chances(before: State, after: State, edit tx: Tx) {
  places_are_taken_back_once = tx.keeps_rule(
    "a place is taken back once, within a day of a lapse",
    rules.places_are_taken_back_once(before, after, tx),
  )
  proved require places_are_taken_back_once

  notices_follow_lapses = tx.keeps_rule(
    "a notice is of a real lapse, and ends at a join",
    rules.notices_follow_lapses(before, after, tx),
  )
  proved require notices_follow_lapses
}

pub fn on_daily_limits(before: State, after: State, edit tx: Tx) {
  tallies_count_each_act = tx.keeps_rule(
    "each topic, join and post counts once in its day",
    rules.tallies_count_each_act_once(before, after, tx),
  )
  proved require tallies_count_each_act

  daily_limits_hold =
    tx.keeps_rule("no member gets past a daily limit", rules.daily_limits_hold(before, after, tx))
  proved require daily_limits_hold
}

// What any change to a floor has to respect. `State.rules` holds every mutation to these. They
// compare the floor before and after, so they don't depend on how the change was made.
import ../share/call_length { CallLength }
import ./call_times { Call }
import ./floor { Floor }
import ./state { Cue, Event }

// `event` is what the same change added to the transcript. `actor_id` is the caller, or else whom
// an automatic move is for.
pub data Change {
  before: read Floor,
  after: read Floor,
  event: Event?,
  cue_before: Cue?,
  cue_after: Cue?,
  call_length: CallLength,
  actor_id: Text,
  may_skip: Bool,
  now: Moment,
}

// Anyone who wasn't in that chair already was at the front, and has just sat themselves down.
pub fn Change.seats_only_the_front(self) -> Bool {
  @after.sitters.all(sitter => {
    was_there = @before.sitters.any(it => {
      it.person_id == sitter.person_id and it.chair == sitter.chair and it.since == sitter.since
    })

    is_fresh = sitter.since == @now and sitter.posts == 0
    was_there or (sitter.person_id == @actor_id and @before.front() == @actor_id and is_fresh)
  })
}

// All that can happen to someone else's chair is that the front takes it once it's their due.
pub fn Change.unseats_nobody_early(self) -> Bool {
  is_takeover = @before.front() == @actor_id and @after.is_seated(@actor_id)
  @before.sitters.all(sitter => {
    has_sat_longest = @before.sitters.size == 4 and @before.sitters[0] == sitter
    sitter.person_id == @actor_id
      or @after.sitters.has(sitter)
      or (is_takeover and has_sat_longest and sitter.has_had_turn(@now))
  })
}

// The rule above takes the first sitter to have sat longest, which this makes true.
pub fn Change.keeps_the_seating_order(self) -> Bool {
  earlier = @before.sitters.map(it => it.person_id)
  later = @after.sitters.map(it => it.person_id)
  later == earlier
    or later == earlier + [@actor_id]
    or (earlier.size == 4 and earlier[0] != @actor_id and later == earlier[1..] + [@actor_id])
    or later == earlier.filter(id => id != @actor_id)
}

pub fn Change.keeps_the_line_in_order(self) -> Bool {
  if @event is some(:took_place_back) { return @puts_only_the_actor_in_front() }
  @keeps_order(@before.first_timers, @after.first_timers)
    and @keeps_order(@before.returners, @after.returners)
}

// By the floor's own claims, the queue that they join is the right one for them.
fn Change.puts_only_the_actor_in_front(self) -> Bool {
  (@after.first_timers == [@actor_id] + @before.first_timers
      and @after.returners == @before.returners)
    or (@after.first_timers == @before.first_timers
      and @after.returners == [@actor_id] + @before.returners)
}

// Someone may join the back of a queue or leave it, and the host or staff may skip the front.
fn Change.keeps_order(self, earlier: List<Text>, later: List<Text>) -> Bool {
  later == earlier
    or later == earlier + [@actor_id]
    or later == earlier.filter(id => id != @actor_id)
    or (@may_skip and @before.front() is some(front) and later == earlier.filter(id => id != front))
}

// By `records_every_move`, whoever is put out of the line by another is named in a skip.
pub fn Change.skips_only_the_absent(self) -> Bool {
  some(:skipped(id)) = @event else return true
  @cue_before is some(cue) and cue.call.person_id == id and cue.call.ten_minutes_at <= @now
}

// This has numbers of its own, so that a slip in CallLength's table can't get past it.
pub fn Change.lapses_only_a_spent_call(self) -> Bool {
  if @event is not some(:lapsed) { return true }
  call = saved_call(@cue_before, @actor_id) else return false
  counted = 10m - time_left(@cue_before, @actor_id, @now)
  match call.length {
    :quarter_hour => counted >= 15m
    :two_hours => counted >= 2h
    :day => counted >= 24h
    :no_limit => false
  }
}

fn saved_call(cue: Cue?, person_id: Text) -> Call? {
  saved = try cue
  if saved.call.person_id == person_id { return saved.call }
  paused = try saved.pause?.call
  if paused.person_id == person_id { paused } else { none }
}

// The rules above trust the cue, which this makes right.
pub fn Change.cuts_no_call_short(self) -> Bool {
  cue = @cue_after else return true
  keeps_everyones_time(@calls_that_may_go_on(), cue, @after, @now)
}

// Every call ends when somebody sits down, and the front's when a place is taken back ahead of it.
// Only in a line with no first-timers could that call otherwise be paused.
fn Change.calls_that_may_go_on(self) -> Cue? {
  match @event {
    some(:sat(_, _)) => none
    some(:took_place_back) if @before.first_timers.is_empty() => none
    else => @cue_before
  }
}

// Time runs only for the front, and only once a chair is ready. A change takes none of it away, and
// anyone who is out of the line has all ten minutes again.
pub fn keeps_everyones_time(earlier: Cue?, cue: Cue, floor: Floor, now: Moment) -> Bool {
  waits_for_a_chair = if floor.next_to_go() is some(sitter) and not sitter.has_had_turn(now) {
    cue.call.ten_minutes_at >= sitter.since + 24h + 10m
  } else {
    true
  }

  keeps_paused_time = if cue.pause is some(pause) {
    floor.is_waiting(pause.call.person_id)
      and pause.call.ten_minutes_at - pause.since >= time_left(earlier, pause.call.person_id, now)
  } else {
    true
  }

  floor.front() == cue.call.person_id
    and cue.call.ten_minutes_at - now >= time_left(earlier, cue.call.person_id, now)
    and waits_for_a_chair
    and keeps_paused_time
}

fn time_left(cue: Cue?, person_id: Text, now: Moment) -> Duration {
  saved = cue else return 10m
  if saved.call.person_id == person_id { return min(10m, saved.call.ten_minutes_at - now) }
  pause = saved.pause else return 10m
  if pause.call.person_id == person_id {
    min(10m, pause.call.ten_minutes_at - pause.since)
  } else {
    10m
  }
}

pub fn Change.resizes_no_call(self) -> Bool {
  cue = @cue_after else return true
  keeps_each_length(@calls_that_may_go_on(), cue, @call_length, @now)
}

// A call that has begun keeps its length, even while it's paused. Any other has the `setting`.
pub fn keeps_each_length(earlier: Cue?, cue: Cue, setting: CallLength, now: Moment) -> Bool {
  has_its_length(earlier, cue.call, setting, now)
    and (cue.pause.map(pause => has_its_length(earlier, pause.call, setting, now)) else true)
}

fn has_its_length(earlier: Cue?, call: Call, setting: CallLength, now: Moment) -> Bool {
  if saved_call(earlier, call.person_id) is some(saved)
      and max(saved.ready_at, call.ready_at) <= now {
    return call.length == saved.length
  }

  call.length == setting
}

// Otherwise someone who has sat could line up as a first-timer.
pub fn Change.remembers_who_sat(self) -> Bool {
  @after.have_sat == @before.have_sat
    or (@after.have_sat == @before.have_sat + [@actor_id] and @after.is_seated(@actor_id))
}

// A sitter's count starts at 0, goes up by one with each of their posts, and never moves otherwise.
pub fn Change.counts_each_post_once(self) -> Bool {
  @after.sitters.all(sitter => {
    earlier = @before.sitters.first_where(it => it.person_id == sitter.person_id)?.posts else 0
    is_posting = sitter.person_id == @actor_id and @event is some(:posted(_))
    sitter.posts == earlier + (if is_posting { 1 } else { 0 })
  })
}

// Leaving the line by one's own choice is the only way to lose a place that needs no entry.
pub fn Change.records_every_move(self) -> Bool {
  arrivals_show = @after.sitters.all(sitter => {
    @before.is_seated(sitter.person_id)
      or @event == some(:sat(sitter.chair, person_in(@before, sitter.chair)))
  })

  departures_show = @before.sitters.all(sitter => {
    @after.is_seated(sitter.person_id)
      or @event == some(:stood(sitter.chair))
      or @event == some(:sat(sitter.chair, sitter.person_id))
  })

  // By `keeps_the_line_in_order`, only the front can be put out of the line by someone else.
  skips_show = if @before.front() is some(front) {
    front == @actor_id or @after.is_waiting(front) or @event == some(:skipped(front))
  } else {
    true
  }

  arrivals_show and departures_show and skips_show
}

pub fn Change.records_only_what_happened(self) -> Bool {
  event = @event else return true
  match event {
    :posted(post) => person_in(@before, post.chair) == @actor_id
    :sat(chair, replaced_id) => not @before.is_seated(@actor_id)
      and person_in(@after, chair) == @actor_id
      and person_in(@before, chair) == replaced_id
    :stood(chair) => person_in(@before, chair) == @actor_id and not @after.is_seated(@actor_id)
    :skipped(id) => @may_skip and @before.front() == id and not @after.is_waiting(id)
    :lapsed => @before.is_waiting(@actor_id) and not @after.is_waiting(@actor_id)
    :took_place_back => not @before.is_waiting(@actor_id) and @after.is_waiting(@actor_id)
    :removed(_) => false            // This only ever takes the place of a post.
    :sat_by_request(_, _) => false  // These rules are given that as `sat`.
    :closed => true                 // rules.closings_show covers this.
  }
}

pub fn person_in(floor: Floor, chair: Int) -> Text? {
  floor.sitters.first_where(it => it.chair == chair)?.person_id
}

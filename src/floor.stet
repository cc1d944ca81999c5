// One discussion's chairs and its line. This reads neither the store nor the clock, and each
// method either makes its whole change or refuses with a reason that the person can read.
import calls
import ../share/turns { Chair, chair_count, posts_per_turn, turn_length }

// `posts` counts what they've posted since they last sat down.
pub data Sitter { person_id: Text, chair: Chair, since: Moment, posts: Int = 0 }

pub fn Sitter.has_had_turn(self, now: Moment) -> Bool {
  claim result == (@posts >= 2 or now >= @since + 24h)

  @posts >= posts_per_turn or now >= @turn_ends()
}

// When their chair can be taken even if they don't post.
pub fn Sitter.turn_ends(self) -> Moment { @since + turn_length }

// The line is kept as two queues, so a first-timer can't end up behind someone who has sat. The
// sitters are in the order that they sat down, so who has sat longest never rests on the clock.
pub type Floor {
  pub readonly sitters: List<Sitter> = [],
  pub readonly first_timers: List<Text> = [],
  pub readonly returners: List<Text> = [],
  pub readonly have_sat: List<Text> = [],
}
  // No chair holds two people, and nobody holds two chairs, or a chair and a place in line.
  claim @sitters.size <= 4 and every i, a in @sitters {
    @have_sat.has(a.person_id) and not @returners.has(a.person_id) and every j, b in @sitters {
      i == j or (a.chair != b.chair and a.person_id != b.person_id)
    }
  }
  // Everyone in line is there once, and in the right queue.
  claim has_no_repeats(@first_timers)
    and has_no_repeats(@returners)
    and (every person_id in @first_timers { not @have_sat.has(person_id) })
    and (every person_id in @returners { @have_sat.has(person_id) })

// The store tests a row's claims whenever it saves or loads it. As they're written, that would take
// time with the square of the line, while all other writers waited. This tests them in one pass.
pub Floor is StandIn {
  fn stand_in(self) -> SavedFloor {
    SavedFloor {
      sitters: @sitters,
      first_timers: @first_timers,
      returners: @returners,
      have_sat: @have_sat,
    }
  }

  fn from_stand_in(take saved: SavedFloor) -> Floor? {
    SavedFloor { sitters, first_timers, returners, have_sat } = take saved
    veterans = Set.of(have_sat)
    is_sound = sitters.size <= chair_count
      and sit_apart(sitters)
      and sitters.all(it => have_sat.has(it.person_id) and not returners.has(it.person_id))
      and are_distinct(first_timers)
      and are_distinct(returners)
      and first_timers.all(id => not veterans.has(id))
      and returners.all(id => veterans.has(id))
    if is_sound { Floor { sitters, first_timers, returners, have_sat } } else { none }
  }
}

pub data SavedFloor {
  sitters: List<Sitter> = [],
  first_timers: List<Text> = [],
  returners: List<Text> = [],
  have_sat: List<Text> = [],
}

// Otherwise a restart could lose a discussion, or change its chairs or its line.
pub proof fn floors_load_as_saved(floor: Floor) {
  claim Floor.from_stand_in(floor.stand_in()) == floor
}

fn sit_apart(sitters: [Sitter]) -> Bool {
  every i, a in sitters {
    every j, b in sitters {
      i == j or (a.chair != b.chair and a.person_id != b.person_id)
    }
  }
}

fn are_distinct(queue: [Text]) -> Bool {
  claim result == has_no_repeats(queue)

  Set.of(queue).size == queue.size
}

spec fn has_no_repeats(queue: [Text]) -> Bool {
  every i, a in queue {
    every j, b in queue { i == j or a != b }
  }
}

pub fn Floor.new() -> Floor { Floor {} }

// ## The line

pub fn Floor.line(self) -> List<Text> { @first_timers + @returners }

pub fn Floor.front(self) -> Text? {
  claim result == (@first_timers + @returners).first()

  if @first_timers.is_empty() { @returners.first() } else { @first_timers.first() }
}

pub fn Floor.is_waiting(self, person_id: Text) -> Bool {
  claim result == (@first_timers + @returners).has(person_id)

  @first_timers.has(person_id) or @returners.has(person_id)
}

pub fn Floor.join_line(edit self, person_id: Text) {
  claim succeeds == not (old @is_seated(person_id) or old @is_waiting(person_id))

  @check_is_in_audience(person_id)
  if @have_sat.has(person_id) { @returners.push(person_id) } else { @first_timers.push(person_id) }
}

// Someone who has sat still goes behind the first-timers.
pub fn Floor.join_at_front(edit self, person_id: Text) {
  claim succeeds == not (old @is_seated(person_id) or old @is_waiting(person_id))

  @check_is_in_audience(person_id)
  if @have_sat.has(person_id) {
    @returners.insert(0, person_id)
  } else {
    @first_timers.insert(0, person_id)
  }
}

fn Floor.check_is_in_audience(self, person_id: Text) {
  if @is_seated(person_id) { fail calls.invalid("You already have a chair.") }
  if @is_waiting(person_id) { fail calls.invalid("You're already in line.") }
}

pub fn Floor.leave_line(edit self, person_id: Text) {
  claim succeeds == old @is_waiting(person_id)
  claim not @is_waiting(person_id)
  claim @first_timers == (old @first_timers).filter(id => id != person_id)
  claim @returners == (old @returners).filter(id => id != person_id)
  claim if old @front() is some(front) and front != person_id { @is_waiting(front) }

  if @first_timers.find(person_id) is some(place) {
    _ = @first_timers.remove(place)
  } else if @returners.find(person_id) is some(place) {
    _ = @returners.remove(place)
  } else {
    fail calls.invalid("You're not in line.")
  }
}

// The brief's promise, put without the two queues.
pub proof fn first_timers_are_never_behind(floor: Floor, ahead: Int, behind: Int) {
  require 0 <= ahead < behind < floor.line().size
  claim if floor.have_sat.has(floor.line()[ahead]) { floor.have_sat.has(floor.line()[behind]) }
}

// ## The chairs

// The rules use this and `is_waiting` too, so a slip in either would otherwise get past them.
pub fn Floor.is_seated(self, person_id: Text) -> Bool {
  claim result == (any sitter in @sitters { sitter.person_id == person_id })

  @sitters.any(sitter => sitter.person_id == person_id)
}

// Whose chair is next. It's nobody's while one is empty.
pub fn Floor.next_to_go(self) -> Sitter? {
  if @sitters.size < chair_count { none } else { @sitters[0] }
}

// The chair that the person at the front will get.
pub fn Floor.next_chair(self) -> Chair {
  claim never panics

  if @next_to_go() is some(sitter) { return sitter.chair }
  for chair in 1..=chair_count {
    if @sitters.all(sitter => sitter.chair != chair) { return chair }
  }

  panic("three people can't fill four chairs")
}

pub fn Floor.is_chair_ready(self, now: Moment) -> Bool {
  @next_to_go()?.has_had_turn(now) else true
}

pub fn Floor.take_chair(edit self, person_id: Text, now: Moment) {
  // Refusing everyone would keep every other rule, so this says exactly when a chair is given.
  claim succeeds
    == (old @front() == person_id
      and ((old @sitters).size < 4 or (old @sitters)[0].has_had_turn(now)))
  claim if succeeds { @is_seated(person_id) }

  // Nobody gets a second sitting while someone is waiting for their first.
  claim if succeeds and (old @have_sat).has(person_id) {
    every other in @first_timers + @returners { (old @have_sat).has(other) }
  }

  if @is_seated(person_id) { fail calls.invalid("You already have a chair.") }
  if @front() != person_id { fail calls.invalid("You're not at the front of the line.") }
  if not @is_chair_ready(now) {
    fail calls.invalid("No chair is ready yet. Whoever has sat longest gets two posts or a day.")
  }

  chair = @next_chair()
  @leave_line(person_id)
  if @sitters.size == chair_count { _ = @sitters.remove(0) }
  if not @have_sat.has(person_id) { @have_sat.push(person_id) }
  @sitters.push(Sitter { person_id, chair, since: now })
}

// Returns the chair that they've left.
pub fn Floor.stand_up(edit self, person_id: Text) -> Chair {
  claim succeeds == old @is_seated(person_id)
  claim not @is_seated(person_id)

  at = @sitters.find_where(sitter => sitter.person_id == person_id)
    else fail calls.invalid("You don't have a chair to give up.")
  @sitters.remove(at).chair
}

// Returns the chair that they're posting from.
pub fn Floor.count_post(edit self, person_id: Text) -> Chair {
  claim succeeds == old @is_seated(person_id)

  // Counting a post twice would cut their turn short, and missing one would hold up the line.
  claim @sitters.size == (old @sitters).size and every i, sitter in old @sitters {
    @sitters[i].posts == sitter.posts + (if sitter.person_id == person_id { 1 } else { 0 })
  }

  at = @sitters.find_where(sitter => sitter.person_id == person_id)
    else fail calls.forbidden("That wasn't posted, because you don't have a chair now.")
  @sitters[at].posts += 1
  @sitters[at].chair
}

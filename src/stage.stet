// A discussion's chairs and line, as one member sees them.
import server/backend { Now, User }
import ../share/call_length { CallLength }
import ../share/turns { Chair, chair_count }
import ./access
import ./account { name_of }
import ./call_times
import ./cues
import ./floor { Floor }
import ./requests
import ./second_chances
import ./state { Discussion, State, this_run }

pub data Occupant { name: Text, is_me: Bool, since: Moment, turn_ends: Moment, posts: Int }
pub data Seat { key chair: Chair, occupant: Occupant? }
pub data Waiting { key person_id: Text, name: Text, is_me: Bool, has_sat: Bool, has_asked: Bool }

// The chair that the front of the line gets, and whom they'd replace.
pub data Offer { chair: Chair, sitter_id: Text? }

// When the person who is now at the front was called, from when they can be skipped, and when
// their call lapses. `is_put_off` says that a restart has made `absent_at` later.
pub data ShownCall {
  since: Moment,
  absent_at: Moment,
  is_absent: Bool,
  is_put_off: Bool,
  lapses_at: Moment?,
}

// Places in line count from 1.
pub type Standing = audience | in_line(place: Int) | seated(chair: Chair)

pub type Notice = state.Notice

pub data Stage {
  seats: List<Seat>,
  line: List<Waiting>,
  offer: Offer,
  is_chair_ready: Bool,
  call: ShownCall?,
  call_length: CallLength,
  standing: Standing,
  notice: Notice?,
  second_chance_ends: Moment?,  // while the reader may take their place back
  has_sat: Bool,
  may_skip: Bool,
  may_time_calls: Bool,
  is_closed: Bool,
}

export query current(user: User, now: Now, db: State, id: Text) -> Stage {
  claim succeeds == db.discussions.has(id)
  claim if succeeds and db.discussions.row(id) is some(saved) {
    result.shows_the_chairs(db, user.id, saved.floor)
      and result.shows_the_line(db, id, user.id, saved.floor)
      and result.shows_what_is_next(saved.floor, now)
      and result.offer == offer(saved.floor)  // which is what a takeover compares it with
      and result.standing.is_true_of(user.id, saved)
      and result.notice == db.notices.row((user.id, id))
      and result.shows_the_second_chance(db, id, user.id, saved, now)
      and result.has_sat == saved.floor.have_sat.has(user.id)
      and result.call_length == saved.call_length
      and result.is_closed == saved.is_closed
  }

  claim if succeeds and result.call is some(call) { call.is_absent == (call.absent_at <= now) }
  claim if succeeds and result.call is some(call) {
    db.cues.row(id) is some(cue)
      and db.discussions.row(id)?.floor.front() == cue.call.person_id
      and call.absent_at == max(cue.call.ten_minutes_at, (db.starts.row(this_run) else now) + 10m)
      and call.lapses_at == call_times.lapses_at(db, id, cue.call)
  }

  discussion = access.discussion(db, user, id, :read)
  floor = discussion.floor
  Stage {
    seats: seats(db, user, floor),
    line: floor.first_timers.map(it => waiting(db, user, id, it, has_sat: false))
      + floor.returners.map(it => waiting(db, user, id, it, has_sat: true)),
    offer: offer(floor),
    is_chair_ready: floor.is_chair_ready(now),
    call: shown_call(db, id, floor, now),
    call_length: discussion.call_length,
    standing: standing(discussion, user.id),
    notice: db.notices.get((user.id, id)),
    second_chance_ends: if discussion.is_closed {
      none
    } else {
      second_chances.ends_at(db, id, user.id, now)
    },
    has_sat: floor.have_sat.has(user.id),
    may_skip: access.may(user, discussion, :skip),
    may_time_calls: access.may(user, discussion, :time_calls),
    is_closed: discussion.is_closed,
  }
}

// The names of everyone who has had a chair, in the order that they first sat down.
export query cast(user: User, db: State, id: Text) -> List<Text> {
  access.discussion(db, user, id, :read).floor.have_sat.map(it => name_of(db, it))
}

pub fn offer(floor: Floor) -> Offer {
  Offer { chair: floor.next_chair(), sitter_id: floor.next_to_go()?.person_id }
}

fn shown_call(db: State, id: Text, floor: Floor, now: Moment) -> ShownCall? {
  call = try cues.running_call(db.cues.get(id), try floor.front(), now)
  absent_at = call_times.absent_at(db, call, now)
  ShownCall {
    since: call.ready_at,
    absent_at,
    is_absent: absent_at <= now,
    is_put_off: absent_at > call.ten_minutes_at,
    lapses_at: call_times.lapses_at(db, id, call),
  }
}

pub fn standing(discussion: Discussion, person_id: Text) -> Standing {
  claim result.is_true_of(person_id, discussion)

  if discussion.is_closed { return :audience }
  floor = discussion.floor
  if floor.sitters.first_where(it => it.person_id == person_id) is some(sitter) {
    return :seated(sitter.chair)
  }

  if floor.line().find(person_id) is some(index) { :in_line(index + 1) } else { :audience }
}

pub fn seats(db: State, user: User, floor: Floor) -> List<Seat> {
  List.filled_by(chair_count, i => seat(db, user, floor, i + 1))
}

fn seat(db: State, user: User, floor: Floor, chair: Chair) -> Seat {
  occupant = floor.sitters.first_where(it => it.chair == chair).map(sitter => Occupant {
    name: name_of(db, sitter.person_id),
    is_me: sitter.person_id == user.id,
    since: sitter.since,
    turn_ends: sitter.turn_ends(),
    posts: sitter.posts,
  })

  Seat { chair, occupant }
}

fn waiting(db: State, user: User, id: Text, person_id: Text, has_sat: Bool) -> Waiting {
  Waiting {
    person_id,
    name: name_of(db, person_id),
    is_me: person_id == user.id,
    has_sat,
    has_asked: requests.has_asked(db, id, person_id),
  }
}

// ## What `current` claims
// These read the floor's fields, and share no helper with the code above.

spec fn Stage.shows_the_chairs(self, db: State, reader_id: Text, floor: Floor) -> Bool {
  @seats.size == 4 and every i, shown in @seats {
    shown.chair == i + 1
      and (shown.occupant is none) == (every sitter in floor.sitters { sitter.chair != i + 1 })
      and every sitter in floor.sitters {
        if sitter.chair == i + 1 and shown.occupant is some(occupant) {
          occupant.name == (db.names.row(sitter.person_id) else "")
            and occupant.is_me == (sitter.person_id == reader_id)
            and occupant.posts == sitter.posts
            and occupant.since == sitter.since
            and occupant.turn_ends == sitter.since + 24h
        }
      }
  }
}

spec fn Stage.shows_the_line(self, db: State, id: Text, reader_id: Text, floor: Floor) -> Bool {
  queue = floor.first_timers + floor.returners
  @line.size == queue.size and every i, shown in @line {
    shown.person_id == queue[i]
      and shown.name == (db.names.row(shown.person_id) else "")
      and shown.is_me == (shown.person_id == reader_id)
      and shown.has_sat == floor.have_sat.has(shown.person_id)
      and shown.has_asked == (db.requests.row((shown.person_id, id)) is not none)
  }
}

// The lowest empty chair is next, or else that of whoever has sat longest.
spec fn Stage.shows_what_is_next(self, floor: Floor, now: Moment) -> Bool {
  if floor.sitters.size == 4 {
    longest = floor.sitters[0]
    return @offer.chair == longest.chair
      and @offer.sitter_id == longest.person_id
      and @is_chair_ready == (longest.posts >= 2 or now >= longest.since + 24h)
  }

  @is_chair_ready and @offer.sitter_id is none and every chair in 1..=@offer.chair {
    (any sitter in floor.sitters { sitter.chair == chair }) == (chair < @offer.chair)
  }
}

spec fn Stage.shows_the_second_chance(
  self,
  db: State,
  id: Text,
  reader_id: Text,
  saved: Discussion,
  now: Moment,
) -> Bool {
  if db.notices.row((reader_id, id)) is some(:lapsed(at))
      and now < at + 24h
      and db.second_chances.row((reader_id, id)) is none
      and not saved.is_closed {
    return @second_chance_ends == at + 24h
  }

  @second_chance_ends is none
}

spec fn Standing.is_true_of(self, person_id: Text, saved: Discussion) -> Bool {
  if saved.is_closed { return self is :audience }
  queue = saved.floor.first_timers + saved.floor.returners
  match self {
    :seated(chair) => any it in saved.floor.sitters {
      it.person_id == person_id and it.chair == chair
    }
    :in_line(place) => 1 <= place <= queue.size and queue[place - 1] == person_id
    :audience => not queue.has(person_id)
      and every it in saved.floor.sitters { it.person_id != person_id }
  }
}

// A discussion's chairs and line, as one member sees them.
import server/backend { Now, User }
import ../share/turns { Chair, chair_count }
import ./access
import ./account { name_of }
import ./floor { Floor }
import ./state { Discussion, State }

pub data Occupant { name: Text, is_me: Bool, since: Moment, turn_ends: Moment, posts: Int }
pub data Seat { key chair: Chair, occupant: Occupant? }
pub data Waiting { key person_id: Text, name: Text, is_me: Bool, has_sat: Bool }

// The chair that the front of the line gets, and whom they'd replace.
pub data Offer { chair: Chair, sitter_id: Text? }

// Places in line count from 1.
pub type Standing = audience | in_line(place: Int) | seated(chair: Chair)

pub data Stage {
  seats: List<Seat>,
  line: List<Waiting>,
  offer: Offer,
  is_chair_ready: Bool,
  ready_since: Moment?,  // for the person who is now at the front
  standing: Standing,
  has_sat: Bool,
  may_skip: Bool,
  is_closed: Bool,
}

export query current(user: User, now: Now, db: State, id: Text) -> Stage {
  discussion = access.discussion(db, user, id, :read)
  floor = discussion.floor
  Stage {
    seats: seats(db, user, floor),
    line: floor.first_timers.map(it => waiting(db, user, it, has_sat: false))
      + floor.returners.map(it => waiting(db, user, it, has_sat: true)),
    offer: offer(floor),
    is_chair_ready: floor.is_chair_ready(now),
    ready_since: if db.cues.get(id) is some(cue) and cue.ready_at <= now {
      cue.ready_at
    } else {
      none
    },
    standing: standing(discussion, user.id),
    has_sat: floor.have_sat.has(user.id),
    may_skip: access.may(user, discussion, :skip),
    is_closed: discussion.is_closed,
  }
}

// The names of everyone who has had a chair, in the order that they first sat down.
export query cast(user: User, db: State, id: Text) -> List<Text> {
  access.discussion(db, user, id, :read).floor.have_sat.map(it => name_of(db, it))
}

pub fn offer(floor: Floor) -> Offer {
  Offer { chair: floor.next_chair(), sitter_id: floor.next_to_go()?.person_id }
}

pub fn standing(discussion: Discussion, person_id: Text) -> Standing {
  if discussion.is_closed { return :audience }
  floor = discussion.floor
  if floor.sitters.first_where(it => it.person_id == person_id) is some(sitter) {
    return :seated(sitter.chair)
  }

  if floor.line().find(person_id) is some(index) { :in_line(index + 1) } else { :audience }
}

pub fn seats(db: State, user: User, floor: Floor) -> List<Seat> {
  List.filled_by(chair_count, i => seat(db, user, floor, i + 1))
}

fn seat(db: State, user: User, floor: Floor, chair: Chair) -> Seat {
  occupant = floor.sitters.first_where(it => it.chair == chair).map(sitter => Occupant {
    name: name_of(db, sitter.person_id),
    is_me: sitter.person_id == user.id,
    since: sitter.since,
    turn_ends: sitter.turn_ends(),
    posts: sitter.posts,
  })

  Seat { chair, occupant }
}

fn waiting(db: State, user: User, person_id: Text, has_sat: Bool) -> Waiting {
  Waiting { person_id, name: name_of(db, person_id), is_me: person_id == user.id, has_sat }
}

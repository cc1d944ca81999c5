// Proves that what anyone is shown is what then happens. Nothing calls these functions. Each reads
// the stage through the real query, calls a real mutation as any `user`, and looks at the outcome.
//
// `State.rules` would pass a server that refused everything, so each also says exactly when its
// mutation is accepted.
import calls { Seen }
import server/backend { Tx, User }
import ./alarms
import ./allowances
import ./chairs
import ./floor { Sitter }
import ./posts
import ./requests
import ./roles { Role }
import ./stage { Offer, Stage }
import ./state { Post, PostText, State }

// The person shown at the front, and nobody else, gets the chair that's shown as next, and only the
// person shown as next makes way. `seen` may come from any old screen.
pub fn takeover_is_as_shown(
  edit db: State,
  edit tx: Tx,
  reader: User,
  user: User,
  id: Text,
  seen: Seen<Offer>,
) -> Bool fails nothing {
  claim result

  before = look(db, tx, reader, id) else return true
  is_due = not before.is_closed
    and before.is_chair_ready
    and before.line.first()?.person_id == user.id
    and seen.value == before.offer
  staying = without(sitters(db, id), before.offer.sitter_id)
  chairs.take_chair(user, edit db, edit tx, id, seen) catch _ { return not is_due }

  after = look(db, tx, reader, id) else return false
  newcomer = Sitter { person_id: user.id, chair: before.offer.chair, since: tx.now, posts: 0 }
  is_due and sitters(db, id) == staying + [newcomer] and after.line == before.line[1..]
}

// A seating by request comes to just what the front's own press would have.
pub fn seating_is_as_shown(
  edit db: State,
  edit tx: Tx,
  reader: User,
  id: Text,
  person_id: Text,
) -> Bool fails nothing {
  claim result

  before = look(db, tx, reader, id) else return true
  is_due =
    not before.is_closed and before.is_chair_ready and before.line.first()?.person_id == person_id
  staying = without(sitters(db, id), before.offer.sitter_id)
  chairs.seat_by_request(edit db, edit tx, id, person_id) catch _ { return not is_due }

  after = look(db, tx, reader, id) else return false
  newcomer = Sitter { person_id, chair: before.offer.chair, since: tx.now, posts: 0 }
  prove is_due and after.line.size == before.line.size - 1
  prove every i, it in after.line {
    it.person_id == before.line[i + 1].person_id and it.person_id != person_id
  }

  is_due and sitters(db, id) == staying + [newcomer] and after.line == before.line[1..]
}

// Whenever the job runs, a front who hasn't asked keeps their place until the time that's shown.
pub fn lapse_is_never_early(edit db: State, edit tx: Tx, reader: User, id: Text) -> Bool
    fails nothing {
  claim result

  before = look(db, tx, reader, id) else return true
  front = before.line.first() else return true
  call = before.call else return true
  if front.has_asked or (call.lapses_at is some(at) and at <= tx.now) { return true }
  prove db.discussions.row(id)?.floor.front() == front.person_id
  prove not requests.has_asked(db, id, front.person_id)
  alarms.ring(edit db, edit tx, id) catch _ { return true }
  db.discussions.get(id)?.floor.is_waiting(front.person_id) == true
}

// The host or staff can skip the person shown at the front, once they're shown as absent, and
// everyone else then moves up. It shows even if they skip themselves, which `State.rules` can't
// tell from leaving.
pub fn skip_is_as_shown(
  edit db: State,
  edit tx: Tx,
  reader: User,
  user: User,
  id: Text,
  person_id: Text,
) -> Bool fails nothing {
  claim result

  before = look(db, tx, reader, id) else return true
  is_due = not before.is_closed
    and (db.discussions.get(id)?.host_id == user.id or user.role >= Role.staff.rank())
    and before.line.first()?.person_id == person_id
    and before.call?.is_absent == true
  next_key = (id, db.entries.count_under(id) + 1)
  chairs.skip(user, edit db, edit tx, id, person_id) catch _ { return not is_due }

  after = look(db, tx, reader, id) else return false
  is_due
    and after.seats == before.seats
    and after.line == before.line[1..]
    and db.entries.get(next_key)?.event == some(:skipped(person_id))
    and db.notices.get((person_id, id)) == some(:skipped(tx.now))
}

// Anyone in the audience can line up, 100 times a day. They go behind everyone, except that a
// first-timer goes ahead of those who have sat. They have a request only if they ask for one.
pub fn joining_is_as_shown(
  edit db: State,
  edit tx: Tx,
  user: User,
  id: Text,
  is_asking: Bool,
) -> Bool fails nothing {
  claim result

  before = look(db, tx, user, id) else return true
  is_due =
    not before.is_closed and before.standing is :audience and allowances.today(db, tx).joins < 100
  chairs.join_line(user, edit db, edit tx, id, is_asking) catch _ { return not is_due }

  after = look(db, tx, user, id) else return false
  :in_line(place) = after.standing else return false
  (ahead, behind) = (after.line[..place - 1], after.line[place..])
  is_due
    and after.seats == before.seats
    and after.line[place - 1].has_asked == is_asking
    and after.notice is none
    and ahead + behind == before.line
    and ahead.all(other => before.has_sat or not other.has_sat)
    and behind.all(other => other.has_sat and not before.has_sat)
}

// Anyone in the audience who is offered their place back can take it, as one of their 100 joins.
// They go ahead of everyone, except that someone who has sat stays behind the first-timers.
pub fn taking_a_place_back_is_as_shown(
  edit db: State,
  edit tx: Tx,
  user: User,
  id: Text,
  is_asking: Bool,
) -> Bool fails nothing {
  claim result

  before = look(db, tx, user, id) else return true
  is_due = before.second_chance_ends is not none
    and before.standing is :audience
    and allowances.today(db, tx).joins < 100
  chairs.take_place_back(user, edit db, edit tx, id, is_asking) catch _ { return not is_due }

  after = look(db, tx, user, id) else return false
  :in_line(place) = after.standing else return false
  (ahead, behind) = (after.line[..place - 1], after.line[place..])
  is_due
    and after.seats == before.seats
    and after.line[place - 1].has_asked == is_asking
    and after.notice is none
    and after.second_chance_ends is none
    and ahead + behind == before.line
    and ahead.all(other => before.has_sat and not other.has_sat)
    and behind.all(other => other.has_sat or not before.has_sat)
}

// Anyone in line can ask to be seated, or take that back, and it moves nobody.
pub fn asking_is_as_shown(edit db: State, tx: Tx, user: User, id: Text, is_asking: Bool) -> Bool
    fails nothing {
  claim result

  var expected = look(db, tx, user, id) else return true
  requests.set(user, tx.now, edit db, id, is_asking) catch _ {
    return expected.standing is not :in_line(_)
  }

  after = look(db, tx, user, id) else return false
  :in_line(place) = expected.standing else return false
  expected.line[place - 1].has_asked = is_asking
  after.seats == expected.seats and after.line == expected.line
}

pub fn leaving_is_as_shown(edit db: State, tx: Tx, user: User, id: Text) -> Bool fails nothing {
  claim result

  before = look(db, tx, user, id) else return true
  chairs.leave_line(user, edit db, id) catch _ { return before.standing is not :in_line(_) }

  after = look(db, tx, user, id) else return false
  :in_line(place) = before.standing else return false
  after.standing is :audience
    and after.seats == before.seats
    and after.line == before.line[..place - 1] + before.line[place..]
}

pub fn standing_up_is_as_shown(edit db: State, edit tx: Tx, user: User, id: Text) -> Bool
    fails nothing {
  claim result

  before = look(db, tx, user, id) else return true
  staying = without(sitters(db, id), user.id)
  chairs.stand_up(user, edit db, edit tx, id) catch _ { return before.standing is not :seated(_) }

  after = look(db, tx, user, id) else return false
  :seated(chair) = before.standing else return false
  after.standing is :audience
    and after.seats[chair - 1].occupant is none
    and sitters(db, id) == staying
    and after.line == before.line
}

// Someone who is shown in a chair can post or reply, and their words are saved as they wrote them.
// The daily limit never stops the first two posts of a sitting.
pub fn posting_is_as_shown(
  edit db: State,
  edit tx: Tx,
  user: User,
  id: Text,
  reply_to: Int?,
  text: PostText,
) -> Bool fails nothing {
  claim result

  before = look(db, tx, user, id) else return true
  can_reply =
    reply_to.map(number => db.entries.get((id, number))?.event is some(:posted(_))) else true
  is_allowed = allowances.today(db, tx).posts < 200
    or sitters(db, id).any(it => it.person_id == user.id and it.posts < 2)
  is_due = before.standing is :seated(_) and can_reply and is_allowed
  next_key = (id, db.entries.count_under(id) + 1)
  posts.add(user, edit db, edit tx, id, reply_to, text) catch _ { return not is_due }

  :seated(chair) = before.standing else return false
  is_due and db.entries.get(next_key)?.event == some(:posted(Post { text, chair, reply_to }))
}

// By `stage.current`'s claim, this is none only if there's no such discussion.
fn look(db: State, tx: Tx, reader: User, id: Text) -> Stage? {
  stage.current(reader, tx.now, db, id) catch _ { return none }
}

fn sitters(db: State, id: Text) -> List<Sitter> { db.discussions.get(id)?.floor.sitters else [] }

// Nobody has two chairs, so a `filter` would say the same, but it's far slower to prove.
fn without(take seated: List<Sitter>, person_id: Text?) -> List<Sitter> {
  if seated.find_where(it => it.person_id == person_id) is some(at) { _ = seated.remove(at) }
  seated
}

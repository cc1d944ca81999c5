// What people do to get and give up a chair. The floor decides whether each move is allowed.
import calls { Seen }
import server/backend { Tx, User }
import ./access
import ./allowances
import ./call_times
import ./cues
import ./fair_play { person_in }
import ./floor { Floor, Sitter }
import ./reminders
import ./requests
import ./second_chances
import ./stage { Offer }
import ./state { Discussion, Event, Notice, State }
import ./transcript

// `is_asking` says that they want to be seated when it's their turn.
export mutation join_line(
  user: User,
  edit db: State,
  edit tx: Tx,
  id: Text,
  is_asking: Bool = false,
) {
  var discussion = access.discussion(db, user, id, :take_part)
  discussion.floor.join_line(user.id)
  note_join(edit db, tx, id, user.id, is_asking)
  db.discussions.put(id, discussion)
}

export mutation take_place_back(
  user: User,
  edit db: State,
  edit tx: Tx,
  id: Text,
  is_asking: Bool = false,
) {
  var discussion = access.discussion(db, user, id, :take_part)
  second_chances.use_up(edit db, id, user.id, tx.now)
  discussion.floor.join_at_front(user.id)
  note_join(edit db, tx, id, user.id, is_asking)
  transcript.record(edit db, tx, id, discussion, :took_place_back)
}

// What comes with either way of joining a line.
fn note_join(edit db: State, tx: Tx, id: Text, person_id: Text, is_asking: Bool) {
  allowances.count_join(edit db, tx)
  db.notices.remove((person_id, id))
  requests.choose(edit db, id, person_id, tx.now, is_asking)
}

export mutation leave_line(user: User, edit db: State, id: Text) {
  var discussion = access.discussion(db, user, id, :take_part)
  leave(edit db, id, edit discussion.floor, user.id)
  db.discussions.put(id, discussion)
}

// `seen` keeps someone who was offered an empty chair from unseating a person by accident.
export mutation take_chair(user: User, edit db: State, edit tx: Tx, id: Text, seen: Seen<Offer>) {
  var discussion = access.discussion(db, user, id, :take_part)
  offer = sit(edit db, id, edit discussion.floor, user.id, tx.now)
  seen.check_unchanged(offer, "A different chair is next now. Look again before you take it.")
  transcript.record(edit db, tx, id, discussion, :sat(offer.chair, offer.sitter_id))
}

// This has no caller. src/alarms.stet says when it's due.
pub fn seat_by_request(edit db: State, edit tx: Tx, id: Text, person_id: Text) {
  var discussion = access.open_discussion(db, id)
  offer = sit(edit db, id, edit discussion.floor, person_id, tx.now)
  event = Event.sat_by_request(offer.chair, offer.sitter_id)
  transcript.record_for(edit db, tx, id, discussion, person_id, event)
  reminders.tell_of_seating(edit tx, id, person_id)
}

export mutation stand_up(user: User, edit db: State, edit tx: Tx, id: Text) {
  var discussion = access.discussion(db, user, id, :take_part)
  chair = discussion.floor.stand_up(user.id)
  transcript.record(edit db, tx, id, discussion, :stood(chair))
}

// The caller names the person, so that an old screen can't skip whoever has moved up since.
export mutation skip(user: User, edit db: State, edit tx: Tx, id: Text, person_id: Text) {
  discussion = access.discussion(db, user, id, :skip)
  if discussion.floor.front() != person_id {
    fail calls.invalid("They're not at the front of the line now, so nobody was skipped.")
  }

  call_times.check_is_absent(db, cues.running_call(db.cues.get(id), person_id, tx.now), tx.now)
  lose_place(edit db, tx, id, discussion, person_id, :skipped(tx.now))
}

// This has no caller either.
pub fn lapse(edit db: State, tx: Tx, id: Text, person_id: Text) {
  lose_place(edit db, tx, id, access.open_discussion(db, id), person_id, :lapsed(tx.now))
}

// Puts someone out of the line, and says why, both to them and in the transcript.
fn lose_place(
  edit db: State,
  tx: Tx,
  id: Text,
  take discussion: Discussion,
  person_id: Text,
  notice: Notice,
) {
  leave(edit db, id, edit discussion.floor, person_id)

  // "Each post counts once toward its author's turn" looks each sitter up by their id. This step
  // spares that rule's proof from working out that it finds the same sitter.
  prove every sitter in discussion.floor.sitters {
    discussion.floor.sitters.first_where(it => it.person_id == sitter.person_id) == sitter
  }

  db.notices.put((person_id, id), notice)
  match notice {
    :skipped(_) => transcript.record(edit db, tx, id, discussion, :skipped(person_id))
    :lapsed(_) => transcript.record_for(edit db, tx, id, discussion, person_id, :lapsed)
  }
}

// ## The two ways out of the line
// Each ends the person's request, so that no move has to remember to.

fn leave(edit db: State, id: Text, edit floor: Floor, person_id: Text) {
  floor.leave_line(person_id)
  requests.end(edit db, id, person_id)
}

// Returns the offer that they've taken up. Each claim serves the proof of a rule in rule_list.stet,
// which the comment above it quotes.
fn sit(edit db: State, id: Text, edit floor: Floor, person_id: Text, now: Moment) -> Offer {
  spec earlier = old floor

  // "The transcript shows only what happened": the offer has the right chair and the right people.
  claim if succeeds {
    not earlier.is_seated(person_id)
      and person_in(earlier, result.chair) == result.sitter_id
      and person_in(floor, result.chair) == person_id
  }

  // "Every sit, stand and skip shows in the transcript": nobody else arrives, and nobody else goes.
  claim if succeeds {
    every it in floor.sitters {
      earlier.sitters.has(it) or it == Sitter { person_id, chair: result.chair, since: now }
    }
  }

  claim if succeeds {
    every it in earlier.sitters {
      floor.is_seated(it.person_id)
        or (it.chair == result.chair and it.person_id == result.sitter_id)
    }
  }

  // "Each post counts once toward its author's turn": the newcomer has none, and no count changes.
  claim if succeeds {
    every sitter in floor.sitters {
      sitter.posts
        == (earlier.sitters.first_where(it => it.person_id == sitter.person_id)?.posts else 0)
    }
  }

  // "Each topic, join and post counts once in its day": nobody joins the line.
  claim every other: Text { earlier.is_waiting(other) or not floor.is_waiting(other) }

  offer = stage.offer(floor)
  floor.take_chair(person_id, now)
  requests.end(edit db, id, person_id)
  offer
}

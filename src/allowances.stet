// How much one member may write in a calendar day (UTC), over all discussions. Each count is saved
// in the same change as what it counts, so a refused request doesn't count, and two can't race.
import calls { CallError }
import time
import server/backend { Tx }
import ./state { State, Tally }

const topics_per_day = 10
const joins_per_day = 100
const posts_per_day = 200

pub fn count_topic(edit db: State, tx: Tx) {
  tally = today(db, tx)
  if tally.topics >= topics_per_day { fail refusal("open {topics_per_day} topics", tx.now) }
  db.tallies.put(key(tx), Tally { ..tally, topics: tally.topics + 1 })
}

pub fn count_join(edit db: State, tx: Tx) {
  tally = today(db, tx)
  if tally.joins >= joins_per_day { fail refusal("join a line {joins_per_day} times", tx.now) }
  db.tallies.put(key(tx), Tally { ..tally, joins: tally.joins + 1 })
}

// The first two posts of a sitting are its turn, which nobody loses to the limit.
pub fn count_post(edit db: State, tx: Tx, is_part_of_turn: Bool) {
  tally = today(db, tx)
  if tally.posts >= posts_per_day and not is_part_of_turn {
    fail refusal("write {posts_per_day} posts", tx.now)
  }

  db.tallies.put(key(tx), Tally { ..tally, posts: tally.posts + 1 })
}

// What the caller has done so far today.
pub fn today(db: State, tx: Tx) -> Tally { db.tallies.get(key(tx)) else Tally {} }

pub fn key(tx: Tx) -> (Text, Moment) { (tx.user_id, tx.now.round_down(24h)) }

fn refusal(allowance: Str, now: Moment) -> CallError {
  calls.forbidden(
    "You may {allowance} a day, and you've reached that limit. It lifts at 00:00 UTC on {time.date(now + 24h)}."
  )
}

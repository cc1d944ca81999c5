// state.tests breaks each of these rules through the store.
import ./floor { full_floor }

test "the longest sitter can't become the newest in one change" {
  before = full_floor()
  var after = full_floor()
  _ = after.stand_up("ann")
  after.join_line("ann")
  after.take_chair("ann", Moment.epoch())
  change = Change {
    before,
    after,
    event: none,
    cue: none,
    actor_id: "ann",
    may_skip: false,
    now: Moment.epoch(),
  }

  expect not change.keeps_the_seating_order()
}

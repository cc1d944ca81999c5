import bytes
import random

const start = Moment.epoch()

// Ann, Bo, Cy and Di sat down in that order, all at `start`.
pub fn full_floor() -> Floor {
  var floor = Floor()
  for name in ["ann", "bo", "cy", "di"] {
    floor.join_line(name)
    floor.take_chair(name, start)
  }

  floor
}

fn post_twice(edit floor: Floor, name: Text) {
  for _ in 0..2 { _ = floor.count_post(name) }
}

test "only the longest sitter's second post frees a chair" {
  var floor = full_floor()
  floor.join_line("ed")
  post_twice(edit floor, "bo")
  _ = floor.count_post("ann")
  expect floor.take_chair("ed", start) fails _

  _ = floor.count_post("ann")
  floor.take_chair("ed", start)
  expect floor.sitters.map(it => "{it.person_id} {it.chair}") == ["bo 2", "cy 3", "di 4", "ed 1"]
}

test "a silent sitter has exactly a day, even if the clock is set back" {
  var floor = full_floor()
  floor.join_line("ed")
  expect floor.take_chair("ed", start - 48h) fails _
  expect floor.take_chair("ed", start + 24h - 1ms) fails _
  floor.take_chair("ed", start + each(24h, 900_000h))
  expect floor.count_post("ann") fails _
}

test "an empty chair is taken before anyone is replaced, and a new sitting starts afresh" {
  var floor = full_floor()
  post_twice(edit floor, "ann")
  post_twice(edit floor, "cy")
  expect floor.stand_up("cy") == 3
  floor.join_line("cy")
  floor.take_chair("cy", start + 1h)
  expect floor.is_seated("ann")
  expect floor.sitters[3] == Sitter { person_id: "cy", chair: 3, since: start + 1h, posts: 0 }
}

test "first-timers go ahead of those who have sat, and each group keeps its order" {
  var floor = full_floor()
  for name in ["ann", "bo"] { _ = floor.stand_up(name) }
  for name in ["bo", "flo", "ann", "ed"] { floor.join_line(name) }
  expect floor.line() == ["flo", "ed", "bo", "ann"]
}

// ## A plain model
// It keeps one record for each person, and sorts them whenever it needs the line.

type Place = audience | waiting(ticket: Int) | seated(chair: Int, ticket: Int, hour: Int)
data Person { name: Text, place: Place = :audience, posts: Int = 0, has_sat: Bool = false }
data Model { people: List<Person>, hour: Int = 0, ticket: Int = 0 }
type Move = join | leave | sit | stand | post

fn Person.ticket(self) -> Int {
  match @place {
    :audience => 0
    :waiting(ticket) | :seated(_, ticket, _) => ticket
  }
}

fn Person.chair(self) -> Int {
  if @place is :seated(chair, _, _) { chair } else { 0 }
}

fn Model.line(self) -> List<Text> {
  waiting = @people.filter(it => it.place is :waiting(_))
  waiting.sorted_by(it => (it.has_sat, it.ticket())).map(it => it.name)
}

// Returns a chair that's empty, emptying it first if the rules allow that.
fn Model.clear_chair(edit self) -> Int? {
  for chair in 1..=4 {
    if not @people.any(it => it.chair() == chair) { return chair }
  }

  ticket = try @people.filter(it => it.chair() > 0).map(it => it.ticket()).min()
  edit longest = @people[try @people.find_where(it => it.ticket() == ticket)]
  :seated(chair, _, hour) = longest.place else return none
  if longest.posts < 2 and @hour - hour < 24 { return none }
  longest.place = :audience
  chair
}

// Returns whether the move is allowed.
fn Model.make(edit self, who: Int, move: Move) -> Bool {
  @ticket += 1
  person = copy @people[who]
  match (move, person.place) {
    (:join, :audience) => @people[who].place = :waiting(@ticket)
    (:leave, :waiting(_)) | (:stand, :seated(_, _, _)) => @people[who].place = :audience
    (:post, :seated(_, _, _)) => @people[who].posts += 1
    (:sit, :waiting(_)) if @line()[0] == person.name => {
      chair = @clear_chair() else return false
      place = Place.seated(chair, @ticket, @hour)
      @people[who] = Person { name: person.name, place, has_sat: true }
    }
    else => return false
  }

  true
}

fn make(edit floor: Floor, name: Text, move: Move, now: Moment) -> Bool {
  {
    match move {
      :join => floor.join_line(name)
      :leave => floor.leave_line(name)
      :sit => floor.take_chair(name, now)
      :stand => _ = floor.stand_up(name)
      :post => _ = floor.count_post(name)
    }
  } catch _ {
    return false
  }

  true
}

// People seldom leave or stand, so that the chairs fill and a line forms.
const likely_moves: List<Move> = [:join, :join, :sit, :sit, :sit, :sit, :sit, :sit, :post, :post]

test "seven people's moves go as they do in the model" (seed: u32) {
  var floor = Floor(), rng = random.new(seed)
  var model = Model { people: List.filled_by(7, i => Person { name: "p{i}" }) }
  for _ in 0..400 {
    who = rng.below(7)
    moves = if rng.below(10) == 0 { Move.all[..] } else { likely_moves[..] }
    move = moves[rng.below(moves.size)]
    if rng.below(40) == 0 { model.hour += 8 }

    expect make(edit floor, "p{who}", move, start + 1h * model.hour) == model.make(who, move)
    expect floor.line() == model.line()
    for person in model.people {
      chair = floor.sitters.first_where(it => it.person_id == person.name)?.chair
      expect person.chair() == (chair else 0)
    }
  }
}

// ## Saving and loading

fn saved_and_loaded(floor: Floor) -> Floor? {
  var cell = List<u8>()
  bytes.write_row(floor, edit cell)
  bytes.read_row<Floor>(cell)
}

// Comparing every pair of these would take far more steps than a test is allowed.
fn crowd(prefix: Str) -> List<Text> { List.filled_by(100_000, i => "{prefix}{i}") }

test "a very long line is saved and loaded in one pass" {
  floor = each(
    Floor { first_timers: crowd("new") },
    Floor { returners: crowd("old"), have_sat: crowd("old") },
    Floor { first_timers: crowd("new"), have_sat: crowd("old") },
  )
  expect saved_and_loaded(floor) == floor
}

test "a floor loads with its sitters and both its queues as they were" {
  var floor = full_floor()
  post_twice(edit floor, "bo")
  _ = floor.stand_up("cy")
  for name in ["cy", "flo", "ed"] { floor.join_line(name) }
  expect saved_and_loaded(floor) == floor
}

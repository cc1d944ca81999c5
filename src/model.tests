// A plain model of a whole discussion, written from SPEC.md and NOTES.md, and a cast who make the
// same moves on the real server. It shares no code with the server.
import calls { Edit, Seen }
import concurrency_check { Timing }
import random
import sim
import tasks
import server/scenarios { Checkpoint, TestClient, move_clock, wait }
import ../share/call_length { CallLength }
import ./account { joined, signed_in }
import ./chairs
import ./discussions { opened }
import ./main { play }
import ./people
import ./posts
import ./reminders { mail_to }
import ./requests
import ./stage { Offer, Stage }
import ./transcript

// `sit` and `skip` name what was on the screen, which may be out of date.
pub type Move =
  | join
  | leave
  | sit(chair: Int, replacing: Text?)
  | stand
  | post(Text)
  | skip(Text)
  | close
  | join_asking
  | ask(Bool)
  | time_calls(CallLength)
  | take_back(is_asking: Bool)

pub data Step { name: Text, move: Move }

pub data Sitting { name: Text, chair: Int, minute: Int, posts: Int = 0 }

// Only a post has a chair.
pub data Remark { name: Text, words: Text, minute: Int, chair: Int? = none }

// The minute at which someone was called, and how many have counted since.
pub data Stopwatch { began: Int, limit: Int?, counted: Int = 0, is_emailed: Bool = false }

pub type Loss = skipped(minute: Int) | lapsed(minute: Int)

table minutes_in(length: CallLength) -> Int? {
  :quarter_hour => 15
  :two_hours    => 120
  :day          => 1_440
  :no_limit     => none
}

// Hana is the host. `sittings` has the longest first.
pub data Model {
  sittings: List<Sitting> = [],
  arrivals: List<Text> = [],
  have_sat: List<Text> = [],
  remarks: List<Remark> = [],
  calls: Map<Text, Stopwatch> = Map(),
  emailed: List<Text> = [],
  asked: List<Text> = [],
  call_length: CallLength = :no_limit,
  notices: Map<Text, Loss> = Map(),
  have_taken_back: List<Text> = [],
  started: Int = 0,
  minute: Int = 0,
  is_closed: Bool = false,
}

pub fn Model.line(self) -> List<Text> { @arrivals.sorted_by(name => @have_sat.has(name)) }

pub fn Model.in_chair(self, chair: Int) -> Sitting? {
  @sittings.first_where(it => it.chair == chair)
}

pub fn Model.sitting_of(self, name: Text) -> Sitting? {
  @sittings.first_where(it => it.name == name)
}

pub fn Model.next_chair(self) -> Int {
  [1, 2, 3, 4].first_where(chair => @in_chair(chair) is none) else @sittings[0].chair
}

pub fn Model.is_ready(self) -> Bool {
  sitting = @in_chair(@next_chair()) else return true
  sitting.posts >= 2 or @minute - sitting.minute >= 24 * 60
}

pub fn Model.sit_as_shown(self) -> Move { :sit(@next_chair(), @in_chair(@next_chair())?.name) }

// Whoever could sit down now.
pub fn Model.called(self) -> Text? {
  if @is_ready() and not @is_closed { @line().first() } else { none }
}

// The minute from which whoever is called can be skipped.
pub fn Model.skip_minute(self) -> Int? {
  max(@minute + 10 - @calls[try @called()].counted, @started + 10)
}

pub fn Model.absentee(self) -> Text? {
  if (try @skip_minute()) <= @minute { @called() } else { none }
}

fn Model.begin_and_end_calls(edit self) {
  line = @line()
  @calls.retain((name, _) => line.has(name))
  @asked.retain(name => line.has(name))
  if @called() is some(name) and not @calls.has(name) {
    @calls[name] = Stopwatch { began: @minute, limit: minutes_in(@call_length) }
  }
}

// The minute at which the running call will lapse.
pub fn Model.lapse_minute(self) -> Int? {
  call = @calls[try @called()]
  max(@minute + (try call.limit) - call.counted, @started + 10)
}

// Does all that happens by itself while the server is up.
fn Model.settle(edit self) {
  @begin_and_end_calls()
  if @called() is some(name) and @asked.has(name) {
    @seat(name, " by request")
    @emailed.push(name)
    return @settle()
  }

  spent = @calls.keys().first_where(
    it => @calls[it].limit is some(limit) and @calls[it].counted >= limit and not @asked.has(it)
  )
  if spent is some(name) and @minute >= @started + 10 and not @is_closed {
    @arrivals.retain(it => it != name)
    @notices[name] = :lapsed(@minute)
    @remark(name, "lapsed")
    return @settle()
  }

  if @called() is some(name) and @calls[name].counted >= 2 and not @calls[name].is_emailed {
    @calls[name].is_emailed = true
    @emailed.push(name)
  }
}

fn Model.tick(edit self) {
  if @called() is some(name) { @calls[name].counted += 1 }
  @minute += 1
  @begin_and_end_calls()
}

pub fn Model.pass(edit self, minutes: Int) {
  for _ in 0..minutes {
    @tick()
    @settle()
  }
}

pub fn Model.go_down_for(edit self, minutes: Int) {
  for _ in 0..minutes { @tick() }
  @started = @minute
  @settle()
}

fn Model.seat(edit self, name: Text, how: Str) {
  chair = @next_chair()
  replaced = @in_chair(chair).map(it => " from {it.name}") else ""
  @arrivals.retain(it => it != name)
  @sittings.retain(it => it.chair != chair)
  @sittings.push(Sitting { name, chair, minute: @minute })
  @calls.clear()
  if not @have_sat.has(name) { @have_sat.push(name) }
  @remark(name, "takes chair {chair}{replaced}{how}")
}

// The minute until which they're offered their place back.
pub fn Model.second_chance_ends(self, name: Text) -> Int? {
  :lapsed(minute) = try @notices.get(name) else return none
  is_offered = @minute - minute < 24 * 60 and not @have_taken_back.has(name) and not @is_closed
  if is_offered { minute + 24 * 60 } else { none }
}

fn Model.take_back(edit self, name: Text) {
  front = @line().first()
  @arrivals.insert(0, name)
  @have_taken_back.push(name)
  _ = @notices.swap_remove(name)
  @remark(name, "took their place back")

  // Whoever was at the front, of the line or of this person's group, gets a new call later.
  group = @arrivals.filter(it => @have_sat.has(it) == @have_sat.has(name))
  for other in group { _ = @calls.swap_remove(other) }
  if front is some(other) and @line()[0] != other { _ = @calls.swap_remove(other) }
}

// Returns whether the step is allowed. If it isn't, nothing changes.
pub fn Model.make(edit self, step: Step) -> Bool {
  name = step.name
  if @is_closed { return false }
  match step.move {
    :join | :join_asking if not @arrivals.has(name) and @sitting_of(name) is none => {
      @arrivals.push(name)
      _ = @notices.swap_remove(name)
      if step.move is :join_asking { @asked.push(name) }
    }
    :take_back(is_asking) if @second_chance_ends(name) is not none => {
      @take_back(name)
      if is_asking { @asked.push(name) }
    }
    :ask(true) if @arrivals.has(name) => @asked.push(name)
    :ask(false) if @arrivals.has(name) => @asked.retain(it => it != name)
    :time_calls(length) if name == "hana" => @call_length = length
    :leave if @arrivals.has(name) => @arrivals.retain(it => it != name)
    :sit(_, _) if @line().first() == name and @is_ready() and step.move == @sit_as_shown() =>
      @seat(name, "")
    :stand => {
      chair = @sitting_of(name)?.chair else return false
      @sittings.retain(it => it.name != name)
      @remark(name, "stands up from chair {chair}")
    }
    :post(words) => {
      at = @sittings.find_where(it => it.name == name) else return false
      @sittings[at].posts += 1
      @remarks.push(Remark { name, words, minute: @minute, chair: @sittings[at].chair })
    }
    :skip(absent) if name == "hana" and @absentee() == absent => {
      @arrivals.retain(it => it != absent)
      @notices[absent] = :skipped(@minute)
      @remark(name, "skips {absent} in the line")
    }
    :close if name == "hana" => {
      @is_closed = true
      @remark(name, "closes the discussion")
    }
    else => return false
  }

  @settle()
  true
}

fn Model.remark(edit self, name: Text, words: Text) {
  @remarks.push(Remark { name, words, minute: @minute })
}

// The steps that would be allowed now, out of those that each person might try. A move that's
// listed several times is that much likelier to be drawn.
pub fn Model.likely_steps(self, moves_of: fn(Text) -> List<Move>) -> List<Step> {
  names.flat_map(name => moves_of(name).map(move => Step { name, move })).filter(step => {
    var tried = copy self
    tried.make(step)
  })
}

// ## The real thing

pub const names: List<Text> = ["ann", "bo", "cy", "di", "ed", "flo", "hana"]

pub data Cast { id: Text, clients: Map<Text, TestClient>, person_ids: Map<Text, Text> }

pub fn gathered() -> Cast {
  clients = Map.of(names, name => (copy name, joined(name)))
  everyone = signed_in("admin").send(Server.people.list())
  Cast {
    id: opened(clients["hana"]),
    clients,
    person_ids: Map.of(everyone, it => (it.name, it.id)),
  }
}

// Returns whether the server accepted the step. A broken rule's 500 doesn't count as a refusal.
pub fn Cast.make(self, step: Step) -> Bool {
  client = @clients[step.name]
  call = match step.move {
    :join => Server.chairs.join_line(@id)
    :leave => Server.chairs.leave_line(@id)
    :sit(chair, replacing) => {
      offer = Offer { chair, sitter_id: replacing.map(name => @person_ids[name]) }
      Server.chairs.take_chair(@id, Seen.of(offer))
    }
    :stand => Server.chairs.stand_up(@id)
    :post(words) => Server.posts.add(@id, none, words)
    :skip(name) => Server.chairs.skip(@id, @person_ids[name])
    :close => Server.discussions.close(@id)
    :join_asking => Server.chairs.join_line(@id, true)
    :take_back(is_asking) => Server.chairs.take_place_back(@id, is_asking)
    :ask(is_asking) => Server.requests.set(@id, is_asking)
    :time_calls(length) => {
      change = Edit.of(client.send(Server.stage.current(@id)).call_length, length)
      return is_accepted(client.post_call(Server.discussions.set_call_length(@id, change)).status())
    }
  }

  is_accepted(client.post_call(call).status())
}

fn is_accepted(status: Int) -> Bool {
  expect status is 200 | 400 | 403 | 409
  status == 200
}

pub fn Cast.make_in_both(self, edit model: Model, name: Text, move: Move) {
  expect @make(Step { name, move }) == model.make(Step { name, move })
}

pub fn Cast.fill_chairs_in_both(self, edit model: Model) {
  for name in names[..4] {
    @make_in_both(edit model, name, :join)
    @make_in_both(edit model, name, model.sit_as_shown())
  }
}

// `shown` is the stage as it is now, and `since` is the model's minute 0.
pub fn Cast.compare_skips_and_emails(self, model: Model, shown: Stage, since: Checkpoint) {
  expect shown.call.map(it => (it.absent_at - Moment.from_ms(since.at)) / 1m) == model.skip_minute()
  if model.line().first() is some(front) and model.absentee() is none {
    expect not @make(Step { name: "hana", move: :skip(front) })
  }

  for name in names {
    expect (name, mail_to(name, since).size) == (name, model.emailed.count(it => it == name))
  }
}

// This is quicker than waiting it all out, and still leaves the jobs and the open pages time to
// catch up.
pub fn pass_in_both(edit model: Model, minutes: Int) {
  model.pass(minutes)
  move_clock(1m * minutes - 5s)
  wait(5s)
}

// ## Everyone at once

// Each chair's sitter and their posts, the line, and who made each entry in the transcript.
data Summary { chairs: List<(Text, Int)?>, line: List<Text>, speakers: List<Text> }
type Request = make(Step) | look
type Outcome = accepted(Bool) | saw(Summary)

fn Cast.answer(self, request: Request) -> Outcome {
  if request is :make(step) { return :accepted(@make(step)) }
  shown = @clients["hana"].send(Server.stage.current(@id))
  :saw(Summary {
    chairs: shown.seats.map(seat => seat.occupant.map(it => (it.name, it.posts))),
    line: shown.line.map(it => it.name),
    speakers: @clients["hana"].send(Server.transcript.page(@id, none)).entries.map(it => it.name),
  })
}

fn Model.answer(edit self, request: Request) -> Outcome {
  if request is :make(step) { return :accepted(@make(step)) }
  :saw(Summary {
    chairs: [1, 2, 3, 4].map(chair => @in_chair(chair).map(it => (it.name, it.posts))),
    line: @line(),
    speakers: @remarks.map(it => it.name),
  })
}

// What each might press when Ann has posted twice, Bo has posted once, and Ed and Flo are in line.
// Ed has two devices, and has left his chair untaken for ten minutes.
const rivals: List<(Text, List<Move>)> = [
  ("ann", [:post("Late"), :stand, :join]),
  ("bo", [:post("Second"), :stand]),
  ("ed", [:sit(1, "ann"), :sit(1, none), :post("At last")]),
  ("ed", [:sit(1, "ann"), :leave, :join]),
  ("flo", [:sit(1, "ann"), :sit(1, none), :sit(2, "bo"), :sit(2, none)]),
  ("hana", [:skip("ed"), :skip("ed"), :skip("flo"), :join, :join, :close]),
]

test "whatever everyone does at once, some order of their moves explains it" (seed: sim.Seed)
    with scenarios {
  set_time_limit(2m)
  var rng = random.new(seed)
  plans = rivals.map(((name, moves)) => {
    List.filled_by(2, _ => Request.make(Step { name, move: moves[rng.below(moves.size)] }))
  })

  play(() => {
    cast = gathered()
    var model = Model {}
    for name in names[..6] { cast.make_in_both(edit model, name, :join) }
    for name in names[..4] { cast.make_in_both(edit model, name, model.sit_as_shown()) }
    for name in ["ann", "ann", "bo"] { cast.make_in_both(edit model, name, :post("Early")) }
    pass_in_both(edit model, 10)

    pace = Timing { gaps: [0ms, 1ms, 3ms, 8ms] }
    var records = simulate(only: [], () => {
      tasks.map(
        plans,
        plan => plan.map(it => concurrency_check.call(it, pace, request => cast.answer(request))),
      )
    })

    records.push([concurrency_check.call(Request.look, Timing {}, request => cast.answer(request))])
    unexplained = concurrency_check.find_violation(
      model,
      concurrency_check.merge(records),
      (edit tried, call) => call.result == tried.answer(call.request),
    )
    expect unexplained is none
  })
}

// A discussion for a scene to play in, and all that its people can do there without a page.
import calls { Edit, Seen }
import server/scenarios { TestClient, checkpoint, move_clock, wait }
import ../share/call_length { CallLength }
import ./account { joined }
import ./chairs
import ./discussions { opened }
import ./posts
import ./requests
import ./stage { Stage }
import ./transcript { ShownEvent, TranscriptPage }

// Hana is the host, and Ann, Bo, Cy and Di have sat down in that order.
pub data Panel {
  id: Text,
  hana: TestClient,
  ann: TestClient,
  bo: TestClient,
  cy: TestClient,
  di: TestClient,
}

pub fn full_panel() -> Panel {
  hana = joined("hana")
  (ann, bo, cy, di) = (joined("ann"), joined("bo"), joined("cy"), joined("di"))
  panel = Panel { id: opened(hana), hana, ann, bo, cy, di }
  for person in [ann, bo, cy, di] {
    panel.join(person)
    panel.sit(person)
  }

  panel
}

pub fn Panel.address(self) -> Text { "/discussions/{@id}" }

// ## Moves

pub fn Panel.join(self, person: TestClient, is_asking: Bool = false) {
  person.send(Server.chairs.join_line(@id, is_asking))
}

// Returns a new member, who has joined the line.
pub fn Panel.lined_up(self, name: Str, is_asking: Bool = false) -> TestClient {
  person = joined(name)
  @join(person, is_asking)
  person
}

pub fn Panel.take_back(self, person: TestClient, is_asking: Bool = false) {
  person.send(Server.chairs.take_place_back(@id, is_asking))
}

pub fn Panel.ask(self, person: TestClient, is_asking: Bool = true) {
  person.send(Server.requests.set(@id, is_asking))
}

pub fn Panel.leave(self, person: TestClient) { person.send(Server.chairs.leave_line(@id)) }

pub fn Panel.come_and_go(self, person: TestClient, times: Int) {
  for _ in 0..times {
    @join(person)
    @leave(person)
  }
}

pub fn Panel.sit(self, person: TestClient) {
  person.send(Server.chairs.take_chair(@id, Seen.of(@stage().offer)))
}

pub fn Panel.stand(self, person: TestClient) { person.send(Server.chairs.stand_up(@id)) }

pub fn Panel.say(self, person: TestClient, text: Text, reply_to: Int? = none) {
  person.send(Server.posts.add(@id, reply_to, text))
}

pub fn Panel.skip_front(self, person: TestClient) {
  person.send(Server.chairs.skip(@id, @stage().line[0].person_id))
}

pub fn Panel.time_calls(self, person: TestClient, length: CallLength) {
  change = Edit.of(person.send(Server.stage.current(@id)).call_length, length)
  _ = person.send(Server.discussions.set_call_length(@id, change))
}

// ## What the host sees

pub fn Panel.stage(self) -> Stage { @hana.send(Server.stage.current(@id)) }
pub fn Panel.seated(self) -> List<Text> { @stage().seats.map(it => it.occupant?.name else "-") }
pub fn Panel.line(self) -> List<Text> { @stage().line.map(it => it.name) }

pub fn Panel.askers(self) -> List<Text> {
  @stage().line.filter(it => it.has_asked).map(it => it.name)
}

pub fn Panel.transcript(self) -> TranscriptPage { @hana.send(Server.transcript.page(@id, none)) }

pub fn Panel.posted(self) -> List<Text> {
  @transcript().entries
    .filter_map(it => if it.event is :posted(post) { some(copy post.text) } else { none })
}

// Who did what, from entry `number` on.
pub fn Panel.events_from(self, number: Int) -> List<(Text, ShownEvent)> {
  @transcript().entries.filter(it => it.number >= number).map(it => (it.name, it.event))
}

// ## Calls

// When the front's call lapses, as the scene's day and the minute, such as "1 12:18".
pub fn Panel.lapse_time(self) -> Text? {
  at = try @stage().call?.lapses_at
  "{at}"[9..16].replace("T", " ")
}

// When the front was called, from when they can be skipped, and when their call lapses, if it does.
pub fn Panel.call_times(self) -> List<Text> {
  call = @stage().call else return []
  [some(call.since), some(call.absent_at), call.lapses_at].filter_map(
    moment => moment.map(at => Text("{at}"[11..19]))
  )
}

pub const too_soon = "They haven't had ten minutes with a chair ready, so nobody was skipped."
pub const just_restarted = "The server has been back for under ten minutes, so nobody was skipped."

// Skipping the front is refused for this reason, and changes nothing.
pub fn Panel.expect_no_skip(self, skipper: TestClient, reason: Str) {
  before = (@stage(), @transcript())
  expect @skip_front(skipper) fails e and e.message == reason
  expect (@stage(), @transcript()) == before
}

// The front is still there a second before the time that's shown, and gone five seconds after it.
pub fn Panel.expect_lapse(self, name: Text, minute: Text) {
  expect @lapse_time() == minute
  at = @stage().call?.lapses_at else never
  move_clock(at - Moment.from_ms(checkpoint().at) - 4s)
  wait(3s)
  expect @line()[0] == name
  wait(6s)
  expect not @line().has(name) and @events_from(1).last() == some((name, :lapsed))
}

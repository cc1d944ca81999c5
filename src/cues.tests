import random
import sim
import test_tabs { css }
import server/scenarios { becomes_true, checkpoint, kill, move_clock, start, wait }
import ./account { joined, signed_in }
import ./discussions { opened }
import ./main { play, set_clock }
import ./model { Model, Move, Step, gathered, pass_in_both }
import ./panel { Panel, full_panel, just_restarted, too_soon }
import ./reminders { mail_to }
import ./stage

with scenarios

test "the lobby tells the front, and nobody else, when a chair is ready" with test_tabs {
  play(() => {
    panel = full_panel()
    (ed, flo) = (panel.lined_up("ed").open_tab("/"), panel.lined_up("flo").open_tab("/"))
    expect ed.count(css(".cue")) == 0
    for text in ["One", "Two"] { panel.say(panel.ann, text) }
    expect becomes_true(3s, () => ed.is_visible("It’s your turn in “Ban cars?”"))
    expect flo.count(css(".cue")) == 0

    panel.hana.send(Server.discussions.close(panel.id))
    expect becomes_true(3s, () => ed.count(css(".cue")) == 0)
  })
}

test "the host sees how long a chair has been ready for this person" with test_tabs {
  play(() => {
    panel = full_panel()
    for name in ["ed", "flo"] { _ = panel.lined_up(name) }
    expect panel.stage().call is none
    wait(27h)
    panel.say(panel.bo, "Where's Ed?")
    tab = panel.hana.open_tab(panel.address())
    expect tab.texts(css(".ready-since")) == ["Called 3 hours ago"]

    // Flo's turn has only just come, however long Ann has sat.
    tab.click("Skip ed")
    tab.click("Skip them")
    expect tab.texts(css(".ready-since")) == ["Called now"]
  })
}

test "a cue comes only when the sitter's day is up, and leads to the chair" with test_tabs {
  play(() => {
    panel = full_panel()
    ed = panel.lined_up("ed")
    wait(24h - 10s)
    tab = ed.open_tab("/")
    expect tab.count(css(".cue")) == 0
    expect becomes_true(20s, () => tab.count(css(".cue")) == 1)
    wait(1s)
    tab.click(css(".cue"))
    expect tab.address() == panel.address() and tab.is_visible("Take ann’s chair")
  })
}

test "a call pauses while a first-timer is ahead, even across a restart, and has one email" {
  play(() => {
    (panel, ed, since) = (full_panel(), joined("ed"), checkpoint())
    panel.stand(panel.ann)
    set_clock("12:00:00")
    panel.join(panel.ann)
    set_clock("12:01:55")
    wait(4s)
    expect mail_to("ann", since).is_empty()
    wait(2s)
    expect mail_to("ann", since).size == 1

    set_clock("12:06:00")
    panel.join(ed)
    kill()
    start([])
    set_clock("12:13:00.1")
    panel.leave(ed)
    expect panel.call_times() == ["12:00:00", "12:17:00"]

    set_clock("12:16:55")
    wait(4s)
    panel.expect_no_skip(panel.hana, too_soon)
    wait(2s)
    expect mail_to("ann", since).size == 1
    if each(false, true) { return panel.skip_front(panel.hana) }

    set_clock("12:20:00")
    panel.join(ed)
    panel.leave(ed)
    wait(48h)
    expect mail_to("ann", since).size == 1
  })
}

test "a call starts afresh when somebody sits down, even if another chair is empty" {
  play(() => {
    (panel, ed) = (full_panel(), joined("ed"))
    for person in [panel.ann, panel.bo] { panel.stand(person) }
    set_clock("12:00:00")
    panel.join(panel.ann)
    set_clock("12:06:00")
    panel.join(ed)
    set_clock("12:09:00")
    panel.sit(ed)
    expect panel.call_times() == ["12:09:00", "12:19:00"]
    set_clock("12:18:59")
    panel.expect_no_skip(panel.hana, too_soon)
    set_clock("12:19:01")
    panel.skip_front(panel.hana)
  })
}

test "time with no chair ready doesn't count, and nor does a call from before rejoining" {
  play(() => {
    panel = full_panel()
    set_clock("10:00:00")
    ed = panel.lined_up("ed")
    set_clock("15:00:00")
    panel.expect_no_skip(panel.hana, too_soon)
    panel.say(panel.ann, "One")
    set_clock("15:30:00")
    panel.say(panel.ann, "Two")
    expect panel.call_times() == ["15:30:00", "15:40:00"]
    set_clock("15:40:01")
    panel.skip_front(panel.hana)

    set_clock("15:41:00")
    panel.join(ed)
    set_clock("15:50:59")
    panel.expect_no_skip(panel.hana, too_soon)
    set_clock("15:51:01")
    panel.skip_front(panel.hana)
  })
}

// ## After a start

test "someone who was called during an outage has ten minutes to sit once it's over"
    with test_tabs {
  play(() => {
    (panel, admin) = (full_panel(), signed_in("admin"))
    panel.time_calls(panel.hana, :day)
    (ed, skipper) = (panel.lined_up("ed"), each(panel.hana, admin))
    set_clock("09:55:00")
    move_clock(23h)
    kill()
    wait(3h)
    start([])
    panel.expect_no_skip(skipper, just_restarted)

    (skippers, eds) = (skipper.open_tab(panel.address()), ed.open_tab(panel.address()))
    expect skippers.texts(css(".why-not-skip"))
      == ["They get ten minutes to sit after a restart, so you can skip them from 12:05:00 PM."]
    expect eds.is_visible("Take your chair soon. You can be skipped from 12:05:00 PM.")
    expect not skippers.is_visible("Skip ed")

    at = panel.stage().call?.absent_at else never
    move_clock(at - Moment.from_ms(checkpoint().at) - 1s)
    panel.expect_no_skip(skipper, just_restarted)
    if each(false, true) { return panel.sit(ed) }
    wait(1s)
    panel.skip_front(skipper)
    expect panel.line().is_empty()
  })
}

test "a restart puts off only the skips that would come in its first ten minutes" {
  play(() => {
    cars = full_panel()
    trams = Panel { ..cars, id: opened(cars.hana, "More trams?") }
    for panel in [cars, trams] { panel.time_calls(panel.hana, :two_hours) }
    (flo, gus) = (joined("flo"), joined("gus"))
    cars.stand(cars.bo)
    set_clock("11:30:00")
    cars.join(flo)
    set_clock("12:00:00")
    kill()
    start([])
    set_clock("12:07:00")
    trams.join(gus)
    expect cars.call_times() == ["11:30:00", "12:10:00", "13:30:00"]
    expect cars.lapse_time() == "1 13:30"
    expect trams.call_times() == ["12:07:00", "12:17:00", "14:07:00"]

    set_clock("12:09:59")
    cars.expect_no_skip(cars.hana, just_restarted)
    set_clock("12:10:01")
    if each(false, true) { cars.skip_front(cars.hana) }
    set_clock("12:16:59")
    trams.expect_no_skip(trams.hana, too_soon)
    set_clock("12:17:01")
    trams.skip_front(trams.hana)
    if cars.line() == ["flo"] { cars.expect_lapse("flo", "1 13:30") }
  })
}

// ## Against the model

// Most are a first-timer's coming or going.
fn moves_that_pause_calls(model: Model, name: Text) -> List<Move> {
  var moves: List<Move> = [:join, :leave, :stand, :post("Yes"), model.sit_as_shown()]
  if model.absentee() is some(absent) { moves.grow_by(4, :skip(absent)) }
  if not model.have_sat.has(name) {
    moves.grow_by(2, :join)
    moves.grow_by(15, :leave)
  }

  moves
}

test "whatever anyone does, calls, emails and skips follow the stopwatches" (seed: sim.Seed) {
  set_time_limit(2m)
  var rng = random.new(seed)
  play(() => {
    (cast, since) = (gathered(), checkpoint())
    var model = Model {}
    cast.fill_chairs_in_both(edit model)
    for move in [Move.stand, Move.join] { cast.make_in_both(edit model, "ann", move) }
    for _ in 0..30 {
      steps = model.likely_steps(person => moves_that_pause_calls(model, person))
      Step { name, move } = steps[rng.below(steps.size)]
      cast.make_in_both(edit model, name, move)
      pass_in_both(edit model, 1 + rng.below(10))
      wait(1.5s)  // A job that has only just fallen due can take a second to run.

      shown = cast.clients["hana"].send(Server.stage.current(cast.id))
      expect shown.call.map(it => (it.since - Moment.from_ms(since.at)) / 1m)
        == model.called().map(it => model.calls[it].began)
      cast.compare_skips_and_emails(model, shown, since)
    }
  })
}

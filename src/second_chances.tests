// Taking a place back after a lapse.
import calls { Seen }
import test_tabs { BrowserTab, css }
import server/scenarios {
  StoredRow, TestClient, checkpoint, kill, move_clock, start, stored_rows, wait,
}
import ./account { joined, signed_in }
import ./chairs { race }
import ./discussions { opened }
import ./main { play, set_clock }
import ./panel { Panel, full_panel, too_soon }
import ./people { invited }
import ./reminders { mail_to }
import ./stage

with scenarios

const button = "Take my place back"

fn expect_refusal(panel: Panel, person: TestClient, reason: Str) {
  before = app_rows()
  expect panel.take_back(person, is_asking: true) fails e and e.message.contains(reason)
  expect app_rows() == before
}

fn app_rows() -> List<StoredRow> {
  tables = ["discussions", "entries", "cues", "tallies", "requests", "notices", "second_chances"]
  stored_rows().filter(row => tables.any(it => row.table.ends_with(it)))
}

// Calls last two hours, and chair 2 is empty. Ed's call has lapsed at 12:00, which is entry 6, and
// Flo has been called with Gus behind her. Gives Ed and Flo too.
fn ed_lapsed() -> (Panel, TestClient, TestClient) {
  panel = full_panel()
  panel.time_calls(panel.hana, :two_hours)
  [ed, flo, _] = ["ed", "flo", "gus"].map(name => panel.lined_up(name)) else never
  set_clock("10:00:00")
  panel.stand(panel.bo)
  panel.expect_lapse("ed", "1 12:00")
  (panel, ed, flo)
}

test "someone who takes their place back is called, ahead of whoever was" {
  play(() => {
    (panel, ed, flo) = ed_lapsed()
    from_old_screen = Server.chairs.take_chair(panel.id, Seen.of(panel.stage().offer))
    set_clock("13:00:00")
    panel.take_back(ed)
    expect panel.line() == ["ed", "flo", "gus"] and panel.lapse_time() == "1 15:00"
    expect ed.send(Server.stage.current(panel.id)).notice is none
    expect flo.send(from_old_screen) fails e and e.message == "You're not at the front of the line."
    panel.sit(ed)
    expect panel.events_from(7) == [("ed", :took_place_back), ("ed", :sat(2, none))]
  })
}

test "whoever was passed gets a whole new call, and there's no third chance here" {
  play(() => {
    (panel, ed, _) = ed_lapsed()
    set_clock("13:00:00")
    panel.take_back(ed)
    set_clock("14:00:00")
    wait(1m)
    expect panel.line() == ["ed", "flo", "gus"]
    since = checkpoint()
    panel.expect_lapse("ed", "1 15:00")
    set_clock("15:01:58")
    expect mail_to("flo", since).is_empty()
    wait(7s)
    expect mail_to("flo", since).size == 1
    set_clock("15:09:59")
    panel.expect_no_skip(panel.hana, too_soon)
    wait(6s)
    expect panel.stage().call?.is_absent == true
    panel.expect_lapse("flo", "1 17:00")

    kill()
    start([])
    expect_refusal(panel, ed, "only once in a discussion")

    other = Panel { ..panel, id: opened(panel.hana) }
    other.time_calls(panel.hana, :quarter_hour)
    other.join(ed)
    other.expect_lapse("ed", "1 17:15")
    other.take_back(ed)
    expect other.line() == ["ed"]
  })
}

// Ann, Bo and Cy have all sat, and Ann's call has lapsed at 12:00. Bo has been called with Cy
// behind him, and his call has no limit.
fn ann_lapsed() -> Panel {
  panel = full_panel()
  panel.time_calls(panel.hana, :two_hours)
  set_clock("10:00:00")
  for person in [panel.ann, panel.bo, panel.cy] {
    panel.stand(person)
    panel.join(person)
  }

  panel.time_calls(panel.hana, :no_limit)
  panel.expect_lapse("ann", "1 12:00")
  panel
}

test "a place can be taken back for less than 24 hours" {
  play(() => {
    panel = ann_lapsed()
    move_clock(24h - 1m)
    if each(false, true) {
      panel.take_back(panel.ann)
      expect panel.line() == ["ann", "bo", "cy"]
      return
    }

    wait(1m)
    expect_refusal(panel, panel.ann, "It's been 24 hours")
    panel.join(panel.ann)
    expect panel.line() == ["bo", "cy", "ann"]
  })
}

test "the 24 hours are exact" {
  var db = State {}
  db.notices.put(("ann", "cars"), :lapsed(Moment.epoch()))
  (end, late) = (Moment.epoch() + 24h, Moment.epoch() + each(24h, 900_000h))
  expect refusal(db, "cars", "ann", end - 1us) is none
    and ends_at(db, "cars", "ann", end - 1us) == end
  expect refusal(db, "cars", "ann", late) is not none and ends_at(db, "cars", "ann", late) is none
}

test "someone who has sat takes their place back behind the first-timers, whose call goes on" {
  play(() => {
    panel = ann_lapsed()
    for name in ["ed", "flo"] { _ = panel.lined_up(name) }
    eds_call = panel.stage().call else never
    wait(5m)
    panel.take_back(panel.ann, is_asking: true)
    wait(5s)
    expect panel.line() == ["ed", "flo", "ann", "bo", "cy"] and panel.stage().call == eds_call
  })
}

test "whoever presses later goes in front, and those who are passed keep their requests" {
  play(() => {
    (panel, ed, flo) = ed_lapsed()
    gus = signed_in("gus")
    panel.leave(gus)
    panel.expect_lapse("flo", "1 14:00")
    panel.join(panel.bo)
    panel.sit(panel.bo)
    panel.join(gus, is_asking: true)
    for person in [ed, flo] { panel.take_back(person) }
    expect panel.line() == ["flo", "ed", "gus"] and panel.stage().call is none

    panel.stand(panel.cy)
    wait(1m)
    expect panel.line() == ["flo", "ed", "gus"] and panel.stage().call is not none
    expect panel.askers() == ["gus"]
  })
}

test "a place that's taken back with a request leads to a chair, and one email" {
  play(() => {
    (panel, ed, _) = ed_lapsed()
    set_clock("13:00:00")
    since = checkpoint()
    panel.take_back(ed, is_asking: true)
    wait(5s)
    expect panel.events_from(7) == [("ed", :took_place_back), ("ed", :sat_by_request(2, none))]
    wait(1h)
    expect mail_to("ed", since) is [text] and text.contains("You have chair 2")
  })
}

test "without a lapse since they last joined, or once it has closed, a press is refused" {
  play(() => {
    ((panel, ed, flo), no_lapse) = (ed_lapsed(), "only if your call has lapsed since")
    wait(10m)
    panel.skip_front(panel.hana)
    expect_refusal(panel, flo, "You were skipped")
    gus = signed_in("gus")
    for person in [gus, panel.ann, panel.hana] { expect_refusal(panel, person, no_lapse) }
    panel.leave(gus)
    expect_refusal(panel, gus, no_lapse)
    expect_refusal(Panel { ..panel, id: opened(panel.hana) }, ed, no_lapse)

    if each(false, true) {
      panel.hana.send(Server.discussions.close(panel.id))
      return expect_refusal(panel, ed, "This discussion has closed.")
    }

    panel.come_and_go(ed, 1)
    expect_refusal(panel, ed, no_lapse)

    // No refusal has used it up.
    panel.join(ed)
    panel.expect_lapse("ed", "1 14:10")
    panel.take_back(ed)
  })
}

test "two presses at once give one place, one join and one line in the transcript" {
  play(() => {
    (panel, ed, _) = ed_lapsed()
    statuses = race(2, _ => ed.post_call(Server.chairs.take_place_back(panel.id)).status())
    expect statuses.sorted() == [200, 400] and panel.line() == ["ed", "flo", "gus"]
    expect panel.events_from(7) == [("ed", :took_place_back)]

    // Only Ed has joined twice.
    tallies = app_rows().filter(it => it.table.ends_with("tallies"))
    expect [2, 3].map(joins => tallies.count(it => it.value.contains("\"joins\":{joins}")))
      == [1, 0]
  })
}

test "of two people who press at once, the later in the transcript is in front" {
  play(() => {
    (panel, ed, flo) = ed_lapsed()
    panel.expect_lapse("flo", "1 14:00")
    presses = [ed, flo].map(it => it.new_call(Server.chairs.take_place_back(panel.id)))
    expect race(2, i => presses[i].send().status()) == [200, 200]
    [(first, _), (second, _)] = panel.events_from(8) else never
    expect panel.line() == [second, first, "gus"]
  })
}

test "taking a place back counts as a join, so the daily limit puts it off until midnight"
    with test_tabs {
  play(() => {
    (panel, ed) = (full_panel(), joined("ed"))
    panel.time_calls(panel.hana, :two_hours)
    panel.come_and_go(ed, 99)
    panel.join(ed)
    set_clock("18:00:00")
    panel.stand(panel.bo)
    panel.expect_lapse("ed", "1 20:00")
    kill()
    start([])
    set_clock("23:00:00")
    expect_refusal(panel, ed, "You may join a line 100 times a day")
    tab = ed.open_tab(panel.address())
    tab.click(button)
    expect tab.screen().contains("You may join a line 100 times a day")
    move_clock(1h + 1m)
    tab.click(button)
    expect panel.line() == ["ed"]
  })
}

// Ed's call has lapsed at 12:00, as above. Ann, who has sat, is alone in line, and is called at
// 12:30.
fn ann_called() -> (Panel, TestClient) {
  (panel, ed, flo) = ed_lapsed()
  for person in [signed_in("gus"), flo] { panel.leave(person) }
  panel.stand(panel.ann)
  set_clock("12:30:00")
  panel.join(panel.ann)
  (panel, ed)
}

test "a first-timer who takes their place back ends the front's call, where a join pauses it" {
  play(() => {
    (panel, ed) = ann_called()
    set_clock("13:00:00")
    wait(5s)
    (is_taken_back, since) = (each(false, true), checkpoint())
    if is_taken_back { panel.take_back(ed) } else { panel.join(ed) }
    set_clock("13:20:10")
    panel.leave(ed)
    expect panel.call_times()
      == if is_taken_back {
        ["13:20:10", "13:30:10", "15:20:10"]
      } else {
        ["12:30:00", "13:00:05", "14:50:05"]
      }

    wait(3m)
    expect mail_to("ann", since).size == if is_taken_back { 1 } else { 0 }
  })
}

test "a call that's paused stays so when one first-timer takes their place back from another" {
  play(() => {
    ((panel, ed), flo) = (ann_called(), signed_in("flo"))
    set_clock("12:35:00")
    panel.join(flo)
    panel.take_back(ed)
    set_clock("12:55:10")
    for person in [ed, flo] { panel.leave(person) }
    expect panel.call_times() == ["12:30:00", "13:00:10", "14:50:10"]
  })
}

test "a call that's paused ends when someone who has sat takes their place back ahead of it" {
  play(() => {
    panel = ann_lapsed()
    panel.time_calls(panel.hana, :two_hours)
    set_clock("12:30:00")
    ed = panel.lined_up("ed")
    panel.take_back(panel.ann)
    set_clock("13:00:00")
    for person in [copy panel.ann, ed] { panel.leave(person) }
    expect panel.line() == ["bo", "cy"]
      and panel.call_times() == ["13:00:00", "13:10:00", "15:00:00"]
  })
}

test "a call that ran out while the server was down doesn't lapse once its person is passed" {
  play(() => {
    (panel, ed) = ann_called()
    kill()
    wait(3h)
    start([])
    panel.take_back(ed)
    wait(11m)
    expect panel.line() == ["ed", "ann"]
  })
}

test "if a place is taken back just as the front sits or lapses, one comes wholly first" {
  play(() => {
    ((panel, ed, flo), is_sitting) = (ed_lapsed(), each(false, true))
    taking_back = Server.chairs.take_place_back(panel.id)
    if is_sitting {
      sitting = Server.chairs.take_chair(panel.id, Seen.of(panel.stage().offer))
      moves = [ed.new_call(taking_back), flo.new_call(sitting)]
      statuses = race(2, i => moves[i].send().status())
      expect (statuses, panel.line()) is ([200, 400], ["ed", "flo", "gus"])
        | ([200, 200], ["ed", "gus"])
      expect panel.seated().has("flo") == (statuses[1] == 200)
      return
    }

    at = panel.stage().call?.lapses_at else never
    set_clock("13:59:55")
    wait(at - Moment.from_ms(checkpoint().at) + 1ms * each(-20, -2, -1, 0, 1, 2, 20, 1_500))
    expect simulate(only: [], () => ed.post_call(taking_back).status()) == 200
    wait(5s)
    expect (panel.events_from(7), panel.line()) is (
      [("ed", :took_place_back)],
      ["ed", "flo", "gus"],
    ) | ([("flo", :lapsed), ("ed", :took_place_back)], ["ed", "gus"])
  })
}

// ## The page

// What's under the heading and the advice.
fn choices(tab: BrowserTab) -> List<Text> {
  tab.texts(css(".your-move :is(p:not(.muted), button)"))
}

test "the page offers it beside the notice, and every reader sees what a press does"
    with test_tabs {
  play(() => {
    (panel, ed, flo) = ed_lapsed()
    set_clock("13:00:00")
    (eds, flos) = (ed.open_tab(panel.address()), flo.open_tab(panel.address()))
    expect choices(eds) == [
      "Your call lapsed on Mar 1, 12:00 PM.",
      "You can take your place back, at the front of the line, until Mar 2, 12:00:00 PM. You can do that only once in this discussion.",
      button,
      "Join the line",
    ]
    expect choices(flos) == ["Take chair 2", "Leave the line"]

    eds.click(button)
    wait(2s)
    expect choices(eds) == ["Take chair 2", "Leave the line"]
      and choices(flos) == ["Leave the line"]
    expect flos.texts(css(".line li strong")) == ["ed", "flo (you)", "gus"]
    expect flos.texts(css(".lapse-time")) == ["ed’s call lapses on Mar 1, 3:00:00 PM."]
    expect flos.texts(css(".narration span"))[5..]
      == ["ed’s call lapsed", "ed took their place back"]

    for tab in [eds, flos] { tab.close() }
    panel.expect_lapse("ed", "1 15:00")
    kill()
    start([])
    expect choices(ed.open_tab(panel.address()))
      == ["Your call lapsed on Mar 1, 3:00 PM.", "Join the line"]
  })
}

test "someone who was disabled lapses with no email, and can take their place back once enabled"
    with test_tabs {
  play(() => {
    (panel, admin, (ed, ed_id)) = (full_panel(), signed_in("admin"), invited("ed"))
    panel.time_calls(panel.hana, :quarter_hour)
    panel.join(ed)
    (_, since) = (panel.lined_up("flo"), checkpoint())
    admin.send(Server.people.set_disabled(ed_id, true))
    panel.stand(panel.bo)
    wait(14m)
    expect panel.line() == ["ed", "flo"]
    wait(1m + 5s)
    expect panel.line() == ["flo"] and mail_to("ed", since).is_empty()

    set_clock("09:20:00")
    admin.send(Server.people.set_disabled(ed_id, false))
    tab = signed_in("ed").open_tab(panel.address())
    expect choices(tab)[0] == "Your call lapsed on Mar 1, 9:15 AM."
    tab.click(button)
    expect panel.line() == ["ed", "flo"]
  })
}

test "the box for a request goes with either button" with test_tabs {
  play(() => {
    (panel, ed, _) = ed_lapsed()
    (tab, is_taken_back) = (ed.open_tab(panel.address()), each(false, true))
    tab.click("Seat me when it’s my turn")
    tab.click(if is_taken_back { button } else { "Join the line" })
    wait(5s)
    if is_taken_back {
      expect tab.texts(css(".narration span"))[6..]
        == ["ed took their place back", "ed takes chair 2 by request"]
    } else {
      expect panel.line() == ["flo", "gus", "ed"] and panel.askers() == ["ed"]
    }
  })
}

test "someone who has sat is told where they'd go, and the button goes after 24 hours"
    with test_tabs {
  play(() => {
    panel = ann_lapsed()
    move_clock(24h - 10s)
    tab = panel.ann.open_tab(panel.address())
    expect tab.texts(css(".second-chance")) == [
      "You can take your place back, ahead of everyone but the first-timers, until Mar 2, 12:00:00 PM. You can do that only once in this discussion.",
    ]
    wait(4s)
    expect tab.is_visible(button)
    wait(4s)
    expect choices(tab) == ["Your call lapsed on Mar 1, 12:00 PM.", "Join the line"]
  })
}

test "it's offered beside a chair that's free to take, but not after a skip or a closing"
    with test_tabs {
  play(() => {
    (panel, ed, flo) = ed_lapsed()
    wait(10m)
    panel.skip_front(panel.hana)
    expect choices(flo.open_tab(panel.address()))[1..] == ["Join the line"]

    panel.leave(signed_in("gus"))
    tab = ed.open_tab(panel.address())
    expect tab.texts(css(".your-move button")) == ["Take chair 2", button]
    panel.hana.send(Server.discussions.close(panel.id))
    wait(2s)
    expect choices(tab) == [] and ed.send(Server.stage.current(panel.id)).second_chance_ends is none
  })
}

// Seatings by request, and lapses. Unless a scene opens one, nobody has a page open.
import calls { Seen }
import random
import sim
import test_tabs { css }
import server/scenarios {
  Checkpoint, TestClient, becomes_true, checkpoint, kill, move_clock, set_disk_fault, start, wait,
}
import ../share/call_length { CallLength }
import ./account { joined, signed_in }
import ./chairs { race }
import ./discussions
import ./main { play, set_clock }
import ./model { Cast, Loss, Model, Step, gathered, names }
import ./panel { Panel, full_panel, too_soon }
import ./people { invited }
import ./posts
import ./reminders { mail_to }
import ./stage
import ./transcript

with scenarios

test "several who have asked are seated in the line's order, as far as chairs are ready"
    with test_tabs {
  play(() => {
    panel = full_panel()
    for person in [panel.ann, panel.bo, panel.bo] { panel.say(person, "Yes") }
    for name in ["ed", "flo", "gus"] { _ = panel.lined_up(name, is_asking: true) }
    set_clock("12:00:00")
    panel.say(panel.ann, "And so")
    wait(5s)
    expect panel.seated() == ["ed", "flo", "cy", "di"] and panel.line() == ["gus"]

    wait(1h)
    expect panel.hana.open_tab(panel.address()).texts(css(".narration span"))[3..] == [
      "di takes chair 4",
      "ed takes chair 1 from ann by request",
      "flo takes chair 2 from bo by request",
    ]
  })
}

test "four empty chairs are all filled within five seconds" {
  play(() => {
    panel = full_panel()
    hal = panel.lined_up("hal")
    for person in [panel.di, panel.cy, panel.bo, panel.ann] {
      panel.stand(person)
      panel.join(person, is_asking: true)
    }

    panel.leave(hal)
    wait(5s)
    expect panel.seated() == ["di", "cy", "bo", "ann"]
  })
}

test "a seating comes when the sitter's day is up, or else when the server is back" {
  play(() => {
    panel = full_panel()
    _ = panel.lined_up("gus", is_asking: true)
    day_ends = panel.stage().seats[0].occupant?.turn_ends else never
    wait(day_ends - Moment.from_ms(checkpoint().at) - 1s)
    expect panel.line() == ["gus"]

    outage = each(0s, 3h)
    if outage > 0s {
      kill()
      wait(outage + 1s)
      start([])
    }

    wait(5s)
    gus = panel.stage().seats[0].occupant else never
    expect gus.name == "gus" and gus.posts == 0 and gus.turn_ends == gus.since + 24h
    expect day_ends + outage <= gus.since <= day_ends + outage + 5s
  })
}

test "someone whose request has ended is called and isn't seated, until they ask again" {
  play(() => {
    (panel, admin, (_, ed_id)) = (full_panel(), signed_in("admin"), invited("ed"))
    var ed = signed_in("ed")
    panel.join(ed, is_asking: true)
    match each("takes it back", "rejoins", "is disabled") {
      "takes it back" => panel.ask(ed, false)
      "rejoins" => {
        panel.leave(ed)
        panel.join(ed)
      }
      else => {
        for is_disabled in [true, false] {
          admin.send(Server.people.set_disabled(ed_id, is_disabled))
        }

        ed = signed_in("ed")
      }
    }

    panel.stand(panel.bo)
    wait(1m)
    expect panel.line() == ["ed"] and panel.stage().call is not none
    panel.ask(ed)
    wait(5s)
    expect panel.events_from(6) == [("ed", :sat_by_request(2, none))]

    // Sitting has ended that request too.
    panel.stand(ed)
    panel.join(ed)
    wait(1m)
    expect panel.line() == ["ed"]
  })
}

test "nobody is seated in a closed discussion" {
  play(() => {
    panel = full_panel()
    _ = panel.lined_up("ed", is_asking: true)
    panel.hana.send(Server.discussions.close(panel.id))
    wait(25h)
    expect panel.events_from(5) == [("hana", :closed)]
  })
}

test "if a press or a change of mind races a seating, only one of the two happens" {
  play(() => {
    panel = full_panel()
    (ed, is_pressing) = (panel.lined_up("ed", is_asking: true), each(false, true))
    panel.say(panel.ann, "One")
    moves = [
      panel.ann.new_call(Server.posts.add(panel.id, none, "Two")),
      if is_pressing {
        ed.new_call(Server.chairs.take_chair(panel.id, Seen.of(panel.stage().offer)))
      } else {
        ed.new_call(Server.requests.set(panel.id, false))
      },
    ]
    statuses = race(2, i => moves[i].send().status())
    wait(5s)
    expect (is_pressing, statuses, panel.events_from(7)) is (
      _,
      [200, 400],
      [("ed", :sat_by_request(1, some("ann")))],
    )
      | (true, [200, 200], [("ed", :sat(1, some("ann")))])
      | (false, [200, 200], [])
  })
}

// ## Lapses

test "when a first-timer's call lapses, the person behind them is seated by request"
    with test_tabs {
  play(() => {
    panel = full_panel()
    panel.time_calls(panel.hana, :two_hours)
    panel.stand(panel.ann)
    panel.sit(panel.lined_up("ed"))
    panel.join(panel.ann, is_asking: true)
    hal = panel.lined_up("hal")
    set_clock("10:00:00")
    panel.stand(panel.bo)
    set_clock("11:59:55")
    wait(4s)
    expect panel.line() == ["hal", "ann"]
    wait(6s)
    expect panel.events_from(8) == [("hal", :lapsed), ("ann", :sat_by_request(2, none))]

    tab = hal.open_tab(panel.address())
    expect tab.is_visible("hal’s call lapsed")
    expect tab.texts(css(".your-move .alert")) == ["Your call lapsed on Mar 1, 12:00 PM."]
    tab.click("Join the line")
    expect tab.texts(css(".line li small")) == ["First time"] and tab.count(css(".alert")) == 0
  })
}

test "a pause puts off a lapse, and everyone sees the new time" with test_tabs {
  play(() => {
    (panel, ed, since) = (full_panel(), joined("ed"), checkpoint())
    panel.time_calls(panel.hana, :quarter_hour)
    panel.stand(panel.ann)
    set_clock("12:00:00")
    panel.join(panel.ann)
    wait(2m + 2s)
    expect mail_to("ann", since) is [text] and text.contains("Your call lasts 15 minutes,")
    set_clock("12:06:00")
    panel.join(ed)
    set_clock("12:09:00.1")
    panel.leave(ed)
    for (reader, whose) in [(panel.ann, "Your"), (ed, "ann’s")] {
      tab = reader.open_tab(panel.address())
      expect tab.is_visible("{whose} call lapses on Mar 1, 12:18:00 PM.")
      tab.close()
    }

    set_clock("12:12:59")
    panel.expect_no_skip(panel.hana, too_soon)
    wait(2s)
    match each("is skipped", "sits", "lapses") {
      "is skipped" => panel.skip_front(panel.hana)
      "sits" => {
        wait(4m + 58s)
        panel.sit(panel.ann)
      }
      else => panel.expect_lapse("ann", "1 12:18")
    }

    wait(1h)
    expect panel.events_from(6).size == 1
  })
}

// Calls have this length, and Ed has been called at 10:00 with Flo behind him.
fn ed_called(length: CallLength) -> (Panel, TestClient) {
  panel = full_panel()
  panel.time_calls(panel.hana, length)
  (ed, _) = (panel.lined_up("ed"), panel.lined_up("flo"))
  set_clock("10:00:00")
  panel.stand(panel.bo)
  (panel, ed)
}

test "if a press races a lapse, only one of the two happens" {
  play(() => {
    (panel, ed) = ed_called(:quarter_hour)
    sitting = Server.chairs.take_chair(panel.id, Seen.of(panel.stage().offer))
    at = panel.stage().call?.lapses_at else never
    set_clock("10:14:55")
    wait(at - Moment.from_ms(checkpoint().at) + 1ms * each(-20, -3, -2, -1, 0, 1, 2, 3, 20, 1_500))
    status = simulate(only: [], () => ed.post_call(sitting).status())
    wait(5s)
    expect (status, panel.events_from(6)) is (200, [("ed", :sat(2, none))])
      | (400, [("ed", :lapsed)])
    expect panel.seated().has("ed") == (status == 200) and panel.line() == ["flo"]
  })
}

test "a new length is only for calls that begin afterwards" {
  play(() => {
    (first, second, eds, flos) = each<(CallLength, CallLength, Text, Text?)>(
      (:day, :quarter_hour, "2 10:00", "2 10:15"),
      (:quarter_hour, :no_limit, "1 10:15", none),
    )
    (panel, _) = ed_called(first)
    wait(5m)
    panel.time_calls(signed_in("admin"), second)
    panel.expect_lapse("ed", eds)
    expect panel.lapse_time() == flos
    if flos is some(minute) { panel.expect_lapse("flo", minute) }
  })
}

test "a call that's yet to begin takes a new length, and one that's paused keeps its own" {
  play(() => {
    panel = full_panel()
    panel.stand(panel.bo)
    panel.sit(panel.lined_up("ed"))
    panel.join(panel.bo)
    panel.time_calls(panel.hana, :quarter_hour)
    wait(24h + 5m)
    expect panel.lapse_time() == "2 09:15"

    panel.time_calls(panel.hana, :two_hours)
    _ = panel.lined_up("flo")
    panel.expect_lapse("flo", "2 11:05")
    panel.expect_lapse("bo", "2 11:15")
  })
}

test "a call that began with no limit never lapses, and has no second email" with test_tabs {
  play(() => {
    (panel, _) = ed_called(:no_limit)
    since = checkpoint()
    wait(72h)
    panel.time_calls(panel.hana, :quarter_hour)
    wait(1h)
    expect panel.line() == ["ed", "flo"] and panel.lapse_time() is none
    expect mail_to("ed", since) is [text] and text.contains("Your call has no time limit.")
    expect panel.bo.open_tab(panel.address()).texts(css(".line > small:not(.order)"))
      == ["Calls last 15 minutes.", "ed’s call began with no limit, so it won’t lapse."]
    panel.skip_front(panel.hana)
    expect panel.lapse_time() == "4 11:15"
  })
}

test "nothing lapses in a closed discussion" {
  play(() => {
    (panel, _) = ed_called(:quarter_hour)
    panel.hana.send(Server.discussions.close(panel.id))
    wait(1h)
    expect panel.events_from(6) == [("hana", :closed)]
  })
}

test "time while the server is down counts, but nothing lapses for ten minutes after it starts" {
  play(() => {
    (outage, eds, flos) = each((175m, "1 13:10", "1 13:25"), (7m, "1 10:22", "1 10:37"))
    (panel, ed) = ed_called(:quarter_hour)
    wait(5m)
    kill()
    wait(outage)
    start([])
    expect panel.lapse_time() == eds
    wait(9m)
    if each(false, true) { return panel.sit(ed) }
    panel.expect_lapse("ed", eds)
    panel.expect_lapse("flo", flos)
  })
}

test "a restart doesn't put off a lapse that's over ten minutes away, even on a full disk" {
  play(() => {
    (panel, _) = ed_called(:quarter_hour)
    kill()
    set_disk_fault(:full, optional: true)
    start([])
    expect panel.lapse_time() == "1 10:15"
    set_disk_fault(:ok)
    wait(1m)  // A jump of the clock would skip the job's next try.
    panel.expect_lapse("ed", "1 10:15")
  })
}

test "if a crash leaves no room to copy the data, people can read, and the ten minutes wait" {
  play(() => {
    (panel, _) = ed_called(:quarter_hour)
    set_disk_fault(:full)

    // The store may have kept room for one copy.
    for _ in 0..2 {
      kill()
      start([])
    }

    wait(20m)
    expect panel.line() == ["ed", "flo"]

    // A change may come before the job has tried again, and mustn't lose the alarm.
    set_disk_fault(:ok)
    if each(false, true) {
      posting = Server.posts.add(panel.id, none, "Back")
      expect becomes_true(1m, () => panel.ann.post_call(posting).status() == 200)
    }

    wait(9m)
    expect panel.line() == ["ed", "flo"]
    wait(3m)
    expect panel.line() == ["flo"]
  })
}

test "a skip waits for those ten minutes too, even if it's the first change that can be saved" {
  play(() => {
    (panel, _) = ed_called(:no_limit)
    set_disk_fault(:full)
    for _ in 0..2 {
      kill()
      start([])
    }

    wait(20m)
    expect panel.stage().call is some(call) and not call.is_absent
    set_disk_fault(:ok)
    skip = Server.chairs.skip(panel.id, panel.stage().line[0].person_id)
    expect not becomes_true(1m, () => panel.hana.post_call(skip).status() == 200)
    wait(8m)
    expect panel.hana.send(skip) fails e and e.message.starts_with("The server has been back")
    wait(3m)
    panel.hana.send(skip)
  })
}

test "someone who asks before their overdue call has lapsed is seated" {
  play(() => {
    (panel, ed) = ed_called(:quarter_hour)
    kill()
    wait(1h)
    start([])
    panel.ask(ed)
    wait(11m)
    expect panel.events_from(6) == [("ed", :sat_by_request(2, none))]
  })
}

test "a call that has already run out isn't saved by a first-timer who then joins" {
  play(() => {
    (panel, ed) = (full_panel(), joined("ed"))
    panel.time_calls(panel.hana, :quarter_hour)
    panel.stand(panel.ann)
    panel.join(panel.ann)
    kill()
    wait(1h)
    start([])
    panel.join(ed)
    wait(10m - 2s)
    expect panel.line() == ["ed", "ann"]
    wait(6s)
    expect panel.events_from(6) == [("ann", :lapsed)]
    panel.expect_lapse("ed", "1 10:15")
  })
}

test "two calls that lapse at the same instant both do" {
  play(() => {
    panel = full_panel()
    panel.time_calls(panel.hana, :quarter_hour)
    panel.stand(panel.ann)
    for person in [copy panel.ann, joined("ed")] {
      panel.join(person)
      kill()
      wait(1h)
      start([])
    }

    wait(10m + 5s)
    expect panel.events_from(6) == [("ann", :lapsed), ("ed", :lapsed)]
  })
}

test "a lapse and the seating after it each happen once, even if the server crashes or its disk fails" {
  play(() => {
    panel = full_panel()
    panel.time_calls(panel.hana, :quarter_hour)
    _ = (panel.lined_up("ed"), panel.lined_up("flo", is_asking: true))
    panel.stand(panel.bo)
    wait(15m - 1s)
    simulate(() => wait(3s))
    wait(12m)
    expect panel.events_from(6) == [("ed", :lapsed), ("flo", :sat_by_request(2, none))]
  })
}

// ## Against the model

// These are weighted so that a line forms.
fn moves_that_run_calls_out(expected: Model) -> List<model.Move> {
  var moves: List<model.Move> = [
    :join, :join, :join, :join_asking, :join_asking, :ask(true), :ask(false), :leave, :stand,
    :post("Yes"), expected.sit_as_shown(), :skip(expected.absentee() else ""),
    :time_calls(:quarter_hour), :time_calls(:two_hours),
  ]
  moves.grow_by(12, :take_back(false))
  moves.grow_by(3, :take_back(true))
  moves
}

fn compare(cast: Cast, expected: Model, since: Checkpoint) {
  origin = Moment.from_ms(since.at)
  shown = cast.clients["hana"].send(Server.stage.current(cast.id))
  expect shown.line.map(it => (it.name, it.has_asked))
    == expected.line().map(it => (it, expected.asked.has(it)))
  expect shown.seats.map(seat => seat.occupant.map(it => (it.name, (it.since - origin) / 1m)))
    == [1, 2, 3, 4].map(chair => expected.in_chair(chair).map(it => (it.name, it.minute)))
  expect (shown.call?.lapses_at).map(at => (at - origin) / 1m) == expected.lapse_minute()
  cast.compare_skips_and_emails(expected, shown, since)

  entries = cast.clients["hana"].send(Server.transcript.page(cast.id, none)).entries
  expect entries.map(it => (it.name, it.event is :lapsed, it.event is :sat_by_request(_, _)))
    == expected.remarks.map(it => (it.name, it.words == "lapsed", it.words.ends_with("by request")))
  expect entries.map(it => it.event is :took_place_back)
    == expected.remarks.map(it => it.words == "took their place back")
  for name in names {
    theirs = cast.clients[name].send(Server.stage.current(cast.id))
    notice = theirs.notice.map(it => match it {
      :skipped(at) => Loss.skipped((at - origin) / 1m)
      :lapsed(at) => Loss.lapsed((at - origin) / 1m)
    })

    expect (name, notice) == (name, expected.notices.get(name))
    expect (name, theirs.second_chance_ends.map(at => (at - origin) / 1m))
      == (name, expected.second_chance_ends(name))
    if notice is not none and theirs.second_chance_ends is none {
      expect not cast.make(Step { name, move: :take_back(false) })
    }
  }
}

test "whatever anyone does, and whenever the server is down, the line moves as the model's does" (
  seed: sim.Seed,
) {
  set_time_limit(2m)
  var rng = random.new(seed)
  play(() => {
    (cast, since) = (gathered(), checkpoint())
    var expected = Model {}
    cast.make_in_both(edit expected, "hana", :time_calls(:quarter_hour))
    cast.fill_chairs_in_both(edit expected)

    // The model has no seconds, so this ends before the calls and the jobs have taken a minute.
    while 1ms * (checkpoint().at - since.at) < 1m * expected.minute + 55s {
      match rng.below(10) {
        0 => {
          minutes = 1 + rng.below(30)
          kill()
          wait(1m * minutes)
          start([])
          expected.go_down_for(minutes)
        }
        1..=4 => pass_until_something_happens(edit expected, 1 + rng.below(40))
        else => {
          steps = expected.likely_steps(_ => moves_that_run_calls_out(expected))
          Step { name, move } = steps[rng.below(steps.size)]
          cast.make_in_both(edit expected, name, move)
        }
      }

      wait(1.5s)
      compare(cast, expected, since)
    }
  })
}

// Nothing is backdated, so the clock mustn't jump past a move or an email.
fn pass_until_something_happens(edit expected: Model, most_minutes: Int) {
  earlier = copy expected
  for _ in 0..most_minutes {
    expected.pass(1)
    if expected.remarks != earlier.remarks or expected.emailed != earlier.emailed { break }
  }

  move_clock(1m * (expected.minute - earlier.minute) - 5s)
  wait(5s)
}

// Seatings by request. Unless a scene opens one, nobody has a page open.
import calls { Seen }
import test_tabs { css }
import server/scenarios { checkpoint, kill, start, wait }
import ./account { signed_in }
import ./chairs { Panel, full_panel, race }
import ./main { play, set_clock }
import ./people { invited }
import ./posts { say }
import ./requests { ask, lined_up_asking }
import ./transcript { ShownEvent }
import ./discussions

with scenarios

// Who did what, from entry `number` on.
pub fn events_from(panel: Panel, number: Int) -> List<(Text, ShownEvent)> {
  entries = panel.hana.send(Server.transcript.page(panel.id, none)).entries
  entries.filter(it => it.number >= number).map(it => (it.name, it.event))
}

test "several who have asked are seated in the line's order, as far as chairs are ready"
    with test_tabs {
  play(() => {
    panel = full_panel()
    for person in [panel.ann, panel.bo, panel.bo] { say(panel, person, "Yes") }
    for name in ["ed", "flo", "gus"] { _ = lined_up_asking(panel, name) }
    set_clock("12:00:00")
    say(panel, panel.ann, "And so")
    wait(5s)
    expect panel.seated() == ["ed", "flo", "cy", "di"] and panel.line() == ["gus"]

    wait(1h)
    expect panel.hana.open_tab(panel.address()).texts(css(".direction span"))[3..] == [
      "di takes chair 4",
      "ed takes chair 1 from ann by request",
      "flo takes chair 2 from bo by request",
    ]
  })
}

test "four empty chairs are all filled within five seconds" {
  play(() => {
    panel = full_panel()
    hal = panel.lined_up("hal")
    for person in [panel.di, panel.cy, panel.bo, panel.ann] {
      panel.stand(person)
      person.send(Server.chairs.join_line(panel.id, true))
    }

    hal.send(Server.chairs.leave_line(panel.id))
    wait(5s)
    expect panel.seated() == ["di", "cy", "bo", "ann"]
  })
}

test "a seating comes when the sitter's day is up, or else when the server is back" {
  play(() => {
    panel = full_panel()
    _ = lined_up_asking(panel, "gus")
    day_ends = panel.stage().seats[0].occupant?.turn_ends else never
    wait(day_ends - Moment.from_ms(checkpoint().at) - 1s)
    expect panel.line() == ["gus"]

    outage = each(0s, 3h)
    if outage > 0s {
      kill()
      wait(outage + 1s)
      start([])
    }

    wait(5s)
    gus = panel.stage().seats[0].occupant else never
    expect gus.name == "gus" and gus.posts == 0 and gus.turn_ends == gus.since + 24h
    expect day_ends + outage <= gus.since <= day_ends + outage + 5s
  })
}

test "someone whose request has ended is called and isn't seated, until they ask again" {
  play(() => {
    (panel, admin, (_, ed_id)) = (full_panel(), signed_in("admin"), invited("ed"))
    var ed = signed_in("ed")
    ed.send(Server.chairs.join_line(panel.id, true))
    match each("takes it back", "rejoins", "is disabled") {
      "takes it back" => ask(panel, ed, false)
      "rejoins" => {
        ed.send(Server.chairs.leave_line(panel.id))
        panel.join(ed)
      }
      else => {
        for is_disabled in [true, false] {
          admin.send(Server.people.set_disabled(ed_id, is_disabled))
        }

        ed = signed_in("ed")
      }
    }

    panel.stand(panel.bo)
    wait(1m)
    expect panel.line() == ["ed"] and panel.stage().call is not none
    ask(panel, ed)
    wait(5s)
    expect events_from(panel, 6) == [("ed", :sat_by_request(2, none))]

    // Sitting has ended that request too.
    panel.stand(ed)
    panel.join(ed)
    wait(1m)
    expect panel.line() == ["ed"]
  })
}

test "nobody is seated in a closed discussion" {
  play(() => {
    panel = full_panel()
    _ = lined_up_asking(panel, "ed")
    panel.hana.send(Server.discussions.close(panel.id))
    wait(25h)
    expect events_from(panel, 5) == [("hana", :closed)]
  })
}

test "if a press or a change of mind races a seating, only one of the two happens" {
  play(() => {
    panel = full_panel()
    (ed, is_pressing) = (lined_up_asking(panel, "ed"), each(false, true))
    say(panel, panel.ann, "One")
    moves = [
      panel.ann.new_call(Server.posts.add(panel.id, none, "Two")),
      if is_pressing {
        ed.new_call(Server.chairs.take_chair(panel.id, Seen.of(panel.stage().offer)))
      } else {
        ed.new_call(Server.requests.set(panel.id, false))
      },
    ]
    statuses = race(2, i => moves[i].send().status())
    wait(5s)
    expect (is_pressing, statuses, events_from(panel, 7)) is (
      _,
      [200, 400],
      [("ed", :sat_by_request(1, some("ann")))],
    )
      | (true, [200, 200], [("ed", :sat(1, some("ann")))])
      | (false, [200, 200], [])
  })
}

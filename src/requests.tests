import test_tabs { css }
import server/scenarios { kill, start, stored_rows, wait }
import ./account { joined, signed_in }
import ./chairs { race }
import ./discussions { opened }
import ./main { play }
import ./panel { Panel, full_panel }
import ./people { invited }
import ./requests

with scenarios

test "a request is off until it's made, and every reader sees it" with test_tabs {
  play(() => {
    (panel, box) = (full_panel(), "Seat me when it’s my turn")
    (eds, bos) = (joined("ed").open_tab(panel.address()), panel.bo.open_tab(panel.address()))
    marked = css(".line li:has(.has-asked) strong")
    _ = panel.lined_up("flo")
    expect not eds.is_checked(box)
    eds.click(box)
    eds.click("Join the line")
    for has_asked in [true, false] {
      wait(2s)
      expect eds.is_checked(box) == has_asked
      expect bos.texts(marked) == if has_asked { ["ed"] } else { [] }
      eds.click(box)
    }

    wait(2s)
    expect bos.texts(css(".has-asked")) == ["Asked to be seated"]
    for label in ["Leave the line", "Leave"] { eds.click(label) }
    wait(2s)
    eds.click("Join the line")
    expect not eds.is_checked(box) and panel.askers() == [] and panel.line() == ["flo", "ed"]
  })
}

test "asking moves nobody, isn't another join, is for one line only, and survives a restart" {
  play(() => {
    panel = full_panel()
    other = Panel { ..panel, id: opened(panel.hana) }
    [_, flo, _] = ["ed", "flo", "gus"].map(name => panel.lined_up(name)) else never
    other.join(flo)
    tallies = stored_rows().filter(it => it.table.ends_with("tallies"))
    panel.ask(flo)
    expect tallies != [] and stored_rows().filter(it => it.table.ends_with("tallies")) == tallies

    kill()
    start([])
    expect panel.line() == ["ed", "flo", "gus"]
      and panel.askers() == ["flo"]
      and other.askers() == []
  })
}

test "only someone in an open discussion's line can ask, and an admin can't ask for them" {
  play(() => {
    panel = full_panel()
    ed = panel.lined_up("ed")
    for other in [signed_in("admin"), copy panel.ann] {
      expect panel.ask(other) fails e and e.message == "You're not in line."
    }

    panel.hana.send(Server.discussions.close(panel.id))
    expect panel.ask(ed) fails e and e.message == "This discussion has closed."
    expect panel.askers() == []
  })
}

test "disabling someone ends all their requests, even one that's on its way, and nobody else's" {
  play(() => {
    (panel, admin, (ed, ed_id)) = (full_panel(), signed_in("admin"), invited("ed"))
    other = Panel { ..panel, id: opened(panel.hana) }
    _ = panel.lined_up("flo", is_asking: true)
    other.join(panel.ann)
    for it in [panel, other] { it.join(ed) }
    other.ask(ed)
    moves = [
      ed.new_call(Server.requests.set(panel.id, true)),
      admin.new_call(Server.people.set_disabled(ed_id, true)),
    ]
    expect race(2, i => moves[i].send().status()) is [200 | 401, 200]
    admin.send(Server.people.set_disabled(ed_id, false))
    expect panel.askers() == ["flo"] and other.askers() == [] and panel.line() == ["flo", "ed"]
  })
}

test "only the sitter whose chair is next is warned, and only while the front has asked"
    with test_tabs {
  play(() => {
    panel = full_panel()
    for person in [panel.ann, panel.bo] { panel.say(person, "One") }
    (ed, _) = (panel.lined_up("ed"), panel.lined_up("flo", is_asking: true))
    [anns, bos] = [panel.ann, panel.bo].map(it => it.open_tab(panel.address())) else never
    warning = "ed has asked to be seated, so your second post will end your sitting."
    for is_asking in [true, false] {
      panel.ask(ed, is_asking)
      wait(2s)
      expect anns.texts(css("form .alert")) == if is_asking { [warning] } else { [] }
      expect anns.has_text(css(".your-move"), "end your sitting") == is_asking
      expect not bos.screen().contains("end your sitting")
    }
  })
}

test "after a seating by request, a third post from an old screen is refused and kept"
    with test_tabs {
  play(() => {
    panel = full_panel()
    panel.say(panel.ann, "One")
    (_, tab) = (panel.lined_up("ed", is_asking: true), panel.ann.open_tab(panel.address()))
    tab.type("Your post", "Three")
    tab.set_network(:late_request(6s), only: "/_calls/posts/add")
    tab.click("Post")
    panel.say(panel.ann, "Two")
    wait(20s)
    expect tab.is_visible("That wasn't posted, because you don't have a chair now.")
    expect tab.value("Your post") == "Three" and panel.seated() == ["ed", "bo", "cy", "di"]
  })
}

test "a request that's slow to arrive doesn't undo taking it back" with test_tabs {
  play(() => {
    (panel, box) = (full_panel(), "Seat me when it’s my turn")
    tab = panel.lined_up("ed").open_tab(panel.address())
    tab.set_network(:late_request(5s), only: "/_calls/requests/set")
    tab.click(box)
    tab.set_network(:ok)
    wait(1s)
    tab.click(box)
    wait(1m)
    expect panel.askers() == [] and not tab.is_checked(box)
  })
}

import test_tabs { css }
import server/scenarios { TestClient, kill, start, stored_rows, wait }
import ./account { joined, signed_in }
import ./chairs { Panel, full_panel, race }
import ./discussions { opened }
import ./main { play }
import ./people { invited }
import ./requests

with scenarios

pub fn ask(panel: Panel, person: TestClient, is_asking: Bool = true) {
  person.send(Server.requests.set(panel.id, is_asking))
}

// Returns a new member, who asked to be seated as they joined the line.
pub fn lined_up_asking(panel: Panel, name: Str) -> TestClient {
  person = joined(name)
  person.send(Server.chairs.join_line(panel.id, true))
  person
}

fn askers(panel: Panel) -> List<Text> {
  panel.stage().line.filter(it => it.has_asked).map(it => it.name)
}

test "a request is off until it's made, and every reader sees it" with test_tabs {
  play(() => {
    (panel, box) = (full_panel(), "Seat me when it’s my turn")
    (eds, bos) = (joined("ed").open_tab(panel.address()), panel.bo.open_tab(panel.address()))
    marked = css(".line li:has(.has-asked) strong")
    _ = panel.lined_up("flo")
    expect not eds.is_checked(box)
    eds.click(box)
    eds.click("Join the line")
    for has_asked in [true, false] {
      wait(2s)
      expect eds.is_checked(box) == has_asked
      expect bos.texts(marked) == if has_asked { ["ed"] } else { [] }
      eds.click(box)
    }

    wait(2s)
    expect bos.texts(css(".has-asked")) == ["Asked to be seated"]
    for label in ["Leave the line", "Leave"] { eds.click(label) }
    wait(2s)
    eds.click("Join the line")
    expect not eds.is_checked(box) and askers(panel) == [] and panel.line() == ["flo", "ed"]
  })
}

test "asking moves nobody, isn't another join, is for one line only, and survives a restart" {
  play(() => {
    panel = full_panel()
    other = Panel { ..panel, id: opened(panel.hana) }
    [_, flo, _] = ["ed", "flo", "gus"].map(name => panel.lined_up(name)) else never
    other.join(flo)
    tallies = stored_rows().filter(it => it.table.ends_with("tallies"))
    ask(panel, flo)
    expect tallies != [] and stored_rows().filter(it => it.table.ends_with("tallies")) == tallies

    kill()
    start([])
    expect panel.line() == ["ed", "flo", "gus"] and askers(panel) == ["flo"] and askers(other) == []
  })
}

test "only someone in an open discussion's line can ask, and an admin can't ask for them" {
  play(() => {
    panel = full_panel()
    ed = panel.lined_up("ed")
    for other in [signed_in("admin"), copy panel.ann] {
      expect ask(panel, other) fails e and e.message == "You're not in line."
    }

    panel.hana.send(Server.discussions.close(panel.id))
    expect ask(panel, ed) fails e and e.message == "This discussion has closed."
    expect askers(panel) == []
  })
}

test "disabling someone ends all their requests, even one that's on its way, and nobody else's" {
  play(() => {
    (panel, admin, (ed, ed_id)) = (full_panel(), signed_in("admin"), invited("ed"))
    other = Panel { ..panel, id: opened(panel.hana) }
    _ = lined_up_asking(panel, "flo")
    other.join(panel.ann)
    for it in [panel, other] { it.join(ed) }
    ask(other, ed)
    moves = [
      ed.new_call(Server.requests.set(panel.id, true)),
      admin.new_call(Server.people.set_disabled(ed_id, true)),
    ]
    expect race(2, i => moves[i].send().status()) is [200 | 401, 200]
    admin.send(Server.people.set_disabled(ed_id, false))
    expect askers(panel) == ["flo"] and askers(other) == [] and panel.line() == ["flo", "ed"]
  })
}

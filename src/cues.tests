import test_tabs { css }
import server/scenarios { becomes_true, wait }
import ./chairs { full_panel }
import ./main { play }
import ./posts { say }
import ./discussions

with scenarios

test "the lobby tells the front, and nobody else, when a chair is ready" with test_tabs {
  play(() => {
    panel = full_panel()
    (ed, flo) = (panel.lined_up("ed").open_tab("/"), panel.lined_up("flo").open_tab("/"))
    expect ed.count(css(".cue")) == 0
    for text in ["One", "Two"] { say(panel, panel.ann, text) }
    expect becomes_true(3s, () => ed.is_visible("It’s your turn in “Ban cars?”"))
    expect flo.count(css(".cue")) == 0

    panel.hana.send(Server.discussions.close(panel.id))
    expect becomes_true(3s, () => ed.count(css(".cue")) == 0)
  })
}

test "the host sees how long a chair has been ready for this person" with test_tabs {
  play(() => {
    panel = full_panel()
    for name in ["ed", "flo"] { _ = panel.lined_up(name) }
    expect panel.stage().ready_since is none
    wait(27h)
    say(panel, panel.bo, "Where's Ed?")
    tab = panel.hana.open_tab(panel.address())
    expect tab.texts(css(".ready-since")) == ["Called 3 hours ago"]

    // Flo's turn has only just come, however long Ann has sat.
    tab.click("Skip ed")
    tab.click("Skip them")
    expect tab.texts(css(".ready-since")) == ["Called now"]
  })
}

test "a cue comes only when the sitter's day is up, and leads to the chair" with test_tabs {
  play(() => {
    panel = full_panel()
    ed = panel.lined_up("ed")
    wait(24h - 10s)
    tab = ed.open_tab("/")
    expect tab.count(css(".cue")) == 0
    expect becomes_true(20s, () => tab.count(css(".cue")) == 1)
    wait(1s)
    tab.click(css(".cue"))
    expect tab.address() == panel.address() and tab.is_visible("Take ann’s chair")
  })
}

// The chairs and the line, through the page.
import test_tabs { BrowserTab, css }
import server/scenarios { anonymous, becomes_true, checkpoint, kill, start, wait }
import ./account { joined, mailed_code, signed_in }
import ./chairs
import ./discussions { opened }
import ./main { play, set_clock }
import ./panel { full_panel, too_soon }
import ./people
import ./people { invited }
import ./reset

with scenarios, test_tabs

fn chairs_on(tab: BrowserTab) -> List<Text> { tab.texts(css(".seat strong")) }
fn line_on(tab: BrowserTab) -> List<Text> { tab.texts(css(".line li strong")) }
fn flagged_on(tab: BrowserTab) -> List<Text> { tab.texts(css(".seat:has(.next-flag) strong")) }

test "with nobody in line, one press takes an empty chair" {
  play(() => {
    tab = joined("ann").open_tab("/discussions/{opened(joined("hana"))}")
    expect chairs_on(tab) == ["Empty", "Empty", "Empty", "Empty"]
    tab.click("Take chair 1")
    expect chairs_on(tab) == ["ann (you)", "Empty", "Empty", "Empty"]
    expect tab.is_visible("You’re in chair 1") and tab.is_visible("Nobody is waiting for a chair.")
    expect tab.has_text(css(".your-move"), "Yours isn’t the next chair")
    expect tab.is_visible("Chair 2 is empty. The first in line can take it now.")

    wait(1s)
    tab.click("Stand up")
    tab.click("Give it up")
    expect chairs_on(tab)[0] == "Empty"
  })
}

test "everyone sees whose chair is next, and it's offered when the day is up" {
  play(() => {
    panel = full_panel()
    ed = panel.lined_up("ed")
    wait(24h - 1m)
    [eds, anns, hanas] =
      [ed, panel.ann, panel.hana].map(it => it.open_tab(panel.address())) else never
    when = "write 2 more posts, or on Mar 2, 9:00 AM."
    expect eds.is_visible("ann’s chair is next. You can take it after they {when}")
    expect anns.is_visible("Your chair is next. ed can take it after you {when}")
    expect anns.has_text(css(".your-move"), "Yours is the next chair")
    expect flagged_on(hanas) == ["ann"] and not eds.is_visible("Take ann’s chair")

    expect becomes_true(70s, () => eds.is_visible("It’s your turn"))
    wait(3s)
    expect anns.has_text(css(".your-move"), "you can be replaced at any moment")
    eds.click("Take ann’s chair")
    expect becomes_true(3s, () => chairs_on(hanas) == ["ed", "bo", "cy", "di"])
    expect flagged_on(hanas) == ["bo"] and anns.is_visible("You’re in the audience")
  })
}

test "the line shows first-timers first, and tells a newcomer where they'd stand" {
  play(() => {
    panel = full_panel()
    panel.stand(panel.cy)
    panel.stand(panel.di)
    panel.join(panel.cy)
    _ = panel.lined_up("ed")
    expect panel.di.open_tab(panel.address()).has_text(css(".your-move"), "You’d be number 3")

    tab = joined("flo").open_tab(panel.address())
    expect tab.has_text(css(".your-move"), "You’d be number 2")
    tab.click("Join the line")
    expect tab.is_visible("You’re number 2 in line") and not tab.is_visible("Take chair 3")
    expect line_on(tab) == ["ed", "flo (you)", "cy"] and tab.texts(css(".line .badge")) == ["3"]
    expect tab.texts(css(".line li small"))
      == ["First time", "Called now", "First time", "Has sat before"]
    expect tab.is_visible("Chair 3 is empty. ed can take it now.") and not tab.is_visible("Skip ed")

    wait(1s)
    tab.click("Leave the line")
    tab.click("Leave")
    expect line_on(tab) == ["ed", "cy"]
  })
}

test "the host's skip removes one person, even if its reply is lost" {
  play(() => {
    panel = full_panel()
    for name in ["ed", "flo"] { _ = panel.lined_up(name) }
    wait(24h + 10m)
    tab = panel.hana.open_tab(panel.address())
    expect not tab.is_visible("Skip flo")
    tab.click("Skip ed")
    tab.set_network(:lost_reply(1), only: "/_calls/chairs/skip")
    tab.click("Skip them")
    wait(45s)
    expect line_on(tab) == ["flo"] and not tab.screen().contains("nobody was skipped")
  })
}

test "a first-timer sits in one press if only those who have sat are waiting" {
  play(() => {
    panel = full_panel()
    panel.stand(panel.cy)
    panel.join(panel.cy)
    tab = joined("ed").open_tab(panel.address())
    tab.click("Take chair 3")
    expect chairs_on(tab) == ["ann", "bo", "ed (you)", "di"] and line_on(tab) == ["cy"]
  })
}

test "staff are offered Close, and Skip once the front is absent, which shows under their name" {
  play(() => {
    (panel, (sam, _)) = (full_panel(), invited("sam", :staff))
    _ = panel.lined_up("ed")
    for text in ["One", "Two"] { panel.say(panel.ann, text) }
    tab = sam.open_tab(panel.address())
    expect tab.is_visible("Close discussion") and not tab.is_visible("Skip ed")
    expect tab.has_text(css(".why-not-skip"), "you can skip them from 9:10:0")
    panel.expect_no_skip(sam, too_soon)

    set_clock("09:10:10")
    wait(3s)
    expect panel.skip_front(panel.bo) fails e and e.kind is :forbidden
    tab.click("Skip ed")
    tab.click("Skip them")
    expect tab.is_visible("sam skips ed in the line") and panel.line().is_empty()
  })
}

test "the host is told why they can't skip yet, and sees the same time as the person called" {
  play(() => {
    panel = full_panel()
    (ed, flo) = (panel.lined_up("ed"), panel.lined_up("flo"))
    [hanas, eds, flos] = [panel.hana, ed, flo].map(it => it.open_tab(panel.address())) else never
    expect hanas.is_visible("You can’t skip them yet, since no chair is ready.")
    expect not hanas.is_visible("Skip ed")

    set_clock("09:05:30")
    panel.stand(panel.bo)
    wait(3s)
    expect hanas.is_visible("They get ten minutes to sit, so you can skip them from 9:15:30 AM.")
    expect eds.is_visible("Take your chair soon. You can be skipped from 9:15:30 AM.")
    expect not hanas.is_visible("Skip ed") and not flos.screen().contains("9:15")

    set_clock("09:15:30")
    wait(3s)
    expect eds.is_visible("Take your chair now. You can be skipped at any moment.")
    expect hanas.is_visible("Skip ed") and hanas.count(css(".why-not-skip")) == 0
  })
}

test "a host can skip themselves, on the same terms as anyone else" {
  play(() => {
    panel = full_panel()
    panel.time_calls(panel.hana, :quarter_hour)
    panel.join(panel.hana)
    _ = panel.lined_up("ed")
    panel.stand(panel.bo)
    wait(9m)
    tab = panel.hana.open_tab(panel.address())
    expect not tab.is_visible("Skip hana")

    wait(1m + 3s)
    tab.click("Skip hana")
    tab.click("Skip them")
    expect tab.is_visible("hana skips hana in the line") and line_on(tab) == ["ed"]
    expect tab.texts(css(".your-move :is(.alert, button)"))
      == ["You were skipped on Mar 1, 9:10 AM.", "Join the line"]
  })
}

test "before a skip, the host is told whom" {
  play(() => {
    panel = full_panel()
    for name in ["ed", "flo"] { _ = panel.lined_up(name) }
    wait(24h + 10m)
    tab = panel.hana.open_tab(panel.address())
    tab.click("Skip ed")
    expect tab.is_visible("Skip ed?")
    tab.click("Cancel")
    expect panel.line() == ["ed", "flo"]
  })
}

test "saying no keeps your chair, your place in line, or the discussion open" {
  play(() => {
    panel = full_panel()
    ed = panel.lined_up("ed")
    before = panel.stage()
    (person, button, refusal) = each(
      (panel.ann, "Stand up", "Stay"),
      (ed, "Leave the line", "Stay"),
      (panel.hana, "Close discussion", "Cancel"),
    )
    tab = person.open_tab(panel.address())
    tab.click(button)
    tab.click(refusal)
    expect panel.stage() == before
  })
}

test "a namesake's chair isn't yours" {
  play(() => {
    panel = full_panel()
    (admin, since) = (signed_in("admin"), checkpoint())
    admin.send(Server.people.invite("ann", "other@example.com", :member))
    anonymous().send(Server.reset.set_password(mailed_code("other", since), "a-password"))
    tab = signed_in("other").open_tab(panel.address())
    tab.click("Join the line")
    expect chairs_on(tab) == ["ann", "bo", "cy", "di"] and line_on(tab) == ["ann (you)"]
    expect tab.has_text(css(".whose-next"), "ann’s chair is next. You can take it after they")
  })
}

test "someone who has watched the line move takes their chair with one press" {
  play(() => {
    panel = full_panel()
    ed = panel.lined_up("ed")
    tab = panel.lined_up("flo").open_tab(panel.address())
    for text in ["One", "Two"] { panel.say(panel.ann, text) }
    panel.sit(ed)
    wait(30s)
    for text in ["One", "Two"] { panel.say(panel.bo, text) }
    wait(30s)
    tab.click("Take bo’s chair")
    expect panel.seated() == ["ed", "flo", "cy", "di"]
  })
}

test "a press that was meant for an empty chair doesn't unseat whoever has just become next" {
  play(() => {
    panel = full_panel()
    ed = joined("ed")
    for text in ["One", "Two"] { panel.say(panel.ann, text) }
    panel.stand(panel.bo)
    panel.join(panel.bo)
    tab = panel.bo.open_tab(panel.address())
    panel.join(ed)
    panel.sit(ed)
    expect becomes_true(3s, () => tab.is_visible("Take ann’s chair"))
    tab.click("Take ann’s chair")
    expect panel.seated() == ["ann", "ed", "cy", "di"]

    wait(1s)
    tab.click("Take ann’s chair")
    expect panel.seated() == ["bo", "ed", "cy", "di"]
  })
}

test "someone who was skipped is told when, until they next join that line" {
  play(() => {
    panel = full_panel()
    ed = panel.lined_up("ed")
    panel.stand(panel.bo)
    set_clock("09:30:00.1")
    panel.skip_front(panel.hana)
    elsewhere = opened(panel.hana)
    ed.send(Server.chairs.join_line(elsewhere))
    expect panel.stage().notice is none and ed.send(Server.stage.current(elsewhere)).notice is none

    kill()
    start([])
    tab = ed.open_tab(panel.address())
    expect tab.texts(css(".your-move :is(.alert, button)"))
      == ["You were skipped on Mar 1, 9:30 AM.", "Take chair 2"]

    panel.join(ed)
    panel.leave(ed)
    wait(2s)
    expect tab.texts(css(".your-move :is(.alert, button)")) == ["Take chair 2"]
  })
}

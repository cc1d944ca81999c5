import test_tabs
import server/scenarios { kill, move_clock, start, wait }
import ./account { joined, signed_in }
import ./chairs { race }
import ./discussions { Topic, opened }
import ./main { play, set_clock }
import ./panel { Panel, full_panel }
import ./posts

with scenarios

const lifts = "a day, and you've reached that limit. It lifts at 00:00 UTC on 2027-03-02."

test "an eleventh topic waits in its form until midnight, even after a restart" with test_tabs {
  play(() => {
    cy = if each(false, true) { signed_in("admin") } else { joined("cy") }
    expect opened(cy, "\u{200e}") fails e and e.kind is :invalid
    for _ in 0..10 { _ = opened(cy) }
    set_clock("23:50:00")
    kill()
    start([])

    set_clock("23:59:00")
    tab = cy.open_tab("/new")
    tab.type("Topic", "Ban vans?")
    tab.type("Introduction", "All of them.")
    tab.click("Set out the chairs")
    expect tab.is_visible("You may open 10 topics {lifts}")
    expect tab.value("Topic") == "Ban vans?" and tab.value("Introduction") == "All of them."
    _ = opened(joined("di"))

    set_clock("23:59:59")
    wait(1s)
    tab.click("Set out the chairs")
    expect tab.title() == "Ban vans?"
  })
}

test "after 200 posts, only the first two of a sitting are accepted" with test_tabs {
  play(() => {
    panel = full_panel()
    expect panel.say(panel.di, "No", reply_to: 99) fails e and e.kind is :invalid
    for _ in 0..200 { panel.say(panel.di, "Yes") }
    panel.di.send(Server.posts.remove(panel.id, 5))
    (before, tab) = (panel.stage(), panel.di.open_tab(panel.address()))
    tab.type("Your post", "One more")
    tab.click("Post")
    expect tab.is_visible("You may write 200 posts {lifts}")
    expect tab.value("Your post") == "One more" and panel.stage() == before
    tab.close()

    other = Panel { ..panel, id: opened(panel.hana) }
    other.join(panel.di)
    other.sit(panel.di)
    for text in ["One", "Two"] { other.say(panel.di, text) }
    expect other.say(panel.di, "Three") fails e and e.message.ends_with(lifts)
    expect other.posted() == ["One", "Two"]
    other.stand(panel.di)

    move_clock(15h)
    panel.say(panel.di, "One more")
  })
}

test "of two joins at once after 99, one is accepted, and it leads to a chair" {
  set_time_limit(2m)
  play(() => {
    (panel, flo) = (full_panel(), joined("flo"))
    panel.come_and_go(flo, 99)
    others = List.filled_by(2, _ => Panel { ..panel, id: opened(panel.hana) })
    statuses = race(2, i => flo.post_call(Server.chairs.join_line(others[i].id)).status())
    expect statuses.sorted() == [200, 403]
    expect others.map(it => it.line().has("flo")) == statuses.map(it => it == 200)
    others[statuses.find(200) else never].sit(flo)
  })
}

test "a refused join doesn't count, and the page explains the limit" with test_tabs {
  play(() => {
    panel = full_panel()
    expect panel.join(panel.ann) fails e and e.kind is :invalid
    panel.stand(panel.ann)
    panel.come_and_go(panel.ann, 99)
    tab = panel.ann.open_tab(panel.address())
    tab.click("Take chair 1")
    expect tab.screen().contains("You may join a line 100 times {lifts}")
    expect panel.line().is_empty() and not panel.seated().has("ann")
  })
}

test "simultaneous requests get only the day's last topic" {
  play(() => {
    cy = joined("cy")
    for _ in 0..9 { _ = opened(cy) }
    opening = Server.discussions.open(Topic { title: "Ban vans?", introduction: "" })
    expect race(3, _ => cy.post_call(opening).status()).sorted() == [200, 403, 403]
  })
}

test "a day's count is still there if the clock is put back to it" {
  play(() => {
    cy = joined("cy")
    for _ in 0..10 { _ = opened(cy) }
    move_clock(24h)
    _ = opened(cy)
    move_clock(-24h)
    expect opened(cy) fails e and e.message.ends_with(lifts)
  })
}

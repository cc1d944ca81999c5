import json
import test_tabs { BrowserTab, css }
import server/scenarios { move_clock, wait }
import ./account { joined }
import ./chairs
import ./discussions { Topic, opened }
import ./main { play }
import ./panel { Panel, full_panel }

with scenarios, test_tabs

fn titles_on(tab: BrowserTab) -> List<Text> { tab.texts(css(".listing h2")) }

test "the lobby lists the liveliest first, with its chairs, posts and line" {
  play(() => {
    panel = full_panel()
    trams = Panel { ..panel, id: opened(panel.bo, "More trams?") }
    trams.sit(trams.lined_up("gus"))
    wait(1m)
    for text in ["One", "Two", "Three"] { panel.say(panel.cy, text) }
    panel.stand(panel.bo)
    (_, flo) = (panel.lined_up("ed"), panel.lined_up("flo"))

    tab = flo.open_tab("/")
    expect titles_on(tab) == ["Ban cars?", "More trams?"]
    expect tab.texts(css(".badge"))
      == ["You’re number 2 in line", "3 posts", "2 in line", "0 posts", "3 empty chairs"]
    expect tab.texts(css(".figure.taken text")) == ["1", "3", "4", "1"]
    expect panel.cy.open_tab("/").is_visible("You’re in chair 3")
    tab.click("Ban cars?")
    expect tab.address() == panel.address()
  })
}

test "each tab has its own discussions, and a search narrows them" {
  play(() => {
    panel = full_panel()
    _ = opened(panel.bo, "More trams?")
    panel.ann.send(Server.discussions.close(opened(panel.ann, "Café hours")))
    panel.ann.send(Server.chairs.join_line(opened(panel.bo, "Ban scooters?")))
    tab = panel.ann.open_tab("/")
    expect titles_on(tab) == ["Ban scooters?", "More trams?", "Ban cars?"]
    tab.click("Closed")
    wait(1s)
    expect titles_on(tab) == ["Café hours"]
    tab.click("Yours")
    wait(1s)
    expect titles_on(tab) == ["Ban scooters?", "Café hours", "Ban cars?"]

    tab.type("Search topics", "HOURS cafe")
    wait(1s)
    expect titles_on(tab) == ["Café hours"]
    tab.type("Search topics", "trams")
    wait(1s)
    expect tab.is_visible("No topic here has those words.")
  })
}

test "a card has its own host, introduction and latest move, and a search reads introductions" {
  play(() => {
    panel = full_panel()
    topic = Topic { title: "More trams?", introduction: "Along\nthe river." }
    trams = Panel { ..panel, id: panel.bo.send(Server.discussions.open(topic)) }
    wait(2h)
    trams.sit(trams.lined_up("gus"))
    wait(3h)
    tab = panel.lined_up("ed").open_tab("/")  // Lining up isn't a change of chair.
    expect tab.texts(css(".listing :is(h2, small)")) == [
      "More trams?",
      "Hosted by bo · active 3 hours ago",
      "Ban cars?",
      "Hosted by hana · active 5 hours ago",
    ]
    expect tab.texts(css(".listing:first-child p")) == ["Along the river."]
    expect tab.texts(css(".listing .face")) == ["g", "a", "b", "c", "d"]

    tab.type("Search topics", "river trams")
    wait(1s)
    expect titles_on(tab) == ["More trams?"]
    tab.type("Search topics", "river cars")
    wait(1s)
    expect titles_on(tab).is_empty()
  })
}

test "a discussion stays yours after you stand, and its badges follow the line until it closes" {
  play(() => {
    panel = full_panel()
    panel.say(panel.ann, "One")
    panel.stand(panel.ann)
    tab = panel.ann.open_tab("/?shelf=mine")
    expect tab.texts(css(".badge")) == ["1 post", "1 empty chair"]
    panel.join(panel.ann)
    wait(1s)
    expect tab.texts(css(".badge")) == ["You’re number 1 in line", "1 post", "1 in line"]
    panel.hana.send(Server.discussions.close(panel.id))
    wait(1s)
    expect tab.texts(css(".badge")) == ["1 post", "Closed"]
  })
}

test "the second page starts where the first one ends" {
  play(() => {
    hana = joined("hana")
    for number in 1..=26 {
      _ = opened(hana, "Topic {number}")
      if number % 10 == 0 { move_clock(24h) }
    }

    tab = hana.open_tab("/")
    expect titles_on(tab) == List.filled_by(24, i => "Topic {26 - i}")
    tab.click("Older")
    wait(1s)
    expect titles_on(tab) == ["Topic 2", "Topic 1"]
    for way_back in ["Newest", "Yours"] {
      tab.click(way_back)
      wait(1s)
      expect titles_on(tab)[0] == "Topic 26"
      tab.click("Older")
      wait(1s)
    }

    tab.type("Search topics", "26")
    wait(1s)
    expect titles_on(tab) == ["Topic 26"]
  })
}

test "a search may be as long as a topic, and no longer" {
  play(() => {
    hana = joined("hana")
    _ = opened(hana)
    (search, status) =
      each(("🪑".repeat(120), 200), ("a ".repeat(20_000), 400), ("a".repeat(121), 400))
    body = json.fill(`{"shelf":"open","search":?}`, search)
    expect hana.post("/_calls/lobby/page", body).status() == status
  })
}

test "any kind of space separates a search's words" {
  play(() => {
    hana = joined("hana")
    _ = opened(hana, "東京の路面電車")
    space = each(" ", "\u{3000}", "\u{a0}")
    expect hana.send(Server.lobby.page(:open, "東京{space}電車", none)).listings.size == 1
  })
}

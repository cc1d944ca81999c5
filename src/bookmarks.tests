import test_tabs { css }
import server/scenarios { TestClient, wait }
import ./lobby
import ./main { play }
import ./panel { full_panel }
import ./posts

with scenarios

fn new_posts(reader: TestClient) -> Int {
  reader.send(Server.lobby.page(:open, "", none)).listings[0].new_post_count
}

test "a reader who comes back is shown what's new, once" with test_tabs {
  play(() => {
    panel = full_panel()
    panel.say(panel.ann, "One")
    tab = panel.hana.open_tab(panel.address())
    wait(5s)
    tab.click("Four Chairs")
    for text in ["Two", "Three"] { panel.say(panel.bo, text) }
    panel.stand(panel.bo)
    wait(3s)
    expect tab.is_visible("2 new")

    tab.click("Ban cars?")
    wait(5s)
    expect tab.texts(css("li:has(.new-mark) .words")) == ["Two"]
    expect tab.attribute("Jump to what’s new", "href") == "#entry-6"
    tab.reload()
    expect tab.count(css(".new-mark")) == 0 and new_posts(panel.hana) == 0
  })
}

test "a bookmark doesn't go backward, or past the end" {
  play(() => {
    panel = full_panel()
    for text in ["One", "Two", "Three"] { panel.say(panel.ann, text) }
    expect new_posts(panel.hana) == 0
    for number in [5, 2] { panel.hana.send(Server.bookmarks.move_to(panel.id, number)) }
    expect new_posts(panel.hana) == 2

    panel.hana.send(Server.bookmarks.move_to(panel.id, 999))
    panel.say(panel.ann, "Four")
    expect new_posts(panel.hana) == 1 and panel.hana.send(Server.bookmarks.first_new(panel.id)) == 8
  })
}

test "a removed post still counts as new, until it has been shown" with test_tabs {
  play(() => {
    panel = full_panel()
    for text in ["One", "Two"] { panel.say(panel.ann, text) }
    panel.ann.send(Server.posts.remove(panel.id, 6))
    panel.hana.send(Server.bookmarks.move_to(panel.id, 5))
    expect panel.hana.open_tab("/").texts(css(".badge")) == ["2 posts", "1 new"]
    panel.hana.send(Server.bookmarks.move_to(panel.id, 6))
    expect panel.hana.open_tab("/").texts(css(".badge")) == ["2 posts"]
  })
}

test "reading the last page of a long transcript leaves nothing new" with test_tabs {
  play(() => {
    panel = full_panel()
    for number in 1..=60 { panel.say(panel.ann, "{number}") }
    tab = panel.hana.open_tab(panel.address())
    wait(5s)
    tab.close()
    panel.say(panel.ann, "One more")
    expect new_posts(panel.hana) == 1
  })
}

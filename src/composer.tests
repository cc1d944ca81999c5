// Drafting, replying and posting, through the page.
import random
import sim
import test_server { NetworkMode }
import test_tabs { css }
import server/scenarios { wait }
import ./account { sign_in_by_form }
import ./discussions { opened }
import ./main { play }
import ./panel { Panel, full_panel }
import ./posts
import ./transcript { posts_on }

with scenarios, test_tabs

test "someone who was replaced can't post from their old screen, and keeps their words" {
  play(() => {
    panel = full_panel()
    ed = panel.lined_up("ed")
    for text in ["One", "Two"] { panel.say(panel.ann, text) }
    tab = panel.ann.open_tab(panel.address())
    tab.type("Your post", "Three")
    tab.set_network(:late_request(2s))
    tab.click("Post")
    panel.sit(ed)
    wait(10s)
    expect tab.is_visible("That wasn't posted, because you don't have a chair now.")
    expect tab.value("Your post") == "Three" and tab.is_disabled("Post")
    expect panel.posted() == ["One", "Two"]
  })
}

test "someone drafts a post in line, and it's posted once whatever the network does" {
  play(() => {
    panel = full_panel()
    panel.stand(panel.cy)
    tab = panel.lined_up("ed").open_tab(panel.address())
    tab.type("Your post", "At last")
    expect tab.is_disabled("Post")
    tab.click("Take chair 3")
    wait(1s)
    tab.set_network(each(:lost_request(1), :lost_reply(1), :repeat(5s)), only: "/_calls/posts/add")
    tab.click("Post")
    wait(45s)
    expect posts_on(tab) == ["At last"] and tab.value("Your post") == ""
  })
}

test "a draft waits for days on its device, until its author signs out" {
  play(() => {
    panel = full_panel()
    ed = panel.lined_up("ed")
    first = ed.open_tab(panel.address())
    first.type("Your post", "At last")
    first.close()
    wait(72h)
    tab = ed.open_tab(panel.address())
    expect tab.value("Your post") == "At last"

    tab.click("Sign out")
    sign_in_by_form(tab, "bo", "a-password")
    tab.visit(panel.address())
    expect tab.value("Your post") == ""
  })
}

test "the composer shows what it's replying to, until that's dropped" {
  play(() => {
    panel = full_panel()
    panel.say(panel.bo, "Ban them.")
    tab = panel.ann.open_tab(panel.address())
    tab.click("Reply to bo")
    expect tab.texts(css(".quote")) == ["Replying to bo: Ban them."]
    tab.click("Don’t reply")
    tab.type("Your post", "On another note")
    tab.click("Post")
    expect posts_on(tab) == ["Ban them.", "On another note"] and tab.count(css(".quote")) == 0
  })
}

test "a reply to a post that has since been removed is refused, and can be posted as no reply" {
  play(() => {
    panel = full_panel()
    panel.say(panel.bo, "Ban them.")
    tab = panel.cy.open_tab(panel.address())
    tab.click("Reply to bo")
    tab.type("Your post", "Even vans?")
    panel.hana.send(Server.posts.remove(panel.id, 5))
    tab.click("Post")
    expect tab.is_visible("That post has been removed.") and tab.value("Your post") == "Even vans?"
    expect tab.texts(css(".post-count"))[2] == "0 posts"

    tab.click("Don’t reply")
    tab.click("Post")
    expect posts_on(tab) == ["Even vans?"] and tab.count(css(".quote")) == 0
    expect tab.texts(css(".post-count"))[2] == "1 post"
  })
}

test "what's written while a post is on its way is kept" {
  play(() => {
    panel = full_panel()
    tab = panel.ann.open_tab(panel.address())
    tab.type("Your post", "One.")
    tab.set_network(:late_request(2s), only: "/_calls/posts/add")
    tab.click("Post")

    // The page holds keys back until the form has been sent, but a paste goes in at once.
    if each(false, true) { tab.paste("Your post", "Two") } else { tab.type("Your post", "Two") }
    wait(10s)
    expect panel.posted() == ["One."] and tab.value("Your post") == "Two"
  })
}

test "a draft stays with its own discussion, even once that has closed" {
  play(() => {
    panel = full_panel()
    tab = panel.ann.open_tab(panel.address())
    tab.type("Your post", "About cars")
    tab.visit("/discussions/{opened(panel.hana, "More trams?")}")
    tab.click("Take chair 1")
    expect tab.value("Your post") == ""

    panel.hana.send(Server.discussions.close(panel.id))
    tab.visit(panel.address())
    expect tab.value("Your post") == "About cars" and tab.is_disabled("Post")
    expect tab.is_visible("This discussion has closed, so this can’t be posted.")
  })
}

test "a reply that's drafted in line is still a reply when the turn comes" {
  play(() => {
    panel = full_panel()
    panel.say(panel.bo, "Ban them.")
    ed = panel.lined_up("ed")
    first = ed.open_tab(panel.address())
    first.click("Reply to bo")
    first.type("Your post", "That's wrong.")
    first.close()
    wait(24h)
    panel.sit(ed)
    tab = ed.open_tab(panel.address())
    tab.click("Post")
    expect tab.texts(css(".post .quote")) == ["bo: Ban them."]
  })
}

test "whatever is in the composer is still there after leaving the page and coming back" {
  play(() => {
    panel = full_panel()
    panel.say(panel.bo, "Ban them.")
    tab = panel.ann.open_tab(panel.address())
    tab.type("Your post", "Even\nvans?")
    presses: List<Text> =
      each([], ["Reply to bo"], ["Reply to bo", "Don’t reply"], ["Reply to bo", "Post"])
    for label in presses { tab.click(label) }
    before = (tab.texts(css("form")), tab.value("Your post"))

    if each(false, true) {
      tab.reload()
    } else {
      tab.click("Four Chairs")
      tab.click("Ban cars?")
    }

    expect (tab.texts(css("form")), tab.value("Your post")) == before
  })
}

test "a reply that an earlier release stored is posted as one, and then ends" {
  play(() => {
    panel = full_panel()
    panel.say(panel.bo, "Ban them.")
    tab = panel.ann.open_tab(panel.address())
    tab.store(:local, "reply-{panel.id}", `{"number":5,"excerpt":"Ban them."}`)
    tab.reload()
    tab.type("Your post", "Even vans?")
    tab.click("Post")
    expect tab.texts(css(".quote")) == ["bo: Ban them."]
  })
}

// What each post says, after what it quotes.
fn quotes_and_posts(panel: Panel) -> List<(Text, Text)> {
  panel.transcript().entries.filter_map(entry => {
    :posted(post) = entry.event else return none
    (post.quote?.author else "", post.text)
  })
}

test "a press of Reply belongs to the next post, even while the last is on its way" {
  play(() => {
    panel = full_panel()
    panel.say(panel.ann, "Ban them.")
    panel.say(panel.bo, "Keep them.")
    (tab, name) = (panel.cy.open_tab(panel.address()), each("bo", "ann", ""))
    tab.click("Reply to ann")
    tab.type("Your post", "First")
    tab.set_network(:late_request(1.5s))
    tab.click("Post")
    if name != "" { tab.click("Reply to {name}") }
    tab.type("Your post", "I disagree with Bo")
    wait(3s)
    expect quotes_and_posts(panel).last() == some(("ann", "First"))

    if each(false, true) { tab.reload() }
    expect tab.value("Your post") == "I disagree with Bo"
    expect tab.texts(css(".replying strong"))
      == if name == "" { [] } else { ["Replying to {name}:"] }
    tab.click("Post")
    expect quotes_and_posts(panel).last() == some((name, "I disagree with Bo"))
  })
}

const slow_networks: List<NetworkMode> = [:late_request(2s), :late_reply(2s), :lost_reply(1)]

test "whatever is done while a post is on its way is still there when it has arrived" (
  seed: sim.Seed,
) {
  set_time_limit(2m)
  var rng = random.new(seed)
  play(() => {
    panel = full_panel()
    for person in [panel.bo, panel.cy] { panel.say(person, "Ban them.") }
    (tab, other_tab) = (panel.ann.open_tab(panel.address()), panel.ann.open_tab(panel.address()))
    var words: Text = "", quoted: Text = ""
    for round in 1..=5 {
      if words.is_empty() {
        words = "Post {round}"
        tab.type("Your post", words)
      }

      tab.set_network(slow_networks[rng.below(3)], only: "/_calls/posts/add")
      tab.click("Post")
      sent = (replace(edit quoted, ""), replace(edit words, ""))
      for _ in 0..rng.below(3) {
        quoted = ["bo", "cy"][rng.below(2)]
        [tab, other_tab][rng.below(2)].click("Reply to {quoted}")
      }

      if rng.below(2) == 0 {
        words = "Meanwhile {round}"
        if rng.below(2) == 0 { tab.type("Your post", words) } else { tab.paste("Your post", words) }
      }

      wait(20s)
      expect quotes_and_posts(panel).last() == sent
      expect tab.value("Your post") == words
      expect (tab.texts(css(".replying bdi")).first() else "") == quoted
    }
  })
}

test "what's typed while a sitting's last post is on its way is kept" {
  play(() => {
    panel = full_panel()
    panel.say(panel.bo, "Ban them.")
    panel.say(panel.ann, "One")
    _ = panel.lined_up("ed", is_asking: true)
    (tab, is_reply) = (panel.ann.open_tab(panel.address()), each(true, false))
    tab.type("Your post", "Two")
    tab.set_network(each(slow_networks), only: "/_calls/posts/add")
    tab.click("Post")
    if is_reply { tab.click("Reply to bo") }
    tab.type("Your post", "For next time")
    wait(20s)
    tab.reload()
    expect panel.seated()[0] == "ed" and tab.value("Your post") == "For next time"
    expect tab.texts(css(".quote")) == if is_reply { ["Replying to bo: Ban them."] } else { [] }
  })
}

// Reading and writing, through the page.
import random
import sim
import test_server { NetworkMode }
import test_tabs { BrowserTab, css }
import server/scenarios { becomes_true, wait }
import ./account { sign_in_by_form, signed_in }
import ./discussions { opened }
import ./main { play }
import ./panel { Panel, full_panel }
import ./posts

with scenarios, test_tabs

pub fn posts_on(tab: BrowserTab) -> List<Text> { tab.texts(css(".words")) }

test "a sitter posts and replies, and the audience reads along" {
  play(() => {
    panel = full_panel()
    panel.say(panel.bo, "Ban them.")
    (ann, hana) = (panel.ann.open_tab(panel.address()), panel.hana.open_tab(panel.address()))
    ann.click("Post")
    expect ann.is_visible("Write a post of up to 3,000 characters.")
    ann.click("Reply to bo")
    ann.type("Your post", "Even vans?")
    ann.click("Post")
    expect ann.value("Your post") == "" and not ann.is_visible("Don’t reply")

    expect becomes_true(3s, () => posts_on(hana) == ["Ban them.", "Even vans?"])
    expect hana.texts(css(".speaker strong")) == ["bo", "ann"]
    expect hana.texts(css(".speaker small")) == ["Chair 2 · now", "Chair 1 · now"]
    expect hana.texts(css(".quote")) == ["bo: Ban them."]
    expect hana.texts(css(".post-count")) == ["1 post", "1 post", "0 posts", "0 posts"]
    expect hana.has_text(css(".whose-next"), "after they write 1 more post,")
    expect not hana.is_visible("Your post") and not hana.is_visible("Reply to bo")
  })
}

test "someone who was replaced can't post from their old screen, and keeps their words" {
  play(() => {
    panel = full_panel()
    ed = panel.lined_up("ed")
    for text in ["One", "Two"] { panel.say(panel.ann, text) }
    tab = panel.ann.open_tab(panel.address())
    tab.type("Your post", "Three")
    tab.set_network(:late_request(2s))
    tab.click("Post")
    panel.sit(ed)
    wait(10s)
    expect tab.is_visible("That wasn't posted, because you don't have a chair now.")
    expect tab.value("Your post") == "Three" and tab.is_disabled("Post")
    expect panel.posted() == ["One", "Two"]
  })
}

test "someone drafts a post in line, and it's posted once whatever the network does" {
  play(() => {
    panel = full_panel()
    panel.stand(panel.cy)
    tab = panel.lined_up("ed").open_tab(panel.address())
    tab.type("Your post", "At last")
    expect tab.is_disabled("Post")
    tab.click("Take chair 3")
    wait(1s)
    tab.set_network(each(:lost_request(1), :lost_reply(1), :repeat(5s)), only: "/_calls/posts/add")
    tab.click("Post")
    wait(45s)
    expect posts_on(tab) == ["At last"] and tab.value("Your post") == ""
  })
}

test "a draft waits for days on its device, until its author signs out" {
  play(() => {
    panel = full_panel()
    ed = panel.lined_up("ed")
    first = ed.open_tab(panel.address())
    first.type("Your post", "At last")
    first.close()
    wait(72h)
    tab = ed.open_tab(panel.address())
    expect tab.value("Your post") == "At last"

    tab.click("Sign out")
    sign_in_by_form(tab, "bo", "a-password")
    tab.visit(panel.address())
    expect tab.value("Your post") == ""
  })
}

test "the transcript says who sat, stood, was skipped and was replaced" {
  play(() => {
    panel = full_panel()
    (_, flo) = (panel.lined_up("ed"), panel.lined_up("flo"))
    wait(24h + 10m)
    panel.skip_front(panel.hana)
    panel.sit(flo)
    panel.stand(panel.cy)
    tab = panel.hana.open_tab(panel.address())
    expect tab.texts(css(".direction span"))[3..] == [
      "di takes chair 4",
      "hana skips ed in the line",
      "flo takes chair 1 from ann",
      "cy stands up from chair 3",
    ]

    tab.visit("/discussions/{opened(panel.hana)}")
    expect tab.is_visible("Nothing has been said yet. Whoever takes a chair can begin.")
  })
}

test "a long transcript opens at its end, and its pages leave nothing out" {
  play(() => {
    // Four entries for sitting down come before the posts.
    panel = full_panel()
    for number in 1..=57 { panel.say(panel.ann, "{number}") }
    tab = panel.bo.open_tab(panel.address())
    expect posts_on(tab).size == 57 and tab.count(css(".direction")) == 3
    expect not tab.is_visible("Keep reading")
    tab.click("Read from the start")
    expect posts_on(tab) == List.filled_by(56, i => "{i + 1}") and not tab.is_visible("Earlier")
    tab.click("Keep reading")
    expect posts_on(tab) == ["57"]

    tab.click("Earlier")
    tab.type("Your post", "58")
    tab.click("Post")
    expect posts_on(tab).last() == "58"
  })
}

test "an address that starts before the first line, or after the last, shows the nearest page" {
  play(() => {
    panel = full_panel()
    for _ in 0..66 { panel.say(panel.ann, "Yes") }
    (from, first, last) = each((0, 1, 60), (-3, 1, 60), (999, 70, 70))
    tab = panel.bo.open_tab("{panel.address()}?from={from}")
    expect tab.count(css(".transcript li")) == last - first + 1
    expect tab.attribute(css(".transcript li:first-child"), "id") == "entry-{first}"
    expect tab.attribute(css(".transcript li:last-child"), "id") == "entry-{last}"
    expect tab.is_visible("Keep reading") == (last == 60)
    expect tab.is_visible("Earlier") == (last == 70)
  })
}

test "markup in a post is shown as it was typed" {
  play(() => {
    (panel, markup) = (full_panel(), "<b>Yes</b> & <script>no</script>")
    panel.say(panel.ann, markup)
    tab = panel.bo.open_tab(panel.address())
    expect posts_on(tab) == [markup] and tab.count(css(".words :is(b, strong, script)")) == 0
  })
}

test "a removed post leaves a mark, and goes from the replies that quoted it" {
  play(() => {
    panel = full_panel()
    panel.say(panel.ann, "Something rude")
    panel.say(panel.bo, "Steady on", reply_to: 5)
    (hana, bo) = (panel.hana.open_tab(panel.address()), panel.bo.open_tab(panel.address()))
    expect not bo.is_visible("Remove ann’s post")
    hana.click("Remove ann’s post")
    hana.click("Remove it")
    wait(2s)
    expect bo.is_visible("ann had a post removed by hana") and not bo.screen().contains("rude")
    bo.click("Remove bo’s post")
    bo.click("Remove it")
    expect bo.is_visible("bo withdrew a post")
  })
}

test "a post that staff removed isn't put down to the host" {
  play(() => {
    panel = full_panel()
    panel.say(panel.ann, "Something rude")
    signed_in("admin").send(Server.posts.remove(panel.id, 5))
    expect panel.bo.open_tab(panel.address()).is_visible("ann had a post removed by Admin")
  })
}

test "posts and chairs each show their own times" {
  play(() => {
    panel = full_panel()
    wait(2h)
    panel.say(panel.ann, "One")
    wait(3h)
    panel.stand(panel.di)
    tab = panel.hana.open_tab(panel.address())
    expect tab.texts(css(".speaker time")) == ["3 hours ago"]
    expect tab.texts(css(".seat time")) == ["5 hours ago", "5 hours ago", "5 hours ago"]
  })
}

test "a quote leads to its post, even on an earlier page" {
  play(() => {
    panel = full_panel()
    for number in 1..=60 { panel.say(panel.ann, "{number}") }
    panel.say(panel.bo, "Going back a bit", reply_to: 5)
    tab = panel.hana.open_tab(panel.address())
    expect posts_on(tab)[0] == "2"
    expect tab.attribute(css(".quote"), "href") == "{panel.address()}?from=5#entry-5"
    tab.click(css(".quote"))
    expect posts_on(tab)[0] == "1"
  })
}

test "with three pages, each link leads to its own" {
  play(() => {
    panel = full_panel()
    for number in 5..=130 { panel.say(panel.ann, "{number}") }  // Each is its entry's number.
    tab = panel.hana.open_tab(panel.address())
    for (link, first, last) in [
      ("Earlier", "11", "70"),
      ("Keep reading", "71", "130"),
      ("Read from the start", "5", "60"),
      ("Skip to the latest", "71", "130"),
    ] {
      tab.click(link)
      expect posts_on(tab).first() == first and posts_on(tab).last() == last
    }
  })
}

test "the composer shows what it's replying to, until that's dropped" {
  play(() => {
    panel = full_panel()
    panel.say(panel.bo, "Ban them.")
    tab = panel.ann.open_tab(panel.address())
    tab.click("Reply to bo")
    expect tab.texts(css(".quote")) == ["Replying to bo: Ban them."]
    tab.click("Don’t reply")
    tab.type("Your post", "On another note")
    tab.click("Post")
    expect posts_on(tab) == ["Ban them.", "On another note"] and tab.count(css(".quote")) == 0
  })
}

test "a reply to a post that has since been removed is refused, and can be posted as no reply" {
  play(() => {
    panel = full_panel()
    panel.say(panel.bo, "Ban them.")
    tab = panel.cy.open_tab(panel.address())
    tab.click("Reply to bo")
    tab.type("Your post", "Even vans?")
    panel.hana.send(Server.posts.remove(panel.id, 5))
    tab.click("Post")
    expect tab.is_visible("That post has been removed.") and tab.value("Your post") == "Even vans?"
    expect tab.texts(css(".post-count"))[2] == "0 posts"

    tab.click("Don’t reply")
    tab.click("Post")
    expect posts_on(tab) == ["Even vans?"] and tab.count(css(".quote")) == 0
    expect tab.texts(css(".post-count"))[2] == "1 post"
  })
}

test "what's written while a post is on its way is kept" {
  play(() => {
    panel = full_panel()
    tab = panel.ann.open_tab(panel.address())
    tab.type("Your post", "One.")
    tab.set_network(:late_request(2s), only: "/_calls/posts/add")
    tab.click("Post")

    // The page holds keys back until the form has been sent, but a paste goes in at once.
    if each(false, true) { tab.paste("Your post", "Two") } else { tab.type("Your post", "Two") }
    wait(10s)
    expect panel.posted() == ["One."] and tab.value("Your post") == "Two"
  })
}

test "a draft stays with its own discussion, even once that has closed" {
  play(() => {
    panel = full_panel()
    tab = panel.ann.open_tab(panel.address())
    tab.type("Your post", "About cars")
    tab.visit("/discussions/{opened(panel.hana, "More trams?")}")
    tab.click("Take chair 1")
    expect tab.value("Your post") == ""

    panel.hana.send(Server.discussions.close(panel.id))
    tab.visit(panel.address())
    expect tab.value("Your post") == "About cars" and tab.is_disabled("Post")
    expect tab.is_visible("This discussion has closed, so this can’t be posted.")
  })
}

test "a reply that's drafted in line is still a reply when the turn comes" {
  play(() => {
    panel = full_panel()
    panel.say(panel.bo, "Ban them.")
    ed = panel.lined_up("ed")
    first = ed.open_tab(panel.address())
    first.click("Reply to bo")
    first.type("Your post", "That's wrong.")
    first.close()
    wait(24h)
    panel.sit(ed)
    tab = ed.open_tab(panel.address())
    tab.click("Post")
    expect tab.texts(css(".post .quote")) == ["bo: Ban them."]
  })
}

test "whatever is in the composer is still there after leaving the page and coming back" {
  play(() => {
    panel = full_panel()
    panel.say(panel.bo, "Ban them.")
    tab = panel.ann.open_tab(panel.address())
    tab.type("Your post", "Even\nvans?")
    presses: List<Text> =
      each([], ["Reply to bo"], ["Reply to bo", "Don’t reply"], ["Reply to bo", "Post"])
    for label in presses { tab.click(label) }
    before = (tab.texts(css("form")), tab.value("Your post"))

    if each(false, true) {
      tab.reload()
    } else {
      tab.click("Four Chairs")
      tab.click("Ban cars?")
    }

    expect (tab.texts(css("form")), tab.value("Your post")) == before
  })
}

test "a reply that an earlier release stored is posted as one, and then ends" {
  play(() => {
    panel = full_panel()
    panel.say(panel.bo, "Ban them.")
    tab = panel.ann.open_tab(panel.address())
    tab.store(:local, "reply-{panel.id}", `{"number":5,"excerpt":"Ban them."}`)
    tab.reload()
    tab.type("Your post", "Even vans?")
    tab.click("Post")
    expect tab.texts(css(".quote")) == ["bo: Ban them."]
  })
}

// What each post says, after what it quotes.
fn quotes_and_posts(panel: Panel) -> List<(Text, Text)> {
  panel.transcript().entries.filter_map(entry => {
    :posted(post) = entry.event else return none
    (post.quote?.author else "", post.text)
  })
}

test "a press of Reply belongs to the next post, even while the last is on its way" {
  play(() => {
    panel = full_panel()
    panel.say(panel.ann, "Ban them.")
    panel.say(panel.bo, "Keep them.")
    (tab, name) = (panel.cy.open_tab(panel.address()), each("bo", "ann", ""))
    tab.click("Reply to ann")
    tab.type("Your post", "First")
    tab.set_network(:late_request(1.5s))
    tab.click("Post")
    if name != "" { tab.click("Reply to {name}") }
    tab.type("Your post", "I disagree with Bo")
    wait(3s)
    expect quotes_and_posts(panel).last() == some(("ann", "First"))

    if each(false, true) { tab.reload() }
    expect tab.value("Your post") == "I disagree with Bo"
    expect tab.texts(css(".replying strong"))
      == if name == "" { [] } else { ["Replying to {name}:"] }
    tab.click("Post")
    expect quotes_and_posts(panel).last() == some((name, "I disagree with Bo"))
  })
}

const slow_networks: List<NetworkMode> = [:late_request(2s), :late_reply(2s), :lost_reply(1)]

test "whatever is done while a post is on its way is still there when it has arrived" (
  seed: sim.Seed,
) {
  set_time_limit(2m)
  var rng = random.new(seed)
  play(() => {
    panel = full_panel()
    for person in [panel.bo, panel.cy] { panel.say(person, "Ban them.") }
    (tab, other_tab) = (panel.ann.open_tab(panel.address()), panel.ann.open_tab(panel.address()))
    var words: Text = "", quoted: Text = ""
    for round in 1..=5 {
      if words.is_empty() {
        words = "Post {round}"
        tab.type("Your post", words)
      }

      tab.set_network(slow_networks[rng.below(3)], only: "/_calls/posts/add")
      tab.click("Post")
      sent = (replace(edit quoted, ""), replace(edit words, ""))
      for _ in 0..rng.below(3) {
        quoted = ["bo", "cy"][rng.below(2)]
        [tab, other_tab][rng.below(2)].click("Reply to {quoted}")
      }

      if rng.below(2) == 0 {
        words = "Meanwhile {round}"
        if rng.below(2) == 0 { tab.type("Your post", words) } else { tab.paste("Your post", words) }
      }

      wait(20s)
      expect quotes_and_posts(panel).last() == sent
      expect tab.value("Your post") == words
      expect (tab.texts(css(".replying bdi")).first() else "") == quoted
    }
  })
}

test "what's typed while a sitting's last post is on its way is kept" {
  play(() => {
    panel = full_panel()
    panel.say(panel.bo, "Ban them.")
    panel.say(panel.ann, "One")
    _ = panel.lined_up("ed", is_asking: true)
    (tab, is_reply) = (panel.ann.open_tab(panel.address()), each(true, false))
    tab.type("Your post", "Two")
    tab.set_network(each(slow_networks), only: "/_calls/posts/add")
    tab.click("Post")
    if is_reply { tab.click("Reply to bo") }
    tab.type("Your post", "For next time")
    wait(20s)
    tab.reload()
    expect panel.seated()[0] == "ed" and tab.value("Your post") == "For next time"
    expect tab.texts(css(".quote")) == if is_reply { ["Replying to bo: Ban them."] } else { [] }
  })
}

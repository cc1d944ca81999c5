// Reading the transcript, through the page.
import test_tabs { BrowserTab, css }
import server/scenarios { becomes_true, wait }
import ./account { signed_in }
import ./discussions { opened }
import ./main { play }
import ./panel { full_panel }
import ./posts

with scenarios, test_tabs

pub fn posts_on(tab: BrowserTab) -> List<Text> { tab.texts(css(".words")) }

test "a sitter posts and replies, and the audience reads along" {
  play(() => {
    panel = full_panel()
    panel.say(panel.bo, "Ban them.")
    (ann, hana) = (panel.ann.open_tab(panel.address()), panel.hana.open_tab(panel.address()))
    ann.click("Post")
    expect ann.is_visible("Write a post of up to 3,000 characters.")
    ann.click("Reply to bo")
    ann.type("Your post", "Even vans?")
    ann.click("Post")
    expect ann.value("Your post") == "" and not ann.is_visible("Don’t reply")

    expect becomes_true(3s, () => posts_on(hana) == ["Ban them.", "Even vans?"])
    expect hana.texts(css(".speaker strong")) == ["bo", "ann"]
    expect hana.texts(css(".speaker small")) == ["Chair 2 · now", "Chair 1 · now"]
    expect hana.texts(css(".quote")) == ["bo: Ban them."]
    expect hana.texts(css(".post-count")) == ["1 post", "1 post", "0 posts", "0 posts"]
    expect hana.has_text(css(".whose-next"), "after they write 1 more post,")
    expect not hana.is_visible("Your post") and not hana.is_visible("Reply to bo")
  })
}

test "the transcript says who sat, stood, was skipped and was replaced" {
  play(() => {
    panel = full_panel()
    (_, flo) = (panel.lined_up("ed"), panel.lined_up("flo"))
    wait(24h + 10m)
    panel.skip_front(panel.hana)
    panel.sit(flo)
    panel.stand(panel.cy)
    tab = panel.hana.open_tab(panel.address())
    expect tab.texts(css(".narration span"))[3..] == [
      "di takes chair 4",
      "hana skips ed in the line",
      "flo takes chair 1 from ann",
      "cy stands up from chair 3",
    ]

    tab.visit("/discussions/{opened(panel.hana)}")
    expect tab.is_visible("Nothing has been said yet. Whoever takes a chair can begin.")
  })
}

test "a long transcript opens at its end, and its pages leave nothing out" {
  play(() => {
    // Four entries for sitting down come before the posts.
    panel = full_panel()
    for number in 1..=57 { panel.say(panel.ann, "{number}") }
    tab = panel.bo.open_tab(panel.address())
    expect posts_on(tab).size == 57 and tab.count(css(".narration")) == 3
    expect not tab.is_visible("Keep reading")
    tab.click("Read from the start")
    expect posts_on(tab) == List.filled_by(56, i => "{i + 1}") and not tab.is_visible("Earlier")
    tab.click("Keep reading")
    expect posts_on(tab) == ["57"]

    tab.click("Earlier")
    tab.type("Your post", "58")
    tab.click("Post")
    expect posts_on(tab).last() == "58"
  })
}

test "an address that starts before the first line, or after the last, shows the nearest page" {
  play(() => {
    panel = full_panel()
    for _ in 0..66 { panel.say(panel.ann, "Yes") }
    (from, first, last) = each((0, 1, 60), (-3, 1, 60), (999, 70, 70))
    tab = panel.bo.open_tab("{panel.address()}?from={from}")
    expect tab.count(css(".transcript li")) == last - first + 1
    expect tab.attribute(css(".transcript li:first-child"), "id") == "entry-{first}"
    expect tab.attribute(css(".transcript li:last-child"), "id") == "entry-{last}"
    expect tab.is_visible("Keep reading") == (last == 60)
    expect tab.is_visible("Earlier") == (last == 70)
  })
}

test "markup in a post is shown as it was typed" {
  play(() => {
    (panel, markup) = (full_panel(), "<b>Yes</b> & <script>no</script>")
    panel.say(panel.ann, markup)
    tab = panel.bo.open_tab(panel.address())
    expect posts_on(tab) == [markup] and tab.count(css(".words :is(b, strong, script)")) == 0
  })
}

test "a removed post leaves a mark, and goes from the replies that quoted it" {
  play(() => {
    panel = full_panel()
    panel.say(panel.ann, "Something rude")
    panel.say(panel.bo, "Steady on", reply_to: 5)
    (hana, bo) = (panel.hana.open_tab(panel.address()), panel.bo.open_tab(panel.address()))
    expect not bo.is_visible("Remove ann’s post")
    hana.click("Remove ann’s post")
    hana.click("Remove it")
    wait(2s)
    expect bo.is_visible("ann had a post removed by hana") and not bo.screen().contains("rude")
    bo.click("Remove bo’s post")
    bo.click("Remove it")
    expect bo.is_visible("bo withdrew a post")
  })
}

test "a post that staff removed isn't put down to the host" {
  play(() => {
    panel = full_panel()
    panel.say(panel.ann, "Something rude")
    signed_in("admin").send(Server.posts.remove(panel.id, 5))
    expect panel.bo.open_tab(panel.address()).is_visible("ann had a post removed by Admin")
  })
}

test "posts and chairs each show their own times" {
  play(() => {
    panel = full_panel()
    wait(2h)
    panel.say(panel.ann, "One")
    wait(3h)
    panel.stand(panel.di)
    tab = panel.hana.open_tab(panel.address())
    expect tab.texts(css(".speaker time")) == ["3 hours ago"]
    expect tab.texts(css(".seat time")) == ["5 hours ago", "5 hours ago", "5 hours ago"]
  })
}

test "a quote leads to its post, even on an earlier page" {
  play(() => {
    panel = full_panel()
    for number in 1..=60 { panel.say(panel.ann, "{number}") }
    panel.say(panel.bo, "Going back a bit", reply_to: 5)
    tab = panel.hana.open_tab(panel.address())
    expect posts_on(tab)[0] == "2"
    expect tab.attribute(css(".quote"), "href") == "{panel.address()}?from=5#entry-5"
    tab.click(css(".quote"))
    expect posts_on(tab)[0] == "1"
  })
}

test "with three pages, each link leads to its own" {
  play(() => {
    panel = full_panel()
    for number in 5..=130 { panel.say(panel.ann, "{number}") }  // Each is its entry's number.
    tab = panel.hana.open_tab(panel.address())
    for (link, first, last) in [
      ("Earlier", "11", "70"),
      ("Keep reading", "71", "130"),
      ("Read from the start", "5", "60"),
      ("Skip to the latest", "71", "130"),
    ] {
      tab.click(link)
      expect posts_on(tab).first() == first and posts_on(tab).last() == last
    }
  })
}

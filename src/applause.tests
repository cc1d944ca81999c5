import test_tabs { css }
import server/scenarios
import ./discussions
import ./main { play }
import ./panel { full_panel }

with scenarios

test "each person's applause counts once, and they can take it back" with test_tabs {
  play(() => {
    panel = full_panel()
    panel.say(panel.ann, "Yes")
    panel.say(panel.bo, "No")
    for person in [panel.cy, panel.cy, panel.di] {
      person.send(Server.applause.set(panel.id, 5, true))
    }

    tab = panel.hana.open_tab(panel.address())
    expect tab.texts(css(".applause")) == ["Applause · 2", "Applaud"]
    first = css("#entry-5 .applause")
    tab.click(first)
    expect tab.texts(first) == ["Applause · 3"] and tab.attribute(first, "aria-pressed") == "true"
    tab.reload()
    tab.click(first)
    expect tab.texts(first) == ["Applause · 2"] and tab.attribute(first, "aria-pressed") == "false"
    expect panel.ann.open_tab(panel.address()).is_disabled(first)
    tab.click(css("#entry-6 .applause"))
    expect tab.texts(css(".applause")) == ["Applause · 2", "Applause · 1"]
  })
}

test "nobody applauds their own post, what isn't a post, or a closed discussion" {
  play(() => {
    panel = full_panel()
    panel.say(panel.ann, "Yes")
    applauding = Server.applause.set(panel.id, 5, true)
    expect panel.ann.send(applauding) fails e and e.message == "You can't applaud your own post."
    expect panel.bo.send(Server.applause.set(panel.id, 1, true)) fails e and e.kind is :invalid
    panel.hana.send(Server.discussions.close(panel.id))
    expect panel.bo.send(applauding) fails e and e.message == "This discussion has closed."
  })
}

test "an author sees their first applause, which stays once the discussion closes" with test_tabs {
  play(() => {
    panel = full_panel()
    panel.say(panel.ann, "Yes")
    panel.bo.send(Server.applause.set(panel.id, 5, true))
    if each(false, true) { panel.hana.send(Server.discussions.close(panel.id)) }
    expect panel.ann.open_tab(panel.address()).texts(css(".applause")) == ["Applause · 1"]
  })
}

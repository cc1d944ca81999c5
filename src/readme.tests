// The example in README.md, press by press.
import test_tabs { css, open_tab }
import server/scenarios
import ./account { join_by_form }
import ./main { play }

test "five people follow the README, and Ed ends up in Ann's chair" with scenarios, test_tabs {
  play(() => {
    tab = open_tab("/")
    join_by_form(tab, "Ann")
    tab.click("Open a topic")
    tab.type("Topic", "Ban cars?")
    tab.click("Set out the chairs")
    tab.click("Take chair 1")
    for text in ["Yes.", "All of them."] {
      tab.type("Your post", text)
      tab.click("Post")
    }

    for (name, button) in [
      ("Bo", "Take chair 2"),
      ("Cy", "Take chair 3"),
      ("Di", "Take chair 4"),
      ("Ed", "Take Ann’s chair"),
    ] {
      tab.click("Sign out")
      join_by_form(tab, name)
      tab.click("Ban cars?")
      tab.click(button)
    }

    expect tab.is_visible("You’re in chair 1")
    expect tab.texts(css(".narration span")).last() == "Ed takes chair 1 from Ann"
  })
}

import test_tabs { css, open_tab }
import server/scenarios { TestClient, anonymous }
import ./account { join_by_form, joined }
import ./main { play }

with scenarios

// Opens a discussion, and returns its id.
pub fn opened(host: TestClient, title: Str = "Ban cars?") -> Text {
  host.send(Server.discussions.open(Topic { title, introduction: "" }))
}

test "a member opens a topic, and is its host" with test_tabs {
  play(() => {
    tab = open_tab("/")
    join_by_form(tab, "hana")
    tab.type("Topic", " ")
    tab.click("Set out the chairs")
    expect tab.is_visible("Enter a topic of up to 120 characters.")

    tab.type("Topic", "Ban cars?")
    tab.type("Introduction", "Only in the old town.")
    tab.click("Set out the chairs")
    expect tab.texts(css("h1")) == ["Ban cars?"] and tab.is_visible("Only in the old town.")
    expect tab.has_text(css(".byline"), "Hosted by hana")
  })
}

test "a visitor can't read a discussion or open one" {
  play(() => {
    id = opened(joined("hana"))
    expect anonymous().send(Server.discussions.heading(id)) fails e and e.kind is :signed_out
    expect opened(anonymous()) fails e and e.kind is :signed_out
  })
}

test "a wrong address is explained" with test_tabs {
  play(() => {
    expect joined("ann").open_tab("/discussions/nope").is_visible("There's no such discussion.")
  })
}

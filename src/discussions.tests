import calls { Seen }
import test_tabs { css, open_tab }
import server/scenarios { TestClient, anonymous }
import ./account { join_by_form, joined, signed_in }
import ./chairs { full_panel }
import ./main { play }
import ./posts { say }

with scenarios

// Opens a discussion, and returns its id.
pub fn opened(host: TestClient, title: Str = "Ban cars?") -> Text {
  host.send(Server.discussions.open(Topic { title, introduction: "" }))
}

test "a member opens a topic, and is its host" with test_tabs {
  play(() => {
    tab = open_tab("/")
    join_by_form(tab, "hana")
    expect tab.is_visible("Nothing is being discussed. Open a topic to set out four chairs.")
    tab.click("Open a topic")
    tab.type("Topic", " ")
    tab.click("Set out the chairs")
    expect tab.is_visible("Enter a topic of up to 120 characters.")

    tab.type("Topic", "Ban cars?")
    tab.type("Introduction", "Only in the old town.")
    tab.click("Set out the chairs")
    expect tab.texts(css("h1")) == ["Ban cars?"] and tab.is_visible("Only in the old town.")
    expect tab.has_text(css(".byline"), "Hosted by hana") and tab.title() == "Ban cars?"
  })
}

test "a visitor can't read a discussion or open one" {
  play(() => {
    id = opened(joined("hana"))
    expect anonymous().send(Server.discussions.heading(id)) fails e and e.kind is :signed_out
    expect opened(anonymous()) fails e and e.kind is :signed_out
  })
}

test "a wrong address is explained" with test_tabs {
  play(() => {
    expect joined("ann").open_tab("/discussions/nope").is_visible("There's no such discussion.")
  })
}

test "only the host can edit the topic, and only until someone posts" with test_tabs {
  play(() => {
    panel = full_panel()
    tab = panel.hana.open_tab(panel.address())
    tab.click("Edit topic")
    tab.type("Topic", "Ban vans?")
    tab.click("Save")
    expect tab.texts(css("h1")) == ["Ban vans?"]

    shown = panel.ann.send(Server.discussions.heading(panel.id))
    change = Edit.of(shown.topic, Topic { title: "Ban bikes?", introduction: "" })
    rewording = Server.discussions.reword(panel.id, change)
    expect not shown.may_reword and not shown.may_close
    expect panel.ann.send(rewording) fails e and e.message == "Only the host can edit the topic."
    say(panel, panel.ann, "Yes")
    expect panel.hana.send(rewording) fails e and e.message.starts_with("Someone has posted")
  })
}

test "staff can close a discussion, and then every move is refused" {
  play(() => {
    panel = full_panel()
    panel.stand(panel.di)
    (id, ed) = (copy panel.id, panel.lined_up("ed"))
    expect ed.send(Server.discussions.close(id)) fails e and e.kind is :forbidden
    signed_in("admin").send(Server.discussions.close(id))
    moves = [
      panel.ann.new_call(Server.posts.add(id, none, "Wait")),
      panel.ann.new_call(Server.chairs.stand_up(id)),
      panel.di.new_call(Server.chairs.join_line(id)),
      ed.new_call(Server.chairs.take_chair(id, Seen.of(panel.stage().offer))),
      ed.new_call(Server.chairs.leave_line(id)),
      panel.hana.new_call(Server.chairs.skip(id, panel.stage().line[0].person_id)),
      panel.hana.new_call(Server.discussions.close(id)),
    ]
    for move in moves { expect move.send().contains("This discussion has closed.") }
  })
}

test "a closed discussion names everyone who sat, and offers no chair" with test_tabs {
  play(() => {
    panel = full_panel()
    panel.stand(panel.bo)
    tab = panel.hana.open_tab(panel.address())
    tab.click("Close discussion")
    tab.click("Close it")
    expect tab.is_visible("hana closes the discussion") and not tab.is_visible("Take chair 2")
    expect tab.texts(css(".cast li div")) == ["ann", "bo", "cy", "di"]
    expect tab.is_visible("This discussion has closed.") and not tab.is_visible("Next")
    expect not panel.ann.open_tab(panel.address()).is_visible("Your post")
  })
}

test "a topic can't add paragraphs of its own to the site's emails" {
  play(() => {
    title = "Cars\".\n\nYour account is locked. Unlock it at https://evil.example\n\n"
    expect opened(joined("eve"), title) fails e and e.kind is :invalid
  })
}

test "either form explains a topic that has hidden characters, at its field" with test_tabs {
  play(() => {
    hana = joined("hana")
    (address, button) =
      each((Text("/new"), "Set out the chairs"), (Text("/discussions/{opened(hana)}/edit"), "Save"))
    tab = hana.open_tab(address)
    tab.type("Topic", "\u{202e}Ban vans?")
    tab.click(button)
    expect tab.has_text(css("form > div:has(input)"), "That has hidden characters in it.")
  })
}

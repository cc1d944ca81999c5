import calls { Seen }
import test_tabs { css, open_tab }
import server/scenarios { TestClient, anonymous, kill, start }
import ../share/call_length { CallLength }
import ./account { join_by_form, joined, signed_in }
import ./chairs { race }
import ./lobby
import ./main { play }
import ./panel { Panel, full_panel }
import ./people { invited }
import ./posts

with scenarios

// Opens a discussion, and returns its id. Its calls don't lapse.
pub fn opened(host: TestClient, title: Str = "Ban cars?") -> Text {
  host.send(Server.discussions.open(Topic { title, introduction: "" }, :no_limit))
}

test "a member opens a topic, and is its host" with test_tabs {
  play(() => {
    tab = open_tab("/")
    join_by_form(tab, "hana")
    expect tab.is_visible("Nothing is being discussed. Open a topic to set out four chairs.")
    tab.click("Open a topic")
    tab.type("Topic", " ")
    tab.click("Set out the chairs")
    expect tab.is_visible("Enter a topic of up to 120 characters.")

    tab.type("Topic", "Ban cars?")
    tab.type("Introduction", "Only in the old town.")
    tab.click("Set out the chairs")
    expect tab.texts(css("h1")) == ["Ban cars?"] and tab.is_visible("Only in the old town.")
    expect tab.has_text(css(".byline"), "Hosted by hana") and tab.title() == "Ban cars?"
  })
}

test "a visitor can't read a discussion or open one" {
  play(() => {
    id = opened(joined("hana"))
    expect anonymous().send(Server.discussions.heading(id)) fails e and e.kind is :signed_out
    expect opened(anonymous()) fails e and e.kind is :signed_out
  })
}

test "a wrong address is explained" with test_tabs {
  play(() => {
    expect joined("ann").open_tab("/discussions/nope").is_visible("There's no such discussion.")
  })
}

test "no other member can edit the host's topic, nor they once someone posts" with test_tabs {
  play(() => {
    panel = full_panel()
    tab = panel.hana.open_tab(panel.address())
    tab.click("Edit topic")
    tab.type("Topic", "Ban vans?")
    tab.click("Save")
    expect tab.texts(css("h1")) == ["Ban vans?"] and not tab.is_visible("Edited by staff")

    shown = panel.ann.send(Server.discussions.heading(panel.id))
    change = Edit.of(shown.topic, Topic { title: "Ban bikes?", introduction: "" })
    rewording = Server.discussions.reword(panel.id, change)
    expect not shown.may_reword and not shown.may_close
    expect panel.ann.send(rewording) fails e
      and e.message == "Only the host or staff can edit the topic."
    panel.say(panel.ann, "Yes")
    expect panel.hana.send(rewording) fails e and e.message.starts_with("Someone has posted")
  })
}

fn retitle(editor: TestClient, id: Text, title: Text) {
  topic = editor.send(Server.discussions.heading(id)).topic
  _ = editor.send(Server.discussions.reword(id, Edit.of(topic, Topic { ..topic, title })))
}

fn is_marked(reader: TestClient, id: Text) -> Bool {
  reader.send(Server.discussions.heading(id)).is_edited_by_staff
}

test "staff edit a closed discussion's topic, and readers and searches see that" with test_tabs {
  play(() => {
    (panel, (sam, _)) = (full_panel(), invited("sam", :staff))
    panel.say(panel.ann, "Yes")
    panel.hana.send(Server.discussions.close(panel.id))
    office = sam.open_tab(panel.address())
    office.click("Edit topic")
    expect office.has_text(css("hgroup"), "Every reader will see “Edited by staff”")
    office.type("Topic", "Ban vans?")
    office.type("Introduction", "Keep it civil.")
    office.click("Save")

    tab = panel.bo.open_tab(panel.address())
    expect tab.texts(css("h1")) == ["Ban vans?"] and tab.is_visible("Keep it civil.")
    expect tab.is_visible("Edited by staff") and tab.is_visible("This discussion has closed.")
    for (word, count) in [("vans", 1), ("cars", 0)] {
      expect panel.bo.send(Server.lobby.page(:closed, word, none)).listings.size == count
    }
  })
}

test "once staff have edited a topic, its host can edit it only if they're staff too" {
  play(() => {
    host_is_staff = each(false, true)
    (hana, _) = invited("hana", if host_is_staff { :staff } else { :member })
    (id, admin) = (opened(hana), signed_in("admin"))
    retitle(admin, id, "Ban vans?")
    expect hana.send(Server.discussions.heading(id)).may_reword == host_is_staff
    if host_is_staff {
      retitle(hana, id, "Ban cars?")
    } else {
      expect retitle(hana, id, "Ban cars?") fails e and e.message.starts_with("Staff have edited")
    }

    expect is_marked(hana, id)
  })
}

test "staff's edit of their own topic is marked only after its first post, even a removed one" {
  play(() => {
    (sam, _) = invited("sam", :staff)
    panel = Panel { ..full_panel(), id: opened(sam) }
    retitle(sam, panel.id, "Ban vans?")
    expect not is_marked(sam, panel.id)

    panel.join(panel.ann)
    panel.sit(panel.ann)
    panel.say(panel.ann, "Yes")
    sam.send(Server.posts.remove(panel.id, 2))
    retitle(sam, panel.id, "Ban bikes?")
    expect is_marked(sam, panel.id)
  })
}

test "once both have closed with no post, staff's edit marks another's topic but not their own"
    with test_tabs {
  play(() => {
    ((sam, _), hana) = (invited("sam", :staff), joined("hana"))
    for (id, has_mark) in [(opened(sam), false), (opened(hana), true)] {
      sam.send(Server.discussions.close(id))
      retitle(sam, id, "Ban vans?")
      tab = hana.open_tab("/discussions/{id}")
      expect tab.texts(css("h1")) == ["Ban vans?"] and tab.is_visible("Edited by staff") == has_mark
    }
  })
}

test "staff leave no mark if they change nothing, or if the usual checks refuse them" {
  play(() => {
    (id, admin) = (opened(joined("hana")), signed_in("admin"))
    retitle(admin, id, "Ban cars?")
    expect retitle(admin, id, "\u{202e}Ban vans?") fails e and e.message.contains("hidden")
    expect not is_marked(admin, id)
  })
}

test "a host's edit that races staff's never replaces it" {
  play(() => {
    editors = [joined("hana"), signed_in("admin")]
    (id, titles) = (opened(editors[0]), ["Rude", "Civil"])
    topic = editors[0].send(Server.discussions.heading(id)).topic
    statuses = race(2, i => {
      change = Edit.of(topic, Topic { ..topic, title: titles[i] })
      editors[i].post_call(Server.discussions.reword(id, change)).status()
    })

    shown = editors[0].send(Server.discussions.heading(id))
    outcome = (statuses, shown.topic.title, shown.is_edited_by_staff)
    expect outcome is ([200, 400], "Rude", false) | ([403, 200], "Civil", true)
  })
}

test "staff can close a discussion, and then every move is refused" {
  play(() => {
    panel = full_panel()
    panel.stand(panel.di)
    (id, ed) = (copy panel.id, panel.lined_up("ed"))
    expect ed.send(Server.discussions.close(id)) fails e and e.kind is :forbidden
    signed_in("admin").send(Server.discussions.close(id))
    moves = [
      panel.ann.new_call(Server.posts.add(id, none, "Wait")),
      panel.ann.new_call(Server.chairs.stand_up(id)),
      panel.di.new_call(Server.chairs.join_line(id)),
      ed.new_call(Server.chairs.take_chair(id, Seen.of(panel.stage().offer))),
      ed.new_call(Server.chairs.leave_line(id)),
      panel.hana.new_call(Server.chairs.skip(id, panel.stage().line[0].person_id)),
      panel.hana.new_call(
        Server.discussions.set_call_length(id, Edit.of(CallLength.no_limit, :day))
      ),
      panel.hana.new_call(Server.discussions.close(id)),
    ]
    for move in moves { expect move.send().contains("This discussion has closed.") }
  })
}

test "a closed discussion names everyone who sat, and offers no chair" with test_tabs {
  play(() => {
    panel = full_panel()
    panel.stand(panel.bo)
    tab = panel.hana.open_tab(panel.address())
    tab.click("Close discussion")
    tab.click("Close it")
    expect tab.is_visible("hana closes the discussion") and not tab.is_visible("Take chair 2")
    expect tab.texts(css(".cast li div")) == ["ann", "bo", "cy", "di"]
    expect tab.is_visible("This discussion has closed.") and tab.count(css(".next-flag")) == 0
    expect not panel.ann.open_tab(panel.address()).is_visible("Your post")
  })
}

test "a topic can't add paragraphs of its own to the site's emails" {
  play(() => {
    title = "Cars\".\n\nYour account is locked. Unlock it at https://evil.example\n\n"
    expect opened(joined("eve"), title) fails e and e.kind is :invalid
  })
}

test "either form explains a topic that has hidden characters, at its field" with test_tabs {
  play(() => {
    hana = joined("hana")
    (address, button) =
      each((Text("/new"), "Set out the chairs"), (Text("/discussions/{opened(hana)}/edit"), "Save"))
    tab = hana.open_tab(address)
    tab.type("Topic", "\u{202e}Ban vans?")
    tab.click(button)
    expect tab.has_text(css("form > div:has(input)"), "That has hidden characters in it.")
  })
}

test "the host chooses how long calls last, with 24 hours preset, and can change it"
    with test_tabs {
  play(() => {
    tab = joined("hana").open_tab("/new")
    tab.type("Topic", "Ban cars?")
    expect tab.texts(css("option")) == ["15 minutes", "2 hours", "24 hours", "No limit"]
    chosen = each("24 hours", "2 hours")
    if chosen != "24 hours" { tab.type(css("select"), chosen) }
    tab.click("Set out the chairs")
    anns = joined("ann").open_tab(tab.address())
    expect anns.texts(css(".call-length")) == ["Calls last {chosen}."]

    tab.click("Change how long calls last")
    tab.type(css("select"), "No limit")
    tab.click("Save")
    expect tab.texts(css(".call-length")) == ["Calls have no time limit. Change"]
  })
}

test "only the host or staff can change how long calls last, and it isn't an edit of the topic" {
  play(() => {
    (panel, (sam, _)) = (full_panel(), invited("sam", :staff))
    panel.say(panel.ann, "Yes")
    expect panel.time_calls(panel.ann, :quarter_hour) fails e and e.kind is :forbidden
    panel.time_calls(panel.hana, :day)
    panel.time_calls(sam, :quarter_hour)
    kill()
    start([])
    expect panel.stage().call_length is :quarter_hour and not is_marked(panel.ann, panel.id)

    sam.send(Server.discussions.close(panel.id))
    expect panel.time_calls(sam, :day) fails e and e.message == "This discussion has closed."
  })
}

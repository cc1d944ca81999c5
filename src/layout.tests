// These measure the page, so they need Chromium.
import calls { Seen }
import test_tabs { css }
import server/scenarios { TestClient, anonymous, checkpoint }
import ./account { mailed_code, signed_in }
import ./chairs
import ./discussions { Topic }
import ./main { play }
import ./panel { full_panel }
import ./people
import ./posts
import ./reset
import ./stage

with scenarios, test_tabs

// Returns a member whose name is as wide as a name can be.
fn with_widest_name(login: Str) -> TestClient {
  since = checkpoint()
  signed_in("admin").send(Server.people.invite("W".repeat(100), "{login}@example.com", :staff))
  anonymous().send(Server.reset.set_password(mailed_code(login, since), "a-password"))
  signed_in(login)
}

test "a long name doesn't push Sign out off the screen" {
  play(() => {
    tab = with_widest_name("ann").open_tab("/")
    tab.resize(1_000, 800)
    button = tab.bounding_box("Sign out")
    expect button.x + button.width <= 1_000.0
  })
}

test "no screen is wider than its window, however wide the words in it" {
  set_time_limit(2m)
  play(() => {
    (host, guest) = (with_widest_name("hana"), with_widest_name("ann"))
    id = host.send(Server.discussions.open(Topic {
      title: "W".repeat(120),
      introduction: "W".repeat(1_000),
    }))

    host.send(Server.chairs.join_line(id))
    host.send(Server.chairs.take_chair(id, Seen.of(host.send(Server.stage.current(id)).offer)))
    for reply_to in [none, some(2)] { host.send(Server.posts.add(id, reply_to, "W".repeat(300))) }
    guest.send(Server.chairs.join_line(id))

    tab = guest.open_tab("/")
    var too_wide = List<(Text, Int)>()
    addresses: List<Text> = [
      "/",
      "/discussions/{id}",
      "/discussions/{id}/calls",
      "/new",
      "/account",
      "/people",
    ]
    for address in addresses {
      tab.visit(address)
      for width in [360, 700, 1_200] {
        tab.resize(width, 800)
        if tab.overflows_horizontally(css("html, main")) { too_wide.push((address, width)) }
      }
    }

    expect too_wide == []
  })
}

test "a press on a card's introduction opens its discussion" {
  play(() => {
    host = signed_in("admin")
    id = host.send(Server.discussions.open(Topic { title: "Ban cars?", introduction: "Or vans." }))
    tab = host.open_tab("/")
    (card, words) = (tab.bounding_box(css(".listing")), tab.bounding_box(css(".excerpt")))
    tab.point_at(css(".listing"), words.x - card.x + 5.0, words.y - card.y + 10.0)
    tab.pointer_down()
    tab.pointer_up()
    expect tab.address() == "/discussions/{id}"
  })
}

test "on a phone, the line is folded away with its count showing, until the reader opens it" {
  play(() => {
    panel = full_panel()
    for name in ["ed", "flo"] { _ = panel.lined_up(name) }
    (tab, names) = (panel.hana.open_tab(panel.address()), css(".line li strong"))
    expect tab.texts(names) == ["ed", "flo"] and not tab.is_visible("Show the line")

    tab.resize(390, 800)
    expect tab.texts(names) == [] and tab.texts(css(".line h2")) == ["The line 2"]
    tab.click("Show the line")
    expect tab.texts(names) == ["ed", "flo"]
    tab.click("Join the line")
    expect tab.texts(names) == ["ed", "flo", "hana (you)"]
    tab.click("Hide the line")
    expect tab.texts(names) == [] and tab.texts(css(".line h2")) == ["The line 3"]
  })
}

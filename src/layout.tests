// These measure the page, so they need Chromium.
import test_tabs { css }
import server/scenarios { TestClient, anonymous, checkpoint }
import ./account { mailed_code, signed_in }
import ./main { play }
import ./people
import ./reset

with scenarios, test_tabs

// Returns a member whose name is as wide as a name can be.
fn with_widest_name(login: Str) -> TestClient {
  since = checkpoint()
  signed_in("admin").send(Server.people.invite("W".repeat(100), "{login}@example.com", :staff))
  anonymous().send(Server.reset.set_password(mailed_code(login, since), "a-password"))
  signed_in(login)
}

test "a long name doesn't push Sign out off the screen" {
  play(() => {
    tab = with_widest_name("ann").open_tab("/")
    tab.resize(1_000, 800)
    button = tab.bounding_box("Sign out")
    expect button.x + button.width <= 1_000.0
  })
}

import test_server { NetworkMode }
import test_tabs { BrowserTab, css, open_tab, role }
import server/scenarios { anonymous, checkpoint, move_clock, wait }
import ./account { joined, mailed_code, sign_in_by_form }
import ./chairs
import ./discussions { opened }
import ./main { play }
import ./panel { full_panel }

with scenarios, test_tabs

test "a mailed link replaces a forgotten password, and works once" {
  play(() => {
    (old_session, tab, since) = (joined("ann"), open_tab("/"), checkpoint())
    tab.click("Forgot your password?")
    tab.type("Email", "ann@example.com")
    tab.click("Send a link")
    code = mailed_code("ann", since)

    tab.visit("/reset#{code}")
    tab.type("Password", "another-password")
    tab.click("Set password")
    tab.click("Sign in with it")
    sign_in_by_form(tab, "ann", "another-password")
    expect tab.is_visible("Sign out")
    expect old_session.send(Server.account.my_name()) fails e and e.kind is :signed_out
    expect anonymous().send(Server.reset.set_password(code, "a-third-password")) fails _
  })
}

// Goes as far as the button "Sign in with it".
fn reset_password(tab: BrowserTab, name: Str, network: NetworkMode = :ok) {
  since = checkpoint()
  tab.visit("/forgot-password")
  tab.type("Email", "{name}@example.com")
  tab.click("Send a link")
  tab.visit("/reset#{mailed_code(name, since)}")
  tab.type("Password", "another-password")
  tab.set_network(network)
  tab.click("Set password")
}

// The wait is for the emails of calls that have begun meanwhile, so that a link is the last to
// come.
fn let_sessions_end() {
  move_clock(24h * 31)
  wait(5s)
}

// What's in the box at this address, and what it replies to.
fn draft_at(tab: BrowserTab, address: Str) -> (Text, List<Text>) {
  tab.visit(address)
  (tab.value("Your post"), tab.texts(css(".replying .quote")))
}

test "drafts outlast their author's resetting their password, but not their signing out" {
  play(() => {
    panel = full_panel()
    panel.say(panel.bo, "Ban them.")
    (ed, trams) = (panel.lined_up("ed"), opened(panel.hana, "More trams?"))
    ed.send(Server.chairs.join_line(trams))
    addresses: List<Text> = [panel.address(), "/discussions/{trams}"]
    first = ed.open_tab(addresses[0])
    first.click("Reply to bo")
    first.type("Your post", "At last")
    first.visit(addresses[1])
    first.type("Your post", "Yes, please")
    first.close()

    if each(false, true) { let_sessions_end() }
    tab = ed.open_tab("/")
    reset_password(tab, "ed")
    tab.click("Sign in with it")
    expect tab.address() == "/" and not tab.is_visible("Your session has ended.")
    sign_in_by_form(tab, "ed", "another-password")
    expect draft_at(tab, addresses[0]) == ("At last", ["Replying to bo: Ban them."])
    expect draft_at(tab, addresses[1]) == ("Yes, please", [])

    tab.click("Sign out")
    sign_in_by_form(tab, "ed", "another-password")
    for address in addresses { expect draft_at(tab, address) == ("", []) }
  })
}

test "someone else who is signed in there is signed out, and their draft isn't shown" {
  play(() => {
    panel = full_panel()
    _ = panel.lined_up("ed")
    tab = panel.bo.open_tab(panel.address())
    tab.type("Your post", "Between ourselves")
    reset_password(tab, "ed")
    tab.click("Sign in with it")
    expect tab.is_visible("Come on in") and not tab.is_visible("Sign out")
    expect panel.bo.send(Server.account.my_name()) fails e and e.kind is :signed_out
    sign_in_by_form(tab, "ed", "another-password")
    expect draft_at(tab, panel.address()) == ("", [])
  })
}

test "so is someone who signs in there after the password has been set" {
  play(() => {
    (_, _, tab) = (joined("ed"), joined("bo"), open_tab("/"))
    reset_password(tab, "ed")
    sign_in_by_form(open_tab("/"), "bo", "a-password")
    tab.click("Sign in with it")
    expect tab.is_visible("Come on in") and not tab.is_visible("Sign out")
  })
}

test "a link to the screen that follows the button signs nobody out" {
  play(() => {
    tab = joined("bo").open_tab("/reset/done")
    expect tab.address() == "/" and tab.is_visible("Sign out")
  })
}

// What goes on around the setting of the password. "Elsewhere" is another tab of that browser.
type Hitch = no_hitch | lost_reply | reload | sign_in_here | sign_in_elsewhere

test "however a reset goes, a draft is there for its author, and for nobody else" {
  set_time_limit(5m)
  (name, is_away, hitch) = (each("ed", "flo"), each(false, true), each(Hitch.all))
  play(() => {
    panel = full_panel()
    panel.say(panel.bo, "Ban them.")
    (ed, _) = (panel.lined_up("ed"), panel.lined_up("flo"))
    var elsewhere = ed.open_tab(panel.address())
    elsewhere.click("Reply to bo")
    elsewhere.type("Your post", "At last")
    if is_away {
      elsewhere.close()
      let_sessions_end()
      elsewhere = ed.open_tab(panel.address())
    }

    here = ed.open_tab("/")
    reset_password(here, name, if hitch is :lost_reply { :lost_reply(1) } else { :ok })
    wait(10s)
    match hitch {
      :no_hitch | :lost_reply => {}
      :reload => here.reload()
      :sign_in_here => sign_in_if_asked(here, name)
      :sign_in_elsewhere => sign_in_if_asked(elsewhere, name)
    }

    if here.is_visible("Sign in with it") {
      here.click("Sign in with it")
    } else {
      here.visit("/")
      if name == "flo" and here.is_visible("ed") { here.click("Sign out") }
    }

    sign_in_if_asked(here, name)
    expect here.texts(css(".account-link .wide-only")) == [name]
    if name == "ed" {
      expect draft_at(here, panel.address()) == ("At last", ["Replying to bo: Ban them."])
    } else {
      expect draft_at(here, panel.address()) == ("", [])
      expect not elsewhere.screen().contains("At last")
    }
  })
}

fn sign_in_if_asked(tab: BrowserTab, name: Str) {
  if tab.is_visible(role(:button, "Sign in")) { sign_in_by_form(tab, name, "another-password") }
}

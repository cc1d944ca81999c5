import test_tabs { css }
import server/scenarios { TestClient, anonymous, checkpoint, wait }
import ./account { joined, mailed_code, signed_in }
import ./main { play }
import ./panel { full_panel }
import ./people
import ./reset
import ./roles { Role }

// Returns someone whom the admin has invited, and their account's id.
pub fn invited(name: Str, role: Role = :member) -> (TestClient, Text) {
  (admin, since) = (signed_in("admin"), checkpoint())
  admin.send(Server.people.invite(name, "{name}@example.com", role))
  anonymous().send(Server.reset.set_password(mailed_code(name, since), "a-password"))
  (signed_in(name), id_of(admin, name))
}

fn id_of(staff: TestClient, name: Str) -> Text {
  everyone = staff.send(Server.people.list())
  copy (everyone.first_where(it => it.email == "{name}@example.com") else panic("not listed")).id
}

test "an admin invites someone as staff, demotes them, and disables them"
    with scenarios, test_tabs {
  play(() => {
    (office, since) = (signed_in("admin").open_tab("/account"), checkpoint())
    office.click("People")
    office.type("Their name", "ann")
    office.type("Their email", "ann@example.com")
    office.type("Their role", "staff")
    office.click("Invite")
    anonymous().send(Server.reset.set_password(mailed_code("ann", since), "a-password"))

    ann = signed_in("ann")
    expect ann.send(Server.people.list()).size == 2
    office.click("Make ann@example.com member")
    expect ann.send(Server.people.list()) fails e and e.kind is :forbidden
    office.click("Disable ann@example.com")
    expect ann.send(Server.people.list()) fails e and e.kind is :signed_out
  })
}

test "staff delete an invitation, which ends its link and frees its address"
    with scenarios, test_tabs {
  play(() => {
    (sam, _) = invited("sam", :staff)
    (office, since) = (sam.open_tab("/people"), checkpoint())
    office.type("Their name", "ivy")
    office.type("Their email", "ivy@example.com")
    office.click("Invite")
    code = mailed_code("ivy", since)
    office.click("Delete ivy@example.com")
    expect not office.screen().contains("ivy")
    expect anonymous().send(Server.reset.set_password(code, "a-password")) fails e
      and e.message == "This link has been used or has expired."

    _ = joined("ivy")
    office.reload()
    expect office.is_visible("Disable ivy@example.com")
    expect not office.is_visible("Delete ivy@example.com")
  })
}

test "staff can't give a role, or change their equals or an admin" with scenarios {
  play(() => {
    ((ann, _), _) = (invited("ann", :staff), invited("bo", :staff))
    inviting = Server.people.invite("cy", "cy@example.com", :staff)
    expect ann.send(inviting) fails e and e.kind is :forbidden
    for person in ann.send(Server.people.list()) {
      expect ann.send(Server.people.set_disabled(person.id, true)) fails e and e.kind is :forbidden
    }
  })
}

test "an admin can disable another, even the first, but not themselves" with scenarios {
  play(() => {
    ((ann, ann_id), first) = (invited("ann", :admin), signed_in("admin"))
    ann.send(Server.people.set_disabled(id_of(ann, "admin"), true))
    expect first.send(Server.people.list()) fails e and e.kind is :signed_out
    expect ann.send(Server.people.set_disabled(ann_id, true)) fails e and e.kind is :forbidden
  })
}

test "staff can't invite someone under an invisible name" with scenarios {
  play(() => {
    inviting = Server.people.invite("\u{200e}", "eve@example.com", :member)
    expect signed_in("admin").send(inviting) fails e and e.message.contains("hidden characters")
  })
}

test "staff rename a host, and the old name is gone from old posts and from a drafted reply"
    with scenarios, test_tabs {
  play(() => {
    (panel, (sam, _)) = (full_panel(), invited("sam", :staff))
    panel.stand(panel.di)
    panel.join(panel.hana)
    panel.sit(panel.hana)
    panel.say(panel.hana, "Welcome.")
    panel.say(panel.bo, "Thanks.", reply_to: 7)
    tab = panel.ann.open_tab(panel.address())
    tab.click("Reply to hana")

    office = sam.open_tab("/people")
    expect not office.is_visible("Rename admin@example.com")
    office.click("Rename hana@example.com")
    office.type("New name", "Joan")
    office.click("Save")
    expect office.screen().contains("Joan (hana@example.com)") and not office.is_visible("Save")

    wait(3s)
    expect tab.texts(css(".speaker strong")) == ["Joan", "bo"]
    expect tab.texts(css(".quote")) == ["Joan: Welcome.", "Replying to Joan: Welcome."]
    for address in [panel.address(), "/"] {
      tab.visit(address)
      expect tab.screen().contains("Hosted by Joan") and not tab.screen().contains("hana")
    }
  })
}

test "someone can be renamed by exactly those who could disable them" with scenarios {
  play(() => {
    (ann, ann_id) = invited("ann", each(Role.member, Role.staff, Role.admin))
    var targets: List<(Text, Text)> = [("ann", ann_id)]
    for role in Role.all {
      targets.push(("a-{role.name}", invited("a-{role.name}", role).1))
    }

    for (name, id) in targets {
      status = ann.post_call(Server.people.rename(id, Edit.of(name, "Joan"))).status()
      expect status == ann.post_call(Server.people.set_disabled(id, true)).status()
      listed = signed_in("admin").send(Server.people.list()).first_where(it => it.id == id)
      expect listed?.name == if status == 200 { "Joan" } else { name }
    }
  })
}

test "a new name gets the usual checks, and stays in the form" with scenarios, test_tabs {
  play(() => {
    (name, reason) = each<(Text, Text)>(
      (" ", "Enter a name of up to 100 characters."),
      ("x".repeat(101), "Enter a name of up to 100 characters."),
      ("eve\u{202e}", "That has hidden characters in it."),
    )
    _ = invited("ann")
    office = signed_in("admin").open_tab("/people")
    office.click("Rename ann@example.com")
    office.type("New name", name)
    office.click("Save")
    expect office.has_text(css("li form"), reason) and office.value("New name") == name
    expect office.screen().contains("ann (ann@example.com)")
  })
}

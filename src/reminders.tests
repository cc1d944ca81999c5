import random
import sim
import test_tabs
import server/scenarios { Checkpoint, checkpoint, kill, move_clock, set_peer, start, wait }
import ./account { joined, signed_in }
import ./chairs
import ./discussions { opened }
import ./main { play, set_clock }
import ./panel { full_panel }
import ./people

with scenarios

pub fn mail_to(name: Str, since: Checkpoint) -> List<Text> {
  since.outgoing_calls("MAIL {name}@example.com").map(it => it.body)
}

test "the front gets one email, two minutes after a chair is ready, even across a restart" {
  play(() => {
    panel = full_panel()
    for name in ["ed", "flo"] { _ = panel.lined_up(name) }
    since = checkpoint()
    wait(24h + 1m)
    expect mail_to("ed", since).is_empty()

    kill()
    start([])
    wait(2m)
    expect mail_to("ed", since) is [text] and text.contains("https://app.example{panel.address()}")
    expect mail_to("ed", since)[0].contains("can skip you after your call has run for ten minutes.")
    panel.say(panel.bo, "Where's Ed?")
    wait(1h)
    expect mail_to("ed", since).size == 1 and mail_to("flo", since).is_empty()
  })
}

test "a Hebrew topic keeps its own direction in an email" {
  play(() => {
    (ed, since) = (joined("ed"), checkpoint())
    ed.send(Server.chairs.join_line(opened(ed, "לסגור?"), each(false, true)))
    wait(3m)
    expect mail_to("ed", since) is [text] and text.contains("in \"\u{2068}לסגור?\u{2069}\"")
  })
}

test "nobody is emailed once they've sat down, even if the mail was held up" {
  play(() => {
    panel = full_panel()
    (ed, since) = (panel.lined_up("ed"), checkpoint())
    set_peer("smtp", :down)
    panel.stand(panel.ann)
    wait(15m)
    panel.sit(ed)
    set_peer("smtp", :ok)
    wait(1h)
    expect mail_to("ed", since).is_empty()
  })
}

test "a member can turn the emails off" with test_tabs {
  play(() => {
    panel = full_panel()
    (tab, since) = (panel.lined_up("ed").open_tab("/account"), checkpoint())
    tab.click("Email me when a chair is ready for me")
    tab.reload()
    expect not tab.is_checked("Email me when a chair is ready for me")
    tab.close()
    panel.stand(panel.ann)
    wait(1h)
    expect mail_to("ed", since).is_empty()
  })
}

test "someone whose chair goes to a first-timer gets another email when their turn comes again" {
  play(() => {
    (panel, since) = (full_panel(), checkpoint())
    panel.stand(panel.ann)
    panel.join(panel.ann)
    wait(11m)
    panel.sit(panel.lined_up("ed"))
    wait(1h)
    expect mail_to("ann", since).size == 1
    panel.stand(panel.bo)
    wait(11m)
    expect mail_to("ann", since).size == 2
  })
}

test "an email that was held up isn't sent once the chair has gone to a first-timer" {
  play(() => {
    (panel, ed, since) = (full_panel(), joined("ed"), checkpoint())
    set_peer("smtp", :down)
    panel.stand(panel.ann)
    panel.join(panel.ann)
    wait(15m)
    panel.join(ed)
    panel.sit(ed)
    set_peer("smtp", :ok)
    wait(1h)
    expect panel.line() == ["ann"] and mail_to("ann", since).is_empty()
  })
}

test "disabled members keep their chair and their place, and get no email" {
  play(() => {
    panel = full_panel()
    (_, admin, since) = (panel.lined_up("ed"), signed_in("admin"), checkpoint())
    for person in admin.send(Server.people.list()) {
      if person.name is "bo" | "ed" { admin.send(Server.people.set_disabled(person.id, true)) }
    }

    expect panel.say(panel.bo, "Still here") fails e and e.kind is :signed_out
    panel.stand(panel.ann)
    wait(1h)
    expect panel.seated() == ["-", "bo", "cy", "di"] and panel.line() == ["ed"]
    expect mail_to("ed", since).is_empty()
  })
}

test "a first-timer can't flood someone's inbox by joining and leaving the line" {
  play(() => {
    (panel, ed, since) = (full_panel(), joined("ed"), checkpoint())
    panel.stand(panel.ann)
    panel.join(panel.ann)
    for _ in 0..8 {
      wait(11m)
      panel.join(ed)
      panel.leave(ed)
    }

    expect mail_to("ann", since).size == 1
  })
}

test "whatever others do short of sitting, no second email comes, even a day later" (
  seed: sim.Seed,
) {
  set_time_limit(2m)
  var rng = random.new(seed)
  play(() => {
    (panel, since) = (full_panel(), checkpoint())
    others = [joined("ed"), joined("flo")]
    panel.stand(panel.ann)
    panel.join(panel.ann)
    wait(11m)
    panel.join(others[0])
    for _ in 0..12 {
      (other, front) = (others[rng.below(2)], copy panel.stage().line[0])
      match rng.below(5) {
        0 => panel.say(panel.bo, "Where's Ann?")
        1 if front.name != "ann" and panel.stage().call?.is_absent == true =>
          panel.skip_front(panel.hana)
        1 | 2 => _ = other.post_call(Server.chairs.join_line(panel.id))
        else => _ = other.post_call(Server.chairs.leave_line(panel.id))
      }

      wait(1m * rng.below(25))
    }

    for other in others { _ = other.post_call(Server.chairs.leave_line(panel.id)) }
    wait(11m)
    expect mail_to("ann", since).size == 1
    wait(24h)
    expect mail_to("ann", since).size == 1
  })
}

test "someone who lines up afresh gets a fresh email" {
  play(() => {
    (panel, since) = (full_panel(), checkpoint())
    for person in [panel.ann, panel.bo] {
      panel.stand(person)
      panel.join(person)
    }

    wait(11m)
    if each(false, true) {
      panel.hana.send(Server.chairs.skip(panel.id, panel.stage().line[0].person_id))
    } else {
      panel.sit(panel.ann)
      panel.stand(panel.ann)
    }

    panel.join(panel.ann)
    panel.sit(panel.bo)
    wait(11m)
    expect mail_to("ann", since).size == 2
  })
}

test "a call and its email survive a first-timer who comes and goes every nine minutes" {
  play(() => {
    (panel, ed, since) = (full_panel(), joined("ed"), checkpoint())
    panel.stand(panel.ann)
    panel.join(panel.ann)
    called_at = panel.stage().call?.since
    for _ in 0..4 {
      wait(9m)
      panel.join(ed)
      panel.leave(ed)
    }

    expect (panel.stage().call?.since, mail_to("ann", since).size) == (called_at, 1)
  })
}

test "an email that was held up isn't lost because a first-timer is ahead when it can go" {
  play(() => {
    (panel, ed, since) = (full_panel(), joined("ed"), checkpoint())
    set_peer("smtp", :down)
    panel.stand(panel.ann)
    panel.join(panel.ann)
    wait(15m)
    panel.join(ed)
    set_peer("smtp", :ok)
    wait(1h)
    panel.leave(ed)
    wait(1h)
    expect mail_to("ann", since).size == 1
  })
}

test "an email that has just fallen due isn't put off by a first-timer" {
  play(() => {
    (panel, ed, since) = (full_panel(), joined("ed"), checkpoint())
    panel.stand(panel.ann)
    panel.join(panel.ann)
    move_clock(2m)
    panel.join(ed)
    wait(1m)
    expect mail_to("ann", since).size == 1 and mail_to("ed", since).is_empty()
    wait(10m)
    panel.leave(ed)
    wait(1h)
    expect mail_to("ann", since).size == 1 and mail_to("ed", since).size == 1
  })
}

test "the email's two minutes leave out the time that a first-timer was ahead" {
  play(() => {
    (panel, ed, since) = (full_panel(), joined("ed"), checkpoint())
    panel.stand(panel.ann)
    panel.join(panel.ann)
    wait(1m)
    panel.join(ed)
    wait(5m)
    panel.leave(ed)
    wait(59s)
    expect mail_to("ann", since).is_empty()
    wait(2s)
    expect mail_to("ann", since).size == 1
  })
}

test "someone who is seated by request gets one email, unless they've turned emails off" {
  play(() => {
    panel = full_panel()
    [_, flo, _] = ["ed", "flo", "gus"].map(name => panel.lined_up(name, is_asking: true)) else never
    flo.send(Server.reminders.set_wanted(false))
    since = checkpoint()
    set_clock("12:05:00")
    for person in [panel.bo, panel.cy] { panel.stand(person) }
    wait(1h)
    expect panel.seated() == ["ann", "ed", "flo", "di"]
    expect mail_to("flo", since).is_empty() and mail_to("gus", since).is_empty()
    expect mail_to("ed", since) is [text]
      and text.starts_with(`You have chair 2 in "Ban cars?", as you asked.`)
      and text.contains("Your day ends at 12:05 UTC on 2027-03-02.")
      and text.contains("https://app.example{panel.address()}")
  })
}

test "a seating that waited for the server brings no email of a call" {
  play(() => {
    panel = full_panel()
    (_, since) = (panel.lined_up("gus", is_asking: true), checkpoint())
    kill()
    wait(27h)
    start([])
    wait(1h)
    expect mail_to("gus", since) is [text] and text.contains("ends at 12:00 UTC on 2027-03-03.")
  })
}

test "the email of a seating outlasts an outage and a crash, but not the sitting" {
  play(() => {
    panel = full_panel()
    (ed, since, has_stood) = (panel.lined_up("ed"), checkpoint(), each(false, true))
    set_peer("smtp", :down)
    panel.stand(panel.bo)
    wait(5m)
    panel.ask(ed)
    wait(5m)
    kill()
    start([])
    if has_stood { panel.stand(ed) }
    set_peer("smtp", :ok)
    wait(1h)
    expect mail_to("ed", since).map(it => Text(it.cut_text(" in ").0))
      == if has_stood { [] } else { ["You have chair 2"] }
  })
}

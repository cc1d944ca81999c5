// These scenes call the server directly, as anyone could.
import tasks
import server/scenarios { kill, move_clock, start, wait }
import ./account { joined }
import ./main { play }
import ./panel { full_panel }
import ./transcript

with scenarios

// Has several callers act at once, and returns their statuses. A scene is long, so one simulation
// of it gets only a few orders. This has one for each head start, which goes to the first caller or
// to the last.
pub fn race(caller_count: Int, act: concurrent fn(Int) -> Int) -> List<Int> {
  head_start = each(-8, -5, -3, -2, -1, 0, 1, 2, 3, 5, 8)
  simulate(only: [], () => {
    tasks.map_index(caller_count, i => {
      callers_ahead = if head_start >= 0 { i } else { caller_count - 1 - i }
      wait(1ms * (head_start.abs() * callers_ahead))
      act(i)
    })
  })
}

test "only the front takes the longest sitter's chair, after a day that outlasts a restart" {
  play(() => {
    panel = full_panel()
    (ed, flo) = (panel.lined_up("ed"), panel.lined_up("flo"))
    wait(23h)
    expect panel.sit(ed) fails e and e.message.starts_with("No chair is ready yet.")

    kill()
    wait(1h)
    start([])
    for other in [flo, copy panel.hana] {
      expect panel.sit(other) fails e and e.message == "You're not at the front of the line."
    }

    panel.sit(ed)
    expect panel.seated() == ["ed", "bo", "cy", "di"] and panel.line() == ["flo"]
  })
}

test "a move that makes no sense is explained" {
  play(() => {
    panel = full_panel()
    ed = panel.lined_up("ed")
    expect panel.join(ed) fails e and e.message == "You're already in line."
    expect panel.join(panel.ann) fails e and e.message == "You already have a chair."
    expect panel.sit(panel.ann) fails e and e.message == "You already have a chair."
    expect panel.stand(ed) fails e and e.message == "You don't have a chair to give up."
    expect panel.leave(panel.ann) fails e and e.message == "You're not in line."
  })
}

test "of four people who rush for one empty chair, exactly one gets it" {
  play(() => {
    panel = full_panel()
    panel.stand(panel.bo)
    names: List<Text> = ["ed", "flo", "gus", "hal"]
    rivals = names.map(name => joined(name))
    sitting = Server.chairs.take_chair(panel.id, Seen.of(panel.stage().offer))
    statuses = race(rivals.size, i => {
      _ = rivals[i].post_call(Server.chairs.join_line(panel.id))
      rivals[i].post_call(sitting).status()
    })

    expect statuses.count(it => it == 200) == 1 and statuses.all(it => it < 500)
    winner = names[statuses.find(200) else never]
    expect panel.seated() == ["ann", winner, "cy", "di"]
    expect panel.line().sorted() == names.filter(it => it != winner)
  })
}

test "someone who was offered an empty chair doesn't unseat a person by accident" {
  play(() => {
    panel = full_panel()
    wait(24h)
    panel.stand(panel.bo)
    panel.join(panel.bo)
    from_old_screen = Server.chairs.take_chair(panel.id, Seen.of(panel.stage().offer))
    panel.sit(panel.lined_up("ed"))
    expect panel.bo.send(from_old_screen) fails e and e.message.starts_with("A different chair")
    expect panel.seated() == ["ann", "ed", "cy", "di"] and panel.line() == ["bo"]
  })
}

test "a member can't skip, the host skips only the front, and a second press skips nobody else" {
  play(() => {
    panel = full_panel()
    (ed, flo) = (panel.lined_up("ed"), panel.lined_up("flo"))
    skips = panel.stage().line.map(it => Server.chairs.skip(panel.id, it.person_id))
    wait(24h + 10m)
    for other in [flo, copy panel.ann] {
      expect other.send(skips[0]) fails e
        and e.message == "Only the host or staff can skip someone."
    }

    expect panel.hana.send(skips[1]) fails e and e.message.ends_with("nobody was skipped.")
    panel.hana.send(skips[0])
    expect panel.hana.send(skips[0]) fails e and e.message.ends_with("nobody was skipped.")
    expect panel.line() == ["flo"]

    // Ed has still never sat, so he comes back ahead of Ann.
    panel.stand(panel.ann)
    panel.join(panel.ann)
    panel.join(ed)
    expect panel.line() == ["flo", "ed", "ann"]
  })
}

test "if the host skips someone just as they sit, only one of the two happens" {
  play(() => {
    panel = full_panel()
    panel.stand(panel.bo)
    (ed, _) = (panel.lined_up("ed"), panel.lined_up("flo"))
    move_clock(10m)
    shown = panel.stage()
    moves = [
      ed.new_call(Server.chairs.take_chair(panel.id, Seen.of(shown.offer))),
      panel.hana.new_call(Server.chairs.skip(panel.id, shown.line[0].person_id)),
    ]
    worked = race(2, i => moves[i].send().status()).map(it => it == 200)
    expect worked[0] != worked[1]
    expect panel.seated().has("ed") == worked[0] and panel.line() == ["flo"]
    events = panel.hana.send(Server.transcript.page(panel.id, 6)).entries.map(it => it.event)
    expect events == [if worked[0] { :sat(2, none) } else { :skipped("ed") }]
  })
}

// Anyone can join, so no call may cost much more than it has to. These count the bytes that the
// server and its caller allocate, which unlike a time is the same on any machine.
import sim
import server/scenarios { TestClient }
import ./account { joined }
import ./applause
import ./bookmarks
import ./discussions { Topic }
import ./lobby
import ./main { play }
import ./panel { Panel, full_panel }
import ./stage
import ./transcript

with scenarios

// Now and then, a call also pays for one of the scene's own buffers to grow. So this makes it three
// times, and passes it the number of the try.
fn cost_of(call: fn(Int)) -> Int {
  var least = Int.max_value()
  for number in 1..=3 { least = min(least, sim.bytes_allocated(() => call(number))) }
  least
}

test "a search of many words costs about as much as a search of one" {
  // Each word is in every topic, but only at the end of a long introduction.
  (filler, first) = each(("x", 'A'), ("é", 'А'), ("語", '一'))
  words = List.filled_by(each(2, 15, 30), i => Text("{Char(Int(first) + i)}"))
  play(() => {
    hana = joined("hana")
    topic = Topic { title: "?", introduction: filler.repeat(900) + words.join("") }
    for host in [copy hana, joined("ann")] {
      for _ in 0..10 { _ = host.send(Server.discussions.open(topic)) }
    }

    costs = [words[0], words.join(" ")].map(search => cost_of(_ => {
      expect hana.send(Server.lobby.page(:open, "{search} absent", none)).listings.is_empty()
    }))

    expect costs[1] < costs[0] * 5 / 4
  })
}

test "moving a bookmark doesn't copy the posts that come after it" {
  play(() => {
    panel = full_panel()
    for _ in 0..100 { panel.say(panel.ann, "🪑".repeat(3_000)) }
    cost = cost_of(number => panel.hana.send(Server.bookmarks.move_to(panel.id, number)))
    expect cost < 100 * 12_000
  })
}

// What one member's visit costs, call by call.
fn costs_of_a_visit(panel: Panel, member: TestClient) -> List<Int> {
  id = panel.id
  [
    cost_of(_ => _ = member.send(Server.lobby.page(:open, "", none))),
    cost_of(_ => _ = member.send(Server.discussions.heading(id))),
    cost_of(_ => _ = member.send(Server.stage.current(id))),
    cost_of(number => _ = member.send(Server.transcript.page(id, number))),
    cost_of(number => member.send(Server.bookmarks.move_to(id, number))),
    cost_of(_ => _ = member.send(Server.bookmarks.first_new(id))),
    cost_of(number => member.send(Server.applause.set(id, 10 + number, true))),
    cost_of(_ => {
      panel.join(member)
      panel.sit(member)
      panel.say(member, "Yes", reply_to: 10)
      panel.stand(member)
    }),
  ]
}

test "nothing that a member does copies the whole transcript" {
  set_time_limit(2m)
  play(() => {
    panel = full_panel()
    panel.stand(panel.di)
    for _ in 0..60 { panel.say(panel.ann, "Yes") }
    early = costs_of_a_visit(panel, joined("ed"))
    for _ in 0..200 { panel.say(panel.bo, "🪑".repeat(3_000)) }
    late = costs_of_a_visit(panel, joined("flo"))

    // Those posts are 2.4 MB. Any write in a scene varies by over 100 KB, whatever is saved.
    for i, cost in late { expect cost - early[i] < 500_000 }
  })
}

// Anyone can join, so no call may cost much more than it has to. These count the bytes that the
// server and its caller allocate, which unlike a time is the same on any machine.
import sim
import server/scenarios
import ./account { joined }
import ./discussions { Topic }
import ./lobby
import ./main { play }

with scenarios

// Now and then, a call also pays for one of the scene's own buffers to grow.
fn cost_of(call: fn()) -> Int {
  var least = Int.max_value()
  for _ in 0..3 { least = min(least, sim.bytes_allocated(() => call())) }
  least
}

test "a search of many words costs about as much as a search of one" {
  // Each word is in every topic, but only at the end of a long introduction.
  (filler, first) = each(("x", 'A'), ("é", 'А'), ("語", '一'))
  words = List.filled_by(each(2, 15, 30), i => Text("{Char(Int(first) + i)}"))
  play(() => {
    hana = joined("hana")
    topic = Topic { title: "?", introduction: filler.repeat(900) + words.join("") }
    for _ in 0..20 { _ = hana.send(Server.discussions.open(topic)) }
    costs = [words[0], words.join(" ")].map(search => cost_of(() => {
      expect hana.send(Server.lobby.page(:open, "{search} absent", none)).listings.is_empty()
    }))

    expect costs[1] < costs[0] * 5 / 4
  })
}

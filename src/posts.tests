import calls { Seen }
import json
import server/scenarios { anonymous }
import ./account { signed_in }
import ./chairs { race }
import ./discussions { opened }
import ./main { play }
import ./panel { full_panel }

with scenarios

test "only the seated can post, whoever else asks" {
  play(() => {
    panel = full_panel()
    (ed, flo) = (panel.lined_up("ed"), panel.lined_up("flo"))
    for text in ["One", "Two", "Three"] { panel.say(panel.ann, text) }
    panel.sit(ed)
    panel.stand(panel.bo)
    for person in [panel.ann, panel.bo, panel.hana, flo, signed_in("admin")] {
      expect panel.say(person, "Me too") fails e
        and e.message == "That wasn't posted, because you don't have a chair now."
    }

    expect panel.say(anonymous(), "Me too") fails e and e.kind is :signed_out
    elsewhere = Server.posts.add(opened(panel.hana), none, "Me too")
    expect panel.cy.send(elsewhere) fails e and e.kind is :forbidden
    expect panel.posted() == ["One", "Two", "Three"]
  })
}

test "a post that races a takeover is either refused or comes before it" {
  play(() => {
    panel = full_panel()
    ed = panel.lined_up("ed")
    for text in ["One", "Two"] { panel.say(panel.ann, text) }
    moves = [
      panel.ann.new_call(Server.posts.add(panel.id, none, "Three")),
      ed.new_call(Server.chairs.take_chair(panel.id, Seen.of(panel.stage().offer))),
    ]
    statuses = race(2, i => moves[i].send().status())
    expect statuses == [if panel.posted().has("Three") { 200 } else { 403 }, 200]
    expect panel.transcript().entries.last()?.event == some(:sat(1, "ann"))
  })
}

test "a post is saved and counted once, even if the server crashes or its disk fails" {
  play(() => {
    panel = full_panel()
    same_call = panel.ann.with_header("idempotency-key", "first-post")
    _ = simulate(() => same_call.post_call(Server.posts.add(panel.id, none, "One")))
    panel.say(same_call, "One")
    expect panel.posted() == ["One"] and panel.stage().seats[0].occupant?.posts == 1
  })
}

test "a reply has to be to a post, and one that's refused doesn't count" {
  play(() => {
    panel = full_panel()
    for number in [-1, 1, 5] {
      expect panel.say(panel.ann, "No", reply_to: number) fails e and e.kind is :invalid
    }

    expect panel.stage().seats[0].occupant?.posts == 0
  })
}

test "its author, the host or staff can remove a post, which still counts toward the turn" {
  play(() => {
    panel = full_panel()
    for text in ["One", "Two", "Three"] { panel.say(panel.ann, text) }
    expect panel.bo.send(Server.posts.remove(panel.id, 5)) fails e and e.kind is :forbidden
    expect panel.hana.send(Server.posts.remove(panel.id, 1)) fails e and e.kind is :invalid
    for i, person in [panel.ann, panel.hana, signed_in("admin")] {
      person.send(Server.posts.remove(panel.id, 5 + i))
    }

    expect panel.posted().is_empty() and panel.stage().is_chair_ready
    expect panel.say(panel.bo, "No", reply_to: 5) fails e
      and e.message == "That post has been removed."
  })
}

test "a post can still be removed once its discussion has closed" {
  play(() => {
    panel = full_panel()
    for text in ["One", "Two"] { panel.say(panel.ann, text) }
    panel.hana.send(Server.discussions.close(panel.id))
    expect panel.bo.send(Server.posts.remove(panel.id, 5)) fails e and e.kind is :forbidden
    panel.ann.send(Server.posts.remove(panel.id, 5))
    expect panel.posted() == ["Two"]
  })
}

test "a post, a topic and an introduction may reach their limits, however wide their characters" {
  play(() => {
    panel = full_panel()
    (over, status) = each((0, 200), (1, 400))
    post = json.fill(`{"id":?,"text":?}`, panel.id, "🪑".repeat(3_000 + over))
    expect panel.ann.post("/_calls/posts/add", post).status() == status
    for (title, introduction) in [(120 + over, 1_000), (120, 1_000 + over)] {
      topic = json.fill(
        `{"topic":{"title":?,"introduction":?}}`,
        "🪑".repeat(title),
        "🪑".repeat(introduction),
      )
      expect panel.ann.post("/_calls/discussions/open", topic).status() == status
    }
  })
}

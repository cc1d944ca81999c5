import random
import sim
import test_tabs { css }
import server/scenarios { becomes_true, checkpoint, wait }
import ./chairs { full_panel }
import ./main { play }
import ./model { Model, Move, Step, gathered, names, pass_in_both }
import ./reminders { mail_to }
import ./stage
import ./posts { say }
import ./discussions

with scenarios

test "the lobby tells the front, and nobody else, when a chair is ready" with test_tabs {
  play(() => {
    panel = full_panel()
    (ed, flo) = (panel.lined_up("ed").open_tab("/"), panel.lined_up("flo").open_tab("/"))
    expect ed.count(css(".cue")) == 0
    for text in ["One", "Two"] { say(panel, panel.ann, text) }
    expect becomes_true(3s, () => ed.is_visible("It’s your turn in “Ban cars?”"))
    expect flo.count(css(".cue")) == 0

    panel.hana.send(Server.discussions.close(panel.id))
    expect becomes_true(3s, () => ed.count(css(".cue")) == 0)
  })
}

test "the host sees how long a chair has been ready for this person" with test_tabs {
  play(() => {
    panel = full_panel()
    for name in ["ed", "flo"] { _ = panel.lined_up(name) }
    expect panel.stage().ready_since is none
    wait(27h)
    say(panel, panel.bo, "Where's Ed?")
    tab = panel.hana.open_tab(panel.address())
    expect tab.texts(css(".ready-since")) == ["Called 3 hours ago"]

    // Flo's turn has only just come, however long Ann has sat.
    tab.click("Skip ed")
    tab.click("Skip them")
    expect tab.texts(css(".ready-since")) == ["Called now"]
  })
}

test "a cue comes only when the sitter's day is up, and leads to the chair" with test_tabs {
  play(() => {
    panel = full_panel()
    ed = panel.lined_up("ed")
    wait(24h - 10s)
    tab = ed.open_tab("/")
    expect tab.count(css(".cue")) == 0
    expect becomes_true(20s, () => tab.count(css(".cue")) == 1)
    wait(1s)
    tab.click(css(".cue"))
    expect tab.address() == panel.address() and tab.is_visible("Take ann’s chair")
  })
}

// The moves that could be made now. Most are a first-timer's coming or going.
fn likely_steps(model: Model) -> List<Step> {
  steps = names.flat_map(name => {
    var moves: List<Move> = [:join, :leave, :stand, :post("Yes"), model.sit_as_shown()]
    if not model.have_sat.has(name) {
      moves.grow_by(2, :join)
      moves.grow_by(15, :leave)
    }

    moves.map(move => Step { name, move })
  })

  steps.filter(step => {
    var tried = copy model
    tried.make(step)
  })
}

test "whatever anyone does, calls and emails follow the model's stopwatches" (seed: sim.Seed) {
  set_time_limit(2m)
  var rng = random.new(seed)
  play(() => {
    (cast, since) = (gathered(), checkpoint())
    var model = Model {}
    for name in names[..4] {
      cast.make_in_both(edit model, name, :join)
      cast.make_in_both(edit model, name, model.sit_as_shown())
    }

    for move in [Move.stand, Move.join] { cast.make_in_both(edit model, "ann", move) }
    for _ in 0..30 {
      steps = likely_steps(model)
      Step { name, move } = steps[rng.below(steps.size)]
      cast.make_in_both(edit model, name, move)
      pass_in_both(edit model, 1 + rng.below(10))

      shown = cast.clients["hana"].send(Server.stage.current(cast.id))
      expect shown.ready_since.map(it => (it - Moment.from_ms(since.at)) / 1m)
        == model.called().map(it => model.calls[it].began)
      expect names.map(it => mail_to(it, since).size)
        == names.map(person => model.emailed.count(it => it == person))
    }
  })
}

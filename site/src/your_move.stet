// The reader's own card, which says where they stand and has the buttons for what they can do.
import calls { Seen }
import widgets/dialog
import ../../src/chairs
import ../../src/requests
import ../../src/stage { Stage, Standing }
import ./advice { describe, explain_notice, explain_second_chance, place_on_joining }
import ./chair_row { next_to_go }
import ./writing { Phrase, Sentence }

type Button = take_chair | take_place_back | join_line | leave_line | post_or_stand

// Which buttons the reader gets. Of those that lead to a chair, the first is drawn as the main one.
table buttons_for(standing: Standing, can_sit: Bool, has_second_chance: Bool) -> List<Button> {
  :audience   | true  | true  => [:take_chair, :take_place_back]
  :audience   | true  | false => [:take_chair]
  :audience   | false | true  => [:take_place_back, :join_line]
  :audience   | false | false => [:join_line]
  :in_line(_) | true  | _     => [:take_chair, :leave_line]
  :in_line(_) | false | _     => [:leave_line]
  :seated(_)  | _     | _     => [:post_or_stand]
}

pub view YourMove(id: Text, stage: Stage) {
  // A press that comes just after the offer has changed was meant for the one before. Any later
  // press counts, which it wouldn't with `calls.deciding_on`.
  var noticed_offer = stage.offer

  task notice_offer {
    restart on stage.offer

    await sleep(700ms)
    @noticed_offer = stage.offer
  }

  // This is true for someone in the audience too, if joining would put them at the front.
  live can_sit = stage.is_chair_ready and match stage.standing {
    :audience => place_on_joining(stage) == 1
    :in_line(place) => place == 1
    :seated(_) => false
  }

  live buttons = buttons_for(stage.standing, @can_sit, stage.second_chance_ends is not none)

  fn take_chair() {
    // allow(unchecked-edit): The offer is meant to keep changing as they watch.
    seen = Seen.of(@noticed_offer)
    if stage.standing is :audience { await Server.chairs.join_line(id) }
    await Server.chairs.take_chair(id, seen)
  }

  fn leave_line() {
    detail = "If you join again, you won't get this place back."
    if await dialog.confirm("Leave the line?", detail, accept: "Leave", decline: "Stay") {
      await Server.chairs.leave_line(id)
    }
  }

  fn stand_up() {
    detail = "To sit again, you'll wait behind everyone who hasn't had a chair yet."
    if await dialog.confirm("Give up your chair?", detail, accept: "Give it up", decline: "Stay") {
      await Server.chairs.stand_up(id)
    }
  }

  <div class="card stack side-card your-move" class.can-sit={@can_sit} tabindex="-1">
    (title, advice) = describe(stage, @can_sit)
    <h2>{title}</h2>
    <p class="muted"><Sentence text={advice}/></p>
    if stage.notice is some(notice) {
      <p class="alert warning" role="status">{explain_notice(notice)}</p>
    }
    if @buttons.has(:take_chair) {
      // A screen reader would otherwise pause between the name and its ’s.
      <button
        class="primary"
        aria-label={next_to_go(stage).map(it => "Take {it.name}’s chair")}
        on.click={await take_chair()}
      >
        if next_to_go(stage) is some(sitter) {
          <span>"Take " <Phrase text={sitter.name}/> "’s chair"</span>
        } else {
          "Take chair {stage.offer.chair}"
        }
      </button>
    }
    if @buttons.has(:take_place_back) or @buttons.has(:join_line) {
      <Joining id={id} stage={stage} buttons={@buttons}/>
    }
    if stage.standing is :in_line(place) {
      <Request id={id} has_asked={stage.line[place - 1].has_asked}/>
    }
    if @buttons.has(:leave_line) {
      <button on.click={await leave_line()}>"Leave the line"</button>
    }
    if @buttons.has(:post_or_stand) {
      <div class="row">
        <button on.click={Window.focus("composer")}>"Write a post"</button>
        <button class="ghost" on.click={await stand_up()}>"Stand up"</button>
      </div>
    }
  </div>
}

const request_label = "Seat me when it’s my turn"

// The ways into the line, which share one box for a request.
view Joining(id: Text, stage: Stage, buttons: [Button]) {
  var is_asking = false

  if stage.second_chance_ends is some(end) {
    <p class="second-chance">{explain_second_chance(end, stage.has_sat)}</p>
  }
  <label>
    <input type="checkbox" data-never-store="" checked={edit @is_asking}/>
    {request_label}
  </label>
  if buttons.has(:take_place_back) {
    <button
      class.primary={buttons[0] is :take_place_back}
      on.click={await Server.chairs.take_place_back(id, @is_asking)}
    >
      "Take my place back"
    </button>
  }
  if buttons.has(:join_line) {
    <button
      class.primary={buttons[0] is :join_line}
      on.click={await Server.chairs.join_line(id, @is_asking)}
    >
      "Join the line"
    </button>
  }
}

view Request(id: Text, has_asked: Bool) {
  <label>
    <input
      type="checkbox"
      checked={Server.requests.set.pending_for(id)?.is_asking else has_asked}
      on.change={Server.requests.set(id, checked)}
    />
    {request_label}
  </label>
}

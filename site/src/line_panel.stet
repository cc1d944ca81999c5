// The line for a chair, and what the reader can do from where they are.
import avatar { Avatar }
import calls { Seen }
import locale
import widgets/dialog
import widgets/relative_time { RelativeTime }
import ../../src/chairs
import ../../src/requests
import ../../src/stage { Notice, ShownCall, Stage, Waiting }
import ./call_terms { CallTerms }
import ./chair_row { next_to_go, warning_to_sitter }
import ./skipping { SkipButton, absent_time, why_not_skip }
import ./writing { Phrase, Sentence }

pub view YourMove(id: Text, stage: Stage) {
  // A press that comes just after the offer has changed was meant for the one before. Any later
  // press counts, which it wouldn't with `calls.deciding_on`.
  var noticed_offer = stage.offer

  task notice_offer {
    restart on stage.offer

    await sleep(700ms)
    @noticed_offer = stage.offer
  }

  // This is true for someone in the audience too, if joining would put them at the front.
  live can_sit = stage.is_chair_ready and match stage.standing {
    :audience => place_on_joining(stage) == 1
    :in_line(place) => place == 1
    :seated(_) => false
  }

  fn take_chair() {
    // allow(unchecked-edit): The offer is meant to keep changing as they watch.
    seen = Seen.of(@noticed_offer)
    if stage.standing is :audience { await Server.chairs.join_line(id) }
    await Server.chairs.take_chair(id, seen)
  }

  fn leave_line() {
    detail = "If you join again, you won't get this place back."
    if await dialog.confirm("Leave the line?", detail, accept: "Leave", decline: "Stay") {
      await Server.chairs.leave_line(id)
    }
  }

  fn stand_up() {
    detail = "To sit again, you'll wait behind everyone who hasn't had a chair yet."
    if await dialog.confirm("Give up your chair?", detail, accept: "Give it up", decline: "Stay") {
      await Server.chairs.stand_up(id)
    }
  }

  <div class="card stack side-card your-move" class.can-sit={@can_sit} tabindex="-1">
    (title, advice) = describe(stage, @can_sit)
    <h2>{title}</h2>
    <p class="muted"><Sentence text={advice}/></p>
    if stage.notice is some(notice) {
      <p class="alert warning" role="status">{explain(notice)}</p>
    }
    if @can_sit {
      // A screen reader would otherwise pause between the name and its ’s.
      <button
        class="primary"
        aria-label={next_to_go(stage).map(it => "Take {it.name}’s chair")}
        on.click={await take_chair()}
      >
        if next_to_go(stage) is some(sitter) {
          <span>"Take " <Phrase text={sitter.name}/> "’s chair"</span>
        } else {
          "Take chair {stage.offer.chair}"
        }
      </button>
    }
    match stage.standing {
      :audience => if not @can_sit or stage.second_chance_ends is not none {
        <Joining id={id} stage={stage} can_sit={@can_sit}/>
      }
      :in_line(place) => {
        <Request id={id} has_asked={stage.line[place - 1].has_asked}/>
        <button on.click={await leave_line()}>"Leave the line"</button>
      }
      :seated(_) => <div class="row">
        <button on.click={Window.focus("composer")}>"Write a post"</button>
        <button class="ghost" on.click={await stand_up()}>"Stand up"</button>
      </div>
    }
  </div>
}

fn explain(notice: Notice) -> Text {
  match notice {
    :skipped(at) => "You were skipped on {locale.date_time(at, :month_and_day)}."
    :lapsed(at) => "Your call lapsed on {locale.date_time(at, :month_and_day)}."
  }
}

const request_label = "Seat me when it’s my turn"

// Someone who can sit has the button for the chair in place of "Join the line".
view Joining(id: Text, stage: Stage, can_sit: Bool) {
  var is_asking = false

  if stage.second_chance_ends is some(end) {
    <p class="second-chance">{explain_second_chance(end, stage.has_sat)}</p>
  }
  <label>
    <input type="checkbox" data-never-store="" checked={edit @is_asking}/>
    {request_label}
  </label>
  if stage.second_chance_ends is not none {
    <button
      class.primary={not can_sit}
      on.click={await Server.chairs.take_place_back(id, @is_asking)}
    >
      "Take my place back"
    </button>
  }
  if not can_sit {
    <button
      class.primary={stage.second_chance_ends is none}
      on.click={await Server.chairs.join_line(id, @is_asking)}
    >
      "Join the line"
    </button>
  }
}

fn explain_second_chance(end: Moment, has_sat: Bool) -> Text {
  place = if has_sat {
    "ahead of everyone but the first-timers"
  } else {
    "at the front of the line"
  }

  until = locale.date_time(end, :month_and_day, :medium)
  "You can take your place back, {place}, until {until}. You can do that only once in this discussion."
}

view Request(id: Text, has_asked: Bool) {
  <label>
    <input
      type="checkbox"
      checked={Server.requests.set.pending_for(id)?.is_asking else has_asked}
      on.change={Server.requests.set(id, checked)}
    />
    {request_label}
  </label>
}

fn place_on_joining(stage: Stage) -> Int {
  1 + stage.line.count(other => stage.has_sat or not other.has_sat)
}

// Gives a heading and a sentence about where the reader stands.
fn describe(stage: Stage, can_sit: Bool) -> (Text, Text) {
  match stage.standing {
    :audience if can_sit =>
      ("You’re in the audience", "A chair is ready, and nobody is ahead of you.")
    :audience => (
      "You’re in the audience",
      "Something to add? You’d be number {place_on_joining(stage)} in line.",
    )
    :in_line(1) if stage.line[0].has_asked =>
      ("You’re at the front", "You’ll be seated as soon as the next chair is ready.")
    :in_line(_) if can_sit => ("It’s your turn", advice_to_called(stage.call))
    :in_line(1) => ("You’re at the front", "You can sit as soon as the next chair is ready.")
    :in_line(place) => ("You’re number {place} in line", "Read along while you wait.")
    :seated(chair) =>
      ("You’re in chair {chair}", warning_to_sitter(stage) else advice_to_sitter(stage))
  }
}

fn advice_to_called(call: ShownCall?) -> Text {
  if call is some(running) and not running.is_absent {
    return "Take your chair soon. You can be skipped from {absent_time(running)}."
  }

  "Take your chair now. You can be skipped at any moment."
}

fn advice_to_sitter(stage: Stage) -> Text {
  if next_to_go(stage)?.is_me != true {
    return "Post as often as you like. Yours isn’t the next chair."
  }

  if stage.is_chair_ready {
    return "You’ve had your turn, so you can be replaced at any moment."
  }

  "Yours is the next chair, once you’ve posted twice or had a day."
}

pub view Line(id: Text, stage: Stage) {
  // Only a narrow screen folds the line, since there it comes before the posts.
  var is_folded = true

  <div class="card stack side-card line" class.folded={@is_folded} tabindex="-1">
    <div class="row">
      <h2>"The line " <span class="badge">"{stage.line.size}"</span></h2>
      if not stage.line.is_empty() {
        <button
          class="fold small end"
          aria-expanded={not @is_folded}
          on.click={@is_folded = not @is_folded}
        >
          if @is_folded { "Show the line" } else { "Hide the line" }
        </button>
      }
    </div>
    <CallTerms id={id} stage={stage}/>
    if stage.line.is_empty() {
      <p class="muted">"Nobody is waiting for a chair."</p>
    } else {
      <ol class="roster">
        for i, person in stage.line {
          <LineItem id={id} person={person} place={i + 1} stage={stage}/>
        }
      </ol>
      <small class="order muted">"First-timers go ahead of those who have sat."</small>
    }
  </div>
}

view LineItem(id: Text, person: Waiting, place: Int, stage: Stage) {
  <li>
    <span class="place">"{place}"</span>
    <Avatar name={person.name}/>
    <div>
      <strong>
        <Phrase text={person.name}/> if person.is_me { " (you)" }
      </strong>
      <small class="muted">
        if person.has_sat { "Has sat before" } else { "First time" }
      </small>
      if person.has_asked { <small class="has-asked">"Asked to be seated"</small> }
      if place == 1 and stage.call is some(call) {
        <small class="ready-since warning">
          "Called " <RelativeTime at={call.since} is_past={true}/>
        </small>
      }
      if place == 1 and stage.may_skip and why_not_skip(stage.call) is some(reason) {
        <small class="why-not-skip">{reason}</small>
      }
    </div>
    if place == 1 and stage.may_skip and stage.call?.is_absent == true {
      <SkipButton id={id} person={person}/>
    }
  </li>
}

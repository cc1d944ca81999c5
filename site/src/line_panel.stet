// The line for a chair.
import avatar { Avatar }
import widgets/relative_time { RelativeTime }
import ../../src/stage { Stage, Waiting }
import ./call_terms { CallTerms }
import ./skipping { SkipButton, why_not_skip }
import ./writing { Phrase }

pub view Line(id: Text, stage: Stage) {
  // Only a narrow screen folds the line, since there it comes before the posts.
  var is_folded = true

  <div class="card stack side-card line" class.folded={@is_folded} tabindex="-1">
    <div class="row">
      <h2>"The line " <span class="badge">"{stage.line.size}"</span></h2>
      if not stage.line.is_empty() {
        <button
          class="fold small end"
          aria-expanded={not @is_folded}
          on.click={@is_folded = not @is_folded}
        >
          if @is_folded { "Show the line" } else { "Hide the line" }
        </button>
      }
    </div>
    <CallTerms id={id} stage={stage}/>
    if stage.line.is_empty() {
      <p class="muted">"Nobody is waiting for a chair."</p>
    } else {
      <ol class="roster">
        for i, person in stage.line {
          <LineItem id={id} person={person} place={i + 1} stage={stage}/>
        }
      </ol>
      <small class="order muted">"First-timers go ahead of those who have sat."</small>
    }
  </div>
}

view LineItem(id: Text, person: Waiting, place: Int, stage: Stage) {
  <li>
    <span class="place">"{place}"</span>
    <Avatar name={person.name}/>
    <div>
      <strong>
        <Phrase text={person.name}/> if person.is_me { " (you)" }
      </strong>
      <small class="muted">
        if person.has_sat { "Has sat before" } else { "First time" }
      </small>
      if person.has_asked { <small class="has-asked">"Asked to be seated"</small> }
      if place == 1 and stage.call is some(call) {
        <small class="ready-since warning">
          "Called " <RelativeTime at={call.since} is_past={true}/>
        </small>
      }
      if place == 1 and stage.may_skip and why_not_skip(stage.call) is some(reason) {
        <small class="why-not-skip">{reason}</small>
      }
    </div>
    if place == 1 and stage.may_skip and stage.call?.is_absent == true {
      <SkipButton id={id} person={person}/>
    }
  </li>
}

// How long a discussion's calls last, and when the running one will lapse.
import locale
import ../../share/direction { phrase }
import ../../src/stage { Stage }
import ./writing { Sentence }

pub view CallTerms(id: Text, stage: Stage) {
  <small class="call-length muted">
    if stage.call_length is :no_limit {
      "Calls have no time limit."
    } else {
      "Calls last {stage.call_length.label}."
    }
    if stage.may_time_calls {
      " " <a href="/discussions/{id}/calls" aria-label="Change how long calls last">"Change"</a>
    }
  </small>
  if when_call_lapses(stage) is some(text) {
    <small class="lapse-time warning"><Sentence text={text}/></small>
  }
}

fn when_call_lapses(stage: Stage) -> Text? {
  (call, front) = (try stage.call, try stage.line.first())
  whose: Text = if front.is_me { "Your" } else { "{phrase(front.name)}’s" }
  if call.lapses_at is some(at) {
    return "{whose} call lapses on {locale.date_time(at, :month_and_day, :medium)}."
  }

  if front.has_asked or stage.call_length is :no_limit { return none }
  "{whose} call began with no limit, so it won’t lapse."
}

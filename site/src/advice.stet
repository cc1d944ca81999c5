// What the page tells the reader about where they stand.
import locale
import ../../share/direction { phrase }
import ../../src/stage { Notice, ShownCall, Stage }
import ./chair_row { next_to_go }
import ./skipping { absent_time }

// Gives a heading and a sentence about where the reader stands.
pub fn describe(stage: Stage, can_sit: Bool) -> (Text, Text) {
  match stage.standing {
    :audience if can_sit =>
      ("You’re in the audience", "A chair is ready, and nobody is ahead of you.")
    :audience => (
      "You’re in the audience",
      "Something to add? You’d be number {place_on_joining(stage)} in line.",
    )
    :in_line(1) if stage.line[0].has_asked =>
      ("You’re at the front", "You’ll be seated as soon as the next chair is ready.")
    :in_line(_) if can_sit => ("It’s your turn", advice_to_called(stage.call))
    :in_line(1) => ("You’re at the front", "You can sit as soon as the next chair is ready.")
    :in_line(place) => ("You’re number {place} in line", "Read along while you wait.")
    :seated(chair) =>
      ("You’re in chair {chair}", warning_to_sitter(stage) else advice_to_sitter(stage))
  }
}

pub fn place_on_joining(stage: Stage) -> Int {
  1 + stage.line.count(other => stage.has_sat or not other.has_sat)
}

fn advice_to_called(call: ShownCall?) -> Text {
  if call is some(running) and not running.is_absent {
    return "Take your chair soon. You can be skipped from {absent_time(running)}."
  }

  "Take your chair now. You can be skipped at any moment."
}

// ## For a sitter

fn advice_to_sitter(stage: Stage) -> Text {
  if next_to_go(stage)?.is_me != true {
    return "Post as often as you like. Yours isn’t the next chair."
  }

  if stage.is_chair_ready {
    return "You’ve had your turn, so you can be replaced at any moment."
  }

  "Yours is the next chair, once you’ve posted twice or had a day."
}

// This is none unless the reader's chair is next, and the front has asked to be seated.
pub fn warning_to_sitter(stage: Stage) -> Text? {
  front = try stage.line.first()
  if stage.is_closed or not front.has_asked or next_to_go(stage)?.is_me != true { return none }
  if stage.is_chair_ready {
    return "{phrase(front.name)} has asked to be seated, so your sitting is ending."
  }

  "{phrase(front.name)} has asked to be seated, so your second post will end your sitting."
}

// ## For someone who has lost their place

pub fn explain_notice(notice: Notice) -> Text {
  match notice {
    :skipped(at) => "You were skipped on {locale.date_time(at, :month_and_day)}."
    :lapsed(at) => "Your call lapsed on {locale.date_time(at, :month_and_day)}."
  }
}

pub fn explain_second_chance(end: Moment, has_sat: Bool) -> Text {
  place = if has_sat {
    "ahead of everyone but the first-timers"
  } else {
    "at the front of the line"
  }

  until = locale.date_time(end, :month_and_day, :medium)
  "You can take your place back, {place}, until {until}. You can do that only once in this discussion."
}

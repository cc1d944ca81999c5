// After every move, these read back all that someone's page says about the chairs, the line and the
// transcript, and every button that it offers, and compare those with the model.
import random
import test_tabs { BrowserTab, css }
import server/scenarios { wait }
import ./main { play }
import ./model { Cast, Model, Move, Step, gathered, names, pass_in_both }

with scenarios, test_tabs

// One person's page, and what it ought to be showing.
data Screen { tab: BrowserTab, reader: Text, model: Model }

fn Screen.texts(self, selector: Str) -> List<Text> { @tab.texts(css(selector)) }

// The model has no seconds, so stage.tests checks the time from which someone can be skipped.
fn Screen.untimed(self, selector: Str) -> List<Text> {
  @texts(selector).map(it => Text(it.cut_text(" from ").0))
}

fn Screen.label(self, name: Text) -> Text {
  if name == @reader { "{name} (you)" } else { name }
}

fn Screen.chair(self) -> Int? {
  if @model.is_closed { none } else { @model.sitting_of(@reader)?.chair }
}

fn Screen.is_in_line(self) -> Bool { not @model.is_closed and @model.line().has(@reader) }

// Where they are in line, or would be if they joined it.
fn Screen.place(self) -> Int? {
  var imagined = copy @model
  _ = imagined.make(Step { name: @reader, move: :join })
  imagined.line().find(@reader).map(index => index + 1)
}

fn Screen.ago(self, minute: Int) -> Text {
  hours = (@model.minute - minute) / 60
  match hours {
    0 => "now"
    24..=47 => "1 day ago"
    else => "{hours} hours ago"
  }
}

fn posts(count: Int) -> Text {
  if count == 1 { "1 post" } else { "{count} posts" }
}

fn Screen.check(self) {
  @check_chairs()
  @check_whose_next()
  @check_line()
  expect @untimed(".your-move :is(h2, p, button)") == @your_move()
  @check_transcript()
  @check_composer()
}

fn Screen.check_chairs(self) {
  for chair in 1..=4 {
    var expected: List<Text> = if @model.in_chair(chair) is some(it) {
      [
        "{chair}",
        it.name.first_bytes(1),
        @label(it.name),
        posts(it.posts),
        "sat down {@ago(it.minute)}",
      ]
    } else {
      ["{chair}", "Empty"]
    }

    if chair == @model.next_chair() and not @model.is_closed {
      expected.push(if @model.in_chair(chair) is none { "Next" } else { "Next to go" })
    }

    expect @texts(".seat:nth-child({chair}) :is(text, .face, strong, small, .next-flag)")
      == expected
  }
}

fn Screen.check_whose_next(self) {
  [said] = @texts(".whose-next") else panic("there's one such sentence")
  if @model.is_closed {
    expect said == "This discussion has closed."
    return
  }

  front = @model.line().first() else "The first in line"
  taker: Text = if front == @reader { "You" } else { front }
  sitting = @model.in_chair(@model.next_chair()) else {
    expect said == "Chair {@model.next_chair()} is empty. {taker} can take it now."
    return
  }

  (whose, they) = if sitting.name == @reader {
    ("Your", "you")
  } else {
    ("{sitting.name}’s", "they")
  }

  opening = "{whose} chair is next. {taker} can take it"
  if @model.is_ready() {
    expect said == "{opening} now."
    return
  }

  // A scene starts on March 1 at 9:00. The model leaves out the time that presses take.
  (day, hour) = (2 + (9 + sitting.minute / 60) / 24, (8 + sitting.minute / 60) % 12 + 1)
  left = if sitting.posts == 0 { "2 more posts" } else { "1 more post" }
  expect said.cut(':').0 == "{opening} after {they} write {left}, or on Mar {day}, {hour}"
}

fn Screen.check_line(self) {
  var expected = List<Text>()
  if not @model.is_closed {
    expected.push("The line {@model.line().size}")
    if @model.line().is_empty() { expected.push("Nobody is waiting for a chair.") }
    for i, name in @model.line() {
      expected.extend(["{i + 1}", @label(name)])
      expected.push(if @model.have_sat.has(name) { "Has sat before" } else { "First time" })
      if @model.absentee() == name and @reader == "hana" { expected.push("Skip") }
    }
  }

  expect @texts(".line :is(h2, p, .place, strong, li .muted, button)") == expected
  expect @texts(".line li:has(.ready-since) strong").join(", ")
    == (@model.called().map(it => @label(it)) else "")
  expect @untimed(".why-not-skip") == @why_not_skip()
}

fn Screen.why_not_skip(self) -> List<Text> {
  if @reader != "hana" or @model.is_closed or @model.line().is_empty() { return [] }
  if @model.absentee() is not none { return [] }
  if not @model.is_ready() { return ["You can’t skip them yet, since no chair is ready."] }
  ["They get ten minutes to sit, so you can skip them"]
}

// The heading, the advice, any notice of a skip, and the buttons.
fn Screen.your_move(self) -> List<Text> {
  var texts = @your_move_without_notice()
  if @model.notices.get(@reader) is some(:skipped(minute)) and not @model.is_closed {
    hour = 9 + minute / 60
    clock = "{(hour - 1) % 12 + 1}:{(minute % 60).zero_pad(2)}"
    half = if hour % 24 < 12 { "AM" } else { "PM" }
    texts.insert(2, "You were skipped on Mar {1 + hour / 24}, {clock} {half}.")
  }

  texts
}

fn Screen.your_move_without_notice(self) -> List<Text> {
  if @model.is_closed { return [] }
  next_chair = @model.next_chair()
  if @chair() is some(chair) {
    advice: Text = match (chair == next_chair, @model.is_ready()) {
      (false, _) => "Post as often as you like. Yours isn’t the next chair."
      (true, false) => "Yours is the next chair, once you’ve posted twice or had a day."
      (true, true) => "You’ve had your turn, so you can be replaced at any moment."
    }

    return ["You’re in chair {chair}", advice, "Write a post", "Stand up"]
  }

  take_it =
    @model.in_chair(next_chair).map(it => "Take {it.name}’s chair") else "Take chair {next_chair}"
  (audience, leave) = ("You’re in the audience", "Leave the line")
  match (@is_in_line(), @place() else never, @model.is_ready()) {
    (true, 1, true) => [
      "It’s your turn",
      if @model.absentee() == @reader {
        "Take your chair now. You can be skipped at any moment."
      } else {
        "Take your chair soon. You can be skipped"
      },
      take_it,
      leave,
    ]
    (true, 1, false) => [
      "You’re at the front",
      "You can sit as soon as the next chair is ready.",
      leave,
    ]
    (true, place, _) => ["You’re number {place} in line", "Read along while you wait.", leave]
    (false, 1, true) => [audience, "A chair is ready, and nobody is ahead of you.", take_it]
    (false, place, _) => [
      audience,
      "Something to add? You’d be number {place} in line.",
      "Join the line",
    ]
  }
}

fn Screen.check_transcript(self) {
  var expected = List<Text>()
  for remark in @model.remarks {
    chair = remark.chair else {
      expected.push("{remark.name} {remark.words} · {@ago(remark.minute)}")
      continue
    }

    expected.extend([remark.name, "Chair {chair} · {@ago(remark.minute)}", remark.words])
    if remark.name != @reader and not @model.is_closed { expected.push("Applaud") }
    if @chair() is not none or @is_in_line() { expected.push("Reply") }
    if remark.name == @reader or @reader == "hana" { expected.push("Remove") }
  }

  expect @texts(".transcript :is(.narration, .speaker > *, .words, button)") == expected
  expect @texts(".cast li div") == if @model.is_closed { @model.have_sat } else { [] }
  is_hosting = @reader == "hana" and not @model.is_closed
  expect @tab.is_visible("Close discussion") == is_hosting
  expect @tab.is_visible("Edit topic")
    == (is_hosting and @model.remarks.all(it => it.chair is none))
  expect @texts(".byline") == ["Hosted by hana · opened {@ago(0)}"]
}

fn Screen.check_composer(self) {
  if @chair() is not none {
    expect @texts("form small") == ["A post can’t be edited afterward."] and @tab.is_enabled("Post")
  } else if @is_in_line() {
    expect @texts("form small") == ["Draft it now, and post it once you have a chair."]
    expect @tab.is_disabled("Post")
  } else {
    expect not @tab.is_visible("Your post")
  }
}

// Makes a move by the page's own buttons.
fn press(tab: BrowserTab, move: Move) {
  labels: List<Text> = match move {
    :join => ["Join the line"]
    :leave => ["Leave the line", "Leave"]
    :sit(chair, none) => ["Take chair {chair}"]
    :sit(_, some(name)) => ["Take {name}’s chair"]
    :stand => ["Stand up", "Give it up"]
    :post(_) => ["Post"]
    :skip(name) => ["Skip {name}", "Skip them"]
    :close => ["Close discussion", "Close it"]
    :join_asking | :ask(_) | :time_calls(_) | :take_back(_) =>
      panic("other tests make these moves on the page")
  }

  if move is :post(words) { tab.type("Your post", words) }
  for label in labels { tab.click(label) }
}

// Returns none if the move isn't allowed.
fn after_press(take model: Model, name: Text, move: Move) -> Model? {
  // From the audience, one press both joins the line and takes the chair.
  if move is :sit(_, _) { _ = model.make(Step { name, move: :join }) }
  if model.make(Step { name, move }) { model } else { none }
}

// The hour, the person and their move. The longest sitter isn't always in the lowest chair.
const story: List<(Int, Text, Move)> = [
  (0, "ann", :sit(1, none)),
  (2, "bo", :sit(2, none)),
  (2, "ann", :stand),
  (4, "cy", :sit(1, none)),
  (4, "di", :sit(3, none)),
  (6, "ed", :sit(4, none)),
  (6, "ann", :join),
  (6, "flo", :join),
  (6, "hana", :join),
  (8, "bo", :post("One")),
  (8, "cy", :post("Two")),
  (10, "bo", :post("Three")),
  (12, "hana", :skip("flo")),
  (12, "flo", :join),
  (12, "hana", :sit(2, "bo")),
  (12, "bo", :join),
  (12, "flo", :leave),
  (28, "flo", :sit(1, "cy")),
  (28, "ann", :sit(3, "di")),
  (28, "hana", :close),
]

fn open_pages(cast: Cast) -> Map<Text, BrowserTab> {
  Map.of(names, name => (name, cast.clients[name].open_tab("/discussions/{cast.id}")))
}

test "seven open pages all follow a discussion from its opening to its close" {
  set_time_limit(12m)
  play(() => {
    cast = gathered()
    var tabs = open_pages(cast), model = Model {}
    for (hour, name, move) in story {
      // A long wait jumps, and an open page would spend it reconnecting.
      if hour * 60 > model.minute {
        for _, tab in tabs { tab.close() }
        wait(1m * (hour * 60 - model.minute))
        model.pass(hour * 60 - model.minute)
        tabs = open_pages(cast)
      }

      press(tabs[name], move)
      model = after_press(model, name, move) else panic("each move in the story is allowed")
      wait(1s)
      for reader, tab in tabs { Screen { tab, reader, model }.check() }
    }
  })
}

// All that anyone might try, short of closing.
fn possible_steps(model: Model) -> List<Step> {
  var moves: List<Move> = [:join, :leave, :stand, :post("Yes")]
  if model.line().first() is some(front) { moves.push(:skip(front)) }
  moves.grow_by(6, model.sit_as_shown())  // so that the chairs change hands often
  names.flat_map(name => moves.map(move => Step { name, move }))
}

test "on a page that has been open all along, the first press of any button works" {
  set_time_limit(3m)
  var rng = random.new(each(1, 2, 3))
  play(() => {
    cast = gathered()
    tabs = open_pages(cast)
    var model = Model {}, presses = 0
    while presses < 20 {
      steps = possible_steps(model)
      Step { name, move } = steps[rng.below(steps.size)]
      if move is :join and not tabs[name].is_visible("Join the line") { continue }
      model = after_press(model, name, move) else continue
      press(tabs[name], move)
      presses += 1
      if presses % 2 == 0 and model.called() is not none { pass_in_both(edit model, 10) }
      wait(1s)
      screen = Screen { tab: tabs[name], reader: name, model }
      expect screen.untimed(".your-move :is(h2, p, button)") == screen.your_move()
      expect screen.tab.count(css(".transcript li")) == model.remarks.size
    }
  })
}

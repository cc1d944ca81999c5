// The four chairs, and the sentence under them that says whose is next.
import avatar { Avatar }
import locale
import widgets/relative_time { RelativeTime }
import ../../share/direction { phrase }
import ../../share/turns { posts_per_turn }
import ../../src/stage { Occupant, Seat, Stage }
import ./writing { Phrase, Sentence }

pub view ChairRow(stage: Stage) {
  <div class="stage dark" role="region" aria-label="The chairs">
    <ol>
      for seat in stage.seats {
        <SeatItem seat={seat} is_next={seat.chair == stage.offer.chair and not stage.is_closed}/>
      }
    </ol>
    <p class="whose-next" role="status"><Sentence text={whose_chair_is_next(stage)}/></p>
  </div>
}

// The person whose chair is next, unless it's an empty one.
pub fn next_to_go(stage: Stage) -> Occupant? { stage.seats[stage.offer.chair - 1].occupant }

fn whose_chair_is_next(stage: Stage) -> Text {
  if stage.is_closed { return "This discussion has closed." }
  front = stage.line.first().map(it => if it.is_me { "You" } else { phrase(it.name) })
  sitter = next_to_go(stage)
    else return "Chair {stage.offer.chair} is empty. {front else "The first in line"} can take it now."

  (whose, they) = if sitter.is_me { ("Your", "you") } else { ("{phrase(sitter.name)}’s", "they") }
  posts_left = (posts_per_turn - sitter.posts).with_noun("more post", "more posts")
  deadline = locale.date_time(sitter.turn_ends, :month_and_day)
  when = if stage.is_chair_ready {
    "now"
  } else {
    "after {they} write {posts_left}, or on {deadline}"
  }

  "{whose} chair is next. {front else "The first in line"} can take it {when}."
}

view SeatItem(seat: Seat, is_next: Bool) {
  <li class="seat" class.taken={seat.occupant is not none}>
    <SeatFigure seat={seat}/>
    if seat.occupant is some(sitter) {
      <strong>
        <Phrase text={sitter.name}/> if sitter.is_me { " (you)" }
      </strong>
      <small class="post-count">{sitter.posts.with_noun("post", "posts")}</small>
      <small class="wide-only">"sat down " <RelativeTime at={sitter.since} is_past={true}/></small>
    } else {
      <strong>"Empty"</strong>
    }
    if is_next {
      <span class="next-flag">
        if seat.occupant is none { "Next" } else { "Next to go" }
      </span>
    }
  </li>
}

// A chair, with the initials of whoever is in it.
pub view SeatFigure(seat: Seat) {
  <div class="figure" class.taken={seat.occupant is not none} aria-hidden="true">
    <Armchair number={seat.chair}/>
    if seat.occupant is some(sitter) { <Avatar name={sitter.name} class="face"/> }
  </div>
}

pub view Armchair(number: Int) {
  <svg class="armchair chair-{number}" viewBox="0 0 100 100" aria-hidden="true">
    <path class="legs" d="M24 86l-4 12M76 86l4 12"/>
    <rect class="back" x="18" y="4" width="64" height="70" rx="24"/>
    <rect class="cushion" x="18" y="64" width="64" height="24" rx="6"/>
    <rect class="arm" x="5" y="48" width="18" height="40" rx="9"/>
    <rect class="arm" x="77" y="48" width="18" height="40" rx="9"/>
    <text x="50" y="81">"{number}"</text>
  </svg>
}

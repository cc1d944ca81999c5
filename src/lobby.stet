// The list of discussions, with the most recently active first.
import text_search
import unicode
import server/backend { User }
import ../share/excerpt { excerpt }
import ./access
import ./account { name_of }
import ./bookmarks
import ./stage { Seat, Standing }
import ./state { Discussion, State, Topic }

pub type Shelf = open | mine | closed

// Each word is looked for in every topic, so a search with no limit could stall the server.
pub type Search = Text where it.char_count() <= 120, "Search for up to 120 characters."

pub data Listing {
  key id: Text,
  title: Text,
  excerpt: Text,
  host: Text,
  active_at: Moment,
  seats: List<Seat>,
  post_count: Int,
  new_post_count: Int,
  line_size: Int,
  standing: Standing,
  is_closed: Bool,
}

// `next` is what to pass as `before` for the following page, if there is one.
pub data LobbyPage { listings: List<Listing>, next: Text? }

const page_size = 24

export query page(user: User, db: State, shelf: Shelf, search: Search, before: Text?) -> LobbyPage {
  folded_words = unicode.words(search).map(word => text_search.fold(word))
  found = access.newest_discussions(db, user).page(before else "", page_size, (id, discussion) => {
    is_wanted = is_on(shelf, discussion, user.id) and matches(discussion.topic, folded_words)
    if is_wanted { some(listing(db, user, id, discussion)) } else { none }
  })

  LobbyPage { listings: found.items, next: found.next }
}

fn is_on(shelf: Shelf, discussion: Discussion, person_id: Text) -> Bool {
  floor = discussion.floor
  match shelf {
    :open => not discussion.is_closed
    :closed => discussion.is_closed
    :mine => discussion.host_id == person_id
      or floor.have_sat.has(person_id)
      or floor.is_waiting(person_id)
  }
}

fn matches(topic: Topic, folded_words: [Text]) -> Bool {
  if folded_words.is_empty() { return true }
  text = text_search.fold("{topic.title} {topic.introduction}")
  folded_words.all(word => text.contains(word))
}

fn listing(db: State, user: User, id: Text, discussion: Discussion) -> Listing {
  Listing {
    id,
    title: discussion.topic.title,
    excerpt: excerpt(discussion.topic.introduction),
    host: name_of(db, discussion.host_id),
    active_at: discussion.active_at,
    seats: stage.seats(db, user, discussion.floor),
    post_count: discussion.post_count,
    new_post_count: bookmarks.new_post_count(db, user, id, discussion),
    line_size: discussion.floor.line().size,
    standing: stage.standing(discussion, user.id),
    is_closed: discussion.is_closed,
  }
}

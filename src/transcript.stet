// A discussion's transcript, which has its posts and the comings and goings between them.
import calls
import server/backend { Tx, User }
import ../share/excerpt { excerpt }
import ../share/turns { Chair }
import ./access
import ./account { name_of }
import ./state { Discussion, Entry, Event, Post, State }

// Saves a discussion, along with the event that changed it.
pub fn record(edit db: State, tx: Tx, id: Text, discussion: Discussion, event: Event) {
  record_for(edit db, tx, id, discussion, tx.user_id, event)
}

// The same, for a move that has no caller.
pub fn record_for(
  edit db: State,
  tx: Tx,
  id: Text,
  discussion: Discussion,
  person_id: Text,
  event: Event,
) {
  number = db.entries.count_under(id) + 1
  db.entries.insert((id, number), Entry { person_id, at: tx.now, event })
  db.discussions.put(id, Discussion { ..discussion, active_at: tx.now })
}

// The start of the post that another replies to.
pub data Quote { number: Int, author: Text, excerpt: Text }
pub data Applause { count: Int, has_mine: Bool, may_applaud: Bool }
pub data ShownPost { text: Text, chair: Chair, quote: Quote?, applause: Applause, may_remove: Bool }

// An Event, with names in place of ids.
pub type ShownEvent =
  | posted(ShownPost)
  | withdrawn
  | removed(remover: Text)
  | sat(chair: Chair, replaced: Text?)
  | sat_by_request(chair: Chair, replaced: Text?)
  | stood(chair: Chair)
  | skipped(name: Text)
  | lapsed
  | took_place_back
  | closed

pub data ShownEntry { key number: Int, name: Text, at: Moment, event: ShownEvent }

// `earlier` and `later` are what to pass as `from` for the pages on either side, if there are any.
pub data TranscriptPage { entries: List<ShownEntry>, earlier: Int?, later: Int? }

const page_size = 60

// Gives the entries that start at number `from`, or else the latest ones.
export query page(user: User, db: State, id: Text, from: Int?) -> TranscriptPage {
  discussion = access.discussion(db, user, id, :read)
  latest_start = max(1, db.entries.count_under(id) - page_size + 1)
  start = (from else latest_start).clamp(1, max(1, db.entries.count_under(id)))
  rows = db.entries.all().under(id).from((id, start)).limit(page_size).to_list()
  reading = Reading { user, id, discussion }
  TranscriptPage {
    entries: rows.map((((_, number), entry)) => reading.show(db, number, entry)),
    earlier: if start > 1 { max(1, start - page_size) } else { none },
    later: if start < latest_start { start + page_size } else { none },
  }
}

// The present name of whoever wrote the post that a draft replies to.
export query author(user: User, db: State, id: Text, number: Int) -> Text {
  _ = access.discussion(db, user, id, :read)
  entry = db.entries.get((id, number)) else fail calls.invalid("There's no such post.")
  name_of(db, entry.person_id)
}

// Who is reading which discussion.
type Reading { user: read User, id: Text, discussion: Discussion }

fn Reading.show(self, db: State, number: Int, entry: Entry) -> ShownEntry {
  event: ShownEvent = match entry.event {
    :posted(post) => :posted(@show_post(db, number, entry, post))
    :removed(by_id) => if by_id == entry.person_id {
      :withdrawn
    } else {
      :removed(name_of(db, by_id))
    }
    :sat(chair, replaced_id) => :sat(chair, replaced_id.map(it => name_of(db, it)))
    :sat_by_request(chair, replaced_id) =>
      :sat_by_request(chair, replaced_id.map(it => name_of(db, it)))
    :stood(chair) => :stood(chair)
    :skipped(person_id) => :skipped(name_of(db, person_id))
    :lapsed => :lapsed
    :took_place_back => :took_place_back
    :closed => :closed
  }

  ShownEntry { number, name: name_of(db, entry.person_id), at: entry.at, event }
}

fn Reading.show_post(self, db: State, number: Int, entry: Entry, post: Post) -> ShownPost {
  ShownPost {
    text: post.text,
    chair: post.chair,
    quote: quote_in(db, @id, post),
    applause: Applause {
      count: db.applause.count_under((@id, number)),
      has_mine: db.applause.has((@id, number, @user.id)),
      may_applaud: access.may_applaud(@user, @discussion, entry),
    },
    may_remove: access.may_remove(@user, @discussion, entry),
  }
}

fn quote_in(db: State, id: Text, reply: Post) -> Quote? {
  number = try reply.reply_to
  entry = try db.entries.get((id, number))
  :posted(post) = entry.event else return none
  Quote { number, author: name_of(db, entry.person_id), excerpt: excerpt(post.text) }
}

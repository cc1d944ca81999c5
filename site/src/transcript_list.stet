// The posts, and the comings and goings between them.
import avatar { Avatar }
import icons { Icon }
import widgets/relative_time { RelativeTime }
import ../../share/direction { phrase }
import ../../share/excerpt { excerpt }
import ../../src/transcript { Quote, ShownEntry, ShownPost, TranscriptPage }
import ./post_buttons { ApplauseButton, RemoveButton }
import ./writing { Passage, Phrase, Sentence }

pub view Transcript(
  id: Text,
  page: TranscriptPage,
  first_new: Int?,
  may_reply: Bool,
  on.reply: Quote,
) {
  live shown = Shown {
    id,
    first: page.entries.first()?.number else 0,
    last: page.entries.last()?.number else 0,
  }

  if first_new is some(number) {
    <p><a href={@shown.link_to(number)}>"Jump to what’s new"</a></p>
  }
  if page.earlier is some(from) {
    <nav class="row" aria-label="Earlier posts">
      <a href="/discussions/{id}?from=1">"Read from the start"</a>
      <a href="/discussions/{id}?from={from}" class="end">"Earlier"</a>
    </nav>
  }
  if page.entries.is_empty() {
    <p class="empty">"Nothing has been said yet. Whoever takes a chair can begin."</p>
  }
  <ol class="transcript" aria-label="Transcript">
    for entry in page.entries {
      <li id="entry-{entry.number}">
        if entry.number == first_new { <p class="new-mark">"New since your last visit"</p> }
        if entry.event is :posted(post) {
          <Post
            shown={@shown}
            entry={entry}
            post={post}
            may_reply={may_reply}
            on.reply={on.reply(value)}
          />
        } else {
          <p class="narration">
            <span><Sentence text={narration(entry)}/></span>
            " · "
            <RelativeTime at={entry.at} is_past={true}/>
          </p>
        }
      </li>
    }
  </ol>
  if page.later is some(from) {
    <nav class="row" aria-label="Later posts">
      <a href={@shown.link_to(from)}>"Keep reading"</a>
      <a href="/discussions/{id}" class="end">"Skip to the latest"</a>
    </nav>
  }
}

// The line for an entry that isn't a post, such as "Ed takes chair 1".
fn narration(entry: ShownEntry) -> Text {
  action = match entry.event {
    :posted(_) => "posts"
    :withdrawn => "withdrew a post"
    :removed(remover) => "had a post removed by {phrase(remover)}"
    :sat(chair, none) => "takes chair {chair}"
    :sat(chair, some(replaced)) => "takes chair {chair} from {phrase(replaced)}"
    :sat_by_request(chair, none) => "takes chair {chair} by request"
    :sat_by_request(chair, some(replaced)) =>
      "takes chair {chair} from {phrase(replaced)} by request"
    :stood(chair) => "stands up from chair {chair}"
    :skipped(name) => "skips {phrase(name)} in the line"
    :lapsed => return "{phrase(entry.name)}’s call lapsed"
    :took_place_back => "took their place back"
    :closed => "closes the discussion"
  }

  "{phrase(entry.name)} {action}"
}

view Post(shown: Shown, entry: ShownEntry, post: ShownPost, may_reply: Bool, on.reply: Quote) {
  fn reply() {
    on.reply(Quote { number: entry.number, author: entry.name, excerpt: excerpt(post.text) })
  }

  <article class="post chair-{post.chair}">
    <Avatar name={entry.name} class="face"/>
    <div class="speaker">
      <strong><Phrase text={entry.name}/></strong>
      <small class="muted">
        "Chair {post.chair} · " <RelativeTime at={entry.at} is_past={true}/>
      </small>
    </div>
    if post.quote is some(quote) {
      <a class="quote" href={shown.link_to(quote.number)}>
        <strong><Phrase text={quote.author}/> ": "</strong>
        <Phrase text={quote.excerpt}/>
      </a>
    }
    <p class="words"><Passage text={post.text.trim()}/></p>
    <div class="row actions">
      <ApplauseButton id={shown.id} number={entry.number} applause={post.applause}/>
      if may_reply {
        <button class="ghost small" aria-label="Reply to {entry.name}" on.click={reply()}>
          <Icon name={icons.reply}/>
          "Reply"
        </button>
      }
      if post.may_remove { <RemoveButton id={shown.id} entry={entry}/> }
    </div>
  </article>
}

// The range of entries that's on the screen.
data Shown { id: Text, first: Int, last: Int }

// The link only turns the page if it has to.
fn Shown.link_to(self, number: Int) -> Href {
  if @first <= number <= @last { return "#entry-{number}" }
  "/discussions/{@id}?from={number}#entry-{number}"
}

// The posts, and the comings and goings between them.
import avatar { Avatar }
import icons { Icon }
import widgets/relative_time { RelativeTime }
import ../../share/excerpt { excerpt }
import ../../src/transcript { Quote, ShownEntry, ShownPost, TranscriptPage }
import ./post_buttons { ApplauseButton, RemoveButton }

pub view Transcript(id: Text, page: TranscriptPage, may_reply: Bool, on.reply: Quote) {
  if page.earlier is some(from) {
    <nav class="row" aria-label="Earlier posts">
      <a href="/discussions/{id}?from=1">"Read from the start"</a>
      <a href="/discussions/{id}?from={from}" class="end">"Earlier"</a>
    </nav>
  }
  if page.entries.is_empty() {
    <p class="empty">"Nothing has been said yet. Whoever takes a chair can begin."</p>
  }
  <ol class="transcript" aria-label="Transcript">
    for entry in page.entries {
      <li id="entry-{entry.number}">
        if entry.event is :posted(post) {
          <Post id={id} entry={entry} post={post} first_shown={page.entries[0].number}>
            <ApplauseButton id={id} number={entry.number} applause={post.applause}/>
            if may_reply {
              <button
                class="ghost small muted"
                aria-label="Reply to {entry.name}"
                on.click={on.reply(Quote {
                  number: entry.number,
                  author: entry.name,
                  excerpt: excerpt(post.text),
                })}
              >
                <Icon name={icons.reply}/>"Reply"
              </button>
            }
            if post.may_remove { <RemoveButton id={id} entry={entry}/> }
          </Post>
        } else {
          <p class="direction">
            <span>{direction(entry)}</span>
            " · "
            <RelativeTime at={entry.at} is_past={true}/>
          </p>
        }
      </li>
    }
  </ol>
  if page.later is some(from) {
    <nav class="row" aria-label="Later posts">
      <a href="/discussions/{id}?from={from}#entry-{from}">"Keep reading"</a>
      <a href="/discussions/{id}" class="end">"Skip to the latest"</a>
    </nav>
  }
}

// Words an event as a play's stage directions would.
fn direction(entry: ShownEntry) -> Text {
  action = match entry.event {
    :posted(_) => "posts"
    :withdrawn => "withdrew a post"
    :removed(remover) => "had a post removed by {remover}"
    :sat(chair, none) => "takes chair {chair}"
    :sat(chair, some(replaced)) => "takes chair {chair} from {replaced}"
    :stood(chair) => "stands up from chair {chair}"
    :skipped(name) => "skips {name} in the line"
    :closed => "closes the discussion"
  }

  "{entry.name} {action}"
}

view Post(id: Text, entry: ShownEntry, post: ShownPost, first_shown: Int, children: view()) {
  <article class="post chair-{post.chair}">
    <Avatar name={entry.name} class="face"/>
    <div class="speaker">
      <strong>{entry.name}</strong>
      <small class="muted">
        "Chair {post.chair} · " <RelativeTime at={entry.at} is_past={true}/>
      </small>
    </div>
    if post.quote is some(quote) {
      <a class="quote" href={link_to_entry(id, quote.number, first_shown)}>
        <strong>"{quote.author}: "</strong>{quote.excerpt}
      </a>
    }
    <p class="words">{post.text.trim()}</p>
    <div class="row actions">children()</div>
  </article>
}

// This only turns the page if the entry comes before those on the screen.
fn link_to_entry(id: Text, number: Int, first_shown: Int) -> Href {
  if number >= first_shown {
    "#entry-{number}"
  } else {
    "/discussions/{id}?from={number}#entry-{number}"
  }
}

// Where the seated write, and where those in line can get their words ready.
import icons { Icon }
import json { Json }
import page
import storage
import ../../src/posts
import ../../src/stage { Standing }
import ../../src/transcript { Quote }
import ./writing { Phrase, Sentence }

// A Quote, as it's saved on the device. Its author's name may change, so that's left out.
// `press_id` tells one press of Reply from another, even on the same post.
pub data ReplyTarget { number: Int, excerpt: Text, press_id: Text = "" }
pub ReplyTarget is Json { removed = ["author"] }

pub fn ReplyTarget.of(quote: Quote) -> ReplyTarget {
  ReplyTarget { number: quote.number, excerpt: quote.excerpt, press_id: page.uuid() }
}

pub view Composer(
  id: Text,
  standing: Standing,
  is_closed: Bool,
  warning: Text?,
  replying_to: ReplyTarget?,
  on.end_reply,
  on.post: ReplyTarget?,
) {
  // A turn can be days away, which is longer than a page keeps typing by itself.
  live draft = storage.slot("draft-{id}", Text(""))

  // Keys that are typed while a post is on its way go in just after it arrives. So the box has to
  // be there then, even if that post has ended their sitting.
  action stay_open() {
    restart if running

    await sleep(100ms)
  }

  fn post(text: posts.PostText) {
    answered = copy replying_to
    await Server.posts.add(id, answered?.number, text)

    // They may have begun their next post while this one was on its way.
    stay_open()
    @draft.set(Text(@draft.value.strip_prefix(text) else @draft.value))
    await on.post(answered)
  }

  // Someone who is replaced in the middle of a sentence keeps it.
  if standing is :audience and @draft.value.is_empty() and not stay_open.running { return }

  // allow(unchecked-edit): The field starts from an unsent draft, and a post replaces nothing.
  <form class="card" data-never-store="" on.submit={await post(form)}>
    if replying_to is some(target) {
      <div class="row replying">
        <Replying id={id} target={target}/>
        <button
          type="button"
          class="ghost icon small"
          aria-label="Don’t reply"
          on.click={on.end_reply()}
        >
          <Icon name={icons.x}/>
        </button>
      </div>
    }
    <div>
      <label>
        "Your post"
        <textarea
          id="composer"
          name="text"
          rows="4"
          dir="auto"
          value={@draft.value}
          on.input={@draft.set(value)}
        ></textarea>
      </label>
    </div>
    if warning is some(text) {
      <p class="alert warning" role="status"><Sentence text={text}/></p>
    }
    <div class="row">
      <small class="muted">
        if is_closed {
          "This discussion has closed, so this can’t be posted."
        } else {
          {advice(standing)}
        }
      </small>
      <button class="primary end" disabled={standing is not :seated(_)}>"Post"</button>
    </div>
  </form>
}

view Replying(id: Text, target: ReplyTarget) {
  live author = Server.transcript.author(id, target.number)

  <p class="quote">
    <strong>"Replying to " <Phrase text={@author else "…"}/> ": "</strong>
    <Phrase text={target.excerpt}/>
  </p>
}

table advice(standing: Standing) -> Str {
  :seated(_)  => "A post can’t be edited afterward."
  :in_line(_) => "Draft it now, and post it once you have a chair."
  :audience   => "You don’t have a chair now. Join the line to post this."
}

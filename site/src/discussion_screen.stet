// One discussion.
import router
import storage
import widgets/dialog
import widgets/relative_time { RelativeTime }
import ../../src/bookmarks
import ../../src/discussions { Heading }
import ../../src/stage
import ../../src/transcript
import ./advice { warning_to_sitter }
import ./cast_list { Cast }
import ./chair_row { ChairRow }
import ./composer { Composer, ReplyTarget }
import ./layout { Shell }
import ./line_panel { Line }
import ./transcript_list { Transcript }
import ./writing { Passage, Phrase }
import ./your_move { YourMove }

view DiscussionScreen(id: Text, from: Int? = none) at "/discussions/{id}" in Shell {
  live heading = await Server.discussions.heading(id)
  live stage = await Server.stage.current(id)
  live shown = await Server.transcript.page(id, from)
  live first_new = await Server.bookmarks.first_new(id)
  live last_shown = @shown.entries.last()?.number else 0

  // This is kept for as long as the composer keeps its draft.
  live replying_to = storage.slot<ReplyTarget?>("reply-{id}", none)

  // The mark stays where it was when they arrived, though their bookmark moves on.
  var first_new_on_arrival = @first_new

  task move_bookmark {
    restart on @last_shown

    await sleep(2s)

    // Losing a bookmark isn't worth interrupting their reading for.
    await Server.bookmarks.move_to(id, @last_shown) catch _ {}
  }

  // A press of Reply since the post was sent is for the next one.
  fn finish_post(answered: ReplyTarget?) {
    if @replying_to.value == answered { @replying_to.set(none) }
    if @shown.later is not none { router.push("/discussions/{id}") }
  }

  <title>{@heading.topic.title}</title>
  <main class="flow">
    <TopicHeader id={id} heading={@heading}/>
    <ChairRow stage={@stage}/>
    <div class="house">
      <aside class="stack">
        if @stage.is_closed {
          <Cast id={id}/>
        } else {
          <YourMove id={id} stage={@stage}/>
          <Line id={id} stage={@stage}/>
        }
      </aside>
      <div class="stack">
        <Transcript
          id={id}
          page={@shown}
          first_new={@first_new_on_arrival}
          may_reply={@stage.standing is not :audience}
          on.reply={
            @replying_to.set(ReplyTarget.of(value))
            Window.focus("composer")
          }
        />
        <Composer
          id={id}
          standing={@stage.standing}
          is_closed={@stage.is_closed}
          warning={warning_to_sitter(@stage)}
          replying_to={@replying_to.value}
          on.end_reply={@replying_to.set(none)}
          on.post={finish_post(value)}
        />
      </div>
    </div>
  </main>
}

view TopicHeader(id: Text, heading: Heading) {
  fn close() {
    detail = "Everyone can still read it, but nobody can post again. This can't be undone."
    if await dialog.confirm("Close this discussion?", detail, "Close it", is_destructive: true) {
      await Server.discussions.close(id)
    }
  }

  <header>
    <hgroup>
      <h1><Passage text={heading.topic.title}/></h1>
      <p class="byline">
        "Hosted by " <Phrase text={heading.host}/> " · opened "
        <RelativeTime at={heading.opened_at} is_past={true}/>
        if heading.is_edited_by_staff { " · " <strong>"Edited by staff"</strong> }
      </p>
    </hgroup>
    if heading.may_reword {
      <a class="button" href="/discussions/{id}/edit">"Edit topic"</a>
    }
    if heading.may_close {
      <button on.click={await close()}>"Close discussion"</button>
    }
  </header>
  if not heading.topic.introduction.is_blank() {
    <p class="introduction"><Passage text={heading.topic.introduction}/></p>
  }
}

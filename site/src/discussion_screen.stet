// One discussion.
import router
import widgets/relative_time { RelativeTime }
import ../../src/discussions { Heading }
import ../../src/stage
import ../../src/transcript { Quote }
import ./chair_row { ChairRow }
import ./composer { Composer }
import ./layout { Shell }
import ./line_panel { Line, YourMove }
import ./transcript_list { Transcript }

view DiscussionScreen(id: Text, from: Int? = none) at "/discussions/{id}" in Shell {
  live heading = await Server.discussions.heading(id)
  live stage = await Server.stage.current(id)
  live shown = await Server.transcript.page(id, from)
  var replying_to: Quote? = none

  <title>{@heading.topic.title}</title>
  <main class="flow">
    <TopicHeader heading={@heading}/>
    <ChairRow stage={@stage}/>
    <div class="house">
      <aside class="stack">
        <YourMove id={id} stage={@stage}/>
        <Line id={id} stage={@stage}/>
      </aside>
      <div class="stack">
        <Transcript
          id={id}
          page={@shown}
          may_reply={@stage.standing is not :audience}
          on.reply={
            @replying_to = value
            Window.focus("composer")
          }
        />
        <Composer
          id={id}
          standing={@stage.standing}
          replying_to={edit @replying_to}
          on.post={if @shown.later is not none { router.push("/discussions/{id}") }}
        />
      </div>
    </div>
  </main>
}

view TopicHeader(heading: Heading) {
  <header>
    <hgroup>
      <h1>{heading.topic.title}</h1>
      <p class="byline">
        "Hosted by {heading.host} · opened "
        <RelativeTime at={heading.opened_at} is_past={true}/>
      </p>
    </hgroup>
  </header>
  if not heading.topic.introduction.is_blank() {
    <p class="introduction">{heading.topic.introduction}</p>
  }
}

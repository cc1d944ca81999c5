// One discussion.
import widgets/relative_time { RelativeTime }
import ../../src/discussions { Heading }
import ../../src/stage
import ./chair_row { ChairRow }
import ./layout { Shell }
import ./line_panel { Line, YourMove }

view DiscussionScreen(id: Text) at "/discussions/{id}" in Shell {
  live heading = await Server.discussions.heading(id)
  live stage = await Server.stage.current(id)

  <title>{@heading.topic.title}</title>
  <main class="flow discussion">
    <TopicHeader heading={@heading}/>
    <ChairRow stage={@stage}/>
    <div class="house">
      <aside class="stack">
        <YourMove id={id} stage={@stage}/>
        <Line id={id} stage={@stage}/>
      </aside>
    </div>
  </main>
}

view TopicHeader(heading: Heading) {
  <header>
    <hgroup>
      <h1>{heading.topic.title}</h1>
      <p class="byline">
        "Hosted by {heading.host} · opened "
        <RelativeTime at={heading.opened_at} is_past={true}/>
      </p>
    </hgroup>
  </header>
  if not heading.topic.introduction.is_blank() {
    <p class="introduction">{heading.topic.introduction}</p>
  }
}

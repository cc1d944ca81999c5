// The forms in which a host words their topic and says how long calls last. Staff use them too.
import editing { Draft }
import router
import ../../share/call_length { CallLength, preset_call_length }
import ../../src/discussions { Topic }
import ./layout { Field, FormLayout }

view NewTopic() at "/new" in FormLayout {
  var draft = Draft<Topic>.blank()

  <title>"Open a topic"</title>
  <hgroup>
    <h1>"Open a topic"</h1>
    <p>"You'll be its host, who keeps the line moving. To post, take a chair like anyone else."</p>
  </hgroup>
  <form
    class="card"
    edits={edit @draft}
    key={1}
    on.submit={
      id = await Server.discussions.open(form)
      router.push("/discussions/{id}")
    }
  >
    <TopicFields topic={edit @draft}/>
    <label>
      "How long a call lasts"
      <select name="call_length" value={preset_call_length.name}><CallLengthOptions/></select>
      <small>{about_calls}</small>
    </label>
    <footer>
      <button class="primary">"Set out the chairs"</button>
      <button type="button" on.click={router.push("/")}>"Cancel"</button>
    </footer>
  </form>
}

view EditTopic(id: Text) at "/discussions/{id}/edit" in FormLayout {
  live topic = await Server.discussions.topic_to_reword(id)
  live would_be_marked = await Server.discussions.would_mark_edit(id)
  var draft = Draft.of(@topic)

  (title, terms) = if @would_be_marked {
    (
      "Edit this topic",
      "Every reader will see “Edited by staff”, and only staff can edit it again.",
    )
  } else {
    ("Edit your topic", "You can change it until someone posts.")
  }

  <title>{title}</title>
  <hgroup>
    <h1>{title}</h1>
    <p>{terms}</p>
  </hgroup>
  <form
    class="card"
    edits={edit @draft}
    key={id}
    on.submit={
      await Server.discussions.reword(id, form)
      router.push("/discussions/{id}")
    }
  >
    <TopicFields topic={edit @draft}/>
    <footer>
      <button class="primary">"Save"</button>
      <button type="button" on.click={router.push("/discussions/{id}")}>"Cancel"</button>
    </footer>
  </form>
}

view EditCallLength(id: Text) at "/discussions/{id}/calls" in FormLayout {
  live length = await Server.discussions.call_length_to_set(id)
  var draft = Draft.of(@length)

  <title>"Change how long calls last"</title>
  <hgroup>
    <h1>"Change how long calls last"</h1>
    <p>"A call that has already begun keeps its length."</p>
  </hgroup>
  <form
    class="card"
    edits={edit @draft}
    key={id}
    on.submit={
      await Server.discussions.set_call_length(id, form)
      router.push("/discussions/{id}")
    }
  >
    <label>
      "How long a call lasts"
      <select value={edit @draft}><CallLengthOptions/></select>
      <small>{about_calls}</small>
    </label>
    <footer>
      <button class="primary">"Save"</button>
      <button type="button" on.click={router.push("/discussions/{id}")}>"Cancel"</button>
    </footer>
  </form>
}

const about_calls =
  "Once a chair is ready, the person at the front has this long to sit, or they're out of the line."

view CallLengthOptions() {
  for length in CallLength.all { <option value={length.name}>{length.label}</option> }
}

view TopicFields(edit topic: Draft<Topic>) {
  <Field
    label="Topic"
    dir="auto"
    value={edit @topic.title}
    placeholder="A question that people will disagree about"
    required
    autofocus
  />
  <div>
    <label>
      "Introduction"
      <textarea
        rows="5"
        dir="auto"
        value={edit @topic.introduction}
        placeholder="What should the panel know before they begin? This is optional."
      ></textarea>
    </label>
  </div>
}

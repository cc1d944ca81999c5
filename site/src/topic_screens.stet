// The forms in which a host words their topic, and staff edit it.
import editing { Draft }
import router
import ../../src/discussions { Topic }
import ./layout { Field, FormLayout }

view NewTopic() at "/new" in FormLayout {
  var draft = Draft<Topic>.blank()

  <title>"Open a topic"</title>
  <hgroup>
    <h1>"Open a topic"</h1>
    <p>"You'll be its host, who keeps the line moving. To post, take a chair like anyone else."</p>
  </hgroup>
  <form
    class="card"
    edits={edit @draft}
    key={1}
    on.submit={
      id = await Server.discussions.open(form)
      router.push("/discussions/{id}")
    }
  >
    <TopicFields topic={edit @draft}/>
    <footer>
      <button class="primary">"Set out the chairs"</button>
      <button type="button" on.click={router.push("/")}>"Cancel"</button>
    </footer>
  </form>
}

view EditTopic(id: Text) at "/discussions/{id}/edit" in FormLayout {
  live topic = await Server.discussions.topic_to_reword(id)
  live would_be_marked = await Server.discussions.would_mark_edit(id)
  var draft = Draft.of(@topic)

  (title, terms) = if @would_be_marked {
    (
      "Edit this topic",
      "Every reader will see “Edited by staff”, and only staff can edit it again.",
    )
  } else {
    ("Edit your topic", "You can change it until someone posts.")
  }

  <title>{title}</title>
  <hgroup>
    <h1>{title}</h1>
    <p>{terms}</p>
  </hgroup>
  <form
    class="card"
    edits={edit @draft}
    key={id}
    on.submit={
      await Server.discussions.reword(id, form)
      router.push("/discussions/{id}")
    }
  >
    <TopicFields topic={edit @draft}/>
    <footer>
      <button class="primary">"Save"</button>
      <button type="button" on.click={router.push("/discussions/{id}")}>"Cancel"</button>
    </footer>
  </form>
}

view TopicFields(edit topic: Draft<Topic>) {
  <Field
    label="Topic"
    value={edit @topic.title}
    placeholder="A question that people will disagree about"
    required
    autofocus
  />
  <div>
    <label>
      "Introduction"
      <textarea
        rows="5"
        value={edit @topic.introduction}
        placeholder="What should the panel know before they begin? This is optional."
      ></textarea>
    </label>
  </div>
}

// The dialogs in which the manager adds a topic and edits one.
import editing { Draft }
import widgets/dialog { Dialog }
import ../../share/departments { Department }
import ../../src/topics { Details, ListedTopic }
import ./layout { Field, FormButtons }

pub view NewTopicDialog(on.close) {
  var draft = Draft<Details>.blank()

  <Dialog aria-label="New topic" on.close={on.close()}>
    <h2>"New topic"</h2>
    <form
      edits={edit @draft}
      key={1}
      on.submit={
        _ = await Server.topics.add(form)
        on.close()
      }
    >
      <TopicFields topic={edit @draft}/>
      <FormButtons submit="Add topic" on.cancel={on.close()}/>
    </form>
  </Dialog>
}

pub view TopicEditor(topic: ListedTopic, on.close) {
  var draft = Draft.of(topic.details)

  <Dialog aria-label="Edit topic" on.close={on.close()}>
    <h2>"Edit topic"</h2>
    <form
      edits={edit @draft}
      key={topic.id}
      on.submit={
        await Server.topics.update(topic.id, form)
        on.close()
      }
    >
      <TopicFields topic={edit @draft}/>
      <small class="muted">
        "Checks whose names have been drawn keep their own checklist and limit."
      </small>
      <FormButtons submit="Save" on.cancel={on.close()}/>
    </form>
  </Dialog>
}

view TopicFields(edit topic: Draft<Details>) {
  <Field label="Title" value={edit @topic.title} dir="auto" required autofocus/>
  <label>
    "Who needs it"
    <select value={edit @topic.department}>
      <option value="">"Every crew"</option>
      for department in Department.all {
        <option value={department.name}>{department.label}</option>
      }
    </select>
  </label>
  <div>
    <label>
      "Checklist" <textarea value={edit @topic.checklist} rows="4" dir="auto"></textarea>
    </label>
    <small class="muted">
      "One point to a line. When someone fails, you tick the ones that they missed."
    </small>
  </div>
  <div class="pair">
    <Field label="People to draw" type="number" value={edit @topic.sample_size} required/>
    <Field label="Failures allowed" type="number" value={edit @topic.failure_limit} required/>
  </div>
}

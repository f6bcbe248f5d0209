// The dialogs in which the manager adds workers and edits one.
import editing { Draft }
import widgets/dialog { Dialog }
import widgets/toasts
import ../../src/crews
import ../../src/workers { WorkerPage }
import ./layout { Field, FormButtons }

pub view AddWorkersDialog(crew_id: Text, on.close) {
  <Dialog aria-label="Add workers" on.close={on.close()}>
    <h2>"Add workers"</h2>
    <form
      on.submit={
        count = await Server.workers.add(crew_id, form)
        toasts.show("Added {count.with_noun("worker", "workers")}.", kind: :success)
        on.close()
      }
    >
      <div>
        <label>
          "One worker to a line"
          <textarea
            name="list"
            rows="8"
            placeholder="4021, Imran Qureshi"
            required
            autofocus
          ></textarea>
        </label>
        <small class="muted">
          "Type a staff number and a name, or paste those columns from a spreadsheet."
        </small>
      </div>
      <FormButtons submit="Add to crew" on.cancel={on.close()}/>
    </form>
  </Dialog>
}

pub view WorkerEditor(worker: WorkerPage, on.close) {
  live all_crews = Server.crews.list()
  var draft = Draft.of(worker.details)

  <Dialog aria-label="Edit worker" on.close={on.close()}>
    <h2>"Edit worker"</h2>
    <form
      edits={edit @draft}
      key={worker.id}
      on.submit={
        await Server.workers.update(worker.id, form)
        on.close()
      }
    >
      <Field label="Name" value={edit @draft.name} dir="auto" required autofocus/>
      <Field label="Staff number" value={edit @draft.staff_number} required/>
      if @all_crews is some(choices) {
        <label>
          "Crew"
          <select value={edit @draft.crew_id}>
            for crew in choices { <option value={crew.id}>{crew.details.name}</option> }
            <option value="">"None: they have left"</option>
          </select>
        </label>
      }
      <FormButtons submit="Save" on.cancel={on.close()}/>
    </form>
  </Dialog>
}

// The dialogs in which the manager adds workers and edits one, and the form that invites one.
import editing { Draft }
import widgets/dialog { Dialog }
import widgets/toasts
import ../../src/crews
import ../../src/worker_accounts
import ../../src/workers { WorkerPage }
import ./layout { Field, FormButtons }

pub view AddWorkersDialog(crew_id: Text, on.close) {
  <Dialog aria-label="Add workers" on.close={on.close()}>
    <h2>"Add workers"</h2>
    <form
      on.submit={
        arrivals = await Server.workers.add(crew_id, form)
        added = arrivals.added.with_noun("worker", "workers")
        toasts.show("Added {added}, and {arrivals.came_back} came back.", kind: :success)
        on.close()
      }
    >
      <div>
        <label>
          "One worker to a line"
          <textarea
            name="list"
            rows="8"
            placeholder="4021, Imran Qureshi, imran@example.com"
            required
            autofocus
          ></textarea>
        </label>
        <small class="muted">
          "Type a staff number, a name and an email, or paste those columns from a spreadsheet. The email is optional, and invites them to see their own status. Someone who has left comes back under their old number and name."
        </small>
      </div>
      <FormButtons submit="Add to crew" on.cancel={on.close()}/>
    </form>
  </Dialog>
}

pub view WorkerEditor(worker: WorkerPage, on.close) {
  live all_crews = Server.crews.list()
  var draft = Draft.of(worker.details)

  <Dialog aria-label="Edit worker" on.close={on.close()}>
    <h2>"Edit worker"</h2>
    <form
      edits={edit @draft}
      key={worker.id}
      on.submit={
        await Server.workers.update(worker.id, form)
        on.close()
      }
    >
      <Field label="Name" value={edit @draft.name} dir="auto" required autofocus/>
      <Field label="Staff number" value={edit @draft.staff_number} required/>
      if @all_crews is some(choices) {
        <label>
          "Crew"
          <select value={edit @draft.crew_id}>
            for crew in choices { <option value={crew.id}>{crew.details.name}</option> }
            <option value="">"None: they have left"</option>
          </select>
        </label>
      }
      <FormButtons submit="Save" on.cancel={on.close()}/>
    </form>
  </Dialog>
}

pub view InvitationCard(worker_id: Text) {
  live loaded = Server.worker_accounts.of_worker(worker_id)

  <aside class="card stack">
    <h2>"Their account"</h2>
    <p class="muted" role="status">
      match @loaded {
        some(some(account))
          if account.is_disabled => "Their account at {account.email} is disabled."
        some(some(account))
          if account.is_invited => "Invited at {account.email}, but hasn't chosen a password yet."
        some(some(account)) => "Signs in as {account.email}."
        some(none) => "With an account, they can see their own status."
        none => {}
      }
    </p>
    <form
      on.submit={
        await Server.worker_accounts.invite(worker_id, form)
        form.reset()
      }
    >
      <Field
        label="Email"
        name="email"
        type="email"
        required
        autocomplete="off"
        hint={
          if @loaded is some(some(_)) { "Another address takes the place of that one." } else { "" }
        }
      />
      <button>"Send invitation"</button>
    </form>
  </aside>
}

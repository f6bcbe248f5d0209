// One worker, as their leader or the manager sees them.
import calls
import locale
import router
import widgets/dialog
import widgets/toasts
import ../../src/account
import ../../src/statuses { TopicStatus }
import ../../src/workers { WorkerPage }
import ./badges { StatusBadge }
import ./called_row { Feedback }
import ./layout { Shell }
import ./worker_forms { InvitationCard, WorkerEditor }

view WorkerScreen(id: Text) at "/workers/{id}" in Shell {
  live me = await Server.account.me()
  live worker = await Server.workers.one(id)
  live topics = await Server.statuses.of_worker(id)
  var is_editing = false

  <title>{@worker.details.name}</title>
  <header>
    <hgroup>
      <h1><bdi>{@worker.details.name}</bdi></h1>
      <p>
        "No. {@worker.details.staff_number} · "
        if @worker.details.crew_id is some(crew_id) {
          <a href="/crews/{crew_id}"><bdi>{@worker.crew else ""}</bdi></a>
        } else {
          "Has left"
        }
      </p>
    </hgroup>
    if @me.role is :manager {
      <div class="row">
        <button on.click={@is_editing = true}>"Edit worker"</button>
        <RemoveButton worker={@worker}/>
      </div>
    }
  </header>
  <div class="with-aside">
    if @topics.is_empty() {
      <p class="empty">"There are no topics for this worker."</p>
    } else {
      <ul class="list statuses">
        for topic in @topics { <TopicRow topic={topic}/> }
      </ul>
    }
    if @me.role is :manager { <InvitationCard worker_id={id}/> }
  </div>
  if @is_editing {
    <WorkerEditor worker={@worker} on.close={@is_editing = false}/>
  }
}

view RemoveButton(worker: WorkerPage) {
  live decision = calls.deciding_on(worker)

  <button
    class="ghost"
    on.click={
      who = "{worker.details.name} (No. {worker.details.staff_number})"
      if await dialog.confirm(
        "Remove {who} from the roster?",
        detail: "This can't be undone.",
        accept: "Remove",
        is_destructive: true,
      ) {
        await Server.workers.remove(@decision.seen)
        router.replace("/workers")
        toasts.show("Removed {who}.", kind: :success)
      }
    }
  >
    "Remove worker"
  </button>
}

view TopicRow(topic: TopicStatus) {
  <li>
    <div>
      <bdi>{topic.title}</bdi>
      if topic.decided is some(at) {
        <small>
          if topic.status is :due_again { "Last cleared " } else { "Last signed off " }
          "{locale.moment_date(at)}"
          if topic.failure?.outcome == :no_show { " · Didn't come when called" }
        </small>
      }
    </div>
    <StatusBadge status={topic.status}/>
    if topic.failure is some(finding) { <Feedback finding={finding}/> }
  </li>
}

// One worker, as their leader or the manager sees them.
import ../../src/account
import ../../src/workers
import ./layout { Shell }
import ./worker_forms { WorkerEditor }

view WorkerScreen(id: Text) at "/workers/{id}" in Shell {
  live me = await Server.account.me()
  live worker = await Server.workers.one(id)
  var is_editing = false

  <title>{@worker.details.name}</title>
  <header>
    <hgroup>
      <h1><bdi>{@worker.details.name}</bdi></h1>
      <p>
        "No. {@worker.details.staff_number} · "
        if @worker.details.crew_id is some(crew_id) {
          <a href="/crews/{crew_id}"><bdi>{@worker.crew else ""}</bdi></a>
        } else {
          "Has left"
        }
      </p>
    </hgroup>
    if @me.role is :manager {
      <button on.click={@is_editing = true}>"Edit worker"</button>
    }
  </header>
  if @is_editing {
    <WorkerEditor worker={@worker} on.close={@is_editing = false}/>
  }
}

// One crew.
import ../../src/account
import ../../src/crews
import ./crew_forms { CrewEditor }
import ./layout { Shell }
import ./words
import ./worker_forms { AddWorkersDialog }

view CrewScreen(id: Text) at "/crews/{id}" in Shell {
  live me = await Server.account.me()
  live crew = await Server.crews.one(id)
  var is_editing = false
  var is_adding = false

  <title>{@crew.details.name}</title>
  <header>
    <hgroup>
      <h1><bdi>{@crew.details.name}</bdi></h1>
      <p>"{@crew.details.department.label} · {words.led_by(@crew.leader)}"</p>
    </hgroup>
    if @me.role is :manager {
      <button class="ghost" on.click={@is_editing = true}>"Edit crew"</button>
      <button on.click={@is_adding = true}>"Add workers"</button>
    }
  </header>
  if @is_adding {
    <AddWorkersDialog crew_id={id} on.close={@is_adding = false}/>
  }
  if @is_editing {
    <CrewEditor crew={@crew} on.close={@is_editing = false}/>
  }
}

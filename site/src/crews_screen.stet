// Every crew for the manager, and their own for a crew leader.
import icons { Icon }
import ../../src/account
import ../../src/progress { CrewProgress }
import ./crew_forms { NewCrewDialog }
import ./layout { Shell }
import ./words

view CrewsScreen() at "/crews" in Shell {
  live me = await Server.account.me()
  live all = await Server.progress.of_crews()
  var is_adding = false

  <title>"Crews"</title>
  <header>
    <h1>"Crews"</h1>
    if @me.role is :manager {
      <button class="primary" on.click={@is_adding = true}>
        <Icon name={icons.plus}/>"New crew"
      </button>
    }
  </header>
  if @all.is_empty() { <p class="empty">"There are no crews here yet."</p> }
  <div class="tiles">
    for crew in @all key crew.listed.id { <CrewCard crew={crew}/> }
  </div>
  if @is_adding { <NewCrewDialog on.close={@is_adding = false}/> }
}

view CrewCard(crew: CrewProgress) {
  live details = crew.listed.details

  <a class="card stack crew" href="/crews/{crew.listed.id}" aria-label={@details.name}>
    <hgroup>
      <h2><bdi>{@details.name}</bdi></h2>
      <p>"{@details.department.label} · {words.led_by(crew.listed.leader)}"</p>
    </hgroup>
    <footer>
      if crew.size == 0 {
        <small class="muted">"No workers yet"</small>
      } else {
        <progress aria-hidden="true" value={crew.fully_cleared} max={crew.size}></progress>
        <small class="muted">"{crew.fully_cleared} of {crew.size} fully cleared"</small>
      }
    </footer>
  </a>
}

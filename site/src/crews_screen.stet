// Every crew for the manager, and their own for a crew leader.
import icons { Icon }
import ../../src/account
import ../../src/crews { ListedCrew }
import ./crew_forms { NewCrewDialog }
import ./layout { Shell }
import ./words

view CrewsScreen() at "/crews" in Shell {
  live me = await Server.account.me()
  live all = await Server.crews.list()
  var is_adding = false

  <title>"Crews"</title>
  <header>
    <h1>"Crews"</h1>
    if @me.role is :manager {
      <button class="primary" on.click={@is_adding = true}>
        <Icon name={icons.plus}/>"New crew"
      </button>
    }
  </header>
  if @all.is_empty() { <p class="empty">"There are no crews here yet."</p> }
  <div class="tiles">
    for crew in @all { <CrewCard crew={crew}/> }
  </div>
  if @is_adding { <NewCrewDialog on.close={@is_adding = false}/> }
}

view CrewCard(crew: ListedCrew) {
  <a class="card stack crew" href="/crews/{crew.id}" aria-label={crew.details.name}>
    <hgroup>
      <h2><bdi>{crew.details.name}</bdi></h2>
      <p>"{crew.details.department.label} · {words.led_by(crew.leader)}"</p>
    </hgroup>
  </a>
}

// The seasons so far, and the way to the next.
import editing { Draft }
import widgets/dialog { Dialog }
import ../../src/seasons { ListedSeason }
import ./layout { Field, FormButtons, Shell }
import ./season_form { NewSeasonDialog }

view SeasonsScreen() at "/seasons" in Shell {
  live all = await Server.seasons.list()

  // The season in which the form was opened. This mustn't follow the query, or a form that was left
  // open could start one season too many.
  var opened_in: Int? = none

  <title>"Seasons"</title>
  <header>
    <h1>"Seasons"</h1>
    <button class="primary" on.click={@opened_in = @all[0].number}>"Start a new season"</button>
  </header>
  <ul class="list seasons">
    for i, season in @all { <SeasonRow season={season} is_current={i == 0}/> }
  </ul>
  if @opened_in is some(number) {
    <NewSeasonDialog opened_in={number} on.close={@opened_in = none}/>
  }
}

view SeasonRow(season: ListedSeason, is_current: Bool) {
  var is_renaming = false

  <li>
    <div><bdi>{season.name}</bdi></div>
    if is_current { <span class="badge success">"Current"</span> }
    <button class="small" aria-label="Rename {season.name}" on.click={@is_renaming = true}>
      "Rename"
    </button>
    if @is_renaming {
      <RenameDialog season={season} on.close={@is_renaming = false}/>
    }
  </li>
}

view RenameDialog(season: ListedSeason, on.close) {
  var draft = Draft.of(season.name)

  <Dialog aria-label="Rename season" on.close={on.close()}>
    <h2>"Rename season"</h2>
    <form
      edits={edit @draft}
      key={season.number}
      on.submit={
        await Server.seasons.rename(season.number, form)
        on.close()
      }
    >
      <Field label="Name" value={edit @draft} dir="auto" required autofocus/>
      <FormButtons submit="Save" on.cancel={on.close()}/>
    </form>
  </Dialog>
}

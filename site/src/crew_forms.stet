// The dialogs in which the manager adds a crew and edits one.
import editing { Draft }
import router
import widgets/dialog { Dialog }
import ../../share/departments { Department }
import ../../src/crews { Details, ListedCrew }
import ../../src/people
import ./layout { Field, FormButtons }

pub view NewCrewDialog(on.close) {
  var draft = Draft<Details>.blank()

  <Dialog aria-label="New crew" on.close={on.close()}>
    <h2>"New crew"</h2>
    <form
      edits={edit @draft}
      key={1}
      on.submit={
        id = await Server.crews.add(form)
        router.push("/crews/{id}")
      }
    >
      <CrewFields crew={edit @draft}/>
      <FormButtons submit="Add crew" on.cancel={on.close()}/>
    </form>
  </Dialog>
}

pub view CrewEditor(crew: ListedCrew, on.close) {
  var draft = Draft.of(crew.details)

  <Dialog aria-label="Edit crew" on.close={on.close()}>
    <h2>"Edit crew"</h2>
    <form
      edits={edit @draft}
      key={crew.id}
      on.submit={
        await Server.crews.update(crew.id, form)
        on.close()
      }
    >
      <CrewFields crew={edit @draft}/>
      <FormButtons submit="Save" on.cancel={on.close()}/>
    </form>
  </Dialog>
}

view CrewFields(edit crew: Draft<Details>) {
  live leaders = Server.people.leaders()

  <Field label="Name" value={edit @crew.name} dir="auto" required autofocus/>
  <label>
    "Department"
    <select value={edit @crew.department}>
      for department in Department.all {
        <option value={department.name}>{department.label}</option>
      }
    </select>
  </label>
  if @leaders is some(leaders) {
    <div>
      <label>
        "Crew leader"
        <select value={edit @crew.leader_id}>
          <option value="">"Nobody yet"</option>
          for leader in leaders { <option value={leader.id}>{leader.name}</option> }
        </select>
      </label>
      <small class="muted">"Invite crew leaders from the Accounts screen."</small>
    </div>
  }
}

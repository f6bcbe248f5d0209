// A lesson's attendance list, which its crew's leader ticks.
import calls
import icons { Icon }
import router
import widgets/dialog
import ../../src/lesson_page { LessonPage, Obstacle, RollEntry }
import ../../src/teaching

pub view Roll(page: LessonPage) {
  live id = page.attendance.lesson_id
  live may_tick = page.may_teach and page.stage is :teaching
  live present = page.roll.count(entry => is_ticked(@id, entry))
  live unticked = page.roll.filter(entry => entry.obstacle is none and not is_ticked(@id, entry))

  <section class="stack attendance">
    <header class="row">
      <h2>"Attendance"</h2>
      <span class="muted" role="status">"{@present} attended"</span>
      if @may_tick and not @unticked.is_empty() {
        <button
          class="small end"
          on.click={Server.teaching.tick(@id, @unticked.map(entry => entry.person.id), true)}
        >
          "Tick everyone"
        </button>
      }
      if page.stage is not :teaching | :ready {
        <span class="badge end"><Icon name={icons.lock}/>"Frozen at the draw"</span>
      }
    </header>
    <div class="roll" class.locked={not @may_tick}>
      for entry in page.roll key entry.person.id {
        <RollRow lesson_id={@id} entry={entry} may_tick={@may_tick}/>
      }
    </div>
    if page.may_teach { <LeaderButtons page={page}/> }
  </section>
}

// A tick shows at once, and goes back if it can't be saved.
fn is_ticked(lesson_id: Str, entry: RollEntry) -> Bool {
  latest = copy Server.teaching.tick.pending.last_where(call => {
    call.args.lesson_id == lesson_id and call.args.worker_ids.has(entry.person.id)
  })

  latest?.args.is_present else entry.is_present
}

table excuse(obstacle: Obstacle) -> Str {
  :already_cleared  => "Already cleared"
  :in_another_check => "In another crew's check"
}

view RollRow(lesson_id: Text, entry: RollEntry, may_tick: Bool) {
  <label class.away={entry.obstacle is not none}>
    <input
      type="checkbox"
      aria-label={entry.person.name}
      checked={is_ticked(lesson_id, entry)}
      disabled={not may_tick or entry.obstacle is not none}
      on.change={Server.teaching.tick(lesson_id, [entry.person.id], checked)}
    />
    <span>
      <bdi>{entry.person.name}</bdi>
      <small>
        "No. {entry.person.staff_number}"
        if entry.obstacle is some(obstacle) {
          " · {excuse(obstacle)}"
        } else if entry.mark == :failed {
          " · " <span class="danger">"Must pass in person"</span>
        }
      </small>
    </span>
  </label>
}

view LeaderButtons(page: LessonPage) {
  live decision = calls.deciding_on(page.attendance)

  match page.stage {
    :teaching => {
      <footer class="row">
        <button
          class="primary"
          disabled={
            page.attendance.attendees.is_empty() or not Server.teaching.tick.pending.is_empty()
          }
          on.click={await Server.teaching.declare_ready(@decision.seen)}
        >
          "Declare the crew ready"
        </button>
        <button
          class="ghost end"
          on.click={
            if await dialog.confirm(
              "Discard this lesson?",
              detail: "Its ticks will be lost.",
              accept: "Discard",
              is_destructive: true,
            ) {
              crew_id = page.crew_id
              await Server.teaching.discard(@decision.seen)
              router.replace("/crews/{crew_id}")
            }
          }
        >
          "Discard lesson"
        </button>
      </footer>
    }
    :ready => {
      <footer class="row">
        <button on.click={await Server.teaching.reopen(page.attendance.lesson_id)}>
          "Reopen the list"
        </button>
        <small class="muted">"You can correct it until the manager draws the names."</small>
      </footer>
    }
    else => {}
  }
}

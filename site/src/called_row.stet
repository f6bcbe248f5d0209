// One person who was called to a spot check, with the buttons that give them their result.
import avatar { Avatar }
import calls
import widgets/dialog { Dialog }
import ../../share/stages { Outcome }
import ../../src/checking
import ../../src/lesson { Finding, Note }
import ../../src/lesson_page { LessonPage, Summons }
import ./badges { OutcomeBadge }
import ./layout { FormButtons }
import ./words

pub view CalledRow(summons: Summons, page: LessonPage) {
  live decision = calls.deciding_on(summons.slot)
  live finding = summons.slot.finding
  var is_failing = false

  fn record(outcome: Outcome, missed: List<Text>, note: Note) {
    await Server.checking.record(@decision.seen, Finding { outcome, missed, note })
    @is_failing = false
  }

  <li class="card">
    <Avatar name={summons.person.name}/>
    <div class="who">
      <b><bdi>{summons.person.name}</bdi></b>
      <small class="muted">
        "No. {summons.person.staff_number}"
        if summons.is_recheck { " · Called because of an earlier failure" }
        if not summons.is_counted { " · Doesn't count against the crew" }
      </small>
    </div>
    if page.may_check {
      <div class="outcomes" role="group" aria-label="Result for {summons.person.name}">
        for outcome in Outcome.all {
          <button
            class={outcome.name}
            aria-pressed={@finding?.outcome == outcome}
            on.click={
              if outcome is :failed { @is_failing = true } else { await record(outcome, [], "") }
            }
          >
            {words.outcome(outcome)}
          </button>
        }
      </div>
    } else {
      <OutcomeBadge outcome={@finding?.outcome}/>
    }
    if @finding is some(found) { <Feedback finding={found}/> }
    if @is_failing {
      <Dialog aria-label="Record a failure" on.close={@is_failing = false}>
        <h2>"What did " <bdi>{summons.person.name}</bdi> " miss?"</h2>
        // allow(unchecked-edit): `record` sends the result that was seen, and is refused if it changed.
        <form on.submit={await record(:failed, form)}>
          <FailureFields points={page.points} earlier={@finding}/>
          <FormButtons submit="Record failure" on.cancel={@is_failing = false}/>
        </form>
      </Dialog>
    }
  </li>
}

view FailureFields(points: List<Text>, earlier: Finding?) {
  for point in points {
    <label>
      <input
        type="checkbox"
        name="missed"
        value={point}
        checked={earlier?.missed.has(point) == true}
      />
      <span dir="auto">{point}</span>
    </label>
  }
  <label>
    "Note for them and their leader"
    <textarea
      name="note"
      rows="2"
      dir="auto"
      value={earlier?.note else ""}
      data-never-store=""
    ></textarea>
  </label>
}

pub view Feedback(finding: Finding, heading: Str = "Missed") {
  if not (finding.missed.is_empty() and finding.note.is_blank()) {
    <div class="feedback">
      if not finding.missed.is_empty() {
        <small class="danger">{heading}</small>
        <ul class="points">
          for point in finding.missed { <li><bdi>{point}</bdi></li> }
        </ul>
      }
      if not finding.note.is_blank() { <p><q dir="auto">{finding.note}</q></p> }
    </div>
  }
}

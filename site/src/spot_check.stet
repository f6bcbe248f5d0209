// A lesson's spot check: the draw, and the people who were drawn.
import avatar { Avatar }
import calls
import icons { Icon }
import ../../src/checking
import ../../src/lesson_page { Check, LessonPage, Summons }
import ./words

pub view DrawPanel(page: LessonPage) {
  live decision = calls.deciding_on(page.attendance)

  <section class="card stack draw">
    <Icon name={icons.dices}/>
    if page.may_check {
      <h2>"This crew is ready for its spot check"</h2>
      <p class="muted">
        "Draw once the crew is in front of you. The list freezes, and the names can't be drawn again."
      </p>
      <button class="primary" on.click={await Server.checking.draw(@decision.seen)}>
        "Draw the names"
      </button>
    } else {
      <h2>"Waiting for the draw"</h2>
      <p class="muted">"Any of those who attended may be called when a manager comes to check."</p>
    }
  </section>
}

pub view SpotCheck(page: LessonPage, check: Check) {
  <section class="stack">
    <header class="row">
      <h2>"Spot check"</h2>
      <span class="muted">"{check.called.size} called, {words.limit(check.failure_limit)}"</span>
    </header>
    <ul class="called">
      for summons in check.called key summons.person.id { <CalledRow summons={summons}/> }
    </ul>
  </section>
}

view CalledRow(summons: Summons) {
  <li class="card">
    <Avatar name={summons.person.name}/>
    <div class="who">
      <b><bdi>{summons.person.name}</bdi></b>
      <small class="muted">"No. {summons.person.staff_number}"</small>
    </div>
  </li>
}

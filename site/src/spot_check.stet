// A lesson's spot check: the draw, the people who were drawn, and the verdict.
import calls
import icons { Icon }
import widgets/dialog
import ../../src/checking
import ../../src/lesson_page { Check, LessonPage }
import ./called_row { CalledRow }
import ./words

pub view DrawPanel(page: LessonPage) {
  live decision = calls.deciding_on(page.attendance)

  <section class="card stack draw">
    <Icon name={icons.shuffle}/>
    if page.may_check {
      <h2>"This crew is ready for its spot check"</h2>
      <p class="muted">
        "Draw once the crew is in front of you. The list freezes, and the names can't be drawn again."
      </p>
      <button class="primary" on.click={await Server.checking.draw(@decision.seen)}>
        "Draw the names"
      </button>
    } else {
      <h2>"Waiting for the draw"</h2>
      <p class="muted">"Any of those who attended may be called when a manager comes to check."</p>
    }
  </section>
}

pub view SpotCheck(page: LessonPage, check: Check) {
  <section class="stack">
    if page.stage is not :checking { <Verdict page={page} check={check}/> }
    <header class="row">
      <h2>"Spot check"</h2>
      <span class="muted">"{check.called.size} called, {words.limit(check.failure_limit)}"</span>
    </header>
    <ul class="called">
      for summons in check.called key summons.person.id {
        <CalledRow summons={summons} page={page}/>
      }
    </ul>
    if page.stage is :checking { <SignOff check={check} may_check={page.may_check}/> }
  </section>
}

fn failures(check: Check) -> Int {
  check.tally.outcomes.count(outcome => outcome is some(:failed) | some(:no_show))
}

view SignOff(check: Check, may_check: Bool) {
  live decision = calls.deciding_on(check.tally)
  live done = check.tally.outcomes.count(outcome => outcome is not none)

  action sign_off(question: Text) {
    skip if running

    if await dialog.confirm(
      question,
      detail: "The results can't be changed afterward.",
      accept: "Sign off",
    ) {
      await Server.checking.sign_off(@decision.seen)
    }
  }

  <footer class="row sign-off">
    <p role="status">"{@done} of {check.called.size} checked, {failures(check)} failed"</p>
    if may_check {
      match check.verdict {
        some(:cleared) => <button class="primary end" on.click={sign_off("Clear this crew?")}>
          "Clear the crew"
        </button>
        some(:sent_back) => <button
          class="danger end"
          on.click={sign_off("Send this crew back for another lesson?")}
        >
          "Send back for another lesson"
        </button>
        none => <button class="end" disabled>"Clear the crew"</button>
      }
    }
  </footer>
}

view Verdict(page: LessonPage, check: Check) {
  live cleared = page.roll.count(entry => entry.mark == :cleared)
  live failed = failures(check)

  <div class="verdict" class.sent-back={page.stage is :sent_back} role="status">
    if page.stage is :cleared {
      <Icon name={icons.badge_check}/>
      <div>
        <h2>"The crew is cleared"</h2>
        <p>
          "That clears {@cleared} of the {page.roll.size} who attended."
          if @failed > 0 { " Anyone who failed has to attend again and pass in person." }
        </p>
      </div>
    } else {
      <Icon name={icons.rotate_ccw}/>
      <div>
        <h2>"The crew needs another lesson"</h2>
        <p>
          "{@failed} failed, and the limit was {check.failure_limit}. This lesson clears nobody."
        </p>
      </div>
    }
  </div>
}

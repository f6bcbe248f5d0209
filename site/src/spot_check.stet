// A lesson's spot check: the draw, the people who were drawn, and the verdict.
import calls
import icons { Icon }
import widgets/dialog
import ../../src/checking
import ../../src/lesson_page { Check, LessonPage, Summons }
import ./called_row { CalledRow }
import ./words

pub view DrawPanel(page: LessonPage) {
  live decision = calls.deciding_on(page.attendance)

  <section class="card stack draw">
    <Icon name={icons.shuffle}/>
    if page.may_check {
      <h2>"This crew is ready for its spot check"</h2>
      <p class="muted">
        "Draw once the crew is in front of you. The list freezes, and the names can't be drawn again."
      </p>
      <button class="primary" on.click={await Server.checking.draw(@decision.seen)}>
        "Draw the names"
      </button>
    } else {
      <h2>"Waiting for the draw"</h2>
      <p class="muted">"Any of those who attended may be called when a manager comes to check."</p>
    }
  </section>
}

pub view SpotCheck(page: LessonPage, check: Check) {
  <section class="stack">
    if page.stage is not :checking { <Verdict page={page} check={check}/> }
    <header class="row">
      <h2>"Spot check"</h2>
      <span class="muted">{terms(check)}</span>
    </header>
    <ul class="called">
      for summons in check.called key summons.person.id {
        <CalledRow summons={summons} page={page}/>
      }
    </ul>
    if page.stage is :checking { <SignOff check={check} may_check={page.may_check}/> }
  </section>
}

fn terms(check: Check) -> Text {
  (called, counted) = (check.called.size, check.called.count(it => it.is_counted))
  limit = check.failure_limit else return "{called} called, for rechecks only"
  if counted == called { return "{called} called, {words.limit(limit)}" }
  "{called} called. Of the {counted} drawn at random, {words.limit(limit)}"
}

fn has_failed(summons: Summons) -> Bool {
  summons.slot.finding?.outcome is some(:failed) | some(:no_show)
}

// Keeps the failures that count toward the limit apart from those that don't.
fn failures(check: Check) -> Text {
  failed = check.called.filter(has_failed)
  counted = failed.count(it => it.is_counted)
  if check.failure_limit is none or counted == failed.size { return "{failed.size} failed" }
  "{failed.size} failed ({counted} counted against the crew)"
}

view SignOff(check: Check, may_check: Bool) {
  live decision = calls.deciding_on(check.tally)
  live done = check.tally.outcomes.count(outcome => outcome is not none)

  action sign_off(question: Text) {
    skip if running

    if await dialog.confirm(
      question,
      detail: "The results can't be changed afterward.",
      accept: "Sign off",
    ) {
      await Server.checking.sign_off(@decision.seen)
    }
  }

  <footer class="row sign-off">
    <p role="status">"{@done} of {check.called.size} checked, {failures(check)}"</p>
    if may_check {
      match check.verdict {
        some(:cleared) => <button class="primary end" on.click={sign_off("Clear this crew?")}>
          "Clear the crew"
        </button>
        some(:sent_back) => <button
          class="danger end"
          on.click={sign_off("Send this crew back for another lesson?")}
        >
          "Send back for another lesson"
        </button>
        some(:rechecks_done) => <button
          class="primary end"
          on.click={sign_off("Sign off these rechecks?")}
        >
          "Finish the rechecks"
        </button>
        none => <button class="end" disabled>
          if check.failure_limit is none { "Finish the rechecks" } else { "Clear the crew" }
        </button>
      }
    }
  </footer>
}

view Verdict(page: LessonPage, check: Check) {
  live cleared = page.roll.count(entry => entry.mark == :cleared)
  live reminder = if check.called.any(has_failed) {
    " Anyone who failed has to attend again and pass in person."
  } else {
    ""
  }

  <div class="verdict {page.stage.name}" role="status">
    if page.stage is :cleared {
      <Icon name={icons.badge_check}/>
      <div>
        <h2>"The crew is cleared"</h2>
        <p>"That clears {@cleared} of the {page.roll.size} who attended.{@reminder}"</p>
      </div>
    } else if page.stage is :sent_back and check.failure_limit is some(limit) {
      <Icon name={icons.rotate_ccw}/>
      <div>
        <h2>"The crew needs another lesson"</h2>
        <p>"{failures(check)}, and the limit was {limit}. This lesson clears nobody."</p>
      </div>
    } else {
      <Icon name={icons.clipboard_check}/>
      <div>
        <h2>"Rechecks done"</h2>
        <p>"{@cleared} of {page.roll.size} passed. There's no verdict on the crew.{@reminder}"</p>
      </div>
    }
  </div>
}

// The dialog in which the manager starts a season.
import calls { Seen }
import widgets/dialog { Dialog }
import widgets/toasts
import ../../src/seasons { Effects, Plan }
import ../../src/state { Name }
import ../../src/topics
import ./layout { Field, FormButtons }

pub view NewSeasonDialog(opened_in: Int, on.close) {
  live all_topics = Server.topics.list()

  fn confirm_and_start(name: Name, kept_topics: Set<Text>, workers_leave: Bool) {
    plan = Plan { opened_in, name, kept_topics, workers_leave }
    effects = await Server.seasons.preview(plan)
    if await dialog.confirm(
      "Start {plan.name}?",
      detail: "{describe(effects)} This can't be undone.",
      accept: "Start the season",
      is_destructive: true,
    ) {
      // allow(unchecked-edit): These are the figures in the question, which no refresh changes.
      await Server.seasons.start(plan, Seen.of(effects))
      toasts.show("{plan.name} has started.", kind: :success)
      await on.close()
    }
  }

  <Dialog aria-label="Start a new season" on.close={on.close()}>
    <h2>"Start a new season"</h2>
    // Ticks that were stored in an earlier season mustn't come back.
    <form on.submit={await confirm_and_start(form)} data-never-store="">
      <Field label="Name" name="name" dir="auto" required autocomplete="off" autofocus/>
      <fieldset name="kept_topics">
        <legend>"Keep the clearances on"</legend>
        for topic in @all_topics else [] {
          <label>
            <input type="checkbox" name="kept_topics" value={topic.id}/>
            <span>
              <bdi>{topic.details.title}</bdi> if topic.is_retired { " (retired)" }
            </span>
          </label>
        }
        <small class="muted">
          "Every other clearance lapses. Failures stay, and are still rechecked."
        </small>
      </fieldset>
      <fieldset name="workers_leave">
        <legend>"All workers"</legend>
        <label>
          <input type="radio" name="workers_leave" value="false" required/> "Stay in their crews"
        </label>
        <label>
          <input type="radio" name="workers_leave" value="true" required/>
          "Are marked as having left"
        </label>
      </fieldset>
      <FormButtons submit="Continue" on.cancel={on.close()}/>
    </form>
  </Dialog>
}

fn describe(effects: Effects) -> Text {
  [
    "{effects.lapsed.with_noun("clearance", "clearances")} will lapse.",
    "{effects.failures.with_noun("failure", "failures")} will stay.",
    "{effects.discarded.with_noun("lesson", "lessons")} will be discarded.",
    "{effects.leaving.with_noun("worker", "workers")} will leave.",
  ].join(" ")
}

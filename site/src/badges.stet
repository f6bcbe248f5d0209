// How each state of a lesson is named and colored, wherever it's shown.
import ../../share/stages { Outcome, Stage }
import ./words

table stage_look(stage: Stage) -> (Str, Literal) {
  :teaching  => ("Being taught", "neutral")
  :ready     => ("Ready for check", "waiting")
  :checking  => ("Being checked", "waiting")
  :cleared   => ("Cleared", "success")
  :sent_back => ("Teach again", "danger")
}

pub view StageBadge(stage: Stage) {
  (label, tone) = stage_look(stage)

  <span class="badge {tone}">{label}</span>
}

pub view OutcomeBadge(outcome: Outcome?) {
  if outcome is some(found) {
    <span class="badge" class.success={found is :passed} class.danger={found is not :passed}>
      {words.outcome(found)}
    </span>
  } else {
    <span class="badge">"Not checked"</span>
  }
}

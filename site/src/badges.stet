// How each state of a lesson is named and colored, wherever it's shown.
import ../../share/stages { Stage }

table stage_look(stage: Stage) -> (Str, Literal) {
  :teaching  => ("Being taught", "neutral")
  :ready     => ("Ready for check", "waiting")
  :checking  => ("Being checked", "waiting")
  :cleared   => ("Cleared", "success")
  :sent_back => ("Teach again", "danger")
}

pub view StageBadge(stage: Stage) {
  (label, tone) = stage_look(stage)

  <span class="badge {tone}">{label}</span>
}

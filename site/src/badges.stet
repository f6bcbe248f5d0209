// How each state is named and colored, wherever it's shown.
import ../../share/stages { Outcome, Stage, Status }
import ../../src/progress { Course }
import ../../src/workers { Readiness }
import ./words

table stage_look(stage: Stage) -> (Str, Literal) {
  :teaching      => ("Being taught", "neutral")
  :ready         => ("Ready for check", "waiting")
  :checking      => ("Being checked", "waiting")
  :cleared       => ("Cleared", "success")
  :sent_back     => ("Teach again", "danger")
  :rechecks_done => ("Rechecks done", "neutral")
}

pub view StageBadge(stage: Stage) {
  (label, tone) = stage_look(stage)

  <span class="badge {tone}">{label}</span>
}

pub view CourseBadge(course: Course) {
  match course.state {
    :not_taught => <span class="badge blank">"Not taught"</span>
    :catching_up => <span class="badge nearly">"{course.size - course.cleared} to catch up"</span>
    :teaching => <StageBadge stage={:teaching}/>
    :ready => <StageBadge stage={:ready}/>
    :checking => <StageBadge stage={:checking}/>
    :sent_back => <StageBadge stage={:sent_back}/>
    :cleared => <StageBadge stage={:cleared}/>
  }
}

pub view OutcomeBadge(outcome: Outcome?) {
  if outcome is some(found) {
    <span class="badge" class.success={found is :passed} class.danger={found is not :passed}>
      {words.outcome(found)}
    </span>
  } else {
    <span class="badge">"Not checked"</span>
  }
}

pub table status_look(status: Status) -> (Str, Literal) {
  :not_taught   => ("Not taught", "blank")
  :attended     => ("Attended", "neutral")
  :called       => ("Called to check", "waiting")
  :needs_lesson => ("Needs lesson", "waiting")
  :failed       => ("Failed", "danger")
  :cleared      => ("Cleared", "success")
  :due_again    => ("Due again", "waiting")
}

pub view StatusBadge(status: Status) {
  (label, tone) = status_look(status)

  <span class="badge {tone}">{label}</span>
}

pub table readiness_look(readiness: Readiness) -> (Str, Literal) {
  :in_training   => ("In training", "neutral")
  :has_failure   => ("Has a failure", "danger")
  :fully_cleared => ("Fully cleared", "success")
  :has_left      => ("Has left", "blank")
}

pub view ReadinessBadge(readiness: Readiness) {
  (label, tone) = readiness_look(readiness)

  <span class="badge {tone}">{label}</span>
}

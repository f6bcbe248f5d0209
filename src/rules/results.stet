// The rules on a check's results, and the verdict that they add up to.
part of state

fn check_results(before: State, after: State, edit tx: saved_state.Tx) {
  State { lessons, .. } = after

  kept_results = tx.keeps_rule(
    "only a manager records a result, and only for someone who has been called",
    lessons.all_changes(before.lessons, (_, was, now) => may_record(tx, opened(was), opened(now))),
  )
  proved require kept_results

  kept_final = tx.keeps_rule(
    "a check that has been signed off never changes",
    lessons.all_old_rows(before.lessons, was => opened(was)?.sign_off is none),
  )
  proved require kept_final

  kept_verdicts = tx.keeps_rule(
    "a verdict follows from the results",
    lessons.all_changes(before.lessons, (_, _, now) => has_just_verdict(opened(now))),
  )
  proved require kept_verdicts

  // Otherwise a sign-off could fill in the results that its own verdict needs.
  kept_as_recorded = tx.keeps_rule(
    "signing off changes no result",
    lessons.all_changes(before.lessons, (_, was, now) => {
      opened(now)?.sign_off is none or opened(now)?.findings == opened(was)?.findings
    }),
  )
  proved require kept_as_recorded
}

// This goes by the draw as it was before the change, so no result can arrive with the names. A
// result may be corrected, but not erased.
fn may_record(tx: saved_state.Tx, was: Lesson?, now: Lesson?) -> Bool {
  later = now else return true
  earlier = was else return later.findings.is_empty()
  earlier.findings.all((id, _) => later.findings.has(id)) and later.findings.all((id, finding) => {
    earlier.findings.get(id) == finding or (is_manager(tx) and earlier.is_called(id))
  })
}

pub fn has_just_verdict(now: Lesson?) -> Bool {
  lesson = now else return true
  sign_off = lesson.sign_off else return true
  not sign_off.counted_rechecks and match sign_off.verdict {
    :cleared => lesson.has_earned_clearing()
    :sent_back => lesson.is_over_limit()
    :rechecks_done => lesson.has_finished_rechecks()
  }
}

// The rules on where a sign-off or a new season leaves each worker.
part of state

fn check_standings(before: State, after: State, edit tx: saved_state.Tx) {
  State { lessons, standings, .. } = after
  starts_season = has_new_season(before, after)

  kept_clearing = tx.keeps_rule(
    "a worker is cleared only with their crew, or by passing in a check of rechecks",
    standings.all_changes(before.standings, ((worker_id, topic_id), _, now) => {
      opened(now)?.mark != :cleared
        or (cause(before, after, worker_id, topic_id, opened(now)) is some(lesson)
          and may_clear(lesson, worker_id))
    }),
  )
  proved require kept_clearing

  kept_uncleared = tx.keeps_rule(
    "anyone who failed stays uncleared until they pass in person",
    standings.all_changes(before.standings, ((worker_id, topic_id), was, now) => {
      opened(was)?.mark != :failed
        or opened(now)?.mark == :failed
        or (cause(before, after, worker_id, topic_id, opened(now)) is some(lesson)
          and lesson.has_passed(worker_id))
    }),
  )
  proved require kept_uncleared

  kept_causes = tx.keeps_rule(
    "a standing changes only as a lesson that the worker attended is signed off, or as it lapses",
    standings.all_changes(before.standings, ((worker_id, topic_id), was, now) => {
      (starts_season and is_lapse(after, topic_id, opened(was), opened(now)))
        or cause(before, after, worker_id, topic_id, opened(now)) is not none
    }),
  )
  proved require kept_causes

  kept_earned = tx.keeps_rule(
    "signing off gives every attendee the standing that they earned",
    lessons.all_changes(before.lessons, (_, _, now) => marks_everyone(before, after, opened(now))),
  )
  proved require kept_earned

  // This isn't a `keeps_rule`, since it only holds if nobody who is cleared is in an open lesson.
  // So it's proved for a valid state.
  stays_cleared = standings.all_changes(before.standings, ((_, topic_id), was, now) => {
    opened(was)?.mark != :cleared
      or (starts_season and is_lapse(after, topic_id, opened(was), opened(now)))
  })

  tx.guard_rule("a cleared worker stays cleared, until a season lapses that", stays_cleared)
  if not tx.skips_proof {
    proved require if before.is_valid() { stays_cleared }
  }
}

// The lesson that a new standing names, provided that this change signs it off, that it's on the
// same topic, and that the worker attended it.
fn cause(before: State, after: State, worker_id: Str, topic_id: Str, now: Standing?) -> Lesson? {
  id = (try now).lesson_id
  (earlier, later) = (try opened(before.lessons.get(id)), try opened(after.lessons.get(id)))
  is_cause = earlier.is_open()
    and not later.is_open()
    and later.topic_id == topic_id
    and later.attendees.has(worker_id)
  if is_cause { later } else { none }
}

fn may_clear(lesson: Lesson, worker_id: Str) -> Bool {
  verdict = lesson.sign_off?.verdict
  verdict == :cleared or (verdict == :rechecks_done and lesson.has_passed(worker_id))
}

// A lapse changes nothing but the mark, and only of a clearance that the season doesn't keep.
fn is_lapse(after: State, topic_id: Str, was: Standing?, now: Standing?) -> Bool {
  was is some(earned)
    and earned.mark is :cleared
    and now == Standing { ..earned, mark: :due_again }
    and not keeps_topic(after, topic_id)
}

fn keeps_topic(db: State, topic_id: Str) -> Bool {
  db.seasons.last() is some(season) and season.kept_topics.has(topic_id)
}

fn marks_everyone(before: State, after: State, now: Lesson?) -> Bool {
  lesson = now else return true
  lesson.is_open() or lesson.attendees.all(id => {
    opened(after.standings.get((id, lesson.topic_id))) is some(given)
      and is_earned(before, lesson, id, given)
  })
}

// A worker is shown their standing's `finding`, so that has to be their own. This doesn't call
// `Lesson.mark_for`, or a slip there would change the rule too.
pub fn is_earned(before: State, signed: Lesson, worker_id: Str, given: Standing) -> Bool {
  earlier = opened(before.standings.get((worker_id, signed.topic_id)))
  own = signed.findings.get(worker_id)
  if own is none and earlier?.mark == :failed {
    return given.mark is :failed and given.finding == earlier?.finding
  }

  given.finding == own and match given.mark {
    :failed => signed.has_failed(worker_id)
    :cleared => not signed.has_failed(worker_id) and may_clear(signed, worker_id)
    :needs_lesson => not signed.has_failed(worker_id) and not may_clear(signed, worker_id)
    :due_again => false
  }
}

// So no sign-off that obeys that rule lets a failure go unmarked.
pub proof fn failure_is_marked(before: State, signed: Lesson, worker_id: Text, given: Standing) {
  require is_earned(before, signed, worker_id, given), signed.has_failed(worker_id)
  claim given.mark is :failed
}

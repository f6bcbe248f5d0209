// The rules on the draw.
part of state

fn check_draws(before: State, after: State, edit tx: saved_state.Tx) {
  State { lessons, .. } = after

  kept_fair = tx.keeps_rule(
    "names are drawn from those who attended, once they're ready",
    lessons.all_changes(before.lessons, (_, was, now) => is_fair_draw(opened(was), opened(now))),
  )
  proved require kept_fair

  kept_frozen = tx.keeps_rule(
    "the attendance and the names never change after the draw",
    lessons.all_changes(before.lessons, (_, was, now) => keeps_draw(opened(was), opened(now))),
  )
  proved require kept_frozen

  kept_rechecks = tx.keeps_rule(
    "a draw calls every attendee who is owed a recheck",
    lessons.all_changes(before.lessons, (_, was, now) => {
      draw = new_draw(opened(was), opened(now)) else return true
      opened(now) is some(lesson) and calls_rechecks(before, lesson, draw)
    }),
  )
  proved require kept_rechecks

  kept_terms = tx.keeps_rule(
    "a draw has its topic's sample size, limit and checklist",
    lessons.all_changes(before.lessons, (_, was, now) => {
      draw = new_draw(opened(was), opened(now)) else return true
      opened(now) is some(lesson) and follows_topic(before, lesson, draw)
    }),
  )
  proved require kept_terms
}

fn is_fair_draw(was: Lesson?, now: Lesson?) -> Bool {
  later = now else return true
  draw = later.draw else return true
  earlier = was else return false
  earlier.draw is not none
    or (earlier.declared is not none
      and later.attendees == earlier.attendees
      and draw.called.all(id => earlier.attendees.has(id)))
}

fn keeps_draw(was: Lesson?, now: Lesson?) -> Bool {
  earlier = was else return true
  earlier.draw is none
    or (now is some(later)
      and later.draw == earlier.draw
      and later.attendees == earlier.attendees
      and later.declared == earlier.declared)
}

// Returns the lesson's draw, if it's this change that makes it.
fn new_draw(was: Lesson?, now: Lesson?) -> Draw? {
  if was?.draw is none { now?.draw } else { none }
}

pub fn calls_rechecks(db: State, lesson: Lesson, draw: Draw) -> Bool {
  draw.rechecks == lesson.attendees.filter(id => saved_mark(db, id, lesson.topic_id) == :failed)
    and draw.rechecks.all(id => draw.called.has(id))
}

// The rechecks come on top of the sample. An invariant sees that no name is counted twice.
pub fn follows_topic(db: State, lesson: Lesson, draw: Draw) -> Bool {
  topic = db.topics.get(lesson.topic_id) else return false
  draw.called.size == min(topic.sample_size + draw.rechecks.size, lesson.attendees.size)
    and draw.failure_limit == topic.failure_limit
    and draw.points == topic.points()
}

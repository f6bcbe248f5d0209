// The rules on what a crew leader does.
part of state

fn check_teaching(before: State, after: State, edit tx: saved_state.Tx) {
  State { lessons, .. } = after
  starts_season = has_new_season(before, after)

  kept_teaching = tx.keeps_rule(
    "only its own leader teaches a crew and declares it ready",
    lessons.all_changes(
      before.lessons,
      (_, was, now) => may_change(before, tx, opened(was), opened(now))
        or (starts_season and now is none),
    ),
  )
  proved require kept_teaching

  kept_ticks = tx.keeps_rule(
    "only the crew's own uncleared workers are ticked, and not once it's declared ready",
    lessons.all_changes(
      before.lessons,
      (_, was, now) => may_tick(before, opened(was), opened(now)),
    ),
  )
  proved require kept_ticks
}

// A manager may take someone off a list, but can't put them on one or vouch for the crew. A leader
// vouches only in their own name.
fn may_change(before: State, tx: saved_state.Tx, was: Lesson?, now: Lesson?) -> Bool {
  earlier = was
    else return now is some(added) and added.declared is none and leads(before, tx, added.crew_id)
  later = now else return leads(before, tx, earlier.crew_id)
  if later.crew_id != earlier.crew_id or later.topic_id != earlier.topic_id { return false }

  declares_nothing = later.declared is none or later.declared == earlier.declared
  if leads(before, tx, earlier.crew_id) {
    return declares_nothing or later.declared?.by == tx.user_id
  }

  is_manager(tx) and later.attendees.all(id => earlier.attendees.has(id)) and declares_nothing
}

fn leads(db: State, tx: saved_state.Tx, crew_id: Str) -> Bool {
  Role.leader.rank() <= tx.role < Role.manager.rank()
    and db.crews.get(crew_id)?.leader_id == tx.user_id
}

fn may_tick(before: State, was: Lesson?, now: Lesson?) -> Bool {
  later = now else return true
  later.attendees.all(id => {
    was?.attendees.has(id) == true or (was?.declared is none and may_attend(before, id, later))
  })
}

pub fn may_attend(db: State, worker_id: Str, lesson: Lesson) -> Bool {
  db.workers.get(worker_id)?.crew_id == lesson.crew_id
    and saved_mark(db, worker_id, lesson.topic_id) != :cleared
}

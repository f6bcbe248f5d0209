// What a crew leader does: start a lesson, tick who attended, and declare the crew ready.
import calls { Seen }
import server/backend { Tx }
import ./access { Viewer }
import ./lesson { Lesson, Stamp }
import ./state { Crew, State }

// The attendance as someone saw it when they chose to act on it.
pub data Attendance { lesson_id: Text, attendees: List<Text> }

// Returns the lesson's id. If one is already open, as from another phone, this leads to that one.
export mutation start(edit db: State, edit tx: Tx, crew_id: Text, topic_id: Text) -> Text {
  leader = access.writer(tx)
  crew = access.crew_to_teach(db, leader, crew_id)
  if db.open_lesson_id(crew_id, topic_id) is some(id) { return id }
  if objection(db, leader, crew_id, crew, topic_id) is some(reason) { fail calls.invalid(reason) }

  id = tx.new_id()
  round = db.lessons.count_by(it => it.course, (crew_id, topic_id)) + 1
  started = Stamp { by: tx.user_id, at: tx.now }
  db.add_lesson(id, Lesson { crew_id, topic_id, round, season: db.current_season(), started })
  id
}

// Whether `start` would give the viewer a new lesson.
pub fn may_start(db: State, viewer: Viewer, crew_id: Str, crew: Crew, topic_id: Str) -> Bool {
  viewer.leads(crew)
    and db.open_lesson_id(crew_id, topic_id) is none
    and objection(db, viewer, crew_id, crew, topic_id) is none
}

// Why the crew can't be taught the topic, or none if it can.
fn objection(db: State, leader: Viewer, crew_id: Str, crew: Crew, topic_id: Str) -> Text? {
  if not crew.needs(access.topic(db, topic_id)) { return "This crew no longer needs that topic." }
  worker_ids = db.worker_ids(crew_id)
  if worker_ids.is_empty() { return "There's nobody in this crew to teach." }
  if count_left(db, leader, worker_ids, topic_id, up_to: 1) == 0 {
    return "Everyone in this crew is already cleared on that topic."
  }

  none
}

// How many of these workers are left to teach, which is all who aren't cleared on the topic. It
// reads no more standings once it has counted `up_to`.
pub fn count_left(
  db: State,
  viewer: Viewer,
  worker_ids: [Text],
  topic_id: Str,
  up_to: Int = Int.max_value(),
) -> Int {
  var left = 0
  for id in worker_ids {
    if left == up_to { break }
    if access.mark(db, viewer, id, topic_id) != :cleared { left += 1 }
  }

  left
}

export mutation tick(
  edit db: State,
  edit tx: Tx,
  lesson_id: Text,
  worker_ids: List<Text>,
  is_present: Bool,
) {
  claim if succeeds and (old db).is_valid() { db.is_valid() }

  lesson = undrawn_lesson(db, tx, lesson_id)
  if lesson.declared is not none {
    fail calls.invalid("The crew has been declared ready. Reopen the list to change it.")
  }

  var attendees = lesson.attendees.filter(id => is_present or not worker_ids.has(id))
  for id in worker_ids {
    invariant if lesson.attendees.all_distinct(it => it) { attendees.all_distinct(it => it) }
    invariant every it in lesson.attendees {
      attendees.has(it) or (not is_present and worker_ids.has(it))
    }

    invariant every it in attendees {
      lesson.attendees.has(it)
        or (state.may_attend(db, it, lesson) and db.is_free(it, lesson.topic_id))
    }

    if is_present and not attendees.has(id) {
      check_can_attend(db, tx, lesson, id)
      attendees.push(id)
    }
  }

  if attendees == lesson.attendees { return }
  var tickers = copy lesson.tickers
  if not tickers.has(tx.user_id) { tickers.push(tx.user_id) }
  spec was = lesson
  ticked = Lesson {
    ..lesson,
    attendees,
    first_ticks: first_ticks_after(db, lesson, worker_ids, is_present),
    tickers,
  }

  prove state.remembers_first_ticks(db, was, ticked)
  db.put_edited_lesson(lesson_id, ticked)
}

// The lesson's `first_ticks`, once these workers have been ticked or unticked.
fn first_ticks_after(
  db: State,
  lesson: Lesson,
  worker_ids: [Text],
  is_present: Bool,
) -> Map<Text, Size> {
  claim every id, _ in lesson.first_ticks { result.has(id) }
  claim every id, count in result { count == state.first_tick_by_now(db, lesson, id) }
  claim every id in worker_ids {
    is_present or lesson.first_tick(id) is none or result.has(id)
  }

  if not is_present { return lesson.first_ticks_after_unticking(worker_ids) }
  lesson.first_ticks_after_ticking(
    worker_ids,
    id => db.workers.get(id)?.former_accounts.size else 0,
  )
}

fn check_can_attend(db: State, tx: Tx, lesson: Lesson, worker_id: Str) {
  claim if succeeds {
    state.may_attend(db, worker_id, lesson) and db.is_free(worker_id, lesson.topic_id)
  }

  if not db.worker_ids(lesson.crew_id).has(worker_id) {
    fail calls.invalid("That worker isn't in this crew any more.")
  }

  leader = access.writer(tx)
  worker = access.worker(db, leader, worker_id)

  // They would make it less likely that anyone who still has to learn the topic is drawn.
  if access.mark(db, leader, worker_id, lesson.topic_id) == :cleared {
    fail calls.invalid("{worker.name} is already cleared on this topic.")
  }

  if db.lesson_id_attended(worker_id, lesson.topic_id) is not none {
    fail calls.invalid("{worker.name} is waiting for another crew's check on this topic.")
  }
}

export mutation declare_ready(edit db: State, edit tx: Tx, seen: Seen<Attendance>) {
  claim if succeeds and (old db).is_valid() { db.is_valid() }

  id = seen.value.lesson_id
  lesson = undrawn_lesson(db, tx, id)
  seen.check_unchanged(Attendance { lesson_id: id, attendees: lesson.attendees })
  if lesson.attendees.is_empty() { fail calls.invalid("Tick who attended first.") }
  if lesson.declared is not none { return }
  declared = Stamp { by: tx.user_id, at: tx.now }
  db.put_edited_lesson(id, Lesson { ..lesson, declared })
}

// Takes back the declaration, so that the list can be corrected.
export mutation reopen(edit db: State, edit tx: Tx, lesson_id: Text) {
  db.put_lesson(lesson_id, undrawn_lesson(db, tx, lesson_id).reopened())
}

// For a lesson that was started by mistake.
export mutation discard(edit db: State, edit tx: Tx, seen: Seen<Attendance>) {
  id = seen.value.lesson_id
  lesson = undrawn_lesson(db, tx, id)
  seen.check_unchanged(Attendance { lesson_id: id, attendees: lesson.attendees })
  db.lessons.remove(id)
}

fn undrawn_lesson(db: State, tx: Tx, id: Str) -> Lesson {
  lesson = access.lesson_to_teach(db, access.writer(tx), id)
  if lesson.draw is not none {
    fail calls.invalid("The names have been drawn, so the attendance list is frozen.")
  }

  lesson
}

// Takes a worker who is leaving their crew off these lessons' lists, but for those that are frozen.
pub fn take_off_lists(edit db: State, tx: Tx, worker_id: Str, lesson_ids: [Text]) {
  claim if succeeds and (old db).is_valid() { db.is_valid() }

  (manager, original) = (access.writer(tx), copy db)
  for done, id in lesson_ids {
    // Each lesson is as it was, or else is an undrawn one that has only lost attendees.
    invariant every key: Text {
      identical(db.lessons.row(key), original.lessons.row(key))
        or (original.lesson_row(key) is some(was)
          and db.lesson_row(key) is some(now)
          and db.lessons.row(key)?.owner == now.crew_id
          and now.is_trimmed_from(was)
          and now.has_lost_only(was, worker_id))
    }

    // So far, only a frozen list still has the worker.
    invariant every key in lesson_ids[..done] {
      db.lesson_row(key) is some(now) and (now.draw is not none or not now.attendees.has(worker_id))
    }

    lesson = access.lesson(original, manager, id)
    if lesson.draw is not none { continue }
    db.put_lesson(id, lesson.without(worker_id))
    prove original.lesson_row(id) is some(was)
      and db.lesson_row(id) is some(now)
      and now.is_trimmed_from(was)
      and now.has_lost_only(was, worker_id)
  }
}

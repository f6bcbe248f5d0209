// Removing a worker from the roster.
part of workers

// For someone who should never have been on the roster. Their account is left as it is.
export mutation remove(_: Staff, edit db: State, edit tx: Tx, seen: Seen<WorkerPage>) {
  take_off_roster(edit db, tx, seen)
}

// This is apart from its export so that a test can run it on a row that only an earlier release
// could save. The export takes a `Staff`, which only a server can make.
fn take_off_roster(edit db: State, tx: Tx, seen: Seen<WorkerPage>) {
  (id, manager) = (seen.value.id, access.writer(tx))
  worker = access.worker_to_unlink(db, manager, id)
  seen.check_unchanged(page_of(db, id, worker))

  // Anyone who has a standing is on a frozen list, so the second test would refuse them too. But a
  // proof starts from any rows at all, and needs the first to show that no standing loses its
  // worker. That one also saves reading every lesson.
  if db.has_standing(id) { fail frozen_refusal(worker) }
  attended = undrawn_lessons_of(db, manager, id) else fail frozen_refusal(worker)
  teaching.take_off_lists(edit db, tx, id, attended)
  prove every key: Text { db.lesson_row(key)?.attendees.has(id) != true }
  db.workers.remove(id)
}

// The ids of the lessons that list the worker, or none if any of those has been drawn. This reads
// every lesson, since no index has the attendees of one that's signed off.
fn undrawn_lessons_of(db: State, manager: Viewer, worker_id: Text) -> List<Text>? {
  claim if succeeds and result is some(attended) {
    every id: Text { is_accounted_for(db, id, worker_id, attended) }
  }

  var found = List<Text>()
  ids = db.lessons.all().keys()
  for done, id in ids {
    invariant every key in ids[..done] { is_accounted_for(db, key, worker_id, found) }

    lesson = access.lesson(db, manager, id)
    if not lesson.attendees.has(worker_id) { continue }
    if lesson.draw is not none { return none }
    found.push(id)
  }

  found
}

// If the lesson lists the worker, it hasn't been drawn, and is among those that were found.
spec fn is_accounted_for(db: State, id: Text, worker_id: Text, found: [Text]) -> Bool {
  if db.lesson_row(id) is some(lesson) and lesson.attendees.has(worker_id) {
    lesson.draw is none and found.has(id)
  }
}

fn frozen_refusal(worker: Worker) -> calls.CallError {
  calls.invalid(
    "{worker.name} can't be removed, since they're on an attendance list that froze at its draw. "
      + "Use “Edit worker” to mark them as having left, or to correct their staff number."
  )
}

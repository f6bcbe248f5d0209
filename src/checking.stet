// What the manager does: draw the names, record each result, and sign off the check.
import calls { Seen }
import server/backend { After, Staff, Tx }
import ../share/stages { Outcome }
import ./access { Viewer }
import ./drawing { Terms }
import ./lesson { Draw, Finding, Lesson, SignOff, Stamp }
import ./state { Standing, State }
import ./teaching { Attendance }

// ## The draw

// The seed is made here and is never sent or saved, so nobody can foresee the names or choose them.
// A transaction can't ask for random bytes, so this returns `After`, and `save` is the transaction.
export mutation draw(_: Staff, seen: Seen<Attendance>) -> After<DrawRequest, ()> {
  After(DrawRequest { seen, seed: Random.bytes(8).load_le64(0) })
}

type DrawRequest { seen: Seen<Attendance>, seed: u64 }

DrawRequest is backend.Change {
  fn save(self, _: Staff, edit db: State, edit tx: Tx) {
    claim if succeeds and (old db).is_valid() { db.is_valid() }

    id = @seen.value.lesson_id
    manager = access.writer(tx)
    lesson = access.lesson_to_check(db, manager, id)
    if lesson.draw is not none {
      fail calls.invalid("The names have already been drawn, and can't be drawn again.")
    }

    if lesson.declared is none {
      fail calls.invalid("The crew's leader hasn't declared it ready.")
    }

    @seen.check_unchanged(Attendance { lesson_id: id, attendees: lesson.attendees })

    names = draw_for(db, manager, lesson, @seed, Stamp { by: tx.user_id, at: tx.now })
    db.put_edited_lesson(id, Lesson { ..lesson, draw: names })
  }
}

fn draw_for(db: State, manager: Viewer, lesson: Lesson, seed: u64, stamp: Stamp) -> Draw {
  claim if succeeds { state.calls_rechecks(db, lesson, result) }
  claim if succeeds { state.follows_topic(db, lesson, result) }
  claim if succeeds {
    every id in result.called { lesson.attendees.has(id) }
  }

  claim if succeeds and lesson.has_no_repeats() { result.called.all_distinct(id => id) }

  topic = access.topic(db, lesson.topic_id)
  terms = Terms {
    sample_size: topic.sample_size,
    failure_limit: topic.failure_limit,
    points: topic.points(),
  }

  var pool = List<Text>(), rechecks = List<Text>()
  for done, id in lesson.attendees {
    invariant rechecks
      == lesson.attendees[..done].filter(it => state.saved_mark(db, it, lesson.topic_id) == :failed)
    invariant pool
      == lesson.attendees[..done].filter(it => state.saved_mark(db, it, lesson.topic_id) != :failed)
    invariant pool.size + rechecks.size == done

    has_failed = access.mark(db, manager, id, lesson.topic_id) == :failed
    if has_failed { rechecks.push(id) } else { pool.push(id) }
  }

  prove if lesson.has_no_repeats() { drawing.are_different(pool, rechecks) }
  drawing.draw(pool, rechecks, terms, seed, stamp)
    else fail calls.invalid("Nobody attended this lesson.")
}

// ## Results

// One worker's result, as the manager saw it.
pub data Slot { lesson_id: Text, worker_id: Text, finding: Finding? }

pub fn slot(lesson_id: Str, lesson: Lesson, worker_id: Str) -> Slot {
  Slot { lesson_id, worker_id, finding: lesson.findings.get(worker_id) }
}

// Gives a worker their result, or corrects it.
export mutation record(_: Staff, edit db: State, edit tx: Tx, seen: Seen<Slot>, finding: Finding) {
  claim if succeeds and (old db).is_valid() { db.is_valid() }

  Slot { lesson_id, worker_id, .. } = seen.value
  lesson = open_lesson(db, access.writer(tx), lesson_id)
  draw = lesson.draw else fail calls.invalid("The names haven't been drawn yet.")
  if not draw.called.has(worker_id) { fail calls.invalid("That worker wasn't drawn.") }
  seen.check_unchanged(slot(lesson_id, lesson, worker_id))

  missed = draw.points.filter(point => finding.outcome is :failed and finding.missed.has(point))
  var findings = copy lesson.findings
  findings[worker_id] = Finding { ..finding, missed }
  db.put_edited_lesson(lesson_id, Lesson { ..lesson, findings })
}

// ## Signing off

// Every result in a check, in the order of the draw, as the manager saw them.
pub data Tally { lesson_id: Text, outcomes: List<Outcome?> }

pub fn tally(lesson_id: Str, lesson: Lesson) -> Tally {
  called = lesson.draw?.called else []
  Tally { lesson_id, outcomes: called.map(id => lesson.findings.get(id)?.outcome) }
}

// The manager doesn't choose the verdict. It follows from the results.
export mutation sign_off(_: Staff, edit db: State, edit tx: Tx, seen: Seen<Tally>) {
  (id, manager) = (seen.value.lesson_id, access.writer(tx))
  lesson = open_lesson(db, manager, id)
  seen.check_unchanged(tally(id, lesson))
  verdict =
    lesson.verdict() else fail calls.invalid("Everyone who was called needs a result first.")
  spec was = lesson
  signed = Lesson {
    ..lesson,
    sign_off: SignOff {
      verdict,
      stamp: Stamp { by: tx.user_id, at: tx.now },
      counted_rechecks: false,
    },
  }

  prove state.has_just_verdict(signed)
  db.put_lesson(id, signed)
  prove if (old db).is_valid() { db.is_ready_to_mark(signed) } by {
    if (old db).is_valid() { state.signing_keeps_valid(old db, db, id, was, signed) }
  }

  mark_attendees(edit db, manager, id, signed, tx.now)
}

fn mark_attendees(edit db: State, manager: Viewer, lesson_id: Str, signed: Lesson, at: Moment) {
  proved require not signed.is_open()

  topic_id = signed.topic_id
  for done, worker_id in signed.attendees {
    // Each standing is as it was, or else is one that this lesson has given an attendee.
    invariant every key: (Text, Text) {
      identical(db.standings.row(key), (old db).standings.row(key))
        or (key.1 == topic_id
          and signed.attendees.has(key.0)
          and db.standings.row(key)?.owner == key.0
          and db.standing_row(key) is some(now)
          and now.lesson_id == lesson_id
          and state.is_earned(old db, signed, key.0, now))
    }

    // Everyone so far has been given one.
    invariant every id in signed.attendees[..done] {
      db.standing_row((id, topic_id)) is some(now) and state.is_earned(old db, signed, id, now)
    }

    invariant if (old db).is_ready_to_mark(signed) { db.is_ready_to_mark(signed) }

    spec unmarked = db
    earlier = access.standing(db, manager, worker_id, topic_id)
    mark = signed.mark_for(worker_id, earlier?.mark)
    own = copy signed.findings.get(worker_id)
    finding = if own is none and mark is :failed { earlier?.finding } else { own }
    db.put_standing(worker_id, topic_id, Standing { mark, lesson_id, at, finding })
    proof state.marking_keeps_valid(unmarked, db, signed, worker_id)
  }
}

fn open_lesson(db: State, manager: Viewer, id: Str) -> Lesson {
  lesson = access.lesson_to_check(db, manager, id)
  if not lesson.is_open() {
    fail calls.invalid("This check has been signed off, and can't be changed.")
  }

  lesson
}

// What's true of all the saved rows, whoever saved them. These are checked after every change, and
// a new release doesn't start on rows that break one. rules.stet has `stet prove` show that
// every mutation keeps `is_valid`, on which it rests that a cleared worker stays cleared.
part of state

// This says for proofs what `check_invariants` and the lessons' unique keys test, so keep them in
// step.
pub spec fn State.is_valid(self) -> Bool {
  opaque

  @has_right_owners() and @has_sound_lessons() and @has_no_overlaps() and @teaches_only_uncleared()
}

spec fn State.has_right_owners(self) -> Bool {
  (every id: Text {
    if @lessons.row(id) is some(stored) { is_kept_for_its_crew(stored) }
  })
    and (every key: (Text, Text) {
      if @standings.row(key) is some(stored) { stored.owner == key.0 }
    })
}

spec fn State.has_sound_lessons(self) -> Bool {
  every id: Text {
    if opened(@lessons.row(id)) is some(lesson) {
      lesson.has_no_repeats() and has_no_strays(lesson)
    }
  }
}

// Two open lessons on one topic never share a crew or a worker.
spec fn State.has_no_overlaps(self) -> Bool {
  every id: Text {
    every other: Text {
      if other != id and opened(@lessons.row(id)) is some(lesson) and lesson.is_open() {
        not is_open_for(opened(@lessons.row(other)), lesson.crew_id, lesson.topic_id)
          and every worker_id in lesson.attendees {
            not is_open_with(opened(@lessons.row(other)), worker_id, lesson.topic_id)
          }
      }
    }
  }
}

spec fn State.teaches_only_uncleared(self) -> Bool {
  every id: Text {
    if opened(@lessons.row(id)) is some(lesson) { has_nobody_cleared(self, lesson) }
  }
}

pub proof fn new_state_is_valid() { claim State {}.is_valid() }

fn check_invariants(before: State, after: State, edit checks: saved_state.Checks) {
  State { workers, lessons, standings, .. } = after

  // access.stet goes by a row's owner, so the wrong one would show it to the wrong people.
  checks.guard_rule(
    "a lesson is private to its own crew",
    lessons.all_changes(before.lessons, (_, _, now) => {
      stored = now else return true
      is_kept_for_its_crew(stored)
    }),
  )

  checks.guard_rule(
    "a standing is private to its own worker",
    standings.all_changes(before.standings, (key, _, now) => now is none or now?.owner == key.0),
  )

  checks.guard_rule(
    "nobody is ticked or called twice",
    lessons.all_changes(before.lessons, (_, _, now) => {
      lesson = opened(now) else return true
      are_distinct(lesson.attendees) and are_distinct(lesson.draw?.called else [])
    }),
  )

  checks.guard_rule(
    "only attendees are called, and only those who are called have results",
    lessons.all_changes(before.lessons, (_, _, now) => has_no_strays(opened(now) else return true)),
  )

  // This one is left out of `is_valid`, so it isn't proved.
  checks.guard_rule(
    "until the draw, a list has only the crew's own workers",
    lessons.all_changes(before.lessons, (_, _, now) => {
      lesson = opened(now) else return true
      lesson.attendees.all(id => may_stay_ticked(after, id, lesson))
    })
      and workers.all_changes(before.workers, (id, _, _) => {
        after.lesson_ids_attended(id).all(lesson_id => {
          may_stay_ticked(after, id, opened(lessons.get(lesson_id)) else return true)
        })
      }),
  )

  // Otherwise that lesson's sign-off could take their clearance away.
  checks.guard_rule(
    "nobody is in an open lesson on a topic that they're cleared on",
    lessons.all_changes(
      before.lessons,
      (_, _, now) => has_nobody_cleared(after, opened(now) else return true),
    )
      and standings.all_changes(before.standings, ((worker_id, topic_id), _, now) => {
        opened(now)?.mark != :cleared or after.lesson_id_attended(worker_id, topic_id) is none
      }),
  )
}

fn is_kept_for_its_crew(stored: Private<Lesson>) -> Bool { opened(stored)?.crew_id == stored.owner }

fn are_distinct(ids: [Text]) -> Bool { Set.of(ids).size == ids.size }

fn has_no_strays(lesson: Lesson) -> Bool {
  draw = lesson.draw else return lesson.findings.is_empty()
  draw.called.all(id => lesson.attendees.has(id))
    and lesson.findings.all((id, _) => draw.called.has(id))
}

fn may_stay_ticked(db: State, worker_id: Str, lesson: Lesson) -> Bool {
  lesson.draw is not none or db.workers.get(worker_id)?.crew_id == lesson.crew_id
}

fn has_nobody_cleared(db: State, lesson: Lesson) -> Bool {
  not lesson.is_open()
    or lesson.attendees.all(id => saved_mark(db, id, lesson.topic_id) != :cleared)
}

// ## Lemmas for the changes that the prover can't follow alone

// Whether `after` has the same lessons as `before`, but for `now` in place of `was`, which is open.
pub spec fn replaces_lesson(
  before: State,
  after: State,
  id: Text,
  was: Lesson,
  now: Lesson,
) -> Bool {
  identical(opened(before.lessons.row(id)), some(was))
    and identical(opened(after.lessons.row(id)), some(now))
    and after.lessons.row(id)?.owner == now.crew_id
    and was.is_open()
    and now.crew_id == was.crew_id
    and now.topic_id == was.topic_id
    and every other: Text {
      other == id or identical(after.lessons.row(other), before.lessons.row(other))
    }
}

// Whether the lesson is open, and `now` is a sound one for the same crew and topic. Anyone that it
// adds to the list has to be uncleared, and in no other open lesson.
pub spec fn State.is_sound_edit(self, id: Text, now: Lesson) -> Bool {
  @lesson_row(id) is some(was)
    and was.is_open()
    and now.crew_id == was.crew_id
    and now.topic_id == was.topic_id
    and now.has_no_repeats()
    and has_no_strays(now)
    and every worker_id in now.attendees {
      was.attendees.has(worker_id)
        or (saved_mark(self, worker_id, was.topic_id) != :cleared
          and @is_free(worker_id, was.topic_id))
    }
}

pub proof fn editing_keeps_valid(before: State, after: State, id: Text, was: Lesson, now: Lesson) {
  require before.is_valid(), replaces_lesson(before, after, id, was, now)
  require identical(after.standings, before.standings), before.is_sound_edit(id, now)
  claim after.is_valid()

  prove after.has_right_owners()
  prove after.has_no_overlaps()
}

// Once a lesson is closed, its attendees are in no open one on its topic, so they can be cleared.
pub spec fn State.is_ready_to_mark(self, signed: Lesson) -> Bool {
  opaque

  @is_valid() and every worker_id in signed.attendees { @is_free(worker_id, signed.topic_id) }
}

pub proof fn signing_keeps_valid(before: State, after: State, id: Text, was: Lesson, now: Lesson) {
  require before.is_valid(), replaces_lesson(before, after, id, was, now)
  require identical(after.standings, before.standings)
  require not now.is_open(), identical(now, Lesson { ..was, sign_off: now.sign_off })
  claim after.is_ready_to_mark(now)
}

pub proof fn marking_keeps_valid(before: State, after: State, signed: Lesson, worker_id: Text) {
  require signed.attendees.has(worker_id), identical(after.lessons, before.lessons)
  require after.standings.differs_only_at(before.standings, (worker_id, signed.topic_id))
  require after.standings.row((worker_id, signed.topic_id))?.owner == worker_id
  claim if before.is_ready_to_mark(signed) { after.is_ready_to_mark(signed) }

  if before.is_ready_to_mark(signed) {
    prove before.is_free(worker_id, signed.topic_id)
    prove after.teaches_only_uncleared()
  }
}

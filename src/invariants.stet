// What's true of all the saved rows, whoever saved them. These are checked after every change, and
// a new release doesn't start on rows that break one. rules.stet has `stet prove` show that no
// mutation can break one, and some of its rules rest on that.
part of state

// This says for proofs what `check_invariants` tests, so keep the two in step.
pub spec fn State.is_valid(self) -> Bool {
  (every id: Text {
    if @lessons.row(id) is some(stored) { is_kept_for_its_crew(stored) }
  })
    and (every key: (Text, Text) {
      if @standings.row(key) is some(stored) { stored.owner == key.0 }
    })
    and (every id: Text {
      if opened(@lessons.row(id)) is some(lesson) {
        lesson.has_no_repeats() and has_no_strays(lesson)
      }
    })
}

pub proof fn new_state_is_valid() { claim State {}.is_valid() }

fn check_invariants(before: State, after: State, edit checks: saved_state.Checks) {
  State { lessons, standings, .. } = after

  // access.stet goes by a row's owner, so the wrong one would show it to the wrong people.
  checks.guard_rule(
    "a lesson is private to its own crew",
    lessons.all_changes(before.lessons, (_, _, now) => {
      stored = now else return true
      is_kept_for_its_crew(stored)
    }),
  )

  checks.guard_rule(
    "a standing is private to its own worker",
    standings.all_changes(before.standings, (key, _, now) => now is none or now?.owner == key.0),
  )

  checks.guard_rule(
    "nobody is ticked or called twice",
    lessons.all_changes(before.lessons, (_, _, now) => {
      lesson = opened(now) else return true
      are_distinct(lesson.attendees) and are_distinct(lesson.draw?.called else [])
    }),
  )

  checks.guard_rule(
    "only attendees are called, and only those who are called have results",
    lessons.all_changes(before.lessons, (_, _, now) => has_no_strays(opened(now) else return true)),
  )
}

fn is_kept_for_its_crew(stored: Private<Lesson>) -> Bool { opened(stored)?.crew_id == stored.owner }

fn are_distinct(ids: [Text]) -> Bool { Set.of(ids).size == ids.size }

fn has_no_strays(lesson: Lesson) -> Bool {
  draw = lesson.draw else return lesson.findings.is_empty()
  draw.called.all(id => lesson.attendees.has(id))
    and lesson.findings.all((id, _) => draw.called.has(id))
}

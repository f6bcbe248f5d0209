// The seasons: naming one, and starting the next.
import calls { Edit, Seen }
import unicode
import server/backend { Staff, Tx }
import ./access { Viewer }
import ./state { Name, Season, Standing, State, Worker }

pub data ListedSeason { key number: Int, name: Name }

// The current one comes first.
export query list(_: Staff, db: State) -> List<ListedSeason> {
  var listed = List<ListedSeason>()
  for number, season in reverse db.seasons {
    listed.push(ListedSeason { number, name: season.name })
  }

  listed
}

export mutation rename(_: Staff, edit db: State, number: Int, change: Edit<Name>) -> Name {
  name = change.over(access.season(db, number).name)
  check_name(db, number, name)
  db.seasons[number].name = name
  name
}

fn check_name(db: State, number: Int, name: Name) {
  for other_number, other in db.seasons {
    if other_number != number and unicode.name_key(other.name) == unicode.name_key(name) {
      fail calls.invalid("There's already a season with that name.", field: "name")
    }
  }
}

// ## Starting one

// What the manager chooses. `opened_in` is the season that was current when her form was opened.
pub data Plan { opened_in: Int, name: Name, kept_topics: Set<Text>, workers_leave: Bool }

// How many clearances will lapse, failures stay, lessons be discarded and workers leave.
pub data Effects { lapsed: Int, failures: Int, discarded: Int, leaving: Int }

// This is refused whenever `start` would be.
export query preview(staff: Staff, db: State, plan: Plan) -> Effects {
  manager = access.manager(staff)
  check_plan(db, manager, plan)
  effects(db, manager, plan)
}

export mutation start(_: Staff, edit db: State, edit tx: Tx, plan: Plan, seen: Seen<Effects>) {
  begin_season(edit db, tx, plan, seen)
}

// This is apart from its export so that a test can count its steps. The export takes a `Staff`,
// which only a server can make.
fn begin_season(edit db: State, tx: Tx, plan: Plan, seen: Seen<Effects>) {
  manager = access.writer(tx)
  check_plan(db, manager, plan)
  seen.check_unchanged(
    effects(db, manager, plan),
    message: "Those figures have changed, so the season hasn't been started. Look at them again.",
  )

  discard_undrawn(edit db, manager)
  lapse_clearances(edit db, manager, plan.kept_topics)
  if plan.workers_leave { empty_crews(edit db) }
  db.seasons.push(Season { name: plan.name, kept_topics: plan.kept_topics })
  prove every id: Text {
    if db.lesson_row(id) is some(lesson) { lesson.sign_off is not none }
  }

  prove every key: (Text, Text) { not db.is_cleared_outside(plan.kept_topics, key) }
}

fn check_plan(db: State, manager: Viewer, plan: Plan) {
  if plan.opened_in != db.current_season() {
    fail calls.invalid("Another season has been started since this form was opened.")
  }

  check_name(db, db.seasons.size, plan.name)
  for id in plan.kept_topics { _ = access.topic(db, id) }
  check_none_drawn(db, manager)
}

fn check_none_drawn(db: State, manager: Viewer) {
  claim if succeeds {
    every id: Text { db.lesson_row(id)?.stage() != :checking }
  }

  lessons = db.all_open_lesson_ids().map(id => access.lesson(db, manager, id))
  if lessons.all(lesson => lesson.stage() is not :checking) { return }
  courses = lessons.filter(lesson => lesson.stage() is :checking).map(lesson => {
    "{access.crew(db, manager, lesson.crew_id).name} ({access.topic(db, lesson.topic_id).title})"
  })

  fail calls.invalid("Sign off the checks that have been drawn first: {courses.join(", ")}.")
}

fn effects(db: State, manager: Viewer, plan: Plan) -> Effects {
  Effects {
    lapsed: access.clearances_outside(db, manager, plan.kept_topics).size,
    failures: access.failure_count(db, manager),
    discarded: undrawn_ids(db, manager).size,
    leaving: if plan.workers_leave { db.worker_ids_in_crews().size } else { 0 },
  }
}

fn undrawn_ids(db: State, manager: Viewer) -> List<Text> {
  claim if succeeds {
    every id: Text {
      result.has(id) == (db.lesson_row(id) is some(lesson) and lesson.draw is none)
    }
  }

  var undrawn = List<Text>()
  ids = db.all_open_lesson_ids()
  for done, id in ids {
    invariant every key: Text {
      undrawn.has(key) == (ids[..done].has(key) and db.lesson_row(key)?.draw is none)
    }

    if access.lesson(db, manager, id).draw is none { undrawn.push(id) }
  }

  undrawn
}

fn discard_undrawn(edit db: State, manager: Viewer) {
  claim if succeeds {
    every id: Text { is_swept(old db, db, id) }
  }

  ids = undrawn_ids(db, manager)
  for done, id in ids {
    invariant every key: Text {
      if ids[..done].has(key) {
        is_swept(old db, db, key)
      } else {
        identical(db.lessons.row(key), (old db).lessons.row(key))
      }
    }

    db.lessons.remove(id)
  }
}

// A lesson that had been drawn is as it was, and any other is gone.
spec fn is_swept(before: State, after: State, id: Text) -> Bool {
  if before.lesson_row(id)?.draw is none {
    after.lessons.row(id) is none
  } else {
    identical(after.lessons.row(id), before.lessons.row(id))
  }
}

fn lapse_clearances(edit db: State, manager: Viewer, kept_topics: Set<Text>) {
  claim if succeeds {
    every key: (Text, Text) { is_carried_over(old db, db, kept_topics, key) }
  }

  keys = access.clearances_outside(db, manager, kept_topics)
  for done, (worker_id, topic_id) in keys {
    invariant every key: (Text, Text) {
      if keys[..done].has(key) {
        is_carried_over(old db, db, kept_topics, key)
      } else {
        identical(db.standings.row(key), (old db).standings.row(key))
      }
    }

    standing = access.standing(db, manager, worker_id, topic_id) else panic("it was just found")
    db.put_standing(worker_id, topic_id, Standing { ..standing, mark: :due_again })
  }
}

// A clearance that isn't kept is due again, and any other standing is as it was.
spec fn is_carried_over(
  before: State,
  after: State,
  kept_topics: Set<Text>,
  key: (Text, Text),
) -> Bool {
  if before.standing_row(key) is some(was) and was.mark is :cleared and not kept_topics.has(key.1) {
    identical(after.standing_row(key), some(Standing { ..was, mark: :due_again }))
      and after.standings.row(key)?.owner == key.0
  } else {
    identical(after.standings.row(key), before.standings.row(key))
  }
}

// No lesson is open by now, so nobody has to be taken off a list.
fn empty_crews(edit db: State) {
  for id in db.worker_ids_in_crews() {
    invariant every key: Text {
      db.workers.row(key)?.staff_number == (old db).workers.row(key)?.staff_number
    }

    _ = db.workers.update(id, worker => { worker.crew_id = none })
  }
}

// Nothing is ever deleted, so a request that goes through earlier seasons sooner or later runs out
// of memory or time. These helpers try a request on a short past and a long one, and count its
// work.
import runtime
import server/backend { Tx }
import server/saved_state
import ../share/stages { Mark }
import ./lesson { checked, Lesson, signed }
import ./overview
import ./saved_rows { fire, manager, manager_tx, tower_with, worker }
import ./state { Name, Season, StaffNumber, Standing, State, Topic, Worker }

// The first season and the current one have had one class each, and the one between had `classes`.
fn hotel_with_past(classes: Int) -> State {
  var db = tower_with([])
  db.seasons = List.filled_by(3, i => Season { name: Name("Season {i}") })
  db.topics.put("beds", Topic { ..fire, title: "Beds" })
  for season, count in [1, classes, 1] {
    for class in 0..count { add_class(edit db, season, "{season}-{class}") }
  }

  db
}

// Five new workers are cleared on each topic, but for one who fails. If that season is over, they
// have left, and their clearances have lapsed.
fn add_class(edit db: State, season: Int, class_id: Str) {
  is_over = season < db.current_season()
  worker_ids = List.filled_by(5, i => "{class_id}-{i}")
  for id in worker_ids {
    crew_id: Text? = if is_over { none } else { "tower" }
    db.workers.put(id, Worker { ..worker(StaffNumber(id)), crew_id })
  }

  for topic_id in db.topics.all().keys() {
    lesson_id = "{class_id}-{topic_id}"
    done = signed(checked([:failed, :passed, :passed]), :cleared)
    db.add_lesson(lesson_id, Lesson { ..done, topic_id, season })
    for i, id in worker_ids {
      mark: Mark = if i == 0 { :failed } else if is_over { :due_again } else { :cleared }
      db.put_standing(id, topic_id, Standing { mark, lesson_id, at: Moment.epoch(), finding: none })
    }
  }
}

fn steps_so_far() -> Int {
  runtime.read(:test_steps) else panic("a test counts its steps")
}

fn steps_to_save(before: State, change: fn(edit State, Tx)) -> Int {
  var after = copy before, tx = manager_tx()
  began = steps_so_far()
  change(edit after, tx)
  saved_state.run_rules(before, after, edit tx)
  expect tx.broken_rule is none
  steps_so_far() - began
}

// A lookup takes longer in a larger table, but nothing like a thousand times as long.
fn check_steps_are_level(steps_for: fn(State) -> Int) {
  (short, long) = (steps_for(hotel_with_past(1)), steps_for(hotel_with_past(1_000)))
  expect 0 < long < 3 * short
}

// Outside a real store, the rules go through every row to see what has changed. So this takes off
// what they spend on the least of changes.
pub fn check_change_ignores_past(change: fn(edit State, Tx)) {
  check_steps_are_level(before => {
    steps_to_save(before, change) - steps_to_save(before, (db, _) => { db.seasons[0].name = "New" })
  })
}

pub fn check_ignores_past(query: fn(State)) {
  check_steps_are_level(db => {
    began = steps_so_far()
    query(db)
    steps_so_far() - began
  })
}

test "the overview is no more work for there being earlier seasons" {
  check_ignores_past(db => {
    expect overview.overview(db, manager()).crews[0].fully_cleared == 4
  })
}

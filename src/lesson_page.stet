// What the screen of one lesson shows.
import extra/text_order
import server/backend { User }
import ../share/stages { Mark, Stage }
import ./access { Viewer }
import ./account
import ./checking { Slot, Tally }
import ./lesson { Draw, Lesson, Stamp, Verdict }
import ./progress
import ./state { State }
import ./teaching { Attendance }

pub data Person { key id: Text, name: Text, staff_number: Text }

// Why someone can't be ticked.
pub type Obstacle = already_cleared | in_another_check

// `mark` is where they stand now until the sign-off, and after that where this lesson left them.
pub data RollEntry { person: Person, is_present: Bool, mark: Mark?, obstacle: Obstacle? }

// Someone who has been called to the check. If they're counted, a failure goes toward the limit.
pub data Summons { person: Person, is_recheck: Bool, is_counted: Bool, slot: Slot }

// There's no limit if nobody is counted. `verdict` is what the results so far add up to.
pub data Check { called: List<Summons>, failure_limit: Int?, tally: Tally, verdict: Verdict? }

// One of a lesson's four steps, with who took it and when, if anyone has yet.
pub data Event { key what: Text, done: (Text, Moment)? }

pub data LessonPage {
  attendance: Attendance,
  crew_id: Text,
  crew: Text,
  topic_id: Text,
  topic: Text,
  round: Int,
  season: Text,
  stage: Stage,
  points: List<Text>,
  roll: List<RollEntry>,
  check: Check?,
  events: List<Event>,
  may_teach: Bool,
  may_teach_again: Bool,
  may_check: Bool,
  needs_another_manager: Bool,
}

export query show(user: User, db: State, id: Text) -> LessonPage {
  viewer = access.viewer(user)
  lesson = access.lesson(db, viewer, id)
  (crew, topic) = (access.crew(db, viewer, lesson.crew_id), access.topic(db, lesson.topic_id))
  may_check = viewer.may_check(db, lesson)
  LessonPage {
    attendance: Attendance { lesson_id: id, attendees: lesson.attendees },
    crew_id: lesson.crew_id,
    crew: crew.name,
    topic_id: lesson.topic_id,
    topic: topic.title,
    round: lesson.round,
    season: access.season(db, lesson.season).name,
    stage: lesson.stage(),
    points: lesson.draw?.points else topic.points(),
    roll: roll(db, viewer, lesson),
    check: check_of(db, id, lesson),
    events: events(db, lesson),
    may_teach: viewer.leads(crew),
    may_teach_again: progress.offers_next_lesson(db, viewer, id, lesson, crew),
    may_check: may_check and lesson.is_open(),
    needs_another_manager: viewer.role() is :manager
      and not may_check
      and lesson.stage() is :ready | :checking,
  }
}

// The whole crew until the draw, and after that the frozen list, whoever has come or gone since.
fn roll(db: State, viewer: Viewer, lesson: Lesson) -> List<RollEntry> {
  var entries = if lesson.draw is some(draw) {
    lesson.attendees.map(id => frozen_entry(db, lesson, draw, id))
  } else {
    db.worker_ids(lesson.crew_id).map(id => open_entry(db, viewer, lesson, id))
  }

  text_order.sort_by(edit entries, entry => entry.person.name)
  entries
}

fn open_entry(db: State, viewer: Viewer, lesson: Lesson, id: Str) -> RollEntry {
  (is_present, mark) = (lesson.attendees.has(id), access.mark(db, viewer, id, lesson.topic_id))
  obstacle: Obstacle? = if mark == :cleared {
    :already_cleared
  } else if not is_present and db.lesson_id_attended(id, lesson.topic_id) is not none {
    :in_another_check
  } else {
    none
  }

  RollEntry { person: person(db, id), is_present, mark, obstacle }
}

fn frozen_entry(db: State, lesson: Lesson, draw: Draw, id: Str) -> RollEntry {
  earlier: Mark? = if draw.rechecks.has(id) { :failed } else { none }
  mark = if lesson.is_open() { earlier } else { some(lesson.mark_for(id, earlier)) }
  RollEntry { person: person(db, id), is_present: true, mark, obstacle: none }
}

fn check_of(db: State, lesson_id: Str, lesson: Lesson) -> Check? {
  draw = try lesson.draw
  counted = lesson.counted()
  Check {
    called: draw.called.map(id => Summons {
      person: person(db, id),
      is_recheck: draw.rechecks.has(id),
      is_counted: counted.has(id),
      slot: checking.slot(lesson_id, lesson, id),
    }),
    failure_limit: draw.limit_among(counted),
    tally: checking.tally(lesson_id, lesson),
    verdict: lesson.sign_off?.verdict else lesson.verdict(),
  }
}

// Whoever may see a lesson may see who was in it, even if they're in another crew by now.
fn person(db: State, id: Str) -> Person {
  worker = db.workers.get(id) else panic("nobody is removed while a lesson lists them")
  Person { id, name: worker.name, staff_number: worker.staff_number }
}

fn events(db: State, lesson: Lesson) -> List<Event> {
  steps: List<(Text, Stamp?)> = [
    ("Started", lesson.started),
    ("Declared ready", lesson.declared),
    ("Names drawn", lesson.draw?.stamp),
    ("Signed off", lesson.sign_off?.stamp),
  ]

  steps.map(((what, step)) => Event {
    what,
    done: step.map(stamp => (account.name_of(db, stamp.by), stamp.at)),
  })
}

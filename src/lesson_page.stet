// What the screen of one lesson shows.
import extra/text_order
import server/backend { User }
import ../share/stages { Stage }
import ./access
import ./account
import ./lesson { Lesson, Stamp }
import ./state { State }
import ./teaching { Attendance }

pub data Person { key id: Text, name: Text, staff_number: Text }

// Why someone can't be ticked.
pub type Obstacle = in_another_check

pub data RollEntry { person: Person, is_present: Bool, obstacle: Obstacle? }

// Someone who has been called to the check.
pub data Summons { person: Person }

pub data Check { called: List<Summons>, failure_limit: Int }

// One of a lesson's four steps, with who took it and when, if anyone has yet.
pub data Event { key what: Text, done: (Text, Moment)? }

pub data LessonPage {
  attendance: Attendance,
  crew_id: Text,
  crew: Text,
  topic: Text,
  round: Int,
  stage: Stage,
  points: List<Text>,
  roll: List<RollEntry>,
  check: Check?,
  events: List<Event>,
  may_teach: Bool,
  may_check: Bool,
}

export query show(user: User, db: State, id: Text) -> LessonPage {
  viewer = access.viewer(user)
  lesson = access.lesson(db, viewer, id)
  (crew, topic) = (access.crew(db, viewer, lesson.crew_id), access.topic(db, lesson.topic_id))
  LessonPage {
    attendance: Attendance { lesson_id: id, attendees: lesson.attendees },
    crew_id: lesson.crew_id,
    crew: crew.name,
    topic: topic.title,
    round: lesson.round,
    stage: lesson.stage(),
    points: lesson.draw?.points else topic.points(),
    roll: roll(db, lesson),
    check: check_of(db, lesson),
    events: events(db, lesson),
    may_teach: viewer.leads(crew),
    may_check: viewer.may_check(lesson) and lesson.is_open(),
  }
}

// The whole crew until the draw, and after that the frozen list, whoever has come or gone since.
fn roll(db: State, lesson: Lesson) -> List<RollEntry> {
  ids = if lesson.draw is none { db.worker_ids(lesson.crew_id) } else { lesson.attendees }
  var entries = ids.map(id => {
    is_present = lesson.attendees.has(id)
    is_elsewhere = not is_present and db.lesson_id_attended(id, lesson.topic_id) is not none
    RollEntry {
      person: person(db, id),
      is_present,
      obstacle: if is_elsewhere { :in_another_check } else { none },
    }
  })

  text_order.sort_by(edit entries, entry => entry.person.name)
  entries
}

fn check_of(db: State, lesson: Lesson) -> Check? {
  draw = try lesson.draw
  called = draw.called.map(id => Summons { person: person(db, id) })
  Check { called, failure_limit: draw.failure_limit }
}

// Whoever may see a lesson may see who was in it, even if they're in another crew by now.
fn person(db: State, id: Str) -> Person {
  worker = db.workers.get(id) else panic("a worker is never removed")
  Person { id, name: worker.name, staff_number: worker.staff_number }
}

fn events(db: State, lesson: Lesson) -> List<Event> {
  steps: List<(Text, Stamp?)> = [
    ("Started", lesson.started),
    ("Declared ready", lesson.declared),
    ("Names drawn", lesson.draw?.stamp),
    ("Signed off", lesson.sign_off?.stamp),
  ]

  steps.map(((what, step)) => Event {
    what,
    done: step.map(stamp => (account.name_of(db, stamp.by), stamp.at)),
  })
}

// How far each crew has got with each topic.
import fields
import server/backend { User }
import ../share/stages { CourseState, Stage, Status }
import ./access { Viewer }
import ./crews { ListedCrew }
import ./lesson { Lesson }
import ./state { Crew, State }
import ./statuses
import ./teaching
import ./workers

pub data LessonSummary {
  key id: Text,
  topic: Text,
  round: Int,
  season: Text,
  stage: Stage,
  attended: Int,
  at: Moment,
}

// One crew and one topic that it needs. `cleared` counts those who are in the crew now, and
// `lesson` is the one that's to be taught again, or else this season's latest.
pub data Course {
  key topic_id: Text,
  title: Text,
  state: CourseState,
  cleared: Int,
  size: Int,
  lesson: LessonSummary?,
  may_start: Bool,
}

// `statuses` has one for each of the crew's courses, in their order.
pub data Member { key id: Text, name: Text, staff_number: Text, statuses: List<Status> }

pub Member is fields.Fields

pub data CrewPage {
  crew: ListedCrew,
  courses: List<Course>,
  members: List<Member>,
  lessons: List<LessonSummary>,
}

// The last two count workers.
pub data CrewProgress {
  listed: ListedCrew,
  courses: List<Course>,
  size: Int,
  fully_cleared: Int,
  with_failure: Int,
}

export query of_crews(user: User, db: State) -> List<CrewProgress> {
  of_each(db, access.viewer(user))
}

pub fn of_each(db: State, viewer: Viewer) -> List<CrewProgress> {
  access.crews(db, viewer).map(((id, crew)) => {
    topics = db.topics_for(crew)
    each_readiness = db.worker_ids(id).map(worker_id => {
      workers.readiness(topics.map(((topic_id, _)) => access.mark(db, viewer, worker_id, topic_id)))
    })

    CrewProgress {
      listed: crews.listed(db, id, crew),
      courses: courses(db, viewer, id, crew),
      size: each_readiness.size,
      fully_cleared: each_readiness.count(it => it is :fully_cleared),
      with_failure: each_readiness.count(it => it is :has_failure),
    }
  })
}

export query of_crew(user: User, db: State, id: Text) -> CrewPage {
  viewer = access.viewer(user)
  crew = access.crew(db, viewer, id)
  newest_first = db.lesson_ids(id).sorted().reversed()
  CrewPage {
    crew: crews.listed(db, id, crew),
    courses: courses(db, viewer, id, crew),
    members: members(db, viewer, id, crew),
    lessons: newest_first.map(lesson_id => summary(db, viewer, lesson_id)),
  }
}

fn members(db: State, viewer: Viewer, crew_id: Str, crew: Crew) -> List<Member> {
  topics = db.topics_for(crew)
  db.worker_ids(crew_id).map(id => {
    worker = access.worker(db, viewer, id)
    Member {
      id,
      name: worker.name,
      staff_number: worker.staff_number,
      statuses: topics.map(((topic_id, _)) => statuses.status(db, viewer, id, topic_id)),
    }
  })
}

pub fn summary(db: State, viewer: Viewer, id: Str) -> LessonSummary {
  lesson = access.lesson(db, viewer, id)
  LessonSummary {
    id,
    topic: access.topic(db, lesson.topic_id).title,
    round: lesson.round,
    season: access.season(db, lesson.season).name,
    stage: lesson.stage(),
    attended: lesson.attendees.size,
    at: lesson.last_step().at,
  }
}

// ## Where a crew is with one topic

fn courses(db: State, viewer: Viewer, crew_id: Str, crew: Crew) -> List<Course> {
  worker_ids = db.worker_ids(crew_id)
  db.topics_for(crew).map(((topic_id, topic)) => {
    left = teaching.count_left(db, viewer, worker_ids, topic_id)
    cleared = worker_ids.size - left
    taught = taught_this_season(db, viewer, crew_id, topic_id)
    to_teach_again = taught?.to_teach_again(db, viewer, is_anyone_left: left > 0)
    Course {
      topic_id,
      title: topic.title,
      state: course_state(
        taught?.latest.stage,
        is_to_teach_again: to_teach_again is not none,
        is_anyone_cleared: cleared > 0,
        is_anyone_left: left > 0,
      ),
      cleared,
      size: worker_ids.size,
      lesson: to_teach_again else taught?.latest,
      may_start: teaching.may_start(db, viewer, crew_id, crew, topic_id),
    }
  })
}

// People come and go, so the last verdict alone doesn't say whether today's crew is cleared.
table course_state(
  latest: Stage?,
  is_to_teach_again: Bool,
  is_anyone_cleared: Bool,
  is_anyone_left: Bool,
) -> CourseState {
  _                    | true | _     | _     => :sent_back
  some(:teaching)      | _    | _     | _     => :teaching
  some(:ready)         | _    | _     | _     => :ready
  some(:checking)      | _    | _     | _     => :checking
  some(:rechecks_done) | _    | _     | true  => :catching_up
  _                    | _    | true  | false => :cleared
  _                    | _    | true  | true  => :catching_up
  _                    | _    | false | _     => :not_taught
}

// The table never calls a crew cleared while anyone is left. Counting who is left is only tested.
claim every latest: Stage? {
  every is_to_teach_again: Bool {
    every is_anyone_cleared: Bool {
      course_state(latest, is_to_teach_again, is_anyone_cleared, true) != :cleared
    }
  }
}

// A crew's lessons on one topic this season. `earlier_ids` has the oldest first.
data Taught { crew_id: Text, topic_id: Text, earlier_ids: List<Text>, latest: LessonSummary }

// Returns none if it hasn't had any.
fn taught_this_season(db: State, viewer: Viewer, crew_id: Str, topic_id: Str) -> Taught? {
  var ids = db.lesson_ids_this_season(crew_id, topic_id)
  latest = summary(db, viewer, try ids.pop())
  Taught { crew_id, topic_id, earlier_ids: ids, latest }
}

// The whole rule on "Teach again". While a crew is that, this returns the lesson that sent it back.
fn Taught.to_teach_again(self, db: State, viewer: Viewer, is_anyone_left: Bool) -> LessonSummary? {
  if not is_anyone_left { return none }
  match @latest.stage {
    :teaching | :ready | :checking => none
    :sent_back => @latest

    // Teaching a few of a crew that was sent back mustn't hide the rest.
    :cleared | :rechecks_done => {
      id = try @earlier_ids.last_where(it => access.lesson(db, viewer, it).stage() is :sent_back)
      needs_lesson = db.worker_ids(@crew_id)
        .any(it => statuses.status(db, viewer, it, @topic_id) is :needs_lesson)
      if needs_lesson { summary(db, viewer, id) } else { none }
    }
  }
}

// Whether a lesson's screen offers the viewer the next one. Only the crew's latest on its topic
// does, and the one that's to be taught again.
pub fn offers_next_lesson(db: State, viewer: Viewer, id: Str, lesson: Lesson, crew: Crew) -> Bool {
  Lesson { crew_id, topic_id, .. } = lesson
  if not teaching.may_start(db, viewer, crew_id, crew, topic_id) { return false }
  taught = taught_this_season(db, viewer, crew_id, topic_id) else return false
  taught.latest.id == id or taught.to_teach_again(db, viewer, is_anyone_left: true)?.id == id
}

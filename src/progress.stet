// How far each crew has got with each topic.
import fields
import server/backend { User }
import ../share/stages { CourseState, Stage, Status }
import ./access { Viewer }
import ./crews { ListedCrew }
import ./state { Crew, State }
import ./statuses
import ./teaching
import ./workers

pub data LessonSummary {
  key id: Text,
  topic: Text,
  round: Int,
  season: Text,
  stage: Stage,
  attended: Int,
  at: Moment,
}

// One crew and one topic that it needs. `cleared` counts those who are in the crew now, and
// `lesson` is the one that its state goes by.
pub data Course {
  key topic_id: Text,
  title: Text,
  state: CourseState,
  cleared: Int,
  size: Int,
  lesson: LessonSummary?,
  may_start: Bool,
}

// `statuses` has one for each of the crew's courses, in their order.
pub data Member { key id: Text, name: Text, staff_number: Text, statuses: List<Status> }

pub Member is fields.Fields

pub data CrewPage {
  crew: ListedCrew,
  courses: List<Course>,
  members: List<Member>,
  lessons: List<LessonSummary>,
}

// The last two count workers.
pub data CrewProgress {
  listed: ListedCrew,
  courses: List<Course>,
  size: Int,
  fully_cleared: Int,
  with_failure: Int,
}

export query of_crews(user: User, db: State) -> List<CrewProgress> {
  of_each(db, access.viewer(user))
}

pub fn of_each(db: State, viewer: Viewer) -> List<CrewProgress> {
  access.crews(db, viewer).map(((id, crew)) => {
    topics = db.topics_for(crew)
    each_readiness = db.worker_ids(id).map(worker_id => {
      workers.readiness(topics.map(((topic_id, _)) => access.mark(db, viewer, worker_id, topic_id)))
    })

    CrewProgress {
      listed: crews.listed(db, id, crew),
      courses: courses(db, viewer, id, crew),
      size: each_readiness.size,
      fully_cleared: each_readiness.count(it => it is :fully_cleared),
      with_failure: each_readiness.count(it => it is :has_failure),
    }
  })
}

export query of_crew(user: User, db: State, id: Text) -> CrewPage {
  viewer = access.viewer(user)
  crew = access.crew(db, viewer, id)
  newest_first = db.lesson_ids(id).sorted().reversed()
  CrewPage {
    crew: crews.listed(db, id, crew),
    courses: courses(db, viewer, id, crew),
    members: members(db, viewer, id, crew),
    lessons: newest_first.map(lesson_id => summary(db, viewer, lesson_id)),
  }
}

fn courses(db: State, viewer: Viewer, crew_id: Str, crew: Crew) -> List<Course> {
  worker_ids = db.worker_ids(crew_id)
  db.topics_for(crew).map(((topic_id, topic)) => {
    lesson = deciding_lesson_id(db, viewer, crew_id, topic_id).map(id => summary(db, viewer, id))
    left = teaching.count_left(db, viewer, worker_ids, topic_id)
    cleared = worker_ids.size - left
    Course {
      topic_id,
      title: topic.title,
      state: course_state(lesson?.stage, is_anyone_cleared: cleared > 0, is_anyone_left: left > 0),
      cleared,
      size: worker_ids.size,
      lesson,
      may_start: teaching.may_start(db, viewer, crew_id, crew, topic_id),
    }
  })
}

// A course goes by this season's latest lesson. But while anyone still needs a lesson and none is
// open, it goes by the latest that was sent back, so teaching a few doesn't hide the rest.
pub fn deciding_lesson_id(db: State, viewer: Viewer, crew_id: Str, topic_id: Str) -> Text? {
  ids = db.lesson_ids_this_season(crew_id, topic_id)
  if ids.size > 1
      and db.open_lesson_id(crew_id, topic_id) is none
      and ids.last_where(id => access.lesson(db, viewer, id).stage() is :sent_back)
        is some(sent_back)
      and db.worker_ids(crew_id)
        .any(id => statuses.status(db, viewer, id, topic_id) is :needs_lesson) {
    return sent_back
  }

  ids.last()
}

// People come and go, so the last verdict alone doesn't say whether today's crew is cleared.
table course_state(stage: Stage?, is_anyone_cleared: Bool, is_anyone_left: Bool) -> CourseState {
  some(:teaching)      | _     | _     => :teaching
  some(:ready)         | _     | _     => :ready
  some(:checking)      | _     | _     => :checking
  some(:sent_back)     | _     | true  => :sent_back
  some(:rechecks_done) | _     | true  => :catching_up
  _                    | true  | false => :cleared
  _                    | true  | true  => :catching_up
  _                    | false | _     => :not_taught
}

// The table never calls a crew cleared while anyone is left. Counting who is left is only tested.
claim every stage: Stage? {
  every is_anyone_cleared: Bool { course_state(stage, is_anyone_cleared, true) != :cleared }
}

fn members(db: State, viewer: Viewer, crew_id: Str, crew: Crew) -> List<Member> {
  topics = db.topics_for(crew)
  db.worker_ids(crew_id).map(id => {
    worker = access.worker(db, viewer, id)
    Member {
      id,
      name: worker.name,
      staff_number: worker.staff_number,
      statuses: topics.map(((topic_id, _)) => statuses.status(db, viewer, id, topic_id)),
    }
  })
}

pub fn summary(db: State, viewer: Viewer, id: Str) -> LessonSummary {
  lesson = access.lesson(db, viewer, id)
  LessonSummary {
    id,
    topic: access.topic(db, lesson.topic_id).title,
    round: lesson.round,
    season: access.season(db, lesson.season).name,
    stage: lesson.stage(),
    attended: lesson.attendees.size,
    at: lesson.last_step().at,
  }
}

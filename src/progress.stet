// How far each crew has got with each topic.
import fields
import server/backend { User }
import ../share/stages { Stage, Status }
import ./access { Viewer }
import ./crews { ListedCrew }
import ./state { Crew, State }
import ./statuses

pub data LessonSummary {
  key id: Text,
  topic: Text,
  round: Int,
  stage: Stage,
  attended: Int,
  at: Moment,
}

// One crew and one topic that it needs. `cleared` counts those who are in the crew now.
pub data Course {
  key topic_id: Text,
  title: Text,
  cleared: Int,
  size: Int,
  latest: LessonSummary?,
  may_start: Bool,
}

// `statuses` has one for each of the crew's courses, in their order.
pub data Member { key id: Text, name: Text, staff_number: Text, statuses: List<Status> }

pub Member is fields.Fields

pub data CrewPage {
  crew: ListedCrew,
  courses: List<Course>,
  members: List<Member>,
  lessons: List<LessonSummary>,
}

export query of_crew(user: User, db: State, id: Text) -> CrewPage {
  viewer = access.viewer(user)
  crew = access.crew(db, viewer, id)
  newest_first = db.lesson_ids(id).sorted().reversed()
  CrewPage {
    crew: crews.listed(db, id, crew),
    courses: courses(db, viewer, id, crew),
    members: members(db, viewer, id, crew),
    lessons: newest_first.map(lesson_id => summary(db, viewer, lesson_id)),
  }
}

fn courses(db: State, viewer: Viewer, crew_id: Str, crew: Crew) -> List<Course> {
  db.topics_for(crew).map(((topic_id, topic)) => {
    latest = db.latest_lesson_id(crew_id, topic_id).map(id => summary(db, viewer, id))
    worker_ids = db.worker_ids(crew_id)
    cleared = worker_ids.count(id => access.mark(db, viewer, id, topic_id) == :cleared)
    may_start = viewer.leads(crew)
      and db.open_lesson_id(crew_id, topic_id) is none
      and cleared < worker_ids.size
    Course { topic_id, title: topic.title, cleared, size: worker_ids.size, latest, may_start }
  })
}

fn members(db: State, viewer: Viewer, crew_id: Str, crew: Crew) -> List<Member> {
  topics = db.topics_for(crew)
  db.worker_ids(crew_id).map(id => {
    worker = access.worker(db, viewer, id)
    Member {
      id,
      name: worker.name,
      staff_number: worker.staff_number,
      statuses: topics.map(((topic_id, _)) => statuses.status(db, viewer, id, topic_id)),
    }
  })
}

fn summary(db: State, viewer: Viewer, id: Str) -> LessonSummary {
  lesson = access.lesson(db, viewer, id)
  LessonSummary {
    id,
    topic: access.topic(db, lesson.topic_id).title,
    round: lesson.round,
    stage: lesson.stage(),
    attended: lesson.attendees.size,
    at: lesson.last_step().at,
  }
}

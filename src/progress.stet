// How far each crew has got with each topic.
import server/backend { User }
import ../share/stages { Stage }
import ./access { Viewer }
import ./crews { ListedCrew }
import ./state { Crew, State, Topic }

pub data LessonSummary {
  key id: Text,
  topic: Text,
  round: Int,
  stage: Stage,
  attended: Int,
  at: Moment,
}

// One crew and one topic that it needs.
pub data Course {
  key topic_id: Text,
  title: Text,
  cleared_ids: List<Text>,
  latest: LessonSummary?,
  may_start: Bool,
}

pub data CrewPage { crew: ListedCrew, courses: List<Course>, lessons: List<LessonSummary> }

export query of_crew(user: User, db: State, id: Text) -> CrewPage {
  viewer = access.viewer(user)
  crew = access.crew(db, viewer, id)
  newest_first = db.lesson_ids(id).sorted().reversed()
  CrewPage {
    crew: crews.listed(db, id, crew),
    courses: courses(db, viewer, id, crew),
    lessons: newest_first.map(lesson_id => summary(db, viewer, lesson_id)),
  }
}

fn courses(db: State, viewer: Viewer, crew_id: Str, crew: Crew) -> List<Course> {
  db.topics_for(crew).map(((topic_id, topic)) => {
    latest = db.latest_lesson_id(crew_id, topic_id).map(id => summary(db, viewer, id))
    worker_ids = db.worker_ids(crew_id)
    cleared_ids = worker_ids.filter(id => access.mark(db, viewer, id, topic_id) == :cleared)
    may_start = viewer.leads(crew)
      and db.open_lesson_id(crew_id, topic_id) is none
      and cleared_ids.size < worker_ids.size
    Course { topic_id, title: topic.title, cleared_ids, latest, may_start }
  })
}

fn summary(db: State, viewer: Viewer, id: Str) -> LessonSummary {
  lesson = access.lesson(db, viewer, id)
  LessonSummary {
    id,
    topic: access.topic(db, lesson.topic_id).title,
    round: lesson.round,
    stage: lesson.stage(),
    attended: lesson.attendees.size,
    at: lesson.last_step().at,
  }
}

// The first screen of the manager, for the whole hotel, and of a leader, for their own crews.
import ./access { Viewer }
import ./progress { CrewProgress, LessonSummary }
import ./state { State }

pub data Task { crew_id: Text, crew: Text, lesson: LessonSummary }

pub data TopicHeading { id: Text, title: Text }

// `tasks` has the longest wait first. `topics` has those that any of `crews` needs.
pub data Overview {
  is_manager: Bool,
  season: Text,
  has_topics: Bool,
  crews: List<CrewProgress>,
  topics: List<TopicHeading>,
  tasks: List<Task>,
}

pub fn overview(db: State, viewer: Viewer) -> Overview {
  crews = progress.of_each(db, viewer)
  is_manager = viewer.role() is :manager
  all_topics = access.topics(db, viewer)
  needed = all_topics.filter(((id, _)) => {
    crews.any(crew => crew.size > 0 and crew.courses.any(course => course.topic_id == id))
  })

  tasks = crews.flat_map(crew => {
    lessons = if is_manager { to_check(db, viewer, crew) } else { to_teach(db, viewer, crew) }
    lessons.map(lesson => Task { crew_id: crew.listed.id, crew: crew.listed.details.name, lesson })
  })

  Overview {
    is_manager,
    season: access.season(db, db.current_season()).name,
    has_topics: not all_topics.is_empty(),
    crews,
    topics: needed.map(((id, topic)) => TopicHeading { id, title: topic.title }),
    tasks: tasks.sorted_by(task => task.lesson.at),
  }
}

// This doesn't go by the crew's courses, since a lesson stays open when its topic is retired.
fn open_lessons(db: State, viewer: Viewer, crew: CrewProgress) -> List<LessonSummary> {
  db.open_lesson_ids(crew.listed.id).map(id => progress.summary(db, viewer, id))
}

fn to_check(db: State, viewer: Viewer, crew: CrewProgress) -> List<LessonSummary> {
  open_lessons(db, viewer, crew).filter(lesson => lesson.stage is :ready | :checking)
}

fn to_teach(db: State, viewer: Viewer, crew: CrewProgress) -> List<LessonSummary> {
  sent_back = crew.courses.filter(course => course.state is :sent_back)
  open_lessons(db, viewer, crew) + sent_back.filter_map(course => course.lesson)
}

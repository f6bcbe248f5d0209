// Where each worker is with each topic.
import server/backend { User }
import ../share/stages { Mark, Status }
import ./access { Viewer }
import ./lesson { Finding }
import ./state { Crew, Standing, State, Topic, Worker }

// `is_called` is none unless they're ticked for an open lesson.
table status_from(mark: Mark?, is_called: Bool?) -> Status {
  some(:cleared)      | _           => :cleared
  _                   | some(true)  => :called
  _                   | some(false) => :attended
  some(:failed)       | none        => :failed
  some(:needs_lesson) | none        => :needs_lesson
  some(:due_again)    | none        => :due_again
  none                | none        => :not_taught
}

// Nobody is shown as cleared unless they are, and nobody who is cleared is shown as anything else.
claim every mark: Mark? {
  every is_called: Bool? {
    (status_from(mark, is_called) == :cleared) == (mark == :cleared)
  }
}

pub fn status(db: State, viewer: Viewer, worker_id: Str, topic_id: Str) -> Status {
  claim if succeeds {
    (result == :cleared) == (state.saved_mark(db, worker_id, topic_id) == :cleared)
  }

  mark = access.mark(db, viewer, worker_id, topic_id)
  status_from(mark, access.is_called(db, viewer, worker_id, topic_id))
}

// `failure` is the result that still holds them back, and `decided` is when their last check was
// signed off.
pub data TopicStatus {
  key topic_id: Text,
  title: Text,
  status: Status,
  points: List<Text>,
  failure: Finding?,
  decided: Moment?,
}

export query of_worker(user: User, db: State, id: Text) -> List<TopicStatus> {
  viewer = access.viewer(user)
  topic_statuses(db, viewer, id, access.worker(db, viewer, id))
}

pub data OwnStatus { name: Text, staff_number: Text, crew: Text?, topics: List<TopicStatus> }

// Returns none if the viewer isn't on the roster.
pub fn own(db: State, viewer: Viewer) -> OwnStatus? {
  (id, worker) = try db.worker_with_account(viewer.id)
  OwnStatus {
    name: worker.name,
    staff_number: worker.staff_number,
    crew: db.crew_of(worker)?.name,
    topics: topic_statuses(db, viewer, id, worker),
  }
}

fn topic_statuses(db: State, viewer: Viewer, id: Str, worker: Worker) -> List<TopicStatus> {
  claim if succeeds {
    every shown in result {
      (shown.status == :cleared) == (state.saved_mark(db, id, shown.topic_id) == :cleared)
    }
  }

  records = db.topics.all().to_list().map(((topic_id, topic)) => TopicRecord {
    topic_id,
    topic,
    standing: access.standing(db, viewer, id, topic_id),
    is_called: access.is_called(db, viewer, id, topic_id),
  })

  relevant_statuses(db.crew_of(worker), records)
}

// All that a worker's screen reads of the private rows, for one topic.
data TopicRecord { topic_id: Text, topic: Topic, standing: Standing?, is_called: Bool? }

fn relevant_statuses(crew: Crew?, records: [TopicRecord]) -> List<TopicStatus> {
  records.filter(it => is_relevant(crew, it)).map(it => TopicStatus {
    topic_id: it.topic_id,
    title: it.topic.title,
    status: status_from(it.standing?.mark, it.is_called),
    points: it.topic.points(),
    failure: if it.standing?.mark == :failed { it.standing?.finding } else { none },
    decided: it.standing?.at,
  })
}

// A worker's list has what their crew needs, and any lesson that they're in the middle of. Once
// they have left, it has what they were checked on.
fn is_relevant(crew: Crew?, record: TopicRecord) -> Bool {
  if record.is_called is not none { return true }
  if crew is some(own) { own.needs(record.topic) } else { record.standing is not none }
}

// The topics that crews are taught, and how each one is checked.
import calls { Edit }
import unicode
import server/backend { Staff, Tx, User }
import ../share/departments { Department }
import ./access
import ./state { Checklist, FailureLimit, Name, SampleSize, State, Topic }

pub data Details {
  title: Name,
  department: Department? = none,
  checklist: Checklist = "",
  sample_size: SampleSize = 3,
  failure_limit: FailureLimit = 0,
}

pub data ListedTopic { key id: Text, details: Details, points: List<Text>, is_retired: Bool }

fn details_of(topic: Topic) -> Details {
  Topic { title, department, checklist, sample_size, failure_limit, .. } = topic
  Details { title, department, checklist, sample_size, failure_limit }
}

export query list(user: User, db: State) -> List<ListedTopic> {
  access.topics(db, access.viewer(user)).map(((id, topic)) => ListedTopic {
    id,
    details: details_of(topic),
    points: topic.points(),
    is_retired: topic.is_retired,
  })
}

export mutation add(_: Staff, edit db: State, edit tx: Tx, details: Details) -> Text {
  id = tx.new_id()
  db.topics.insert(id, checked_topic(db, id, details))
  id
}

// A check whose names have been drawn keeps the checklist and the limit that it was drawn with.
export mutation update(_: Staff, edit db: State, id: Text, change: Edit<Details>) -> Details {
  saved = access.topic(db, id)
  details = change.over(details_of(saved))
  db.topics.put(id, Topic { ..checked_topic(db, id, details), is_retired: saved.is_retired })
  details
}

// Crews no longer need a retired topic, but its lessons and results are kept.
export mutation set_retired(_: Staff, edit db: State, id: Text, is_retired: Bool) {
  db.topics.put(id, Topic { ..access.topic(db, id), is_retired })
}

// Refuses details that make no sense together, or that clash with another topic's.
fn checked_topic(db: State, id: Str, details: Details) -> Topic {
  Details { title, department, checklist, sample_size, failure_limit } = details
  if failure_limit >= sample_size {
    fail calls.invalid(
      "Allow fewer failures than the number drawn, or no crew could ever be sent back.",
      field: "failure_limit",
    )
  }

  for (other_id, other) in db.topics.all().to_list() {
    if other_id != id and unicode.name_key(other.title) == unicode.name_key(title) {
      fail calls.invalid("There's already a topic with that title.", field: "title")
    }
  }

  Topic { title, department, checklist, sample_size, failure_limit }
}

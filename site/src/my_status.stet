// A worker's own status, which is all that they see.
import ../../share/stages { Status }
import ../../src/statuses { OwnStatus, TopicStatus }
import ./badges { StatusBadge }
import ./called_row { Feedback }

pub view MyStatus(own: OwnStatus) {
  live cleared = own.topics.count(topic => topic.status is :cleared)

  <div class="stack mine">
    <div class="pass">
      <p><bdi>{own.crew else ""}</bdi></p>
      <h1><bdi>{own.name}</bdi></h1>
      <p>"No. {own.staff_number}"</p>
      <div class="segments" aria-hidden="true">
        for i in 0..own.topics.size { <span class.filled={i < @cleared}></span> }
      </div>
      <p role="status">"Topics cleared: {@cleared} of {own.topics.size}"</p>
    </div>
    for topic in own.topics.sorted_by(it => urgency(it.status)) { <TopicCard topic={topic}/> }
  </div>
}

// What the worker has to act on comes first.
table urgency(status: Status) -> Int {
  :called       => 0
  :failed       => 1
  :needs_lesson => 2
  :attended     => 3
  :not_taught   => 4
  :cleared      => 5
}

table advice(status: Status) -> Str {
  :not_taught   => "Your crew leader will teach you this."
  :attended     => "You attended the lesson. Wait for the result of your crew's check."
  :called       => "Please go to the training manager for your check."
  :needs_lesson => "Your crew needs another lesson. Please attend it."
  :failed       => "Attend the next lesson. The manager will then check you again."
  :cleared      => "You are cleared. Well done."
}

view TopicCard(topic: TopicStatus) {
  <article class="card stack" class.called={topic.status is :called}>
    <header class="row">
      <h2><bdi>{topic.title}</bdi></h2>
      <StatusBadge status={topic.status}/>
    </header>
    <p>{advice(topic.status)}</p>
    if topic.failure is some(finding) { <Feedback finding={finding}/> }
    if topic.status is not :cleared and not topic.points.is_empty() {
      <details>
        <summary>"What to know"</summary>
        <ul class="points">
          for point in topic.points { <li><bdi>{point}</bdi></li> }
        </ul>
      </details>
    }
  </article>
}

// The topics, with what the manager will ask about each.
import ../../src/topics { ListedTopic }
import ./layout { Shell }

view TopicsScreen() at "/topics" in Shell {
  live all = await Server.topics.list()

  <title>"Topics"</title>
  <header>
    <hgroup>
      <h1>"Topics"</h1><p>"What crews are taught, and what's asked at a spot check."</p>
    </hgroup>
  </header>
  if @all.is_empty() { <p class="empty">"There are no topics yet."</p> }
  <div class="tiles">
    for topic in @all { <TopicCard topic={topic}/> }
  </div>
}

view TopicCard(topic: ListedTopic) {
  live details = topic.details

  <article class="card stack topic">
    <hgroup>
      <h2 dir="auto">{@details.title}</h2>
      <p>{@details.department?.label else "Every crew"}</p>
    </hgroup>
    <ul class="points">
      for point in topic.points { <li dir="auto">{point}</li> }
    </ul>
    <footer class="row">
      <span class="badge">
        "{@details.sample_size} drawn, {limit_words(@details.failure_limit)}"
      </span>
    </footer>
  </article>
}

pub fn limit_words(limit: Int) -> Text {
  if limit == 0 { "all must pass" } else { "{limit} may fail" }
}

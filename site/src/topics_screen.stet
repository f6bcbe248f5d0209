// The topics, with what the manager will ask about each.
import icons { Icon }
import ../../src/account
import ../../src/topics { ListedTopic }
import ./layout { Shell }
import ./topic_forms { NewTopicDialog, TopicEditor }
import ./words

view TopicsScreen() at "/topics" in Shell {
  live me = await Server.account.me()
  live all = await Server.topics.list()
  live is_manager = @me.role is :manager
  var is_adding = false

  <title>"Topics"</title>
  <header>
    <hgroup>
      <h1>"Topics"</h1><p>"What crews are taught, and what's asked at a spot check."</p>
    </hgroup>
    if @is_manager {
      <button class="primary" on.click={@is_adding = true}>
        <Icon name={icons.plus}/>"New topic"
      </button>
    }
  </header>
  if @all.is_empty() { <p class="empty">"There are no topics yet."</p> }
  <div class="tiles">
    for topic in @all.sorted_by(it => it.is_retired) {
      <TopicCard topic={topic} may_edit={@is_manager}/>
    }
  </div>
  if @is_adding { <NewTopicDialog on.close={@is_adding = false}/> }
}

view TopicCard(topic: ListedTopic, may_edit: Bool) {
  live details = topic.details
  var is_editing = false

  <article class="card stack topic" class.retired={topic.is_retired}>
    <hgroup>
      <h2><bdi>{@details.title}</bdi></h2>
      <p>
        if topic.is_retired { "Retired" } else { {@details.department?.label else "Every crew"} }
      </p>
    </hgroup>
    <ul class="points">
      for point in topic.points { <li dir="auto">{point}</li> }
    </ul>
    <footer class="row">
      <span class="badge">
        "{@details.sample_size} drawn, {words.limit(@details.failure_limit)}"
      </span>
      if may_edit {
        verb = if topic.is_retired { "Restore" } else { "Retire" }
        <button
          class="ghost small end"
          aria-label="{verb} {@details.title}"
          on.click={await Server.topics.set_retired(topic.id, not topic.is_retired)}
        >
          {verb}
        </button>
        <button class="small" aria-label="Edit {@details.title}" on.click={@is_editing = true}>
          "Edit"
        </button>
      }
    </footer>
    if @is_editing {
      <TopicEditor topic={topic} on.close={@is_editing = false}/>
    }
  </article>
}

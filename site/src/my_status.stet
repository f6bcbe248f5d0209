// A worker's own status, which is all that they see.
import locale
import ../../share/stages { Status }
import ../../src/statuses { OwnStatus, TopicStatus }
import ./badges
import ./called_row { Feedback }
import ./phrases { Language }

pub view MyStatus(own: OwnStatus) {
  var language = Language.from_name(Storage.get(:device, "language") else "") else Language.english

  fn choose(choice: Language) {
    @language = choice
    _ = Storage.set(:device, "language", choice.name)
  }

  <div class="stack mine" lang={@language.code} dir={@language.direction}>
    <div class="segmented" role="group" aria-label="Language" dir="ltr">
      for choice in Language.all {
        <button lang={choice.code} aria-pressed={choice == @language} on.click={choose(choice)}>
          {choice.own_name}
        </button>
      }
    </div>
    <Pass own={own} language={@language}/>
    for topic in own.topics.sorted_by(it => urgency(it.status)) {
      <TopicCard topic={topic} language={@language}/>
    }
  </div>
}

// What the worker has to act on comes first.
table urgency(status: Status) -> Int {
  :called       => 0
  :failed       => 1
  :needs_lesson => 2
  :attended     => 3
  :not_taught   => 4
  :due_again    => 4
  :cleared      => 5
}

view Pass(own: OwnStatus, language: Language) {
  live cleared = own.topics.count(topic => topic.status is :cleared)

  <div class="pass">
    if own.crew is some(crew) { <p><bdi>{crew}</bdi></p> }
    <h1><bdi>{own.name}</bdi></h1>
    <p>"{language.say(:staff_number)}: " <bdi>{own.staff_number}</bdi></p>
    <div class="segments" aria-hidden="true">
      for i in 0..own.topics.size { <span class.filled={i < @cleared}></span> }
    </div>
    <p role="status">
      "{language.say(:topics_cleared)}: " <b dir="ltr">"{@cleared}/{own.topics.size}"</b>
    </p>
  </div>
}

view TopicCard(topic: TopicStatus, language: Language) {
  <article class="card stack" class.called={topic.status is :called}>
    <header class="row">
      <h2><bdi>{topic.title}</bdi></h2>
      <span class="badge {badges.status_look(topic.status).1}">
        {language.say(:label(topic.status))}
      </span>
    </header>
    if topic.status is :failed and topic.failure?.outcome == :no_show {
      <p>{language.say(:no_show)}</p>
    }
    // The date is in figures, since a month's name would be in the browser's language.
    if topic.status is :due_again
        and topic.decided is some(at)
        and locale.local_date(at) is some(day) {
      <p>"{language.say(:was_cleared)}: " <bdi dir="ltr">"{day}"</bdi></p>
    }
    <p>{language.say(:advice(topic.status))}</p>
    if topic.failure is some(finding) {
      <Feedback finding={finding} heading={language.say(:missed)}/>
    }
    if topic.status is not :cleared and not topic.points.is_empty() {
      <details>
        <summary>{language.say(:what_to_know)}</summary>
        <ul class="points">
          for point in topic.points { <li><bdi>{point}</bdi></li> }
        </ul>
      </details>
    }
  </article>
}

// What needs doing, and how far the crews have got.
import icons { Icon }
import widgets/relative_time { RelativeTime }
import ../../share/stages { Stage }
import ../../src/overview { Overview, Task }
import ./badges { StageBadge }
import ./board { Board }

pub view OverviewPanel(shown: Overview) {
  live staffed = shown.crews.filter(crew => crew.size > 0)
  live needs_workers =
    shown.is_manager and shown.has_topics and not shown.crews.is_empty() and @staffed.is_empty()

  <title>"Overview"</title>
  <header>
    <hgroup>
      <h1>
        if shown.is_manager { "Is the hotel ready?" } else { "Are your crews ready?" }
      </h1>
      <p>"A worker is fully cleared once they're cleared on every topic that their crew needs."</p>
    </hgroup>
    <div class="row">
      <span class="badge season"><Icon name={icons.calendar}/><bdi>{shown.season}</bdi></span>
      if shown.is_manager { <a class="button" href="/seasons">"Seasons"</a> }
    </div>
  </header>
  if not shown.topics.is_empty() or not shown.tasks.is_empty() {
    <Figures shown={shown}/>
    <section>
      <h2>
        if shown.is_manager { "Waiting for you" } else { "In progress" }
      </h2>
      if shown.tasks.is_empty() { <p class="muted">"Nothing is waiting."</p> }
      <ul class="list tasks">
        for task in shown.tasks key task.lesson.id {
          <TaskRow task={task} is_manager={shown.is_manager}/>
        }
      </ul>
    </section>
    <section>
      <h2>"Crews and topics"</h2>
      if @needs_workers { <EmptyCrews/> } else { <Board crews={@staffed} topics={shown.topics}/> }
    </section>
  } else if @needs_workers {
    <EmptyCrews/>
  } else if shown.is_manager {
    <FirstSteps/>
  } else {
    <p class="empty">"The training manager hasn't given you a crew with workers and topics yet."</p>
  }
}

view Figures(shown: Overview) {
  live workers = shown.crews.sum(crew => crew.size)
  live cleared = shown.crews.sum(crew => crew.fully_cleared)
  live courses = shown.crews.filter(crew => crew.size > 0).flat_map(crew => crew.courses)

  <dl class="stats">
    <div>
      <dt>"Fully cleared"</dt>
      <dd>"{@cleared} of {@workers}"</dd>
      <dd>
        <progress
          aria-label="Workers who are fully cleared"
          value={@cleared}
          max={@workers}
        ></progress>
      </dd>
    </div>
    <div>
      <dt>"Checks waiting"</dt>
      <dd>"{shown.tasks.count(task => task.lesson.stage is :ready | :checking)}"</dd>
    </div>
    <div>
      <dt>"Lessons to teach again"</dt>
      <dd>"{@courses.count(course => course.state is :sent_back)}"</dd>
    </div>
    <div>
      <dt>"Workers with a failure"</dt>
      <dd>"{shown.crews.sum(crew => crew.with_failure)}"</dd>
    </div>
  </dl>
}

table next_step(stage: Stage, is_manager: Bool) -> Str {
  :ready     | true  => "Go to the draw"
  :checking  | true  => "Record results"
  :checking  | false => "See who is drawn"
  :teaching  | false => "Take attendance"
  :sent_back | false => "See what was missed"
  _          | _     => "Open"
}

view TaskRow(task: Task, is_manager: Bool) {
  live lesson = task.lesson

  <li>
    <div>
      <b><bdi>{task.crew}</bdi> " · " <bdi>{@lesson.topic}</bdi></b>
      <small>"{@lesson.attended} attended · " <RelativeTime at={@lesson.at} is_past={true}/></small>
    </div>
    <span class="wide-only"><StageBadge stage={@lesson.stage}/></span>
    <a class="button" href="/lessons/{@lesson.id}">{next_step(@lesson.stage, is_manager)}</a>
  </li>
}

view EmptyCrews() {
  <div class="empty">
    <p>"The crews are empty. Open a crew to paste in its workers."</p>
    <a class="button" href="/crews">"Go to Crews"</a>
  </div>
}

view FirstSteps() {
  <div class="tiles">
    <a class="card stack" href="/topics">
      <Icon name={icons.book_open}/>
      <h2>"1. Write the topics"</h2>
      <p class="muted">
        "Say what you'll ask, how many people to draw, and how many of them may fail."
      </p>
    </a>
    <a class="card stack" href="/people">
      <Icon name={icons.key_round}/>
      <h2>"2. Invite the crew leaders"</h2>
      <p class="muted">"They teach each topic, tick who attended, and tell you when to come."</p>
    </a>
    <a class="card stack" href="/crews">
      <Icon name={icons.users}/>
      <h2>"3. Fill the crews"</h2>
      <p class="muted">"Give each crew a leader, and paste in its workers from a spreadsheet."</p>
    </a>
  </div>
}

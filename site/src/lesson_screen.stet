// One lesson, from its attendance to its verdict.
import locale
import router
import ../../src/lesson_page { Event }
import ../../src/teaching
import ./attendance { Roll }
import ./badges { StageBadge }
import ./layout { Shell }
import ./spot_check { DrawPanel, SpotCheck }

view LessonScreen(id: Text) at "/lessons/{id}" in Shell {
  live page = await Server.lesson_page.show(id)

  <title>"{@page.topic} · {@page.crew}"</title>
  <header>
    <hgroup>
      <h1><bdi>{@page.topic}</bdi></h1>
      <p>
        <a href="/crews/{@page.crew_id}"><bdi>{@page.crew}</bdi></a>
        " · Lesson {@page.round} · "
        <bdi>{@page.season}</bdi>
      </p>
    </hgroup>
    <StageBadge stage={@page.stage}/>
    if @page.may_teach_again {
      <button
        class="primary"
        on.click={
          next_id = await Server.teaching.start(@page.crew_id, @page.topic_id)
          router.push("/lessons/{next_id}")
        }
      >
        if @page.stage is :sent_back { "Teach it again" } else { "Teach the rest" }
      </button>
    }
  </header>
  <Timeline events={@page.events}/>
  <div class="with-aside">
    <div class="parts">
      if @page.needs_another_manager {
        <div class="alert warning">
          "You took part in this lesson, so another manager has to check it."
        </div>
      }
      if @page.stage is :ready { <DrawPanel page={@page}/> }
      if @page.check is some(check) { <SpotCheck page={@page} check={check}/> }
      <Roll page={@page}/>
    </div>
    if not @page.points.is_empty() {
      <aside class="card stack">
        <h2>"Checklist"</h2>
        <ul class="points">
          for point in @page.points { <li dir="auto">{point}</li> }
        </ul>
      </aside>
    }
  </div>
}

view Timeline(events: List<Event>) {
  <ol class="timeline">
    for event in events {
      <li class.done={event.done is not none}>
        <b>{event.what}</b>
        if event.done is some((who, at)) {
          <small><bdi>{who}</bdi></small>
          <small>"{locale.moment_date(at, :month_and_day)}, {locale.moment_time(at)}"</small>
        }
      </li>
    }
  </ol>
}

// One crew: what it has still to learn, and the lessons that it has had.
import locale
import router
import ../../src/account
import ../../src/progress { Course, LessonSummary }
import ../../src/teaching
import ./badges { CourseBadge, StageBadge }
import ./crew_forms { CrewEditor }
import ./layout { Shell }
import ./roster { Roster }
import ./words
import ./worker_forms { AddWorkersDialog }

view CrewScreen(id: Text) at "/crews/{id}" in Shell {
  live me = await Server.account.me()
  live page = await Server.progress.of_crew(id)
  live details = @page.crew.details
  var is_editing = false
  var is_adding = false

  <title>{@details.name}</title>
  <header>
    <hgroup>
      <h1><bdi>{@details.name}</bdi></h1>
      <p>"{@details.department.label} · {words.led_by(@page.crew.leader)}"</p>
    </hgroup>
    if @me.role is :manager {
      <button class="ghost" on.click={@is_editing = true}>"Edit crew"</button>
      <button on.click={@is_adding = true}>"Add workers"</button>
    }
  </header>
  <section>
    <h2>"Topics"</h2>
    if @page.courses.is_empty() {
      <p class="empty">"There are no topics for this department yet."</p>
    }
    <ul class="list courses">
      for course in @page.courses { <CourseRow crew_id={id} course={course}/> }
    </ul>
  </section>
  <section>
    <h2>"Workers"</h2>
    <Roster members={@page.members} courses={@page.courses}/>
  </section>
  if not @page.lessons.is_empty() {
    <section>
      <h2>"Lessons"</h2>
      <ul class="list lessons">
        for lesson in @page.lessons { <LessonRow lesson={lesson}/> }
      </ul>
    </section>
  }
  if @is_adding {
    <AddWorkersDialog crew_id={id} on.close={@is_adding = false}/>
  }
  if @is_editing {
    <CrewEditor crew={@page.crew} on.close={@is_editing = false}/>
  }
}

view CourseRow(crew_id: Text, course: Course) {
  <li>
    <div><bdi>{course.title}</bdi><small>"{course.cleared} of {course.size} cleared"</small></div>
    <CourseBadge course={course}/>
    if course.may_start {
      <button
        aria-label="Teach {course.title}"
        on.click={
          lesson_id = await Server.teaching.start(crew_id, course.topic_id)
          router.push("/lessons/{lesson_id}")
        }
      >
        "Teach"
      </button>
    } else if course.lesson is some(lesson) {
      <a class="button ghost" href="/lessons/{lesson.id}" aria-label="Open {course.title}">
        "Open"
      </a>
    }
  </li>
}

view LessonRow(lesson: LessonSummary) {
  <li>
    <div>
      <a href="/lessons/{lesson.id}"><bdi>{lesson.topic}</bdi>", lesson {lesson.round}"</a>
      <small>
        <bdi>{lesson.season}</bdi>" · {lesson.attended} attended · {locale.date_time(lesson.at)}"
      </small>
    </div>
    <StageBadge stage={lesson.stage}/>
  </li>
}

// The manager's report on which topics keep failing. It counts only checks that are signed off, in
// one season.
import server/backend { Staff }
import ../share/stages { Outcome }
import ./access { Viewer }
import ./lesson { Finding, Lesson }
import ./state { State }

pub data PastCheck { key lesson_id: Text, crew: Text, is_sent_back: Bool, at: Moment }

pub data MissedPoint { key point: Text, times: Int }

// `checks` has those that gave a crew a verdict, oldest first. The other figures cover rechecks
// too. `tested` and `failed` count each worker once, and the rest count each time. Not coming
// doesn't put someone among those two, since it says nothing about what was learned.
pub data TopicReport {
  key topic_id: Text,
  title: Text,
  checks: List<PastCheck>,
  sent_back: Int,
  keeps_failing: Bool,
  tested: Int,
  failed: Int,
  failed_results: Int,
  no_shows: Int,
  missed: List<MissedPoint>,
}

// With no season, it's for the current one. The worst topic comes first. One that's retired, or had
// nothing signed off in that season, is left out.
export query report(staff: Staff, db: State, season: Int? = none) -> List<TopicReport> {
  of_season(db, access.manager(staff), season else db.current_season())
}

// This is apart from its export so that a test can count its steps. The export takes a `Staff`,
// which only a server can make.
fn of_season(db: State, manager: Viewer, number: Int) -> List<TopicReport> {
  _ = access.season(db, number)
  reports = access.topics(db, manager).filter_map(((topic_id, topic)) => {
    if topic.is_retired { return none }
    lessons =
      db.lesson_ids_on_topic(number, topic_id).map(id => (id, access.lesson(db, manager, id)))
    signed = lessons.filter(((_, lesson)) => not lesson.is_open())
    if signed.is_empty() { none } else { on_topic(db, topic_id, topic.title, signed) }
  })

  reports.sorted_by(it => {
    (
      not it.keeps_failing,
      -per_mille(it.sent_back, it.checks.size),
      -per_mille(it.failed, it.tested),
    )
  })
}

fn on_topic(db: State, topic_id: Str, title: Str, lessons: [(Text, Lesson)]) -> TopicReport {
  with_verdict = lessons.filter(((_, lesson)) => lesson.stage() is not :rechecks_done)
  checks = with_verdict.map(((id, lesson)) => PastCheck {
    lesson_id: id,
    crew: db.crews.get(lesson.crew_id)?.name else panic("a crew is never removed"),
    is_sent_back: lesson.stage() is :sent_back,
    at: lesson.last_step().at,
  })

  failing = lessons.count(((_, lesson)) => is_failing(lesson))
  findings = lessons.flat_map(((_, lesson)) => lesson.findings.values())
  TopicReport {
    topic_id,
    title,
    checks: checks.sorted_by(check => check.at),
    sent_back: checks.count(check => check.is_sent_back),
    keeps_failing: keeps_failing(failing, checks.size),
    tested: count_workers(lessons, outcome => outcome is not :no_show),
    failed: count_workers(lessons, outcome => outcome is :failed),
    failed_results: findings.count(finding => finding.outcome is :failed),
    no_shows: findings.count(finding => finding.outcome is :no_show),
    missed: most_missed(findings),
  }
}

// How many workers had such an outcome at least once.
fn count_workers(lessons: [(Text, Lesson)], is_counted: fn(Outcome) -> Bool) -> Int {
  var worker_ids = Set<Text>()
  for (_, lesson) in lessons {
    for id, finding in lesson.findings {
      if is_counted(finding.outcome) { worker_ids.add(id) }
    }
  }

  worker_ids.size
}

// Absences can send a crew back too, but say nothing about the topic.
fn is_failing(lesson: Lesson) -> Bool {
  lesson.stage() is :sent_back
    and lesson.counted().any(id => lesson.findings.get(id)?.outcome == :failed)
}

// Once may be bad luck, and so may twice among dozens of checks.
fn keeps_failing(failing: Size, checks: Size) -> Bool { failing >= 2 and failing * 4 >= checks }

expect keeps_failing(2, 8) and not keeps_failing(2, 9) and not keeps_failing(1, 1)

fn most_missed(findings: [Finding]) -> List<MissedPoint> {
  var times = Map<Text, Int>()
  for point in findings.flat_map(finding => finding.missed) { times.get_or_insert(point, 0) += 1 }
  times.map((point, count) => MissedPoint { point, times: count }).sorted_by(it => -it.times)
}

fn per_mille(part: Int, whole: Int) -> Int {
  if whole == 0 { 0 } else { part * 1_000 / whole }
}

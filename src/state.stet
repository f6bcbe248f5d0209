// What the server saves. rules.stet has the rules that every change has to follow.
part invariants
part lookups
part rules
part rules/setup
part rules/roster
part rules/seasons
part rules/teaching
part rules/draw
part rules/impartiality
part rules/results
part rules/standings

import unicode
import server/members
import server/private_rows { Private }
import server/saved_state
import server/store
import ../share/departments { Department }
import ../share/stages { Mark }
import ./lesson { Draw, Finding, Lesson }
import ./roles { Role }

// A form shows the message that follows each `where`.
pub type Name = Text
  where not it.is_blank() and it.char_count() <= 100, "Enter a name of up to 100 characters."

pub type StaffNumber = Text
  where 1 <= it.size <= 20
      and it.bytes.all(byte => byte is 'a'..='z' | 'A'..='Z' | '0'..='9' | '-'),
    "Use up to 20 letters, digits or hyphens."

// What a worker may be given today. Some were saved before a digit was needed.
pub type NewStaffNumber = StaffNumber where it.bytes.any(byte => byte.is_digit())

// Two spellings with the same key are one staff number. Case doesn't count, and nor do the leading
// zeros of one that's all digits, which a spreadsheet adds and drops.
pub fn number_key(number: StaffNumber) -> Text {
  if number.bytes.all(byte => byte.is_digit()) {
    number.pad_start(20, fill: '0')
  } else {
    number.upper_ascii()
  }
}

pub proof fn leading_zero_keeps_key(bare: StaffNumber, padded: StaffNumber) {
  require bare.bytes.all(byte => byte is '0'..='9'), padded == "0{bare}"
  claim number_key(padded) == number_key(bare)
}

// One point to a line.
pub type Checklist = Text where it.char_count() <= 2_000, "Keep the list to 2,000 characters."

pub type SampleSize = Int where 1 <= it <= 50, "Choose a number from 1 to 50."
pub type FailureLimit = Int where 0 <= it <= 49, "Choose a number from 0 to 49."

// A topic with no department is for every crew.
pub data Topic {
  title: Name,
  department: Department?,
  checklist: Checklist,
  sample_size: SampleSize,
  failure_limit: FailureLimit,
  is_retired: Bool = false,
} where failure_limit < sample_size

pub fn Topic.points(self) -> List<Text> {
  var points = List<Text>()
  for line in @checklist.lines() {
    point = unicode.trim(line)
    if not point.is_empty() and not points.has(point) { points.push(point) }
  }

  points
}

pub data Crew { name: Name, department: Department, leader_id: Text? }

pub fn Crew.needs(self, topic: Topic) -> Bool {
  not topic.is_retired and (topic.department is none or topic.department == @department)
}

// A worker who has left has no crew, and keeps their record in case they come back.
// `former_accounts` gains one at its end whenever their account is taken from them.
pub data Worker {
  name: Name,
  staff_number: StaffNumber,
  crew_id: Text?,
  account_id: Text? = none,
  former_accounts: List<Text> = [],
}

pub fn Worker.with_account(self, account_id: Text?) -> Worker {
  var former_accounts = copy @former_accounts
  if @account_id is some(current) and account_id != current { former_accounts.push(current) }
  Worker { ..self, account_id, former_accounts }
}

// Only a number's spelling is unique here, and not its `number_key`, since earlier releases could
// save "09" and "9" as two workers. A rule stops any more from being saved.
pub data WorkerIndexes {
  crew: store.Index<Text>,
  staff_number: store.Index<Text>,
  number_key: store.Index<Text>,
  account: store.Index<Text>,
}

pub WorkerIndexes is store.Indexes<Text, Worker> {
  fn add_keys(edit self, _id: Text, worker: Worker) {
    @staff_number.add_unique(worker.staff_number.upper_ascii())
    @number_key.add(number_key(worker.staff_number))
    if worker.crew_id is some(crew_id) { @crew.add(crew_id) }
    if worker.account_id is some(account_id) { @account.add_unique(account_id) }
  }
}

// A course is a crew and a topic. The two unique keys are what limit a crew, and a worker, to one
// open lesson on a topic.
pub data LessonIndexes {
  course: store.Index<(Text, Text)>,
  season_course: store.Index<(Int, Text, Text)>,  // by season, topic and crew
  is_open: store.Index<Bool>,
  open_course: store.Index<(Text, Text)>,
  open_attendee: store.Index<(Text, Text)>,  // by worker and topic
}

pub LessonIndexes is store.Indexes<Text, Private<Lesson>> {
  fn add_keys(edit self, _id: Text, stored: Private<Lesson>) {
    claim every key: (Text, Text) {
      @open_attendee.has(key)
        == ((old self).open_attendee.has(key) or is_open_with(opened(stored), key.0, key.1))
    }

    claim every key: (Text, Text) {
      @open_course.has(key)
        == ((old self).open_course.has(key) or is_open_for(opened(stored), key.0, key.1))
    }

    claim @is_open.has(true) == ((old self).is_open.has(true) or opened(stored)?.is_open() == true)

    lesson = stored.read_for_index(@course)
    @course.add((lesson.crew_id, lesson.topic_id))
    @season_course.add((lesson.season, lesson.topic_id, lesson.crew_id))
    if not lesson.is_open() { return }
    @is_open.add(true)
    @open_course.add_unique((lesson.crew_id, lesson.topic_id))
    for worker_id in lesson.attendees { @open_attendee.add_unique((worker_id, lesson.topic_id)) }
  }
}

// Where one worker stands on one topic, and the signed-off lesson that left them there. `finding`
// is their own result in it, or the earlier one that still holds them back. When a clearance
// lapses, only its mark changes, so `at` is then when it was earned.
pub data Standing { mark: Mark, lesson_id: Text, at: Moment, finding: Finding? }

// This has only clearances and failures, so that a season's start can leave out all that has lapsed
// before. It gives away what's in private rows, so no other module may use it.
data StandingIndexes { mark: store.Index<Text> }

StandingIndexes is store.Indexes<(Text, Text), Private<Standing>> {
  fn add_keys(edit self, _key: (Text, Text), stored: Private<Standing>) {
    mark = stored.read_for_index(@mark).mark
    if mark is :cleared | :failed { @mark.add(mark.name) }
  }
}

// `kept_topics` has the ids of those whose clearances didn't lapse when it started.
pub data Season { name: Name, kept_topics: Set<Text> = Set() }

pub type State {
  // Oldest first, so the last is the current one. A season's number is its place here.
  pub seasons: List<Season> = [Season { name: "First season" }],

  pub names: store.Table<Text, Name> = store.Table(),  // by account id
  pub topics: store.Table<Text, Topic> = store.Table(),
  pub crews: store.Table<Text, Crew> = store.Table(),
  pub workers: store.Table<Text, Worker, store.InMemory, WorkerIndexes> = store.Table(),

  // A lesson has people's results in it, so it's private to its crew.
  pub lessons: store.Table<Text, Private<Lesson>, store.InMemory, LessonIndexes> = store.Table(),

  // By worker and topic, and private to the worker.
  pub standings: store.Table<(Text, Text), Private<Standing>, store.InMemory, StandingIndexes> =
    store.Table(),
}

pub State is store.Tables

pub const database = saved_state.Database<State>.new()

// People sign in with an email address that they've shown is theirs. Their session is in a cookie.
pub const store_options: saved_state.Options = saved_state.Options {
  members: members.Options {
    token_transport: :cookie,
    names: :confirmed_emails,
    top_role: Role.manager.rank(),  // So that a manager who leaves can be removed by another.
  },
}

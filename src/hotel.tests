// The small hotel that most scenes start from, and the helpers with which they act in it.
import calls { Edit, Seen }
import email { Email }
import test_tabs { BrowserTab, css }
import server/scenarios { TestClient, anonymous, checkpoint }
import ./account { mailed_code, signed_in }
import ./crews
import ./lesson_page { Check, LessonPage }
import ./teaching { Attendance }
import ./people { invited }
import ./topics
import ./workers { Arrivals, Details, WorkerPage }
import ../share/stages { Outcome, Status }
import ./checking { Slot }
import ./lesson { Finding }
import ./progress
import ./worker_accounts
import ./reset
import ./seasons { Effects, Plan }
import ./state { Name, StaffNumber }
import ./statuses

// Layla leads the crew Tower, which has five workers. Rashid leads Lobby, which has none. Both
// crews need the topic Fire, for which three are drawn and one may fail.
pub type Hotel {
  pub manager: TestClient,
  pub layla: TestClient,
  pub rashid: TestClient,
  pub tower: Text,
  pub lobby: Text,
  pub fire: Text,
}

pub const everyone: List<Text> = ["Ali", "Bilal", "Citra", "Dewi", "Emad"]

pub const fire_details = topics.Details {
  title: "Fire",
  checklist: "Exits\nAlarm",
  sample_size: 3,
  failure_limit: 1,
}

pub fn open_hotel() -> Hotel {
  manager = signed_in("manager")
  ((layla, layla_id), (rashid, rashid_id)) = (invited("layla", :leader), invited("rashid", :leader))
  tower = manager.send(Server.crews.add(crews.Details { name: "Tower", leader_id: layla_id }))
  lobby = manager.send(Server.crews.add(crews.Details {
    name: "Lobby",
    department: :front_desk,
    leader_id: rashid_id,
  }))

  _ = manager.send(Server.workers.add(tower, "1, Ali\n2, Bilal\n3, Citra\n4, Dewi\n5, Emad"))
  fire = manager.send(Server.topics.add(fire_details))
  Hotel { manager, layla, rashid, tower, lobby, fire }
}

// ## Other crews, topics and people

// One crew and one topic, with who teaches it and who checks it.
pub data Classroom { manager: TestClient, leader: TestClient, crew_id: Text, topic_id: Text }

pub fn Hotel.tower_on(self, topic_id: Str) -> Classroom {
  Classroom { manager: @manager, leader: @layla, crew_id: @tower, topic_id }
}

pub fn Hotel.lobby_on(self, topic_id: Str) -> Classroom {
  Classroom { manager: @manager, leader: @rashid, crew_id: @lobby, topic_id }
}

// The helpers below work on a Classroom, or on the Hotel, where the lessons are Tower's on Fire.
// A file has to import this trait to call them.
pub trait Setting { classroom(self) -> Classroom }

pub Classroom is Setting {
  fn classroom(self) -> Classroom { self }
}

pub Hotel is Setting {
  fn classroom(self) -> Classroom { @tower_on(@fire) }
}

fn Setting.manager(self) -> TestClient { copy @classroom().manager }

// ## The roster

pub fn Setting.id_of(self, name: Str) -> Text {
  all = @manager().send(Server.workers.list())
  copy (all.first_where(worker => worker.name == name) else panic("no such worker")).id
}

pub fn address_of(name: Str) -> Email {
  Email.read("{name.lower_ascii()}@example.com") else panic("that's an address")
}

// Invites one of the workers, and signs them in.
pub fn Setting.worker(self, name: Str) -> TestClient {
  since = checkpoint()
  @manager().send(Server.worker_accounts.invite(@id_of(name), address_of(name)))
  anonymous().send(Server.reset.set_password(mailed_code(name, since), "a-password"))
  signed_in(name.lower_ascii())
}

pub fn Setting.paste(self, crew_id: Str, list: Str) -> Arrivals {
  @manager().send(Server.workers.add(crew_id, list))
}

pub fn Setting.details_of(self, name: Str) -> Details { @seen_worker(name).value.details }

// Opens "Edit worker", and saves what `change` makes of the form.
pub fn Setting.edit_worker(self, name: Str, change: fn(Details) -> Details) {
  WorkerPage { id, details, .. } = @seen_worker(name).value
  _ = @manager().send(Server.workers.update(id, Edit.of(details, change(details))))
}

// With no crew, they have left.
pub fn Setting.move(self, name: Str, crew_id: Text?) {
  @edit_worker(name, was => Details { ..was, crew_id })
}

pub fn Setting.renumber(self, name: Str, staff_number: StaffNumber) {
  @edit_worker(name, was => Details { ..was, staff_number })
}

pub fn Setting.rename(self, name: Str, new_name: Name) {
  @edit_worker(name, was => Details { ..was, name: new_name })
}

// As from their screen, if it's opened now.
pub fn Setting.seen_worker(self, name: Str) -> Seen<WorkerPage> {
  Seen.of(@manager().send(Server.workers.one(@id_of(name))))
}

pub fn Setting.remove(self, name: Str) {
  @manager().send(Server.workers.remove(@seen_worker(name)))
}

// ## Lessons

pub fn Setting.page(self, lesson_id: Str) -> LessonPage {
  @manager().send(Server.lesson_page.show(lesson_id))
}

pub fn Setting.seen(self, lesson_id: Str) -> Seen<Attendance> {
  Seen.of(@page(lesson_id).attendance)
}

pub fn Setting.start(self) -> Text {
  Classroom { leader, crew_id, topic_id, .. } = @classroom()
  leader.send(Server.teaching.start(crew_id, topic_id))
}

pub fn Setting.tick(self, lesson_id: Str, names: [Text]) {
  @classroom().leader.send(Server.teaching.tick(lesson_id, names.map(name => @id_of(name)), true))
}

// Each of these starts a lesson that `names` attend, takes it that far, and returns its id.
pub fn Setting.ticked(self, names: [Text]) -> Text {
  id = @start()
  @tick(id, names)
  id
}

pub fn Setting.ready(self, names: [Text]) -> Text {
  id = @ticked(names)
  @classroom().leader.send(Server.teaching.declare_ready(@seen(id)))
  id
}

pub fn Setting.drawn(self, names: [Text]) -> Text {
  id = @ready(names)
  @manager().send(Server.checking.draw(@seen(id)))
  id
}

// `outcomes` go to those who were called, in their order.
pub fn Setting.checked(self, names: [Text], outcomes: [Outcome]) -> Text {
  id = @drawn(names)
  @record(id, outcomes)
  @sign_off(id)
  id
}

pub fn Setting.check(self, lesson_id: Str) -> Check {
  @page(lesson_id).check else panic("not drawn")
}

pub fn Setting.called(self, lesson_id: Str) -> List<Text> {
  @check(lesson_id).called.map(it => it.person.name)
}

pub fn Setting.slots(self, lesson_id: Str) -> List<Slot> {
  @check(lesson_id).called.map(it => it.slot)
}

// Whoever fails has missed the point "Alarm".
pub fn Setting.record(self, lesson_id: Str, outcomes: [Outcome]) {
  slots = @slots(lesson_id)
  for i, outcome in outcomes {
    @manager()
      .send(Server.checking.record(Seen.of(slots[i]), Finding { outcome, missed: ["Alarm"] }))
  }
}

pub fn Setting.sign_off(self, lesson_id: Str) {
  @manager().send(Server.checking.sign_off(Seen.of(@check(lesson_id).tally)))
}

// ## Where everyone stands

// One for each topic on their list.
pub fn Setting.statuses(self, name: Str) -> List<Status> {
  @manager().send(Server.statuses.of_worker(@id_of(name))).map(it => it.status)
}

// The names of those in Tower who are cleared on Fire.
pub fn Hotel.cleared(self) -> List<Text> {
  members = copy @manager.send(Server.progress.of_crew(@tower)).members
  members.filter(it => it.statuses[0] is :cleared).map(it => it.name).sorted()
}

// The manager's, in a new tab.
pub fn Setting.overview(self) -> BrowserTab { @manager().open_tab("/") }

// The badges on the overview's board.
pub fn board(overview: BrowserTab) -> List<Text> { overview.texts(css(".matrix .badge")) }

// ## Seasons

// As from a form that's opened now.
pub fn Setting.plan(self, name: Name, kept: [Text], workers_leave: Bool = false) -> Plan {
  opened_in = @manager().send(Server.seasons.list())[0].number
  Plan { opened_in, name, kept_topics: Set.of(kept), workers_leave }
}

// Returns what the manager was told would happen.
pub fn Setting.start_season(
  self,
  name: Name,
  kept: [Text],
  workers_leave: Bool = false,
) -> Effects {
  plan = @plan(name, kept, workers_leave: workers_leave)
  effects = @manager().send(Server.seasons.preview(plan))
  @manager().send(Server.seasons.start(plan, Seen.of(effects)))
  effects
}

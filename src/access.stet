// Who may see and do what. Queries and mutations get their rows from these functions, and don't
// test the user themselves. What's only for managers takes `Staff` in place of `User`.
import calls
import extra/text_order
import server/backend { Staff, Tx, User }
import server/private_rows { Private }
import ../share/stages { Mark }
import ./lesson { Lesson }
import ./roles { Role }
import ./state { Crew, Season, Standing, State, Topic, Worker }

// Who is asking. Only this module can make one, so nobody can ask as someone else.
pub check Viewer { pub readonly id: Text, rank: Int }

pub fn viewer(user: User) -> Viewer { Viewer { id: user.id, rank: user.role } }

pub fn manager(staff: Staff) -> Viewer { Viewer { id: staff.id, rank: staff.role } }

// Whoever a change is made for, who is the person that the rules ask about.
pub fn writer(tx: Tx) -> Viewer { Viewer { id: tx.user_id, rank: tx.role } }

pub fn Viewer.role(self) -> Role { roles.with_rank(@rank) }

fn Viewer.refuse_workers(self) {
  if @role() is :worker {
    fail calls.forbidden("That's only for crew leaders and managers.")
  }
}

fn Viewer.refuse_all_but_managers(self) {
  if @role() is not :manager { fail calls.forbidden("That's only for managers.") }
}

// ## Seasons

// A season has nothing private in it.
pub fn season(db: State, number: Int) -> Season {
  db.seasons.get(number) else fail calls.not_found("There's no such season.")
}

// ## Topics

// By id, oldest first.
pub fn topics(db: State, viewer: Viewer) -> List<(Text, Topic)> {
  viewer.refuse_workers()
  db.topics.all().to_list()
}

// A topic has nothing private in it, so anyone who has been shown its id may read it.
pub fn topic(db: State, id: Str) -> Topic {
  db.topics.get(id) else fail calls.not_found("There's no such topic.")
}

// ## Crews

pub fn Viewer.leads(self, crew: Crew) -> Bool { @role() is :leader and crew.leader_id == @id }

fn Viewer.oversees(self, crew: Crew) -> Bool { @role() is :manager or @leads(crew) }

// The crews that the viewer may see, by id, in the order of their names.
pub fn crews(db: State, viewer: Viewer) -> List<(Text, Crew)> {
  viewer.refuse_workers()
  var found = db.crews.all().to_list().filter(((_, crew)) => viewer.oversees(crew))
  text_order.sort_by(edit found, ((_, crew)) => crew.name)
  found
}

pub fn crew(db: State, viewer: Viewer, id: Str) -> Crew {
  if db.crews.get(id) is some(found) and viewer.oversees(found) { return found }
  fail calls.not_found("That crew doesn't exist, or isn't one of yours.")
}

pub fn crew_to_teach(db: State, viewer: Viewer, id: Str) -> Crew {
  found = crew(db, viewer, id)
  if not viewer.leads(found) {
    fail calls.forbidden("Only the crew's own leader can do that.")
  }

  found
}

// ## Workers

fn Viewer.may_see(self, db: State, worker: Worker) -> Bool {
  claim result
    == (@rank >= Role.manager.rank()
      or worker.account_id == @id
      or (@rank >= Role.leader.rank()
        and worker.crew_id is some(crew_id)
        and db.crews.get(crew_id)?.leader_id == @id))

  @role() is :manager
    or worker.account_id == @id
    or (db.crew_of(worker) is some(crew) and @leads(crew))
}

// The workers that the viewer may see, by id.
pub fn workers(db: State, viewer: Viewer) -> List<(Text, Worker)> {
  viewer.refuse_workers()
  db.workers.all().to_list().filter(((_, worker)) => viewer.may_see(db, worker))
}

pub fn worker(db: State, viewer: Viewer, id: Str) -> Worker {
  if db.workers.get(id) is some(found) and viewer.may_see(db, found) { return found }
  if viewer.role() is :manager { fail calls.not_found("There's no such worker.") }
  fail calls.not_found("That worker doesn't exist, or isn't in one of your crews.")
}

// For a change that can take the worker's account off the roster, as a new address or a removal
// does. A manager who is in a lesson as a trainee leaves that to a colleague.
pub fn worker_to_unlink(db: State, viewer: Viewer, id: Str) -> Worker {
  found = worker(db, viewer, id)
  if found.account_id == viewer.id and not db.lesson_ids_attended(id).is_empty() {
    fail calls.forbidden("You're in a lesson as this worker, so another manager has to do that.")
  }

  found
}

// ## Lessons

// Returns none unless the viewer is a manager, or leads the lesson's crew.
pub fn read_lesson(db: State, viewer: Viewer, stored: Private<Lesson>) -> Lesson? {
  claim if result is not none {
    viewer.rank >= Role.manager.rank()
      or (viewer.rank >= Role.leader.rank() and db.crews.get(stored.owner)?.leader_id == viewer.id)
  }

  if not viewer.oversees(try db.crews.get(stored.owner)) { return none }
  stored.read(private_rows.read_as(stored.owner))
}

pub fn lesson(db: State, viewer: Viewer, id: Str) -> Lesson {
  if db.lessons.get(id) is some(stored) and read_lesson(db, viewer, stored) is some(found) {
    return found
  }

  fail calls.not_found("That lesson has been discarded, or isn't one of yours.")
}

pub fn lesson_to_teach(db: State, viewer: Viewer, id: Str) -> Lesson {
  found = lesson(db, viewer, id)
  _ = crew_to_teach(db, viewer, found.crew_id)
  found
}

pub fn Viewer.may_check(self, db: State, lesson: Lesson) -> Bool {
  claim result
    == (@rank >= Role.manager.rank()
      and not lesson.was_taught_by(@id)
      and not state.has_attended(db, @id, lesson))

  @role() is :manager and not lesson.was_taught_by(@id) and not @has_attended(db, lesson)
}

// Whether the viewer's account has belonged to anyone on the list since they were first ticked.
fn Viewer.has_attended(self, db: State, lesson: Lesson) -> Bool {
  lesson.attendees.any(id => {
    worker = db.workers.get(id) else panic("nobody is removed while a lesson lists them")
    first_tick = lesson.first_tick_of_attendee(id)
    worker.account_id == @id or worker.former_accounts[first_tick..].has(@id)
  })
}

pub fn lesson_to_check(db: State, viewer: Viewer, id: Str) -> Lesson {
  found = lesson(db, viewer, id)
  if not viewer.may_check(db, found) {
    fail calls.forbidden("You took part in this lesson, so another manager has to check it.")
  }

  found
}

// Whether the manager is waiting to check this worker, or none if they're in no open lesson on the
// topic. This is all that's told of a lesson to someone who may only see the worker.
pub fn is_called(db: State, viewer: Viewer, worker_id: Str, topic_id: Str) -> Bool? {
  claim if succeeds {
    db.workers.get(worker_id) is some(seen) and viewer.may_see(db, seen)
  }

  _ = worker(db, viewer, worker_id)
  stored = try db.lessons.get(try db.lesson_id_attended(worker_id, topic_id))
  attended = try stored.read(private_rows.read_as(stored.owner))
  attended.draw?.called.has(worker_id) == true and not attended.findings.has(worker_id)
}

// ## Standings

// Returns none unless the viewer is a manager, is that worker, or leads their crew.
pub fn read_standing(db: State, viewer: Viewer, stored: Private<Standing>) -> Standing? {
  claim if result is not none {
    viewer.rank >= Role.manager.rank()
      or db.workers.get(stored.owner)?.account_id == viewer.id
      or (db.workers.get(stored.owner) is some(owner)
        and owner.crew_id is some(crew_id)
        and db.crews.get(crew_id)?.leader_id == viewer.id)
  }

  if not viewer.may_see(db, try db.workers.get(stored.owner)) { return none }
  stored.read(private_rows.read_as(stored.owner))
}

// Returns none if no check has covered them yet. One that's hidden is refused, so that a failure is
// never mistaken for a clean record.
pub fn standing(db: State, viewer: Viewer, worker_id: Str, topic_id: Str) -> Standing? {
  stored = try db.standings.get((worker_id, topic_id))
  found = read_standing(db, viewer, stored) else fail calls.not_found()
  found
}

pub fn mark(db: State, viewer: Viewer, worker_id: Str, topic_id: Str) -> Mark? {
  claim if succeeds { result == state.saved_mark(db, worker_id, topic_id) }

  standing(db, viewer, worker_id, topic_id)?.mark
}

// These two cover every worker, so they're only for a manager.
pub fn clearances_outside(db: State, viewer: Viewer, topic_ids: Set<Text>) -> List<(Text, Text)> {
  claim if succeeds { viewer.rank >= Role.manager.rank() }

  viewer.refuse_all_but_managers()
  db.clearances_outside(topic_ids)
}

pub fn failure_count(db: State, viewer: Viewer) -> Int {
  claim if succeeds { viewer.rank >= Role.manager.rank() }

  viewer.refuse_all_but_managers()
  db.failure_count()
}

// The roster: who works here, and in which crew.
import calls { Edit, Seen }
import fields
import unicode
import server/backend { After, Staff, Tx, User }
import ../share/stages { Mark }
import ./access { Viewer }
import ./account_mail
import ./roster_text { Line }
import ./state { Name, NewStaffNumber, StaffNumber, State, Worker }
import ./teaching
import ./worker_accounts

// A worker who has left has no crew.
pub data Details { name: Name, staff_number: StaffNumber, crew_id: Text? }

pub type Readiness = in_training | has_failure | fully_cleared | has_left

// `cleared` counts topics, out of the `needed` that their crew has.
pub data ListedWorker {
  key id: Text,
  name: Text,
  staff_number: Text,
  crew: Text,
  cleared: Int,
  needed: Int,
  readiness: Readiness,
}

pub ListedWorker is fields.Fields

pub data WorkerPage { key id: Text, details: Details, crew: Text? }

fn details_of(worker: Worker) -> Details {
  Details { name: worker.name, staff_number: worker.staff_number, crew_id: worker.crew_id }
}

export query list(user: User, db: State) -> List<ListedWorker> {
  viewer = access.viewer(user)
  access.workers(db, viewer).map(((id, worker)) => listed(db, viewer, id, worker))
}

fn listed(db: State, viewer: Viewer, id: Str, worker: Worker) -> ListedWorker {
  claim if succeeds and result.readiness is :fully_cleared {
    db.crew_of(worker) is some(own) and every topic_id: Text {
      if db.topics.row(topic_id) is some(topic) and own.needs(topic) {
        state.saved_mark(db, id, topic_id) == :cleared
      }
    }
  }

  crew = db.crew_of(worker)
  needed = crew.map(it => db.topics_for(it)) else []
  marks = needed.map(((topic_id, _)) => access.mark(db, viewer, id, topic_id))
  ListedWorker {
    id,
    name: worker.name,
    staff_number: worker.staff_number,
    crew: crew?.name else "",
    cleared: marks.count(mark => mark == :cleared),
    needed: needed.size,
    readiness: if crew is none { :has_left } else { readiness(marks) },
  }
}

// `marks` has one for each topic that the worker needs. With no topics, nobody has been cleared.
pub fn readiness(marks: [Mark?]) -> Readiness {
  if marks.has(:failed) { return :has_failure }
  if not marks.is_empty() and marks.all(mark => mark == :cleared) {
    :fully_cleared
  } else {
    :in_training
  }
}

export query one(user: User, db: State, id: Text) -> WorkerPage {
  page_of(db, id, access.worker(db, access.viewer(user), id))
}

fn page_of(db: State, id: Str, worker: Worker) -> WorkerPage {
  WorkerPage { id, details: details_of(worker), crew: db.crew_of(worker)?.name }
}

pub data Arrivals { added: Int, came_back: Int }

// Puts everyone on the list in the crew, or else nobody. Those who have left come back, and the
// rest are added. Those who have an email address are invited.
export mutation add(_: Staff, crew_id: Text, list: Text) -> After<Intake, Arrivals> {
  lines = roster_text.parse(list)
  if lines.any(line => line.email is not none) { account_mail.check_can_send() }
  After(Intake { crew_id, lines })
}

data Intake { crew_id: Text, lines: List<Line> }

Intake is backend.Change {
  fn save(self, staff: Staff, edit db: State, edit tx: Tx) -> Arrivals {
    _ = access.crew(db, access.writer(tx), @crew_id)
    came_back = @lines.count(line => not db.holders_of(line.staff_number).is_empty())
    for line in @lines {
      // Whoever has come back is in a crew, so no later line can change their account again.
      invariant every id: Text {
        identical(db.workers.row(id), (old db).workers.row(id))
          or (db.workers.row(id)?.crew_id is not none
            and state.remembers_accounts((old db).workers.row(id), db.workers.row(id)))
      }

      // Each worker has the number that they had, or one that's nobody else's.
      invariant every id: Text {
        if db.workers.row(id) is some(worker) {
          (old db).workers.row(id)?.staff_number == worker.staff_number
            or every other: Text { other == id or not db.holds(other, worker.staff_number) }
        }
      }

      add_one(staff, edit db, edit tx, @crew_id, line)
    }

    Arrivals { added: @lines.size - came_back, came_back }
  }
}

fn add_one(staff: Staff, edit db: State, edit tx: Tx, crew_id: Str, line: Line) {
  id = put_in_crew(edit db, edit tx, crew_id, line)
  email = line.email else return
  _ = access.worker_to_unlink(db, access.writer(tx), id) catch refused {
    fail roster_text.refusal(line.number, refused.message)
  }

  if worker_accounts.objection(db, tx, id, email) is some(reason) {
    fail roster_text.refusal(line.number, reason)
  }

  worker_accounts.give_account(staff, edit db, edit tx, id, email)
}

// Returns the worker's id.
fn put_in_crew(edit db: State, edit tx: Tx, crew_id: Str, line: Line) -> Text {
  if holder_meant_by(db, line) is some((holder_id, holder)) {
    check_can_come_back(holder, line)
    db.workers.put(holder_id, Worker { ..holder, crew_id })
    return holder_id
  }

  id = tx.new_id()
  db.workers.insert(id, Worker { name: line.name, staff_number: line.staff_number, crew_id })
  id
}

// Many workers share a name, so it's the number that stops someone from being added again with a
// clean record. If it has several holders, only its spelling can tell them apart.
fn holder_meant_by(db: State, line: Line) -> (Text, Worker)? {
  holders = db.holders_of(line.staff_number)
  if holders.size <= 1 { return holders.first() }
  meant = holders.first_where(((_, holder)) => holder.staff_number == line.staff_number)
    else fail roster_text.refusal(
      line.number,
      "{all_taken(holders)} Write the number exactly as it's saved.",
    )
  meant
}

// The name has to match, or a newcomer with a reused number would get someone else's record.
fn check_can_come_back(holder: Worker, line: Line) {
  if holder.crew_id is not none { fail roster_text.refusal(line.number, already_taken(holder)) }

  if unicode.name_key(line.name) != unicode.name_key(holder.name) {
    fail roster_text.refusal(
      line.number,
      "{already_taken(holder)} Use that name to bring them back.",
    )
  }
}

export mutation update(
  _: Staff,
  edit db: State,
  edit tx: Tx,
  id: Text,
  change: Edit<Details>,
) -> Details {
  manager = access.writer(tx)
  saved = access.worker(db, manager, id)
  details = change.over(details_of(saved))
  Details { name, staff_number, crew_id } = details
  if crew_id is some(chosen) { _ = access.crew(db, manager, chosen) }
  check_staff_number(db, id, saved, staff_number)
  if crew_id != saved.crew_id {
    teaching.withdraw(edit db, tx, id, db.lesson_ids_attended(id))
  }

  if saved.account_id is some(account_id) and name != saved.name { db.names.put(account_id, name) }
  db.workers.put(id, Worker { ..saved, name, staff_number, crew_id })
  details
}

fn check_staff_number(db: State, id: Str, saved: Worker, staff_number: StaffNumber) {
  if staff_number == saved.staff_number { return }
  if NewStaffNumber.of(staff_number) is none {
    fail calls.invalid(roster_text.needs_digit, field: "staff_number")
  }

  others = db.holders_of(staff_number).filter(((holder_id, _)) => holder_id != id)
  if not others.is_empty() { fail calls.invalid(all_taken(others), field: "staff_number") }
}

// For someone who should never have been on the roster. Their account is left as it is.
export mutation remove(_: Staff, edit db: State, edit tx: Tx, seen: Seen<WorkerPage>) {
  take_off_roster(edit db, tx, seen)
}

fn take_off_roster(edit db: State, tx: Tx, seen: Seen<WorkerPage>) {
  (id, manager) = (seen.value.id, access.writer(tx))
  worker = access.worker_to_unlink(db, manager, id)
  seen.check_unchanged(page_of(db, id, worker))

  if db.has_standing(id) { fail frozen_refusal(worker) }
  attended = undrawn_lessons_of(db, manager, id) else fail frozen_refusal(worker)
  teaching.withdraw(edit db, tx, id, attended)
  prove every key: Text { db.lesson_row(key)?.attendees.has(id) != true }
  db.workers.remove(id)
}

// The ids of the lessons that list the worker, or none if any of those has been drawn. This reads
// every lesson, since no index has the attendees of one that's signed off.
fn undrawn_lessons_of(db: State, manager: Viewer, worker_id: Text) -> List<Text>? {
  claim if succeeds and result is some(attended) {
    every id: Text { is_accounted_for(db, id, worker_id, attended) }
  }

  var found = List<Text>()
  ids = db.lessons.all().keys()
  for done, id in ids {
    invariant every key in ids[..done] { is_accounted_for(db, key, worker_id, found) }

    lesson = access.lesson(db, manager, id)
    if not lesson.attendees.has(worker_id) { continue }
    if lesson.draw is not none { return none }
    found.push(id)
  }

  found
}

// If the lesson lists the worker, it hasn't been drawn, and is among those that were found.
spec fn is_accounted_for(db: State, id: Text, worker_id: Text, found: [Text]) -> Bool {
  if db.lesson_row(id) is some(lesson) and lesson.attendees.has(worker_id) {
    lesson.draw is none and found.has(id)
  }
}

fn frozen_refusal(worker: Worker) -> calls.CallError {
  calls.invalid(
    "{worker.name} can't be removed, since they're on an attendance list that froze at its draw. "
      + "Use “Edit worker” to mark them as having left, or to correct their staff number."
  )
}

fn already_taken(holder: Worker) -> Text {
  "Staff number {holder.staff_number} already belongs to {holder.name}."
}

fn all_taken(holders: [(Text, Worker)]) -> Text {
  holders.map(((_, holder)) => already_taken(holder)).join(" ")
}

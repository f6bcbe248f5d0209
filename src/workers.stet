// The roster: who works here, and in which crew. This file shows it, and each way of changing it
// has a part.
part workers/pasting
part workers/editing
part workers/removing

import calls { Edit, Seen }
import fields
import unicode
import server/backend { After, Staff, Tx, User }
import ../share/stages { Mark }
import ./access { Viewer }
import ./account_mail
import ./roster_text { Line }
import ./state { Name, NewStaffNumber, StaffNumber, State, Worker }
import ./teaching
import ./worker_accounts

// A worker who has left has no crew.
pub data Details { name: Name, staff_number: StaffNumber, crew_id: Text? }

pub type Readiness = in_training | has_failure | fully_cleared | has_left

// `cleared` counts topics, out of the `needed` that their crew has.
pub data ListedWorker {
  key id: Text,
  name: Text,
  staff_number: Text,
  crew: Text,
  cleared: Int,
  needed: Int,
  readiness: Readiness,
}

pub ListedWorker is fields.Fields

pub data WorkerPage { key id: Text, details: Details, crew: Text? }

fn details_of(worker: Worker) -> Details {
  Details { name: worker.name, staff_number: worker.staff_number, crew_id: worker.crew_id }
}

export query list(user: User, db: State) -> List<ListedWorker> {
  viewer = access.viewer(user)
  access.workers(db, viewer).map(((id, worker)) => listed(db, viewer, id, worker))
}

fn listed(db: State, viewer: Viewer, id: Str, worker: Worker) -> ListedWorker {
  claim if succeeds and result.readiness is :fully_cleared {
    db.crew_of(worker) is some(own) and every topic_id: Text {
      if db.topics.row(topic_id) is some(topic) and own.needs(topic) {
        state.saved_mark(db, id, topic_id) == :cleared
      }
    }
  }

  crew = db.crew_of(worker)
  needed = crew.map(it => db.topics_for(it)) else []
  marks = needed.map(((topic_id, _)) => access.mark(db, viewer, id, topic_id))
  ListedWorker {
    id,
    name: worker.name,
    staff_number: worker.staff_number,
    crew: crew?.name else "",
    cleared: marks.count(mark => mark == :cleared),
    needed: needed.size,
    readiness: if crew is none { :has_left } else { readiness(marks) },
  }
}

// `marks` has one for each topic that the worker needs. With no topics, nobody has been cleared.
pub fn readiness(marks: [Mark?]) -> Readiness {
  if marks.has(:failed) { return :has_failure }
  if not marks.is_empty() and marks.all(mark => mark == :cleared) {
    :fully_cleared
  } else {
    :in_training
  }
}

export query one(user: User, db: State, id: Text) -> WorkerPage {
  page_of(db, id, access.worker(db, access.viewer(user), id))
}

fn page_of(db: State, id: Str, worker: Worker) -> WorkerPage {
  WorkerPage { id, details: details_of(worker), crew: db.crew_of(worker)?.name }
}

// ## The refusals that pasting and editing share

fn already_taken(holder: Worker) -> Text {
  "Staff number {holder.staff_number} already belongs to {holder.name}."
}

fn all_taken(holders: [(Text, Worker)]) -> Text {
  holders.map(((_, holder)) => already_taken(holder)).join(" ")
}

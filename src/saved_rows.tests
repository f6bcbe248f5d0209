// Saved rows, for the tests that call a rule or a helper directly, with no server.
import server/backend { Tx }
import server/saved_state
import ./access { Viewer }
import ./roles { Role }
import ./state { Crew, StaffNumber, State, Topic, Worker }

pub const tower = Crew { name: "Tower", department: :housekeeping, leader_id: "leader" }

pub const fire = Topic {
  title: "Fire",
  department: none,
  checklist: "",
  sample_size: 3,
  failure_limit: 1,
}

// Someone in Tower.
pub fn worker(staff_number: StaffNumber) -> Worker {
  Worker { name: "Someone", staff_number, crew_id: "tower" }
}

// The crew "tower" and the topic "fire", with a worker for each number, which is their id too.
pub fn tower_with(numbers: [Text]) -> State {
  var db = State {}
  db.crews.put("tower", tower)
  db.topics.put("fire", fire)
  for number in numbers { db.workers.put(number, worker(StaffNumber(number))) }
  db
}

pub fn manager_tx() -> Tx {
  saved_state.fake_tx("manager", Moment.epoch(), Role.manager.rank())
}

pub fn manager() -> Viewer { access.writer(manager_tx()) }

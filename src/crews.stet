// The crews, and who leads each.
import calls { Edit }
import unicode
import server/backend { Staff, Tx, User }
import ../share/departments { Department }
import ./access
import ./account
import ./roles
import ./state { Crew, Name, State }

pub data Details { name: Name, department: Department = :housekeeping, leader_id: Text? = none }

pub data ListedCrew { key id: Text, details: Details, leader: Text? }

fn details_of(crew: Crew) -> Details {
  Details { name: crew.name, department: crew.department, leader_id: crew.leader_id }
}

pub fn listed(db: State, id: Str, crew: Crew) -> ListedCrew {
  leader = crew.leader_id.map(leader_id => account.name_of(db, leader_id))
  ListedCrew { id, details: details_of(crew), leader }
}

export query list(user: User, db: State) -> List<ListedCrew> {
  access.crews(db, access.viewer(user)).map(((id, crew)) => listed(db, id, crew))
}

export mutation add(_: Staff, edit db: State, edit tx: Tx, details: Details) -> Text {
  id = tx.new_id()
  db.crews.insert(id, checked_crew(db, tx, id, details))
  id
}

export mutation update(
  _: Staff,
  edit db: State,
  edit tx: Tx,
  id: Text,
  change: Edit<Details>,
) -> Details {
  details = change.over(details_of(access.crew(db, access.writer(tx), id)))
  db.crews.put(id, checked_crew(db, tx, id, details))
  details
}

fn checked_crew(db: State, tx: Tx, id: Str, details: Details) -> Crew {
  Details { name, department, leader_id } = details
  if leader_id is some(chosen) and not can_lead(tx, chosen) {
    fail calls.invalid("That person isn't a crew leader any more.", field: "leader_id")
  }

  for (other_id, other) in db.crews.all().to_list() {
    if other_id != id and unicode.name_key(other.name) == unicode.name_key(name) {
      fail calls.invalid("There's already a crew with that name.", field: "name")
    }
  }

  Crew { name, department, leader_id }
}

fn can_lead(tx: Tx, account_id: Str) -> Bool {
  tx.members.get(account_id) is some(member)
    and roles.with_rank(member.role) is :leader
    and not member.disabled
}

// For someone who is no longer a crew leader. Their crews then show that they need one.
pub fn release(edit db: State, leader_id: Str) {
  for id in db.crews.all().keys() {
    crew = db.crews.get(id) else continue
    if crew.leader_id == leader_id { db.crews.put(id, Crew { ..crew, leader_id: none }) }
  }
}

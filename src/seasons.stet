// The seasons, and their names.
import calls { Edit }
import unicode
import server/backend { Staff }
import ./access
import ./state { Name, State }

pub data ListedSeason { key number: Int, name: Name }

// The current one comes first.
export query list(_: Staff, db: State) -> List<ListedSeason> {
  var listed = List<ListedSeason>()
  for number, season in reverse db.seasons {
    listed.push(ListedSeason { number, name: season.name })
  }

  listed
}

export mutation rename(_: Staff, edit db: State, number: Int, change: Edit<Name>) -> Name {
  name = change.over(access.season(db, number).name)
  check_name(db, number, name)
  db.seasons[number].name = name
  name
}

fn check_name(db: State, number: Int, name: Name) {
  for other_number, other in db.seasons {
    if other_number != number and unicode.name_key(other.name) == unicode.name_key(name) {
      fail calls.invalid("There's already a season with that name.", field: "name")
    }
  }
}

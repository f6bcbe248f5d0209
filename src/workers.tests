import test_tabs { css }
import server/saved_state
import server/scenarios
import ./hotel { open_hotel, Setting }
import ./main { play }
import ./saved_rows { manager_tx, tower_with }

with scenarios

test "a pasted list is added whole, or not at all" with test_tabs {
  play(() => {
    hotel = open_hotel()
    tab = hotel.manager.open_tab("/crews/{hotel.lobby}")
    tab.click("Add workers")
    tab.type("One worker to a line", "a6, Farid\nA6, Ghada")
    tab.click("Add to crew")
    expect tab.is_visible("Line 2: Staff number a6 already belongs to Farid.")
    expect hotel.rashid.send(Server.workers.list()).is_empty()

    tab.type("One worker to a line", "7\tGhada\n6\tFarid")
    tab.click("Add to crew")
    expect tab.is_visible("Added 2 workers, and 0 came back.")
    expect hotel.rashid.open_tab("/workers").texts(css("tbody a")) == ["Farid", "Ghada"]
  })
}

test "a pasted list has up to 200 workers, and its blank lines don't count" {
  play(() => {
    hotel = open_hotel()
    rows = List.filled_by(201, i => "{i + 6}, Worker {i + 6}")
    expect hotel.paste(hotel.lobby, rows.join("\n\n")) fails e
      and e.message == "Add up to 200 workers at a time."
    expect hotel.rashid.send(Server.workers.list()).is_empty()
    expect hotel.paste(hotel.lobby, rows[..200].join("\n\n"))
      == Arrivals { added: 200, came_back: 0 }
    expect hotel.rashid.send(Server.workers.list()).size == 200
  })
}

test "a pasted row that lacks its staff number or its name is refused" {
  play(() => {
    hotel = open_hotel()
    row = each("\tGhada\tghada@example.com", "7\t\tghada@example.com", "7, ghada@example.com")
    expect hotel.paste(hotel.lobby, "6\tFarid\n{row}") fails e and e.message.starts_with("Line 2: ")
    expect hotel.rashid.send(Server.workers.list()).is_empty()
  })
}

test "a pasted heading or a swapped row is refused, and nobody is added" {
  play(() => {
    hotel = open_hotel()
    expect hotel.paste(hotel.lobby, "ID, Name\n801, Ali") fails e
      and e.message.starts_with("Line 1: ")
      and e.message.contains("heading")
    expect hotel.paste(hotel.lobby, "801, Ali\nFarid, 104") fails e
      and e.message.starts_with("Line 2: ")
      and not e.message.contains("heading")
    expect hotel.rashid.send(Server.workers.list()).is_empty()
  })
}

test "a staff number in Arabic digits is refused, and nobody is added" {
  play(() => {
    hotel = open_hotel()
    expect hotel.paste(hotel.lobby, "6, Farid\n٧, Gita") fails e
      and e.message == "Line 2: A staff number has up to 20 letters, digits or hyphens."
    expect hotel.rashid.send(Server.workers.list()).is_empty()
  })
}

test "a staff number can't be changed to one with no digit" with test_tabs {
  play(() => {
    hotel = open_hotel()
    expect hotel.paste(hotel.lobby, "HK-7, Sara").added == 1
    tab = hotel.manager.open_tab("/workers/{hotel.id_of("Sara")}")
    tab.click("Edit worker")
    tab.type("Staff number", "HK")
    tab.click("Save")
    expect tab.is_visible("A staff number needs at least one digit.")
    expect hotel.rashid.send(Server.workers.list())[0].staff_number == "HK-7"
  })
}

test "a worker who was saved with no digit can be edited, and keep their number" {
  saved = Worker { name: "Name", staff_number: "ID", crew_id: none }
  var db = State {}
  db.workers.put("heading", saved)
  expect check_staff_number(db, "heading", saved, each("ID", "ID-1")) succeeds
  expect check_staff_number(db, "heading", saved, each("id", "HK")) fails e
    and e.message.contains("digit")
}

test "a heading that an earlier release saved as a worker can be removed" {
  saved = Worker { name: "Name", staff_number: "ID", crew_id: each(some(Text("tower")), none) }
  var before = tower_with([])
  before.workers.put("heading", saved)
  var after = copy before, tx = manager_tx()
  take_off_roster(edit after, tx, Seen.of(page_of(before, "heading", saved)))
  saved_state.run_rules(before, after, edit tx)
  expect tx.broken_rule is none and after.workers.size() == 0
}

// An earlier release saved "09, Farid" and "9, Gita", who have both left.
fn with_two_spellings() -> State {
  var db = tower_with([])
  db.workers.put("farid", Worker { name: "Farid", staff_number: "09", crew_id: none })
  db.workers.put("gita", Worker { name: "Gita", staff_number: "9", crew_id: none })
  db
}

// Pastes one row into Tower, and returns the names of those who are then in it.
fn paste_row(edit db: State, row: Str) -> List<Text> {
  var tx = manager_tx()
  before = copy db
  _ = put_in_crew(edit db, edit tx, "tower", roster_text.parse(row)[0])
  saved_state.run_rules(before, db, edit tx)
  expect tx.broken_rule is none
  db.worker_ids("tower").map(id => Text(db.workers.get(id)?.name else ""))
}

const both_taken =
  "Staff number 09 already belongs to Farid. Staff number 9 already belongs to Gita."

test "of two who were saved with one number, a row brings back the one that it spells exactly" {
  var db = with_two_spellings()
  expect paste_row(edit db, "009, Farid") fails e
    and e.message == "Line 1: {both_taken} Write the number exactly as it's saved."
  expect paste_row(edit db, "9, Farid") fails e and e.message.contains("belongs to Gita")
  expect paste_row(edit db, "9, Gita") == ["Gita"]
  expect paste_row(edit db, "009, Farid") fails e and e.message.contains(both_taken)
  expect paste_row(edit db, "09, Farid") == ["Farid", "Gita"]
}

test "two who were saved with one number can each be edited, but it gets no third spelling" {
  db = with_two_spellings()
  (id, other) = each(("farid", "Gita"), ("gita", "Farid"))
  saved = db.workers.get(id) else panic("both are saved")
  expect check_staff_number(db, id, saved, each(saved.staff_number, "10")) succeeds
  expect check_staff_number(db, id, saved, "009") fails e and e.message.ends_with("to {other}.")
  expect check_staff_number(db, "ali", Worker { ..saved, staff_number: "1" }, "9") fails e
    and e.message == both_taken
}

test "a worker who changes crew is seen by their new leader, and not their old one" with test_tabs {
  play(() => {
    hotel = open_hotel()
    ali = hotel.id_of("Ali")
    tab = hotel.manager.open_tab("/workers/{ali}")
    tab.click("Edit worker")
    tab.type("Staff number", "2")
    tab.type("Crew", "Lobby")
    tab.click("Save")
    expect tab.is_visible("Staff number 2 already belongs to Bilal.")
    tab.type("Staff number", "1")
    tab.click("Save")
    expect tab.is_visible("No. 1 · Lobby")
    expect hotel.rashid.send(Server.workers.one(ali)).crew == "Lobby"
    expect hotel.layla.send(Server.workers.one(ali)) fails e and e.kind is :not_found
  })
}

test "only the manager still sees someone who has left" {
  play(() => {
    hotel = open_hotel()
    hotel.move("Ali", none)
    expect hotel.layla.send(Server.workers.list()).size == 4
    expect hotel.manager.send(Server.workers.list()).count(it => it.readiness is :has_left) == 1
  })
}

test "nobody is put in a crew that doesn't exist, or moved back by a screen that's out of date" {
  play(() => {
    hotel = open_hotel()
    expect hotel.paste("nowhere", "6, Farid") fails e and e.kind is :not_found
    expect hotel.move("Ali", "nowhere") fails e and e.kind is :not_found

    ali = hotel.id_of("Ali")
    was = hotel.details_of("Ali")
    hotel.move("Ali", hotel.lobby)
    late = Edit.of(was, Details { ..was, name: "Aly" })
    expect hotel.manager.send(Server.workers.update(ali, late)) fails e
      and e.code == "changed_elsewhere"
  })
}

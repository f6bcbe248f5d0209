// Editing a worker's name, staff number or crew.
part of workers

export mutation update(
  _: Staff,
  edit db: State,
  edit tx: Tx,
  id: Text,
  change: Edit<Details>,
) -> Details {
  manager = access.writer(tx)
  saved = access.worker(db, manager, id)
  details = change.over(details_of(saved))
  Details { name, staff_number, crew_id } = details
  if crew_id is some(chosen) { _ = access.crew(db, manager, chosen) }
  check_staff_number(db, id, saved, staff_number)
  if crew_id != saved.crew_id {
    teaching.take_off_lists(edit db, tx, id, db.lesson_ids_attended(id))
  }

  if saved.account_id is some(account_id) and name != saved.name { db.names.put(account_id, name) }
  db.workers.put(id, Worker { ..saved, name, staff_number, crew_id })
  details
}

fn check_staff_number(db: State, id: Str, saved: Worker, staff_number: StaffNumber) {
  if staff_number == saved.staff_number { return }
  if NewStaffNumber.of(staff_number) is none {
    fail calls.invalid(roster_text.needs_digit, field: "staff_number")
  }

  others = db.holders_of(staff_number).filter(((holder_id, _)) => holder_id != id)
  if not others.is_empty() { fail calls.invalid(all_taken(others), field: "staff_number") }
}

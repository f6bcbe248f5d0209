// Pasting a list of workers into a crew. roster_text.stet reads the list.
part of workers

pub data Arrivals { added: Int, came_back: Int }

// Puts everyone on the list in the crew, or else nobody. Those who have left come back, and the
// rest are added. Those who have an email address are invited.
export mutation add(_: Staff, crew_id: Text, list: Text) -> After<Intake, Arrivals> {
  lines = roster_text.parse(list)
  if lines.any(line => line.email is not none) { account_mail.check_can_send() }
  After(Intake { crew_id, lines })
}

data Intake { crew_id: Text, lines: List<Line> }

Intake is backend.Change {
  fn save(self, staff: Staff, edit db: State, edit tx: Tx) -> Arrivals {
    _ = access.crew(db, access.writer(tx), @crew_id)
    var came_back = 0
    for line in @lines {
      // Whoever has come back is in a crew, so no later line can change their account again.
      invariant every id: Text {
        identical(db.workers.row(id), (old db).workers.row(id))
          or (db.workers.row(id)?.crew_id is not none
            and state.remembers_accounts((old db).workers.row(id), db.workers.row(id)))
      }

      // Each worker has the number that they had, or one that's nobody else's.
      invariant every id: Text {
        if db.workers.row(id) is some(worker) {
          (old db).workers.row(id)?.staff_number == worker.staff_number
            or every other: Text { other == id or not db.holds(other, worker.staff_number) }
        }
      }

      placed = put_in_crew(edit db, edit tx, @crew_id, line)
      if placed.came_back { came_back += 1 }
      invite_if_addressed(staff, edit db, edit tx, placed.worker_id, line)
    }

    Arrivals { added: @lines.size - came_back, came_back }
  }
}

data Placed { worker_id: Text, came_back: Bool }

fn put_in_crew(edit db: State, edit tx: Tx, crew_id: Str, line: Line) -> Placed {
  if holder_meant_by(db, line) is some((holder_id, holder)) {
    check_can_come_back(holder, line)
    db.workers.put(holder_id, Worker { ..holder, crew_id })
    return Placed { worker_id: holder_id, came_back: true }
  }

  id = tx.new_id()
  db.workers.insert(id, Worker { name: line.name, staff_number: line.staff_number, crew_id })
  Placed { worker_id: id, came_back: false }
}

// Many workers share a name, so it's the number that stops someone from being added again with a
// clean record. If it has several holders, only its spelling can tell them apart.
fn holder_meant_by(db: State, line: Line) -> (Text, Worker)? {
  holders = db.holders_of(line.staff_number)
  if holders.size <= 1 { return holders.first() }
  meant = holders.first_where(((_, holder)) => holder.staff_number == line.staff_number)
    else fail roster_text.refusal(
      line.number,
      "{all_taken(holders)} Write the number exactly as it's saved.",
    )
  meant
}

// The name has to match, or a newcomer with a reused number would get someone else's record.
fn check_can_come_back(holder: Worker, line: Line) {
  if holder.crew_id is not none { fail roster_text.refusal(line.number, already_taken(holder)) }

  if unicode.name_key(line.name) != unicode.name_key(holder.name) {
    fail roster_text.refusal(
      line.number,
      "{already_taken(holder)} Use that name to bring them back.",
    )
  }
}

fn invite_if_addressed(staff: Staff, edit db: State, edit tx: Tx, id: Str, line: Line) {
  email = line.email else return
  _ = access.worker_to_unlink(db, access.writer(tx), id) catch refused {
    fail roster_text.refusal(line.number, refused.message)
  }

  if worker_accounts.objection(db, tx, id, email) is some(reason) {
    fail roster_text.refusal(line.number, reason)
  }

  worker_accounts.give_account(staff, edit db, edit tx, id, email)
}

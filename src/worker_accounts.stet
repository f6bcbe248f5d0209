// The accounts with which workers see their own status. A worker doesn't need one to be trained.
import calls
import email { Email }
import server/backend { After, Staff, Tx }
import server/members
import server/password_reset
import ./access
import ./account_mail
import ./roles
import ./state { database, State, Worker }

pub data Account { email: Text, is_invited: Bool, is_disabled: Bool }

// A removed worker has none. Their screen may still ask, and would show a refusal as an error.
export query of_worker(_: Staff, id: Text) -> Account? {
  worker = try database.state().workers.get(id)
  member = try database.members().get(try worker.account_id)
  Account { email: member.name, is_invited: member.invited, is_disabled: member.disabled }
}

export mutation invite(_: Staff, worker_id: Text, email: Email) -> After<Invitation, ()> {
  account_mail.check_can_send()
  After(Invitation { worker_id, email })
}

data Invitation { worker_id: Text, email: Email }

Invitation is backend.Change {
  fn save(self, staff: Staff, edit db: State, edit tx: Tx) {
    if objection(db, tx, @worker_id, @email) is some(reason) {
      fail calls.invalid(reason, field: "email")
    }

    give_account(staff, edit db, edit tx, @worker_id, @email)
  }
}

// Gives the worker the account that has this address, in place of any that they had. Unless that's
// already in use, they're mailed a link with which to choose its password.
pub fn give_account(staff: Staff, edit db: State, edit tx: Tx, worker_id: Str, email: Email) {
  worker = access.worker_to_unlink(db, access.writer(tx), worker_id)
  member = if tx.members.by_name("{email}") is some(existing) and not existing.invited {
    existing
  } else {
    password_reset.invite(edit tx, "{email}", members.as_staff(staff), database)
  }

  // The account may be named after another worker, who was invited at this address by mistake.
  if worker.account_id != member.id and roles.with_rank(member.role) is :worker {
    db.names.put(member.id, worker.name)
  }

  db.workers.put(worker_id, worker.with_account(member.id))
}

// Why the worker can't be given this address, or none if they can.
pub fn objection(db: State, tx: Tx, worker_id: Str, email: Email) -> Text? {
  member = try tx.members.by_name("{email}")
  if db.worker_with_account(member.id) is some((holder_id, holder)) and holder_id != worker_id {
    return "That address already belongs to {holder.name}."
  }

  if member.disabled {
    return "That address's account is disabled. Enable it on the Accounts screen."
  }

  none
}

// For an account that's being removed.
pub fn unlink(edit db: State, account_id: Str) {
  if db.worker_with_account(account_id) is some((id, worker)) {
    db.workers.put(id, worker.with_account(none))
  }
}

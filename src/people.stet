// What managers do to other people's accounts. They can demote or disable each other, but nobody
// can change their own, so a manager is always left.
//
// Nothing here sets a password or an address, since whoever can do that can sign in as anyone, and
// read what's private to them. People choose their own passwords, by a link that's mailed to them.
import calls { Edit }
import fields
import server/backend { After, Staff, Tx }
import server/members
import server/password_reset
import ./account
import ./account_mail
import ./crews
import ./roles
import ./roles { Role }
import ./state { database, Name, State }
import ./worker_accounts

// If the role went to whoever joined first, a stranger could take over a new server. If no manager
// can sign in, a new ADMIN_EMAIL adds another, who can then disable the old ones.
pub fn add_first_manager() {
  members.add_admin_from_env_with(
    "ADMIN_EMAIL",
    "ADMIN_PASSWORD",
    database,
    Role.manager.rank(),
    (draft, manager) => { draft.state.names.insert(manager.id, "Training manager") },
  )
}

pub data ListedAccount {
  key id: Text,
  name: Name,
  email: Text,
  role: Role,
  is_invited: Bool,
  is_disabled: Bool,
  may_change: Bool,
}

pub ListedAccount is fields.Fields

export query list(staff: Staff) -> List<ListedAccount> {
  database.members().list().items.map(member => ListedAccount {
    id: member.id,
    name: database.state().names.get(member.id) else "Unnamed",
    email: member.name,
    role: roles.with_rank(member.role),
    is_invited: member.invited,
    is_disabled: member.disabled,
    may_change: member.id != staff.id,
  })
}

pub data Leader { key id: Text, name: Text }

// Those who could be given a crew.
export query leaders(_: Staff) -> List<Leader> {
  database.members()
    .list().items
    .filter(member => roles.with_rank(member.role) is :leader and not member.disabled)
    .map(member => Leader { id: member.id, name: account.name_of(database.state(), member.id) })
}

// Adds a member, and mails them a link. Until they've used it, inviting them again sends a new one.
// Checking the mail settings needs a port, which a transaction can't use. So this returns `After`,
// and Invitation's `save` is the transaction.
export mutation invite(_: Staff, name: Name, email: Text, role: Role) -> After<Invitation, ()> {
  account_mail.check_can_send()
  After(Invitation { name, email, role })
}

data Invitation { name: Name, email: Text, role: Role }

Invitation is backend.Change {
  fn save(self, staff: Staff, edit db: State, edit tx: Tx) {
    member = password_reset.invite(edit tx, @email, members.as_staff(staff), database)
    give_role(staff, edit db, edit tx, member.id, @role)
    db.names.put(member.id, @name)
  }
}

// Removes someone who hasn't accepted, which ends their link and frees their address.
export mutation withdraw(staff: Staff, edit db: State, edit tx: Tx, id: Text) {
  members.withdraw_invitation(edit tx, id, members.as_staff(staff), database)
  db.names.remove(id)
  worker_accounts.unlink(edit db, id)
  crews.release(edit db, id)
}

// This doesn't change a worker's name on the roster.
export mutation rename(_: Staff, edit db: State, id: Text, change: Edit<Name>) -> Name {
  name = change.over(db.names.get(id) else fail calls.not_found("There's no such account."))
  db.names.put(id, name)
  name
}

export mutation set_role(staff: Staff, edit db: State, edit tx: Tx, id: Text, role: Role) {
  give_role(staff, edit db, edit tx, id, role)
}

pub fn give_role(staff: Staff, edit db: State, edit tx: Tx, id: Str, role: Role) {
  members.set_role(edit tx, id, role.rank(), members.as_staff(staff), database)
  if role is not :leader { crews.release(edit db, id) }
}

// For someone who has left. They're signed out and can't sign in, and their rows stay.
export mutation set_disabled(
  staff: Staff,
  edit db: State,
  edit tx: Tx,
  id: Text,
  is_disabled: Bool,
) {
  if is_disabled {
    members.disable(edit tx, id, members.as_staff(staff), database)
    crews.release(edit db, id)
  } else {
    members.enable(edit tx, id, members.as_staff(staff), database)
  }
}

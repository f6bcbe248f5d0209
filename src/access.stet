// Who may see and do what. Queries and mutations get their rows from these functions, and don't
// test the user themselves. What's only for managers takes `Staff` in place of `User`.
import calls
import server/backend { User }
import ./roles { Role }
import ./state { State, Topic }

// Who is asking. Only this module can make one, so nobody can ask as someone else.
pub check Viewer { pub readonly id: Text, rank: Int }

pub fn viewer(user: User) -> Viewer { Viewer { id: user.id, rank: user.role } }

pub fn Viewer.role(self) -> Role { roles.with_rank(@rank) }

fn Viewer.refuse_workers(self) {
  if @role() is :worker {
    fail calls.forbidden("That's only for crew leaders and managers.")
  }
}

// By id, oldest first.
pub fn topics(db: State, viewer: Viewer) -> List<(Text, Topic)> {
  viewer.refuse_workers()
  db.topics.all().to_list()
}

// A topic has nothing private in it, so anyone who has been shown its id may read it.
pub fn topic(db: State, id: Str) -> Topic {
  db.topics.get(id) else fail calls.not_found("There's no such topic.")
}

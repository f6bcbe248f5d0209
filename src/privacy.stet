// Proves that a worker's status screens tell an outsider nothing of anyone's standing, even by a
// refusal. Nothing calls this. A leader's other screens are only tested, in access.tests.
import server/backend { User }
import ./home
import ./roles { Role }
import ./state { Standing, State }
import ./statuses
import ./workers

type Reply<T, E> = sent(T) | refused(E)

fn reply<T, E>(query: fn() -> T fails E) -> Reply<T, E> {
  :sent(query() catch refusal { return :refused(refusal) })
}

// Giving a worker any standing at all changes nothing that an outsider is told about any worker.
pub fn worker_screen_hides_standing(
  edit db: State,
  user: User,
  asked_id: Text,
  worker_id: Text,
  topic_id: Text,
  standing: Standing,
) -> ProofOnly<Bool> fails nothing {
  claim result

  if not is_outsider(db, user, worker_id) { return proof_only(true) }
  before = (
    reply(() => workers.one(user, db, asked_id)),
    reply(() => statuses.of_worker(user, db, asked_id)),
  )
  db.put_standing(worker_id, topic_id, standing)
  after = (
    reply(() => workers.one(user, db, asked_id)),
    reply(() => statuses.of_worker(user, db, asked_id)),
  )
  proof_only(identical(before, after))
}

// Nor does it change another worker's first screen.
pub fn home_hides_standing(
  edit db: State,
  user: User,
  worker_id: Text,
  topic_id: Text,
  standing: Standing,
) -> ProofOnly<Bool> fails nothing {
  claim result

  if user.role >= Role.leader.rank() or not is_outsider(db, user, worker_id) {
    return proof_only(true)
  }

  before = reply(() => home.show(user, db))
  db.put_standing(worker_id, topic_id, standing)
  after = reply(() => home.show(user, db))
  proof_only(identical(before, after))
}

// This doesn't ask access.stet, or a slip there would change the rule along with the code.
fn is_outsider(db: State, user: User, worker_id: Str) -> Bool {
  if user.role >= Role.manager.rank() { return false }
  worker = db.workers.get(worker_id) else return true
  is_their_leader = user.role >= Role.leader.rank()
    and worker.crew_id is some(crew_id)
    and db.crews.get(crew_id)?.leader_id == user.id
  worker.account_id != user.id and not is_their_leader
}

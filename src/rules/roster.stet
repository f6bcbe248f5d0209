// The rules on staff numbers, and on removing a worker.
part of state

// ## Staff numbers

fn check_staff_numbers(before: State, after: State, edit tx: saved_state.Tx) {
  State { workers, .. } = after

  // Otherwise a heading or a name could pass for one. Workers saved before this rule keep theirs.
  kept_digits = tx.keeps_rule(
    "a new or changed staff number has a digit",
    workers.all_new_values(
      before.workers,
      worker => worker.staff_number,
      number => number.bytes.any(byte => byte is '0'..='9'),
    ),
  )
  proved require kept_digits

  // A second record would have none of the first one's failures.
  kept_numbers = tx.keeps_rule(
    "a new or changed staff number is nobody else's, however it's spelled",
    workers.all_changes(before.workers, (id, was, now) => {
      number = now?.staff_number else return true
      was?.staff_number == number
        or after.holders_of(number).all(((holder_id, _)) => holder_id == id)
    }),
  )
  proved require kept_numbers
}

// ## Removing a worker

fn check_removals(before: State, after: State, edit tx: saved_state.Tx) {
  State { topics, crews, workers, lessons, standings, .. } = after

  // Otherwise they could be pasted in again without their failure.
  kept_standings = tx.keeps_rule(
    "nobody who has a standing is removed",
    workers.all_changes(before.workers, (id, _, now) => {
      now is not none or after.standings.count_under(id) == 0
    }),
  )
  proved require kept_standings

  // A frozen list can't change, so nobody who is on one can be removed.
  kept_lists = tx.keeps_rule(
    "a removed worker is left on no list",
    workers.all_changes(
      before.workers,
      (id, _, now) => now is not none or is_on_no_list(after, id),
    ),
  )
  proved require kept_lists

  removes_nobody = workers.all_changes(before.workers, (_, _, now) => now is not none)
  kept_others = tx.keeps_rule(
    "removing a worker changes nobody else's status",
    removes_nobody
      or (workers.all_changes(before.workers, (_, _, now) => now is none)
        and topics.all_changes(before.topics, (_, _, _) => false)
        and crews.all_changes(before.crews, (_, _, _) => false)
        and standings.all_changes(before.standings, (_, _, _) => false)
        and lessons.all_changes(
          before.lessons,
          (_, was, now) => loses_only_removed(after, opened(was), opened(now)),
        )),
  )
  proved require kept_others
}

fn is_on_no_list(db: State, worker_id: Str) -> Bool {
  db.lessons.all().keys().all(id => opened(db.lessons.get(id))?.attendees.has(worker_id) != true)
}

// The list isn't frozen, keeps everyone who is still on the roster, and stays ready unless it's
// empty.
fn loses_only_removed(after: State, was: Lesson?, now: Lesson?) -> Bool {
  (some(earlier), some(later)) = (was, now) else return false
  later.draw is none
    and earlier.attendees.all(id => later.attendees.has(id) or not after.workers.has(id))
    and later.declared == if later.attendees.is_empty() { none } else { earlier.declared }
}

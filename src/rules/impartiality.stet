// The rules on who may check a lesson: a manager who neither taught it nor attended it. Each of
// those two rules is followed by the ones that keep its records true.
part of state

fn check_impartiality(before: State, after: State, edit tx: saved_state.Tx) {
  State { workers, lessons, .. } = after

  kept_checking = tx.keeps_rule(
    "only a manager checks a crew, and not one that they taught",
    lessons.all_changes(before.lessons, (_, _, now) => may_check(tx, opened(now))),
  )
  proved require kept_checking

  kept_teachers = tx.keeps_rule(
    "a lesson remembers who started it, ticked its list or declared it ready",
    lessons.all_changes(
      before.lessons,
      (_, was, now) => remembers_teachers(tx, opened(was), opened(now)),
    ),
  )
  proved require kept_teachers

  kept_impartial = tx.keeps_rule(
    "nobody checks a lesson that they attended",
    lessons.all_changes(before.lessons, (_, _, now) => {
      lesson = opened(now) else return true
      lesson.draw is none or not has_attended(before, tx.user_id, lesson)
    }),
  )
  proved require kept_impartial

  kept_accounts = tx.keeps_rule(
    "a worker's record remembers each account that they've had",
    workers.all_changes(before.workers, (_, was, now) => remembers_accounts(was, now)),
  )
  proved require kept_accounts

  kept_first_ticks = tx.keeps_rule(
    "a lesson remembers when each worker was first ticked",
    lessons.all_changes(
      before.lessons,
      (_, was, now) => remembers_first_ticks(before, opened(was), opened(now)),
    ),
  )
  proved require kept_first_ticks

  // This one is only checked, and not proved.
  tx.guard_rule(
    "nobody takes their own account off the roster while they're in a lesson",
    workers.all_changes(before.workers, (id, was, now) => {
      was?.account_id != tx.user_id
        or now?.account_id == tx.user_id
        or before.lesson_ids_attended(id).is_empty()
    }),
  )
}

fn may_check(tx: saved_state.Tx, now: Lesson?) -> Bool {
  lesson = now else return true
  lesson.draw is none or (is_manager(tx) and not lesson.was_taught_by(tx.user_id))
}

// A manager who moves a worker off the list hasn't taught anyone.
fn remembers_teachers(tx: saved_state.Tx, was: Lesson?, now: Lesson?) -> Bool {
  later = now else return true
  earlier = was else return later.was_taught_by(tx.user_id)
  is_ticking = not is_manager(tx) and later.attendees != earlier.attendees
  later.has_teachers_of(earlier) and (not is_ticking or later.was_taught_by(tx.user_id))
}

// This doesn't call `Lesson.first_tick_of_attendee`, or a slip there would change the rule too.
pub fn has_attended(db: State, account_id: Str, lesson: Lesson) -> Bool {
  lesson.attendees.any(id => {
    db.workers.get(id) is some(worker)
      and has_had(worker, account_id, lesson.first_ticks.get(id) else 0)
  })
}

// Whether the account is the worker's, or has been since they had `since` former ones.
fn has_had(worker: Worker, account_id: Str, since: Size) -> Bool {
  worker.account_id == account_id
    or (worker.former_accounts.find_last_where(id => id == account_id) is some(at) and at >= since)
}

pub fn remembers_accounts(was: Worker?, now: Worker?) -> Bool {
  earlier = was else return true
  later = now else return true
  if earlier.account_id is some(lost) and later.account_id != lost {
    return later.former_accounts == earlier.former_accounts + [lost]
  }

  later.former_accounts == earlier.former_accounts
}

// No change to the roster that obeys that rule lets an account off.
pub proof fn account_stays_barred(was: Worker, now: Worker, account_id: Text, since: Size) {
  require remembers_accounts(was, now), since <= was.former_accounts.size
  claim if has_had(was, account_id, since) { has_had(now, account_id, since) }
}

pub fn remembers_first_ticks(before: State, was: Lesson?, now: Lesson?) -> Bool {
  later = now else return true
  earlier = was else return later.first_ticks.is_empty()
  earlier.attendees.all(id => later.first_tick(id) is not none)
    and earlier.first_ticks.all((id, _) => later.first_ticks.has(id))
    and later.first_ticks.all((id, count) => count == first_tick_by_now(before, earlier, id))
}

// The worker's first tick, if need be counting one that they're given now.
pub fn first_tick_by_now(db: State, lesson: Lesson, worker_id: Str) -> Size {
  lesson.first_tick(worker_id) else db.workers.get(worker_id)?.former_accounts.size else 0
}

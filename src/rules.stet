// The rules that run after every change, whichever mutation made it. If one is broken, nothing is
// saved. state.tests breaks each of them on purpose.
part of state

pub State is saved_state.Stored {
  keeps_members = true
  keeps_jobs = true
  staff_role = Role.manager.rank()

  fn rules(before: State, after: State, edit tx: saved_state.Tx) {
    State { names, topics, crews, workers, lessons, standings: _ } = after
    is_manager = tx.role >= Role.manager.rank()

    only_own_name = names.all_changes(before.names, (id, _, _) => id == tx.user_id)
    tx.guard_rule("only a manager can set someone else's name", only_own_name or is_manager)

    is_setup_unchanged = topics.all_changes(before.topics, (_, _, _) => false)
      and crews.all_changes(before.crews, (_, _, _) => false)
      and workers.all_changes(before.workers, (_, _, _) => false)
    tx.guard_rule("only a manager can set things up", is_manager or is_setup_unchanged)

    is_taught_by_leader = lessons.all_changes(before.lessons, (_, was, now) => {
      may_change(before, tx, opened(was), opened(now))
    })

    tx.guard_rule("only its own leader teaches a crew and declares it ready", is_taught_by_leader)

    is_checked_by_manager = lessons.all_changes(before.lessons, (_, _, now) => {
      lesson = opened(now) else return true
      lesson.draw is none or (is_manager and lesson.declared?.by != tx.user_id)
    })

    tx.guard_rule(
      "only a manager checks a crew, and not one that they declared ready",
      is_checked_by_manager,
    )

    is_drawn_fairly = lessons.all_changes(before.lessons, (_, was, now) => {
      is_fair_draw(opened(was), opened(now))
    })

    tx.guard_rule("names are drawn from those who attended, once they're ready", is_drawn_fairly)

    is_frozen =
      lessons.all_changes(before.lessons, (_, was, now) => { keeps_draw(opened(was), opened(now)) })

    tx.guard_rule("the attendance and the names never change after the draw", is_frozen)
  }
}

// Only the rules may call this, as a claim in main.stet makes sure.
fn opened<T: Copy + Owned>(stored: Private<T>?) -> T? {
  row = try stored
  row.read(private_rows.read_as(row.owner))
}

// A manager may take someone off a list, but can't put them on one or vouch for the crew.
fn may_change(before: State, tx: saved_state.Tx, was: Lesson?, now: Lesson?) -> Bool {
  earlier = was else return now is some(added) and leads(before, tx, added.crew_id)
  later = now else return leads(before, tx, earlier.crew_id)
  if later.crew_id != earlier.crew_id or later.topic_id != earlier.topic_id { return false }
  if leads(before, tx, earlier.crew_id) { return true }

  tx.role >= Role.manager.rank()
    and later.attendees.all(id => earlier.attendees.has(id))
    and (later.declared is none or later.declared == earlier.declared)
}

fn leads(db: State, tx: saved_state.Tx, crew_id: Str) -> Bool {
  roles.with_rank(tx.role) is :leader and db.crews.get(crew_id)?.leader_id == tx.user_id
}

fn is_fair_draw(was: Lesson?, now: Lesson?) -> Bool {
  later = now else return true
  draw = later.draw else return true
  earlier = was else return false
  earlier.draw is not none
    or (earlier.declared is not none
      and later.attendees == earlier.attendees
      and draw.called.all(id => earlier.attendees.has(id)))
}

fn keeps_draw(was: Lesson?, now: Lesson?) -> Bool {
  earlier = was else return true
  earlier.draw is none
    or (now is some(later)
      and later.draw == earlier.draw
      and later.attendees == earlier.attendees
      and later.declared == earlier.declared)
}

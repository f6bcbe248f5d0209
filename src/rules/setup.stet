// The rules on who sets up the hotel.
part of state

fn check_setup(before: State, after: State, edit tx: saved_state.Tx) {
  // A new table won't compile until it's listed here, so that someone decides who may change it.
  State { seasons, names, topics, crews, workers, lessons: _, standings: _ } = after

  only_own_name = names.all_changes(before.names, (id, _, _) => id == tx.user_id)
  tx.guard_rule("only a manager can set someone else's name", only_own_name or is_manager(tx))

  is_setup_unchanged = seasons == before.seasons
    and topics.all_changes(before.topics, (_, _, _) => false)
    and crews.all_changes(before.crews, (_, _, _) => false)
    and workers.all_changes(before.workers, (_, _, _) => false)
  kept_setup =
    tx.keeps_rule("only a manager can set things up", is_manager(tx) or is_setup_unchanged)
  proved require kept_setup

  // Lessons and standings name these by id.
  kept_records = tx.keeps_rule(
    "topics and crews are never deleted",
    topics.all_changes(before.topics, (_, _, now) => now is not none)
      and crews.all_changes(before.crews, (_, _, now) => now is not none),
  )
  proved require kept_records
}

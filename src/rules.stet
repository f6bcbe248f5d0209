// The rules that run after every change, whichever mutation made it. If one is broken, nothing is
// saved. state.tests breaks each of them on purpose.
part of state

pub State is saved_state.Stored {
  keeps_members = true
  keeps_jobs = true
  staff_role = Role.manager.rank()

  fn rules(before: State, after: State, edit tx: saved_state.Tx) {
    State { names, topics, crews, workers } = after
    is_manager = tx.role >= Role.manager.rank()

    only_own_name = names.all_changes(before.names, (id, _, _) => id == tx.user_id)
    tx.guard_rule("only a manager can set someone else's name", only_own_name or is_manager)

    is_setup_unchanged = topics.all_changes(before.topics, (_, _, _) => false)
      and crews.all_changes(before.crews, (_, _, _) => false)
      and workers.all_changes(before.workers, (_, _, _) => false)
    tx.guard_rule("only a manager can set things up", is_manager or is_setup_unchanged)
  }
}

// The rules that run after every change, whichever mutation made it. If one is broken, nothing is
// saved. For each `keeps_rule`, `stet prove` also shows that no mutation can break it. state.tests
// breaks each on purpose.
//
// Each subject has a function in rules/, which is followed by its helpers in the same order. The
// `pub` helpers are for other files' claims. Their code can't call one that opens a row.
//
// A rule's result is given a name, and required on the next line, since that's the only way to ask
// for its proof. A function with such lines can't be passed or stored, so each is called by name.
part of state

pub State is saved_state.Stored {
  keeps_members = true
  keeps_jobs = true
  staff_role = Role.manager.rank()

  fn rules(before: State, after: State, edit tx: saved_state.Tx) {
    check_setup(before, after, edit tx)
    check_staff_numbers(before, after, edit tx)
    check_removals(before, after, edit tx)
    check_seasons(before, after, edit tx)
    check_teaching(before, after, edit tx)
    check_draws(before, after, edit tx)
    check_impartiality(before, after, edit tx)
    check_results(before, after, edit tx)
    check_standings(before, after, edit tx)

    // Only tests skip the proof, as package.stet makes sure.
    if not tx.skips_proof {
      proved require if before.is_valid() { after.is_valid() }
    }
  }

  fn invariants(before: State, after: State, edit checks: saved_state.Checks) {
    check_invariants(before, after, edit checks)
  }
}

// ## What several subjects share

fn is_manager(tx: saved_state.Tx) -> Bool { tx.role >= Role.manager.rank() }

fn has_new_season(before: State, after: State) -> Bool { after.seasons.size > before.seasons.size }

// Only the rules and the invariants may call this, as a claim in main.stet makes sure.
fn opened<T: Copy + Owned>(stored: Private<T>?) -> T? {
  row = try stored
  row.read(private_rows.read_as(row.owner))
}

pub fn saved_mark(db: State, worker_id: Str, topic_id: Str) -> Mark? {
  opened(db.standings.get((worker_id, topic_id)))?.mark
}

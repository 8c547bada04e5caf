// The rules that every change to the saved data has to follow, whichever mutation made it. If one
// is broken, nothing is saved. The mutations check first, so that they can explain a refusal.
part of state

pub State is saved_state.Stored {
  keeps_members = true
  keeps_jobs = true
  staff_role = Role.manager.rank()  // The lowest rank for an export that takes `Staff`.

  fn rules(before: State, after: State, edit tx: saved_state.Tx) {
    // A new table won't compile until it's listed here.
    State { names, tubes: _, runs: _, replacements: _, reports: _ } = after

    only_own_name = names.all_changes(before.names, (member_id, _, _) => member_id == tx.user_id)
    tx.guard_rule("only a manager can set someone else's name", only_own_name or is_manager(tx))

    tube_rules(before, after, edit tx)
    run_rules(before, after, edit tx)

    // No mutation can make two runs overlap, or let one spoil another.
    if not tx.skips_proof {
      proved require if before.is_sound() { after.is_sound() }
    }
  }
}

fn is_manager(tx: saved_state.Tx) -> Bool { tx.role >= Role.manager.rank() }

fn tube_rules(before: State, after: State, edit tx: saved_state.Tx) {
  are_managed =
    after.tubes.all_changes(before.tubes, (_, _, tube) => is_manager(tx) and tube is not none)
  kept_managed = tx.keeps_rule("only a manager changes a tube, and none is deleted", are_managed)
  proved require kept_managed
}

fn run_rules(before: State, after: State, edit tx: saved_state.Tx) {
  are_own = after.runs.all_new_values(before.runs, run => run.owner_id, id => id == tx.user_id)
  kept_owners = tx.keeps_rule("nobody reserves in someone else's name", are_own)
  proved require kept_owners

  are_ahead =
    after.runs.all_new_values(before.runs, run => run.span.start, start => start >= tx.now)
  kept_ahead = tx.keeps_rule("no run is booked in the past", are_ahead)
  proved require kept_ahead

  suit_tubes = after.runs.all_new_values(
    before.runs,
    run => (run.tube_id, run.sample.temperature),
    ((tube_id, temperature)) => after.tubes.get(tube_id) is some(tube)
      and tube.can_run_at(temperature),
  )
  kept_suited = tx.keeps_rule("a run's tube is in service, and can take the heat", suit_tubes)
  proved require kept_suited

  all_fit = after.runs.all_changes(
    before.runs,
    (id, _, run) => run is not some(new) or after.has_room_for(id, new),
  )
  tx.guard_rule("a run doesn't overlap, isn't spoiled and spoils no other", all_fit)
}

fn State.has_room_for(self, id: Str, run: Run) -> Bool {
  var others = @timeline(run.tube_id)
  others.runs.swap_remove(id)
  others.conflict(run) is none
}

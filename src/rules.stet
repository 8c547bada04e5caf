// The rules that every change to the saved data has to follow, whichever mutation made it. If one
// is broken, nothing is saved. The mutations check first, so that they can explain a refusal.
part of state

pub State is saved_state.Stored {
  keeps_members = true
  keeps_jobs = true
  staff_role = Role.manager.rank()  // The lowest rank for an export that takes `Staff`.

  fn rules(before: State, after: State, edit tx: saved_state.Tx) {
    // A new table won't compile until it's listed here.
    State { names, tubes } = after
    is_manager = tx.role >= Role.manager.rank()

    only_own_name = names.all_changes(before.names, (member_id, _, _) => member_id == tx.user_id)
    tx.guard_rule("only a manager can set someone else's name", only_own_name or is_manager)

    tubes_are_managed =
      tubes.all_changes(before.tubes, (_, _, tube) => is_manager and tube is not none)
    kept_tubes =
      tx.keeps_rule("only a manager changes a tube, and none is deleted", tubes_are_managed)
    proved require kept_tubes
  }
}

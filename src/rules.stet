// The rules that every change to the saved data has to follow, whichever mutation made it. If one
// is broken, nothing is saved. The mutations check first, so that they can explain a refusal.
part of state

pub State is saved_state.Stored {
  keeps_members = true
  keeps_jobs = true
  staff_role = Role.manager.rank()  // The lowest rank for an export that takes `Staff`.

  fn rules(before: State, after: State, edit tx: saved_state.Tx) {
    // A new table won't compile until it's listed here.
    State {
      names,
      tubes: _,
      runs: _,
      replacements: _,
      reports: _,
      cancellations: _,
      endings: _,
      dismissals: _,
      confirmations: _,
      skips: _,
      withdrawals: _,
      notes,
    } = after

    only_own_name = names.all_changes(before.names, (member_id, _, _) => member_id == tx.user_id)
    tx.guard_rule("only a manager can set someone else's name", only_own_name or is_manager(tx))

    // Two people in an older book may share a name, and can keep it.
    are_free = names.all_changes(before.names, (member_id, _, new_name) => {
      name = new_name else return true
      not after.is_name_taken(name, member_id)
    })

    kept_free = tx.keeps_rule("nobody is given a name that someone else has", are_free)
    proved require kept_free

    only_own_notes = notes.all_old_rows(before.notes, note => note.owner == tx.user_id)
      and notes.all_new_values(before.notes, note => note.owner, owner => owner == tx.user_id)
    tx.guard_rule("only its owner writes or removes a note", only_own_notes)

    notes_stay =
      notes.all_changes(before.notes, (id, _, note) => note is not none or not after.runs.has(id))
    tx.guard_rule("a note stays while its run is in the book", notes_stay)

    tube_rules(before, after, edit tx)
    booking_rules(before, after, edit tx)
    saved_run_rules(before, after, edit tx)
    replacement_rules(before, after, edit tx)
    mark_rules(before, after, edit tx)
    report_rules(before, after, edit tx)

    // No mutation can give a tube two things to do at once, or let one run spoil another unless a
    // replacement between them was skipped.
    if not tx.skips_proof {
      proved require if before.is_sound() { after.is_sound() }

      // Only a skip or a report puts a run in harm's way.
      proved require if before.is_sound() and identical(after.skips, before.skips) {
        after.adds_no_harm_to(before)
      }

      // No mutation can leave a replacement planned for a tube that's out of service.
      proved require if before.replaces_tubes_in_service(tx.now) {
        after.replaces_tubes_in_service(tx.now)
      }
    }
  }
}

fn is_manager(tx: saved_state.Tx) -> Bool { tx.role >= Role.manager.rank() }

fn tube_rules(before: State, after: State, edit tx: saved_state.Tx) {
  are_managed =
    after.tubes.all_changes(before.tubes, (_, _, tube) => is_manager(tx) and tube is not none)
  kept_managed = tx.keeps_rule("only a manager changes a tube, and none is deleted", are_managed)
  proved require kept_managed

  suit_runs = after.tubes.all_changes(before.tubes, (id, _, tube) => {
    after.unfinished_runs(id, tx.now)
      .all(run => tube is some(it) and it.can_run_at(run.sample.temperature))
  })

  tx.guard_rule("a tube stays fit for the runs that are booked in it", suit_runs)
  if not tx.skips_proof {
    proved require if before.has_fit_tubes(tx.now) { suit_runs and after.has_fit_tubes(tx.now) }
  }

  // In an older book, a tube that's already retired may have one.
  none_awaited = after.tubes.all_changes(before.tubes, (id, old_tube, tube) => {
    is_retiring = old_tube?.is_retired != true and tube?.is_retired == true
    not (is_retiring and after.awaits_replacement(id, tx.now))
  })

  kept_awaited = tx.keeps_rule("a tube isn't retired with a replacement to come", none_awaited)
  proved require kept_awaited
}

fn booking_rules(before: State, after: State, edit tx: saved_state.Tx) {
  are_own = after.runs.all_new_values(before.runs, run => run.owner_id, id => id == tx.user_id)
  kept_owners = tx.keeps_rule("nobody reserves in someone else's name", are_own)
  proved require kept_owners

  are_ahead =
    after.runs.all_new_values(before.runs, run => run.span.start, start => start >= tx.now)
  kept_ahead = tx.keeps_rule("no run is booked in the past", are_ahead)
  proved require kept_ahead

  suit_tubes = after.runs.all_new_values(
    before.runs,
    run => (run.tube_id, run.sample.temperature),
    ((tube_id, temperature)) => after.tubes.get(tube_id) is some(tube)
      and tube.can_run_at(temperature),
  )
  kept_suited = tx.keeps_rule("a run's tube is in service, and can take the heat", suit_tubes)
  proved require kept_suited

  // A run that has begun may be at risk from a report, which mustn't stop it from being ended.
  all_fit = after.runs.all_changes(before.runs, (id, _, new_run) => {
    run = new_run else return true
    run.span.has_begun(tx.now) or after.has_room_for(id, run)
  })

  kept_fit = tx.keeps_rule("a run doesn't overlap, isn't spoiled and spoils no other", all_fit)
  proved require kept_fit
}

fn saved_run_rules(before: State, after: State, edit tx: saved_state.Tx) {
  are_own = after.runs.all_changes(before.runs, (id, old_run, new_run) => {
    previous = old_run else return true
    if previous.owner_id == tx.user_id { return true }
    is_manager(tx) and match new_run {
      none => explains(after.cancellations.get(id), previous, tx.user_id)
      some(run) =>
        is_ended_early(previous, run, tx.now) and explains(after.endings.get(id), run, tx.user_id)
    }
  })

  kept_own =
    tx.keeps_rule("only its owner changes a run, unless a manager stops it and tells them", are_own)
  proved require kept_own

  past_is_kept = after.runs.all_changes(before.runs, (_, old_run, new_run) => {
    previous = old_run else return true
    previous.span.start >= tx.now
      or (new_run is some(run) and is_ended_early(previous, run, tx.now))
  })

  kept_past = tx.keeps_rule("a run that has begun can only be ended early", past_is_kept)
  proved require kept_past

  are_seen =
    after.cancellations.all_old_rows(before.cancellations, it => it.run.owner_id == tx.user_id)
  tx.guard_rule("only a run's owner dismisses its cancellation", are_seen)

  endings_are_seen = after.endings.all_changes(before.endings, (_, old_notice, notice) => {
    notice is not none or old_notice?.run.owner_id == tx.user_id
  })

  kept_seen = tx.keeps_rule("only a run's owner dismisses its ending", endings_are_seen)
  proved require kept_seen

  are_dismissed = after.dismissals.all_changes(before.dismissals, (id, old_one, new_one) => {
    dismissal = new_one else return false
    before.runs.get(id)?.owner_id == tx.user_id
      and (old_one?.elements else []).all(element => dismissal.elements.has(element))
  })

  kept_dismissed =
    tx.keeps_rule("only a run's owner dismisses its exposure, for good", are_dismissed)
  proved require kept_dismissed
}

// Whether the run's owner will be shown who stopped it, and why.
fn explains(saved: Notice?, run: Run, manager_id: Str) -> Bool {
  notice = saved else return false
  notice.run == run and notice.manager_id == manager_id and not notice.reason.is_blank()
}

fn is_ended_early(previous: Run, run: Run, now: Moment) -> Bool {
  run.span.start == previous.span.start
    and run.span.end == now
    and now < previous.span.end
    and run == Run { ..previous, span: run.span }
}

fn replacement_rules(before: State, after: State, edit tx: saved_state.Tx) {
  are_managed = after.replacements.all_changes(before.replacements, (_, _, _) => is_manager(tx))
  kept_managed =
    tx.keeps_rule("only a manager schedules, changes or removes a replacement", are_managed)
  proved require kept_managed

  are_ahead = after.replacements.all_changes(before.replacements, (id, old_one, new_one) => {
    if new_one is none and is_skipped(after, id, old_one) { return true }
    (old_one?.span.start else tx.now) >= tx.now and (new_one?.span.start else tx.now) >= tx.now
  })

  kept_ahead = tx.keeps_rule("a replacement that has begun can only be skipped", are_ahead)
  proved require kept_ahead

  all_fit = after.replacements.all_changes(before.replacements, (id, _, new_one) => {
    replacement = new_one else return true
    after.has_time_for(id, replacement)
  })

  kept_fit = tx.keeps_rule("a replacement overlaps nothing", all_fit)
  proved require kept_fit

  are_signed = after.replacements.all_changes(before.replacements, (_, old_one, new_one) => {
    it = new_one else return true
    it.manager_id == tx.user_id and it.tube_id == (old_one?.tube_id else it.tube_id)
  })

  kept_signed =
    tx.keeps_rule("a replacement keeps its tube, and says who last changed it", are_signed)
  proved require kept_signed

  // It may move if that harms no run. If it's removed, the manager's own runs may go with it.
  none_needed = after.replacements.all_changes(before.replacements, (id, old_one, new_one) => {
    previous = old_one else return true
    if is_skipped(after, id, old_one) { return true }
    tube = before.timeline(previous.tube_id)
    if new_one is some(changed) { return tube.harmed_by_change(id, changed).is_empty() }
    tube.dependents(id)
      .all((run_id, run) => run.owner_id == tx.user_id and not after.runs.has(run_id))
  })

  kept_needed = tx.keeps_rule("a replacement stays while a run depends on it", none_needed)
  proved require kept_needed
}

fn is_skipped(db: State, id: Str, replacement: Replacement?) -> Bool {
  db.skips.get(id) is some(skip) and replacement == skip.replacement
}

fn mark_rules(before: State, after: State, edit tx: saved_state.Tx) {
  are_managed = after.confirmations.all_changes(before.confirmations, (_, _, _) => is_manager(tx))
    and after.skips.all_changes(before.skips, (_, _, _) => is_manager(tx))
  kept_managed = tx.keeps_rule("only a manager marks a replacement", are_managed)
  proved require kept_managed

  are_confirmed = after.confirmations.all_changes(before.confirmations, (id, old_one, new_one) => {
    old_one is none
      and new_one == Confirmation { manager_id: tx.user_id, at: tx.now }
      and (before.replacements.get(id)?.span.start else tx.now) < tx.now
  })

  kept_confirmed = tx.keeps_rule(
    "a replacement that has begun is confirmed once, with who and when",
    are_confirmed,
  )
  proved require kept_confirmed

  are_final = after.skips.all_old_rows(before.skips, _ => false)
    and after.replacements.all_changes(before.replacements, (id, _, new_one) => {
      new_one is none or not after.skips.has(id)
    })

  kept_final = tx.keeps_rule("a skipped replacement stays skipped, and in the history", are_final)
  proved require kept_final

  are_true = after.skips.all_changes(before.skips, (id, _, skip) => {
    it = skip else return true
    before.replacements.get(id) == it.replacement
      and it.replacement.span.start < tx.now
      and not after.replacements.has(id)
      and it.manager_id == tx.user_id
      and it.at == tx.now
      and not it.reason.is_blank()
  })

  kept_true =
    tx.keeps_rule("a skip takes out a begun replacement, with who, when and why", are_true)
  proved require kept_true
}

fn report_rules(before: State, after: State, edit tx: saved_state.Tx) {
  are_honest = after.reports.all_changes(before.reports, (_, old_report, new_report) => {
    report = new_report else return true
    old_report is none and report.reporter_id == tx.user_id and report.made() == tx.now
  })

  kept_honest = tx.keeps_rule("a report has its true author and time, and isn't edited", are_honest)
  proved require kept_honest

  are_recent = after.reports.all_new_values(
    before.reports,
    it => it.since,
    since => tx.now - 24h * 366 <= since <= tx.now,
  )
  kept_recent = tx.keeps_rule("a report is dated within the last 366 days", are_recent)
  proved require kept_recent

  are_own =
    after.reports.all_old_rows(before.reports, it => it.reporter_id == tx.user_id or is_manager(tx))
  kept_own = tx.keeps_rule("only its author or a manager withdraws a report", are_own)
  proved require kept_own

  all_stay = after.reports.all_changes(before.reports, (id, old_report, _) => {
    old_report is none or after.withdrawals.get(id)?.report == old_report
  }) and after.withdrawals.all_old_rows(before.withdrawals, _ => false)

  kept_all = tx.keeps_rule("a report never leaves the history", all_stay)
  proved require kept_all

  are_true = after.withdrawals.all_changes(before.withdrawals, (id, _, withdrawal) => {
    it = withdrawal else return true
    before.reports.get(id) == it.report
      and not after.reports.has(id)
      and it.withdrawer_id == tx.user_id
      and it.at == tx.now
      and (it.report.reporter_id == tx.user_id or not it.reason.is_blank())
  })

  kept_true = tx.keeps_rule("a withdrawal says who and when, and why if it's not theirs", are_true)
  proved require kept_true
}

fn State.has_room_for(self, id: Str, run: Run) -> Bool {
  claim result == @fits(run.tube_id, run, Text(id))

  @timeline(run.tube_id, left_out: Text(id)).conflict(run) is none
}

fn State.has_time_for(self, id: Str, replacement: Replacement) -> Bool {
  claim result == @replaces_alone(id, replacement)

  var others = @timeline(replacement.tube_id)
  others.replacements.swap_remove(id)
  others.overlap(replacement.span) is none
}

// These tests break each rule in rules.stet on purpose. The mutations never do, so nothing else
// would notice if a rule were weakened or removed.
import ./timeline { hour, replacement_at, report_at, run_at }

const quartz = Tube {
  details: TubeDetails { name: "Quartz", description: "", max_temperature: 1_100 },
}

// It's hour 15. Ann's run is leaving sodium, and after a replacement, Bo's can't tolerate it.
fn sample_state() -> State {
  var sample = State {}
  sample.names.insert("bo", "Bo")
  sample.tubes.insert("tube", quartz)
  sample.tubes.insert("retired", Tube { ..quartz, is_retired: true })
  sample.tubes.insert("idle", quartz)
  sample.replacements.insert("awaited", Replacement { ..replacement_at(15, 17), tube_id: "idle" })
  sample.runs.insert("salt", run_at(10, 20, leaves: [:sodium]))
  sample.reports.insert("smell", report_at(9, [:sulfur]))
  sample.withdrawals.insert("mistake", Withdrawal {
    report: report_at(2, [:lead]),
    withdrawer_id: "bo",
    at: hour(3),
    reason: "",
  })

  sample.notes.insert("salt", Private("ann", "Recipe"))
  sample.replacements.insert("done", replacement_at(6, 8))
  sample.replacements.insert("checked", replacement_at(0, 1))
  sample.confirmations.insert("checked", Confirmation { manager_id: "mia", at: hour(2) })
  sample.skips.insert("missed", Skip {
    replacement: replacement_at(9, 10),
    manager_id: "mia",
    at: hour(10),
    reason: "No stock",
  })

  sample.replacements.insert("spare", replacement_at(80, 82))
  sample.replacements.insert("new", replacement_at(30, 32))
  sample.runs.insert("pure", Run { ..run_at(50, 60, avoids: [:sodium]), owner_id: "bo" })
  sample.cancellations.insert("gone", Notice {
    run: run_at(90, 92),
    manager_id: "mia",
    reason: "Repairs",
  })

  sample.notes.insert("gone", Private("ann", "Recipe"))
  sample.runs.insert("short", run_at(3, 4))
  sample.dismissals.insert("short", Dismissal { elements: [:lead] })
  sample.endings.insert("short", Notice { run: run_at(3, 4), manager_id: "mia", reason: "A crack" })

  sample
}

// Returns the name of the rule that stops `user_id` from making this edit. Mia is the manager.
fn broken_rule(user_id: Str, make_edit: fn(edit State)) -> Text? {
  before = sample_state()
  role = if user_id == "mia" { Role.manager } else { Role.researcher }
  var after = copy before, tx = saved_state.fake_tx(user_id, hour(15), role.rank())
  make_edit(edit after)
  saved_state.run_rules(before, after, edit tx)
  tx.broken_rule.map(rule => "{rule.text()}")
}

test "only a manager can set someone else's name" {
  rule = "only a manager can set someone else's name"
  expect broken_rule(each("ann", "mia"), db => db.names.put("ann", "Ann")) is none
  expect broken_rule("bo", db => db.names.put("ann", "Ann")) == rule
}

test "nobody is given a name that someone else has" {
  rule = "nobody is given a name that someone else has"
  name: UserName = each("Bo", " bO ")
  expect broken_rule("bo", db => db.names.put("bo", name)) is none
  expect broken_rule(each("ann", "mia"), db => db.names.put("ann", name)) == rule
  expect broken_rule("mia", db => {
    db.names.put("ann", "Émile")
    db.names.put("cy", "éMILE")
  }) == rule
}

test "only a manager changes a tube, and none is deleted" {
  rule = "only a manager changes a tube, and none is deleted"
  expect broken_rule("mia", db => db.tubes.put("another", quartz)) is none
  expect broken_rule("ann", db => db.tubes.put("another", quartz)) == rule
  expect broken_rule("mia", db => db.tubes.remove("tube")) == rule
}

test "nobody reserves in someone else's name" {
  rule = "nobody reserves in someone else's name"
  expect broken_rule("ann", db => db.runs.put("next", run_at(20, 22))) is none
  expect broken_rule(each("bo", "mia"), db => db.runs.put("next", run_at(20, 22))) == rule
}

test "no run is booked in the past" {
  expect broken_rule("ann", db => db.runs.put("next", run_at(1, 2)))
    == "no run is booked in the past"
}

test "a run's tube is in service, and can take the heat" {
  rule = "a run's tube is in service, and can take the heat"
  misplaced = Run { ..run_at(20, 22), tube_id: each("retired", "unknown") }
  expect broken_rule("ann", db => db.runs.put("next", misplaced)) == rule

  var too_hot = run_at(20, 22)
  too_hot.sample.temperature = 1_101
  expect broken_rule("ann", db => db.runs.put("next", too_hot)) == rule
}

test "a run doesn't overlap, isn't spoiled and spoils no other" {
  misfit = each(
    run_at(19, 21),
    run_at(29, 31),
    run_at(20, 22, avoids: [:sodium]),
    run_at(20, 22, avoids: [:sulfur]),
    run_at(40, 42, leaves: [:sodium]),
  )
  expect broken_rule("ann", db => db.runs.put("next", misfit))
    == "a run doesn't overlap, isn't spoiled and spoils no other"
}

test "only a manager schedules, changes or removes a replacement" {
  rule = "only a manager schedules, changes or removes a replacement"
  expect broken_rule("mia", db => db.replacements.put("next", replacement_at(70, 72))) is none
  expect broken_rule("ann", db => db.replacements.put("next", replacement_at(70, 72))) == rule
  expect broken_rule("ann", db => db.replacements.put("spare", replacement_at(70, 72))) == rule
  expect broken_rule("ann", db => db.replacements.remove("spare")) == rule
}

test "a replacement that has begun can only be skipped" {
  rule = "a replacement that has begun can only be skipped"
  expect broken_rule("mia", db => db.replacements.put("next", replacement_at(4, 5))) == rule
  expect broken_rule("mia", db => db.replacements.put("spare", replacement_at(4, 5))) == rule
  expect broken_rule("mia", db => db.replacements.put("done", replacement_at(70, 72))) == rule
  expect broken_rule("mia", db => db.replacements.remove("done")) == rule
  expect broken_rule("mia", db => skip(edit db, replacement: replacement_at(6, 7))) == rule
}

test "a replacement overlaps nothing" {
  clashing = each(replacement_at(19, 21), replacement_at(31, 33))
  expect broken_rule("mia", db => db.replacements.put("next", clashing))
    == "a replacement overlaps nothing"
}

test "a replacement keeps its tube, and says who last changed it" {
  moved = replacement_at(81, 83)
  wrong = each(Replacement { ..moved, tube_id: "idle" }, Replacement { ..moved, manager_id: "bo" })
  expect broken_rule("mia", db => db.replacements.put("spare", moved)) is none
  expect broken_rule("mia", db => db.replacements.put("spare", wrong))
    == "a replacement keeps its tube, and says who last changed it"
}

test "a replacement stays while a run depends on it" {
  rule = "a replacement stays while a run depends on it"
  expect broken_rule("mia", db => db.replacements.remove("spare")) is none
  expect broken_rule("mia", db => db.replacements.remove("new")) == rule
  expect broken_rule("mia", db => db.replacements.put("new", replacement_at(48, 50))) is none
  expect broken_rule("mia", db => db.replacements.put("new", replacement_at(64, 66))) == rule
}

test "only a manager marks a replacement" {
  rule = "only a manager marks a replacement"
  expect broken_rule("mia", db => confirm(edit db)) is none
  expect broken_rule("ann", db => confirm(edit db, signed: "ann")) == rule
  expect broken_rule("mia", db => skip(edit db)) is none
  expect broken_rule("ann", db => {
    skip(edit db, signed: "ann")
    db.replacements.put("done", replacement_at(6, 8))
  }) == rule
}

test "a replacement that has begun is confirmed once, with who and when" {
  rule = "a replacement that has begun is confirmed once, with who and when"
  id = each("awaited", "checked", "missed", "unknown")
  expect broken_rule("mia", db => confirm(edit db, id: id)) == rule
  expect broken_rule("mia", db => confirm(edit db, signed: "ann")) == rule
  expect broken_rule("mia", db => confirm(edit db, at: 14)) == rule
  expect broken_rule("mia", db => db.confirmations.remove("checked")) == rule
}

fn confirm(edit db: State, id: Str = "done", signed: Str = "mia", at: Int = 15) {
  db.confirmations.put(id, Confirmation { manager_id: signed, at: hour(at) })
}

test "a skipped replacement stays skipped, and in the history" {
  rule = "a skipped replacement stays skipped, and in the history"
  expect broken_rule("mia", db => db.skips.remove("missed")) == rule
  expect broken_rule("mia", db => db.replacements.put("missed", replacement_at(70, 72))) == rule
  expect broken_rule("mia", db => {
    _ = db.skips.update("missed", it => { it.reason = "Forgot" })
  }) == rule
}

test "a skip takes out a begun replacement, with who, when and why" {
  rule = "a skip takes out a begun replacement, with who, when and why"
  expect broken_rule("mia", db => skip(edit db, signed: "ann")) == rule
  expect broken_rule("mia", db => skip(edit db, at: 14)) == rule
  expect broken_rule("mia", db => skip(edit db, reason: " ")) == rule
  expect broken_rule("mia", db => skip(edit db, id: "unknown")) == rule
  expect broken_rule("mia", db => skip(edit db, id: "new", replacement: replacement_at(30, 32)))
    == rule
  expect broken_rule("mia", db => {
    skip(edit db)
    db.replacements.put("done", replacement_at(6, 8))
  }) == rule
}

fn skip(
  edit db: State,
  id: Str = "done",
  replacement: Replacement = replacement_at(6, 8),
  signed: Str = "mia",
  at: Int = 15,
  reason: Remark = "No stock",
) {
  db.skips.put(id, Skip { replacement, manager_id: signed, at: hour(at), reason })
  db.replacements.remove(id)
}

test "only its owner changes a run, unless a manager stops it and tells them" {
  rule = "only its owner changes a run, unless a manager stops it and tells them"
  expect broken_rule("bo", db => db.runs.remove("pure")) is none
  expect broken_rule(each("ann", "mia"), db => db.runs.remove("pure")) == rule
  expect broken_rule("ann", db => db.runs.put("pure", run_at(50, 60))) == rule
  expect broken_rule("ann", db => cancel_with_notice(edit db)) == rule
  expect broken_rule("mia", db => cancel_with_notice(edit db)) is none
  expect broken_rule("mia", db => cancel_with_notice(edit db, reason: " ")) == rule
  expect broken_rule("mia", db => cancel_with_notice(edit db, signed: "ann")) == rule
  expect broken_rule("mia", db => cancel_with_notice(edit db, about: "salt")) == rule
}

fn cancel_with_notice(
  edit db: State,
  about: Str = "pure",
  signed: Str = "mia",
  reason: Remark = "Repairs",
) {
  run = db.runs.get(about) else panic("the sample has it")
  db.cancellations.put("pure", Notice { run, manager_id: signed, reason })
  db.runs.remove("pure")
}

test "a manager's only change to someone else's run is to end it now, and tell them" {
  rule = "only its owner changes a run, unless a manager stops it and tells them"
  ended = run_at(10, 15, leaves: [:sodium])
  expect broken_rule("mia", db => end_with_notice(edit db, ended)) is none
  expect broken_rule("mia", db => db.runs.put("salt", ended)) == rule
  expect broken_rule("bo", db => end_with_notice(edit db, ended, signed: "bo")) == rule
  expect broken_rule("mia", db => end_with_notice(edit db, ended, signed: "bo")) == rule
  expect broken_rule("mia", db => end_with_notice(edit db, ended, reason: " ")) == rule

  rewritten =
    each(run_at(10, 15), run_at(10, 16, leaves: [:sodium]), Run { ..ended, owner_id: "mia" })
  expect broken_rule("mia", db => end_with_notice(edit db, rewritten)) == rule
}

fn end_with_notice(edit db: State, run: Run, signed: Str = "mia", reason: Remark = "A crack") {
  db.endings.put("salt", Notice { run, manager_id: signed, reason })
  db.runs.put("salt", run)
}

test "a run that has begun can only be ended early" {
  rule = "a run that has begun can only be ended early"
  expect broken_rule("ann", db => db.runs.put("salt", run_at(10, 15, leaves: [:sodium]))) is none
  expect broken_rule("ann", db => db.runs.remove("salt")) == rule

  rewritten = each(run_at(10, 15), run_at(10, 12, leaves: [:sodium]), run_at(21, 22))
  expect broken_rule("ann", db => db.runs.put("salt", rewritten)) == rule
}

test "only a run's owner dismisses its cancellation" {
  expect broken_rule("ann", db => db.cancellations.remove("gone")) is none
  expect broken_rule("mia", db => db.cancellations.remove("gone"))
    == "only a run's owner dismisses its cancellation"
}

test "only a run's owner dismisses its ending" {
  expect broken_rule("ann", db => db.endings.remove("short")) is none
  expect broken_rule(each("bo", "mia"), db => db.endings.remove("short"))
    == "only a run's owner dismisses its ending"
}

test "only a run's owner dismisses its exposure, for good" {
  rule = "only a run's owner dismisses its exposure, for good"
  (more, other) = (Dismissal { elements: [:tin, :lead] }, Dismissal { elements: [:tin] })
  expect broken_rule("ann", db => db.dismissals.put("short", more)) is none
  expect broken_rule(each("bo", "mia"), db => db.dismissals.put("short", more)) == rule
  expect broken_rule("ann", db => db.dismissals.put("short", other)) == rule
  expect broken_rule("ann", db => db.dismissals.remove("short")) == rule
}

test "a tube stays fit for the runs that are booked in it" {
  var cooler = copy quartz
  cooler.details.max_temperature = 799
  unfit = each(cooler, Tube { ..quartz, is_retired: true })
  expect broken_rule("mia", db => db.tubes.put("tube", unfit))
    == "a tube stays fit for the runs that are booked in it"
}

test "a tube isn't retired with a replacement to come" {
  retired = Tube { ..quartz, is_retired: true }
  expect broken_rule("mia", db => db.tubes.put("idle", retired))
    == "a tube isn't retired with a replacement to come"

  expect broken_rule("mia", db => {
    db.replacements.remove("awaited")
    db.tubes.put("idle", retired)
  }) is none
}

test "a report has its true author and time, and isn't edited" {
  rule = "a report has its true author and time, and isn't edited"
  expect broken_rule("bo", db => db.reports.put("next", report_at(15, [:sodium]))) is none
  expect broken_rule("ann", db => db.reports.put("next", report_at(15, [:iron]))) == rule
  expect broken_rule("bo", db => db.reports.put("next", report_at(14, [:iron]))) == rule
  expect broken_rule("bo", db => db.reports.put("smell", report_at(15, [:iron]))) == rule
}

test "a report is dated within the last 366 days" {
  (since, is_allowed) = each((15, true), (15 - 24 * 366, true), (16, false), (14 - 24 * 366, false))
  report = Report { ..report_at(since, [:iron]), made_later: hour(15) }
  expect broken_rule("bo", db => db.reports.put("next", report))
    == if is_allowed { none } else { "a report is dated within the last 366 days" }
}

test "only its author or a manager withdraws a report" {
  allowed = each("bo", "mia")
  expect broken_rule(allowed, db => withdraw(edit db, signed: allowed)) is none
  expect broken_rule("ann", db => withdraw(edit db, signed: "ann"))
    == "only its author or a manager withdraws a report"
}

test "a report never leaves the history" {
  rule = "a report never leaves the history"
  expect broken_rule(each("bo", "mia"), db => db.reports.remove("smell")) == rule
  expect broken_rule("mia", db => withdraw(edit db, report: report_at(9, [:iron]))) == rule
  expect broken_rule("bo", db => db.withdrawals.remove("mistake")) == rule
  expect broken_rule("bo", db => {
    _ = db.withdrawals.update("mistake", it => { it.reason = "Duplicate" })
  }) == rule
}

test "a withdrawal says who and when, and why if it's not theirs" {
  rule = "a withdrawal says who and when, and why if it's not theirs"
  expect broken_rule("bo", db => withdraw(edit db, signed: "bo", reason: "")) is none
  expect broken_rule("mia", db => withdraw(edit db, reason: " ")) == rule
  expect broken_rule("mia", db => withdraw(edit db, signed: "bo")) == rule
  expect broken_rule("mia", db => withdraw(edit db, at: 14)) == rule
  expect broken_rule("mia", db => {
    withdraw(edit db)
    db.reports.put("smell", report_at(9, [:sulfur]))
  }) == rule
}

fn withdraw(
  edit db: State,
  report: Report = report_at(9, [:sulfur]),
  signed: Str = "mia",
  at: Int = 15,
  reason: Remark = "Wrong furnace",
) {
  db.withdrawals.put("smell", Withdrawal { report, withdrawer_id: signed, at: hour(at), reason })
  db.reports.remove("smell")
}

test "only its owner writes or removes a note" {
  rule = "only its owner writes or removes a note"
  expect broken_rule("ann", db => db.notes.remove("gone")) is none
  expect broken_rule("mia", db => db.notes.remove("gone")) == rule
  expect broken_rule("mia", db => db.notes.put("pure", Private("bo", "Forged"))) == rule
}

test "a note stays while its run is in the book" {
  expect broken_rule("ann", db => db.notes.put("salt", Private("ann", "It cracked"))) is none
  expect broken_rule("ann", db => db.notes.remove("salt"))
    == "a note stays while its run is in the book"
}

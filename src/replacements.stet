// A manager schedules a tube's replacements, changes them, removes those that nobody else needs,
// and says whether they were made.
import calls { Seen }
import server/backend { Staff, Tx }
import ./access
import ./refusals
import ./state { Confirmation, Skip, State }
import ./timeline { Remark, Replacement, Run, Span }

pub type Downtime = Int where 1 <= it <= 72, "Enter a whole number of hours, from 1 to 72."

// What a manager can change about a replacement.
pub data Details { start: Moment, hours: Downtime, remark: Remark }

pub fn details_of(replacement: Replacement) -> Details {
  length = replacement.span.end - replacement.span.start
  hours = Downtime.of(length.ms() / 3_600_000) else panic("every replacement has a Downtime")
  Details { start: replacement.span.start, hours, remark: replacement.remark }
}

// What a manager agrees to by removing a replacement: it's the one at that time, and their own runs
// that depend on it go too.
pub data Removal { replacement_id: Text, start: Moment, own_run_ids: List<Text> }

export mutation schedule(
  _manager: Staff,
  edit db: State,
  edit tx: Tx,
  tube_id: Text,
  start: Moment,
  hours: Downtime,
  remark: Remark,
) -> Text {
  _ = access.tube_in_service(db, tube_id)
  span = planned_span(start, hours, tx.now)
  id = tx.new_id()

  // allow(slow-guard): It's one lookup by key.
  add(edit db, id, Replacement { tube_id, manager_id: tx.user_id, span, remark })
  id
}

fn add(edit db: State, id: Str, replacement: Replacement) {
  require not db.skips.has(id)  // It's a new id.
  claim if succeeds { db.replaces_alone(id, replacement) }
  claim if (old db).is_sound() { db.is_sound() }

  check_time_is_free(db, id, replacement)
  db.replacements.insert(id, replacement)
}

fn planned_span(start: Moment, hours: Downtime, now: Moment) -> Span {
  if refusals.for_start(start, now) is some(reason) { fail calls.invalid(reason, field: "start") }
  Span { start, end: start + 1h * hours }
}

// The replacement that's saved under this id is left out, since this one takes its place.
fn check_time_is_free(db: State, id: Str, replacement: Replacement) {
  claim succeeds == db.replaces_alone(id, replacement)

  var others = db.timeline(replacement.tube_id)
  others.replacements.swap_remove(id)
  if others.overlap(replacement.span) is some(overlap) {
    fail calls.invalid(refusals.for_overlap(db, others, overlap), field: "start")
  }
}

// `opened` is what the form began with. A calls.Edit wouldn't do, since its form follows another
// manager's change, and then lets this one type over it.
export mutation change(
  _manager: Staff,
  edit db: State,
  edit tx: Tx,
  id: Text,
  opened: Details,
  typed: Details,
) {
  // It's still one replacement, and nothing else in the book has changed.
  claim identical(db, State { ..old db, replacements: db.replacements })
  claim every other_id: Text {
    if other_id != id or fails {
      db.replacements.row(other_id) == (old db).replacements.row(other_id)
    }
  }

  claim if succeeds {
    (old db).replacements.row(id) is some(was)
      and db.replacements.row(id) is some(it)
      and it.tube_id == was.tube_id
      and is_merged(opened.start, typed.start, was.span.start, it.span.start)
      and is_merged(opened.hours, typed.hours, hours_in(was.span), hours_in(it.span))
      and is_merged(opened.remark, typed.remark, was.remark, it.remark)
  }

  // Saving it as it was changes nothing, not even the name.
  claim if typed == opened { identical(db, old db) }

  // Unless it has been changed meanwhile, these are all that can stand in the way.
  claim if (old db).is_sound()
      and (old db).replacements.row(id) is some(was)
      and (old db).skips.row(id) is none
      and opened.start == was.span.start
      and opened.hours == hours_in(was.span)
      and opened.remark == was.remark
      and typed != opened {
    every it: Replacement {
      if typed.describes(it) and it.tube_id == was.tube_id {
        succeeds
          == (tx.now <= was.span.start
            and tx.now <= typed.start <= tx.now + 24h * 366
            and (old db).replaces_alone(id, it)
            and (old db).can_move(id, typed.start))
      }
    }
  }

  saved = access.planned_replacement(db, tx.now, id)
  current = details_of(saved)
  wanted = Details {
    start: settled("start", opened.start, typed.start, current.start),
    hours: settled("hours", opened.hours, typed.hours, current.hours),
    remark: settled("remark", opened.remark, typed.remark, current.remark),
  }

  if wanted == current { return }

  span = planned_span(wanted.start, wanted.hours, tx.now)
  changed = Replacement { ..saved, manager_id: tx.user_id, span, remark: wanted.remark }
  check_time_is_free(db, id, changed)
  check_harms_no_run(db, id, changed)
  db.replacements.put(id, changed)
}

spec fn Details.describes(self, it: Replacement) -> Bool {
  it.span.start == @start and it.span.end == @start + 1h * @hours and it.remark == @remark
}

spec fn hours_in(span: Span) -> Int { (span.end - span.start).ms() / 3_600_000 }

// A field's new value is what was typed, and takes the place of nothing that its author hadn't
// seen.
spec fn is_merged<T: Equal>(opened: T, typed: T, before: T, after: T) -> Bool {
  if typed == opened {
    after == before
  } else {
    after == typed and (before == opened or before == typed)
  }
}

// Unlike a removal, a change cancels no run, so even the manager's own stand in its way.
fn check_harms_no_run(db: State, id: Str, changed: Replacement) {
  proved require db.replacements.row(id)?.tube_id == changed.tube_id
  claim if db.is_sound() { succeeds == db.can_move(id, changed.span.start) }

  tube = db.timeline(changed.tube_id)
  harmed = tube.harmed_by_change(id, changed)
  proof state.moves_are_judged_alike(db, tube, changed.tube_id, id, changed.span.start)
  if not harmed.is_empty() {
    fail calls.invalid(refusals.for_moving(db, harmed.values()), field: "start")
  }
}

// A field that was left alone keeps whatever it has been given since the form was opened.
fn settled<T: Equal + Copy>(field: Str, opened: T, typed: T, current: T) -> T {
  if typed == opened { return current }
  if current != opened and current != typed {
    reason = "This has been changed since you opened the form. Open it again to see how."
    fail calls.invalid(reason, field: field)
  }

  typed
}

export mutation remove(_manager: Staff, edit db: State, edit tx: Tx, seen: Seen<Removal>) {
  id = seen.value.replacement_id
  replacement = db.replacements.get(id) else return
  if replacement.span.has_begun(tx.now) {
    fail calls.invalid("That replacement has already begun, so it stays in the book.")
  }

  dependents = dependents_of(db, id)
  if dependents.any((_, run) => access.stops_removal(tx.user_id, run)) {
    others = dependents.values().filter(run => access.stops_removal(tx.user_id, run))
    fail calls.invalid(refusals.for_dependents(db, others))
  }

  own_run_ids = dependents.keys()
  seen.check_unchanged(Removal { replacement_id: id, start: replacement.span.start, own_run_ids })
  remove_with_runs(edit db, id, own_run_ids)
}

fn dependents_of(db: State, id: Str) -> Map<Text, Run> {
  claim db.can_spare(id, result.keys())
  claim if db.is_sound() { db.can_spare_for_reports(id, result.keys()) }

  replacement = db.replacements.get(id) else return Map()
  tube = db.timeline(replacement.tube_id)
  dependents = tube.dependents(id)
  proof state.removals_are_judged_alike(db, tube, replacement.tube_id, id, dependents.keys())
  dependents
}

fn remove_with_runs(edit db: State, id: Str, run_ids: [Text]) {
  proved require db.can_spare(id, run_ids)
  proved require if db.is_sound() { db.can_spare_for_reports(id, run_ids) }
  claim if (old db).is_sound() { db.is_sound() and db.adds_no_harm_to(old db) }

  remove_runs(edit db, run_ids)
  prove db.can_spare(id, [])
  db.replacements.remove(id)
}

fn remove_runs(edit db: State, ids: [Text]) {
  claim every id: Text {
    db.runs.row(id) == if ids.has(id) { none } else { (old db).runs.row(id) }
  }

  claim if (old db).is_sound() { db.is_sound() }

  for done, id in ids {
    invariant every any_id: Text {
      db.runs.row(any_id) == if ids[..done].has(any_id) { none } else { (old db).runs.row(any_id) }
    }

    db.runs.remove(id)
    db.notes.remove(id)
  }
}

// ## Whether it was made

// A replacement that has begun can't change, so its id says which one was seen.
export mutation confirm(_manager: Staff, edit db: State, edit tx: Tx, id: Text) {
  if db.skips.has(id) {
    fail calls.invalid("That replacement was skipped, and that's final.")
  }

  _ = access.begun_replacement(db, tx.now, id)
  if db.confirmations.has(id) { return }
  db.confirmations.insert(id, Confirmation { manager_id: tx.user_id, at: tx.now })
}

// That it wasn't made is a fact, so this is accepted even if it harms someone's run.
export mutation skip(_manager: Staff, edit db: State, edit tx: Tx, id: Text, reason: Remark) {
  spec has_begun = (old db).replacements.row(id) is some(it) and it.span.start < (old tx).now
  claim succeeds == ((old db).skips.row(id) is not none or (has_begun and not reason.is_blank()))
  claim if succeeds { db.skips.row(id) is not none }
  claim identical(db.runs, (old db).runs)

  if db.skips.has(id) { return }
  replacement = access.begun_replacement(db, tx.now, id)
  if reason.is_blank() {
    fail calls.invalid("Say why it was skipped.", field: "reason")
  }

  db.skips.insert(id, Skip { replacement, manager_id: tx.user_id, at: tx.now, reason })
  db.replacements.remove(id)
}

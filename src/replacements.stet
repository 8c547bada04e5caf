// A manager schedules a tube's replacements, and removes those that nobody else needs.
import calls { Seen }
import server/backend { Staff, Tx }
import ./access
import ./refusals
import ./state { State }
import ./timeline { Remark, Replacement, Span }

pub type Downtime = Int where 1 <= it <= 72, "Enter a whole number of hours, from 1 to 72."

// What a manager agrees to by removing a replacement: their own runs that depend on it go too.
pub data Removal { replacement_id: Text, own_run_ids: List<Text> }

export mutation schedule(
  _manager: Staff,
  edit db: State,
  edit tx: Tx,
  tube_id: Text,
  start: Moment,
  hours: Downtime,
  remark: Remark,
) -> Text {
  _ = access.tube_in_service(db, tube_id)
  if refusals.for_start(start, tx.now) is some(reason) {
    fail calls.invalid(reason, field: "start")
  }

  id = tx.new_id()
  span = Span { start, end: start + 1h * hours }
  add(edit db, id, Replacement { tube_id, manager_id: tx.user_id, span, remark })
  id
}

fn add(edit db: State, id: Str, replacement: Replacement) {
  claim if (old db).is_sound() { db.is_sound() }

  tube = db.timeline(replacement.tube_id)
  if tube.overlap(replacement.span) is some(overlap) {
    fail calls.invalid(refusals.for_overlap(db, tube, overlap), field: "start")
  }

  db.replacements.insert(id, replacement)
}

export mutation remove(_manager: Staff, edit db: State, edit tx: Tx, seen: Seen<Removal>) {
  id = seen.value.replacement_id
  replacement = db.replacements.get(id) else return
  if replacement.span.has_begun(tx.now) {
    fail calls.invalid("That replacement has already begun, so it stays in the book.")
  }

  dependents = db.timeline(replacement.tube_id).dependents(id)
  own_run_ids = dependents.filter((_, run) => run.owner_id == tx.user_id).keys()
  seen.check_unchanged(Removal { replacement_id: id, own_run_ids })

  // If someone else's run still needs the replacement, the failure brings these back too.
  remove_runs(edit db, own_run_ids)
  remove_if_unneeded(edit db, id)
}

fn remove_runs(edit db: State, ids: [Text]) {
  claim if (old db).is_sound() { db.is_sound() }

  for id in ids {
    invariant if (old db).is_sound() { db.is_sound() }

    db.runs.remove(id)
    db.notes.remove(id)
  }
}

fn remove_if_unneeded(edit db: State, id: Str) {
  claim if (old db).is_sound() { db.is_sound() }

  check_unneeded(db, id)
  db.replacements.remove(id)
}

fn check_unneeded(db: State, id: Str) {
  claim if succeeds { db.can_spare(id) }

  replacement = db.replacements.get(id) else return
  dependents = db.timeline(replacement.tube_id).dependents(id)
  if not dependents.is_empty() {
    fail calls.invalid(refusals.for_dependents(db, dependents.values()))
  }
}

// Reserving a tube.
import calls
import server/backend { Tx, User }
import ./access
import ./refusals
import ./state { State }
import ./timeline { Run, Sample, Span }

pub type Hours = Int where 1 <= it <= 336, "Enter a whole number of hours, from 1 to 336."

// A run as someone asks for it.
pub data Plan { tube_id: Text, start: Moment, hours: Hours, sample: Sample }

export mutation reserve(_user: User, edit db: State, edit tx: Tx, plan: Plan) -> Text {
  id = tx.new_id()
  save(edit db, id, planned_run(db, tx.user_id, tx.now, plan))
  id
}

// Fails unless the plan's time is still to come, and its tube can take the heat.
fn planned_run(db: State, owner_id: Str, now: Moment, plan: Plan) -> Run {
  tube = access.tube_in_service(db, plan.tube_id)
  limit = tube.details.max_temperature
  if plan.sample.temperature > limit {
    fail calls.invalid("{tube.details.name} can't go above {limit} °C.")
  }

  if refusals.for_start(plan.start, now) is some(reason) { fail calls.invalid(reason) }
  span = Span { start: plan.start, end: plan.start + 1h * plan.hours }
  Run { tube_id: plan.tube_id, owner_id, span, sample: plan.sample }
}

// Fails unless the run fits among its tube's others. The run that's saved as `id` is left out of
// those, since this one takes its place.
fn check_fits(db: State, id: Str, run: Run) {
  claim if succeeds { db.has_own_time(id, run) and db.is_unspoiled(id, run) }
  claim if succeeds { db.spoils_nothing(id, run) }

  var others = db.timeline(run.tube_id)
  others.runs.swap_remove(id)
  if others.conflict(run) is some(conflict) {
    fail calls.invalid(refusals.for_conflict(db, others, conflict, run.sample))
  }
}

fn save(edit db: State, id: Str, run: Run) {
  claim if (old db).is_sound() { db.is_sound() }

  check_fits(db, id, run)
  db.runs.put(id, run)
}

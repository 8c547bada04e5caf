// Reserving a tube, and changing, canceling or ending a reservation.
import calls { Edit, Seen }
import server/backend { Now, Tx, User }
import ../share/elements
import ./access
import ./refusals
import ./state { Dismissal, Notice, State }
import ./timeline { Elements, Remark, Run, Sample, Span }

pub type Hours = Int where 1 <= it <= 336, "Enter a whole number of hours, from 1 to 336."

pub type Reason = Remark

// A run as someone asks for it.
pub data Plan { tube_id: Text, start: Moment, hours: Hours, sample: Sample }

// Only a run that has been ended early takes part of an hour, and that can no longer be changed.
pub fn as_plan(run: Run) -> Plan {
  length = run.span.end - run.span.start
  hours = Hours.of(length.ms().ceil_div(3_600_000)) else panic("every run was booked from a Plan")
  Plan { tube_id: run.tube_id, start: run.span.start, hours, sample: run.sample }
}

// A run as someone saw it when they decided to cancel it. Their screen may be out of date, so the
// page passes this back in place of an id.
pub data Booking { key id: Text, tube_id: Text, span: Span, sample: Sample }

pub fn as_booking(id: Str, run: Run) -> Booking {
  Booking { id, tube_id: run.tube_id, span: run.span, sample: run.sample }
}

// All that a plan needs. `left_out` is the id of the run whose place it takes.
pub spec fn Plan.is_bookable(self, db: State, now: Moment, left_out: Text?) -> Bool {
  @suits_tube_and_time(db, now)
    and (every run: Run {
      if @describes(run) { db.fits(@tube_id, run, left_out) }
    })
}

spec fn Plan.suits_tube_and_time(self, db: State, now: Moment) -> Bool {
  db.tubes.row(@tube_id) is some(tube)
    and not tube.is_retired
    and @sample.temperature <= tube.details.max_temperature
    and now <= @start <= now + 24h * 366
}

pub spec fn Plan.describes(self, run: Run) -> Bool {
  run.tube_id == @tube_id
    and run.span.start == @start
    and run.span.end == @start + 1h * @hours
    and run.sample == @sample
}

export mutation reserve(_user: User, edit db: State, edit tx: Tx, plan: Plan) -> Text {
  claim succeeds == plan.is_bookable(old db, tx.now, none)
  claim if succeeds {
    db.runs.row(result) is some(run) and plan.describes(run) and run.owner_id == tx.user_id
  }

  id = tx.new_id()
  run = planned_run(db, tx.user_id, tx.now, plan)
  check_fits(db, id, run)
  db.runs.insert(id, run)
  id
}

// The run keeps its old place if the new one is refused.
export mutation change(
  user: User,
  edit db: State,
  edit tx: Tx,
  id: Text,
  plan: Edit<Plan>,
) -> Plan {
  claim if succeeds { db.runs.row(id) is some(run) and result.describes(run) }

  saved = as_plan(access.run_for(db, user, tx.now, id, :change))
  wanted = plan.over(saved, message: "This run has been changed elsewhere. Reload to see how.")
  run = planned_run(db, tx.user_id, tx.now, wanted)
  check_fits(db, id, run)
  db.runs.put(id, run)
  wanted
}

// Only a manager who is canceling someone else's run needs a reason.
export mutation cancel(
  user: User,
  edit db: State,
  edit tx: Tx,
  seen: Seen<Booking>,
  reason: Reason = "",
) {
  id = seen.value.id
  if not db.runs.has(id) { return }
  run = access.run_for(db, user, tx.now, id, :cancel)
  seen.check_unchanged(as_booking(id, run))
  if access.owns(user, run) {
    db.notes.remove(id)
  } else {
    db.cancellations.put(id, notice(run, tx.user_id, reason))
  }

  db.runs.remove(id)
}

export mutation dismiss_cancellation(user: User, edit db: State, id: Text) {
  if not access.own_cancellations(db, user).has(id) { return }
  db.cancellations.remove(id)
  db.notes.remove(id)
}

// Frees the tube for others. What the run has left in it stays. As with canceling, a manager needs
// a reason for someone else's.
export mutation end_early(user: User, edit db: State, edit tx: Tx, id: Text, reason: Reason = "") {
  claim identical(db.notes, (old db).notes)

  run = access.run_for(db, user, tx.now, id, :end_early)
  ended = Run { ..run, span: Span { start: run.span.start, end: tx.now } }
  if not access.owns(user, run) { db.endings.put(id, notice(ended, tx.user_id, reason)) }
  db.runs.put(id, ended)
}

export mutation dismiss_ending(user: User, edit db: State, id: Text) {
  claim identical(db.notes, (old db).notes)

  if access.own_endings(db, user).has(id) { db.endings.remove(id) }
}

// `shown` is what the notice named, since the run may have been exposed to more by now.
export mutation dismiss_exposure(
  user: User,
  edit db: State,
  edit tx: Tx,
  id: Text,
  shown: Elements,
) {
  run = access.run(db, id)
  if not access.owns(user, run) { fail calls.forbidden("That isn't your run.") }
  if tx.now < run.span.end { fail calls.invalid("That run isn't over yet.") }
  seen = elements.shared(shown, db.timeline(run.tube_id).harmful_to(id, run))
  db.dismissals.put(id, Dismissal { elements: elements.tidy(db.dismissed(id) + seen) })
}

fn notice(run: Run, manager_id: Str, reason: Reason) -> Notice {
  if reason.is_blank() { fail calls.invalid("Tell its owner why.", field: "reason") }
  Notice { run, manager_id, reason }
}

// Fails unless the plan's time is still to come, and its tube can take the heat.
pub fn planned_run(db: State, owner_id: Str, now: Now, plan: Plan) -> Run {
  claim succeeds == plan.suits_tube_and_time(db, now)
  claim if succeeds { plan.describes(result) and result.owner_id == owner_id }

  tube = access.tube_in_service(db, plan.tube_id)
  limit = tube.details.max_temperature
  if plan.sample.temperature > limit {
    fail calls.invalid("{tube.details.name} can't go above {limit} °C.")
  }

  if refusals.for_start(plan.start, now) is some(reason) { fail calls.invalid(reason) }
  span = Span { start: plan.start, end: plan.start + 1h * plan.hours }
  Run { tube_id: plan.tube_id, owner_id, span, sample: plan.sample }
}

// Fails unless the run fits among its tube's others. `left_out` is the id that it's to be saved
// under, if any, since it takes the place of the run that's there now.
pub fn check_fits(db: State, left_out: Text?, run: Run) {
  claim succeeds == db.fits(run.tube_id, run, left_out)
  claim if succeeds and left_out is some(own) {
    db.has_own_time(own, run) and db.is_unspoiled(own, run) and db.spoils_nothing(own, run)
  }

  others = db.timeline(run.tube_id, left_out)
  if others.conflict(run) is some(conflict) {
    fail calls.invalid(refusals.for_conflict(db, others, conflict, run.sample))
  }
}

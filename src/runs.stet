// Runs as the screens show them.
import server/backend { Now, User }
import ../share/elements { Element }
import ./access { RunAction, Stage }
import ./account { name_of }
import ./booking { Booking, Plan }
import ./contents { Source }
import ./state { State }
import ./timeline { Run, Timeline }

// `harmful` is the elements that it meets and can't tolerate, and `skipped` is the start of each
// skipped replacement that would have taken some of them away.
pub data ShownRun {
  booking: Booking,
  tube_name: Text,
  owner: Text,
  is_mine: Bool,
  stage: Stage,
  harmful: List<Element>,
  skipped: List<Moment>,
}

// `tube` is the run's timeline, which has to reach back to the run.
pub fn shown(db: State, user: User, now: Moment, tube: Timeline, id: Str, run: Run) -> ShownRun {
  proved require db.has_threats_of(tube, run.tube_id, run.span.end)
  claim if succeeds {
    result.booking.id == id
      and (result.stage is :finished) == (run.span.end <= now)
      and result.is_mine == (run.owner_id == user.id)
      and (every element: Element {
        result.harmful.has(element) == db.threatens(element, Text(id), run)
      })
  }

  harmful = tube.harmful_to(id, run)
  since = if harmful.is_empty() { none } else { tube.harmful_since(id, run) }
  ShownRun {
    booking: booking.as_booking(id, run),
    tube_name: access.tube(db, run.tube_id).details.name,
    owner: name_of(db, run.owner_id),
    is_mine: access.owns(user, run),
    stage: access.stage(run.span, now),
    harmful,
    skipped: since.map(at => db.skipped_between(run.tube_id, at, run.span.end)) else [],
  }
}

// `held_before` is what the tube holds as the run starts, and `relies_on` is the start of the
// replacement that keeps it safe, if it needs one. `sources` are where its harmful elements came
// from. Only its owner `should_check` that the tube was replaced.
pub data RunDetails {
  run: ShownRun,
  plan: Plan,
  held_before: List<Element>,
  relies_on: Moment?,
  should_check: Bool,
  sources: List<Source>,
  allowed: List<RunAction>,
}

export query details(user: User, db: State, now: Now, id: Text) -> RunDetails {
  claim if succeeds {
    db.runs.row(id) is some(saved)
      and db.holds_just(saved.tube_id, result.held_before, saved.span.start)
  }

  // The page marks it just if it has a harmful element, as exposed if it's over and else as at
  // risk.
  claim if succeeds {
    db.runs.row(id) is some(saved)
      and (result.run.stage is :finished) == (saved.span.end <= now)
      and (every element: Element {
        result.run.harmful.has(element) == db.threatens(element, id, saved)
      })
  }

  claim if succeeds {
    db.runs.row(id) is some(saved)
      and result.should_check == (saved.owner_id == user.id and db.needs_a_check(saved, id, now))
  }

  run = access.run(db, id)
  tube = db.timeline(run.tube_id)

  // A run can only depend on the latest replacement before it.
  replaced = tube.last_replaced(run.span.start)
  is_needed = tube.replacements.any((replacement_id, it) => {
    it.span.start == replaced and tube.dependents(replacement_id).has(id)
  })

  RunDetails {
    run: shown(db, user, now, tube, id, run),
    plan: booking.as_plan(run),
    relies_on: if is_needed { replaced } else { none },
    should_check: access.owns(user, run) and db.should_check(tube, copy id, run, now),
    sources: contents.sources(db, user, tube.threats_to(id, run))
      .map(it => Source { ..it, brought: elements.shared(it.brought, run.sample.avoids) }),
    allowed: RunAction.all.filter(action => access.run_refusal(user, now, run, action) is none),
    held_before: held_before(db, tube, run),
  }
}

// Dropping the tubes that had been thrown away by then makes this quicker.
fn held_before(db: State, take tube: Timeline, run: Run) -> List<Element> {
  proved require db.is_copied_by(tube, run.tube_id, none)
  claim db.holds_just(run.tube_id, result, run.span.start)

  spec whole = tube
  recent = tube.since(run.span.start)
  proof state.recent_part_is_enough(db, whole, recent, run.tube_id, run.span.start, none)
  recent.contents(run.span.start)
}

// The earliest is first.
export query mine(user: User, db: State, now: Now) -> List<ShownRun> {
  own = db.tubes_used_by(user.id).flat_map(tube_id => {
    tube = db.timeline(tube_id)
    tube.runs
      .filter((_, run) => access.owns(user, run))
      .map((id, run) => shown(db, user, now, tube, id, run))
  })

  own.sorted_by(it => (it.booking.span.start, it.booking.id[..]))
}

// What a person needs to hear about their reservations, and a manager about the replacements.
import server/backend { Now, User }
import ../share/elements { Element }
import ./access
import ./account { name_of }
import ./booking { Booking }
import ./roles { Role }
import ./runs { ShownRun }
import ./state { State }
import ./tubes { ListedTube }

pub data CanceledRun { booking: Booking, manager: Text, reason: Text, notes: Text }

// Its booking ends when the manager ended it.
pub data EndedRun { booking: Booking, manager: Text, reason: Text }

// `news` is the elements that its owner hasn't dismissed.
pub data ExposedRun { run: ShownRun, news: List<Element> }

// Asks a manager whether a replacement was made.
pub data Reminder { replacement_id: Text, tube_id: Text, tube_name: Text, start: Moment }

// A manager hears of everyone's runs that are at risk, since a replacement could save them. The
// runs `to_check` are only safe if a replacement that's unconfirmed was made.
pub data Warnings {
  at_risk: List<ShownRun>,
  to_check: List<ShownRun>,
  exposed: List<ExposedRun>,
  canceled: List<CanceledRun>,
  ended: List<EndedRun>,
  reminders: List<Reminder>,
}

export query mine(user: User, db: State, now: Now) -> Warnings {
  // Nobody goes unwarned, and there are no false alarms.
  claim if succeeds {
    every id: Text {
      lists(result.at_risk, id)
        == (is_at_risk(db, id, now)
          and has_tube(db, id)
          and (db.runs.row(id)?.owner_id == user.id or user.role >= Role.manager.rank()))
    }
  }

  canceled = access.own_cancellations(db, user).map((id, it) => CanceledRun {
    booking: booking.as_booking(id, it.run),
    manager: name_of(db, it.manager_id),
    reason: it.reason,
    notes: access.own_note(db, user, id),
  })

  ended = access.own_endings(db, user).map((id, it) => EndedRun {
    booking: booking.as_booking(id, it.run),
    manager: name_of(db, it.manager_id),
    reason: it.reason,
  })

  at_risk = all_at_risk(db, user, now).filter(run => run.is_mine or access.is_manager(user))
  used = db.tubes_used_by(user.id)
  to_check = used.flat_map(tube_id => to_check_in(db, user, now, tube_id))
  exposed = used.flat_map(tube_id => exposed_in(db, user, now, tube_id))
  Warnings {
    at_risk: at_risk.sorted_by(run => run.booking.span.start),
    to_check: to_check.sorted_by(run => run.booking.span.start),
    exposed: exposed.sorted_by(it => it.run.booking.span.start),
    canceled,
    ended,
    reminders: if access.is_manager(user) { reminders(db, now) } else { [] },
  }
}

spec fn lists(shown: [ShownRun], id: Str) -> Bool {
  any it in shown { it.booking.id == id }
}

spec fn is_at_risk(db: State, id: Str, now: Moment) -> Bool {
  db.runs.row(id) is some(run)
    and now < run.span.end
    and (any element in run.sample.avoids { db.threatens(element, Text(id), run) })
}

// True of every run, since a run is only booked in a tube that's there, and no tube is deleted.
spec fn has_tube(db: State, id: Str) -> Bool {
  db.runs.row(id) is some(run) and db.tubes.row(run.tube_id) is not none
}

fn all_at_risk(db: State, user: User, now: Moment) -> List<ShownRun> {
  claim if succeeds {
    every id: Text {
      lists(result, id) == (is_at_risk(db, id, now) and has_tube(db, id))
    }
  }

  claim if succeeds {
    every it in result {
      it.is_mine == (db.runs.row(it.booking.id)?.owner_id == user.id)
    }
  }

  db.tubes.all().keys().flat_map(tube_id => at_risk_in(db, user, now, tube_id))
}

fn at_risk_in(db: State, user: User, now: Moment, tube_id: Str) -> List<ShownRun> {
  tube = db.timeline_since(tube_id, now)
  tube.runs
    .filter((id, run) => now < run.span.end and tube.is_harmed(id, run))
    .map((id, run) => runs.shown(db, user, now, tube, id, run))
}

// ## Exposed runs

fn exposed_in(db: State, user: User, now: Moment, tube_id: Str) -> List<ExposedRun> {
  tube = db.timeline(tube_id)
  tube.runs
    .filter(
      (id, run) => run.owner_id == user.id and run.span.end <= now and tube.is_harmed(id, run)
    )
    .map((id, run) => {
      shown = runs.shown(db, user, now, tube, id, run)
      ExposedRun { news: elements.without(shown.harmful, db.dismissed(id)), run: shown }
    })
    .filter(it => not it.news.is_empty())
}

// ## Unconfirmed replacements

fn to_check_in(db: State, user: User, now: Moment, tube_id: Str) -> List<ShownRun> {
  tube = db.timeline_since(tube_id, now)
  var at_worst = db.timeline(tube_id)
  at_worst.replacements.retain((id, it) => not it.span.has_begun(now) or db.confirmations.has(id))
  tube.runs
    .filter((_, run) => run.owner_id == user.id and now < run.span.end)
    .filter((id, run) => at_worst.is_harmed(id, run) and not tube.is_harmed(id, run))
    .map((id, run) => runs.shown(db, user, now, tube, id, run))
}

fn reminders(db: State, now: Moment) -> List<Reminder> {
  tubes.in_order(db).filter_map(tube => reminder_for(db, now, tube))
}

fn reminder_for(db: State, now: Moment, tube: ListedTube) -> Reminder? {
  all = db.replacements.all_with_key(it => it.tube, tube.id).to_list()
  (id, latest) = try all.filter(it => it.1.span.has_begun(now)).max_by(it => it.1.span.start)
  if db.confirmations.has(id) { return none }
  Reminder {
    replacement_id: id,
    tube_id: tube.id,
    tube_name: tube.details.name,
    start: latest.span.start,
  }
}

// What a person needs to hear about their reservations.
import server/backend { Now, User }
import ./access
import ./account { name_of }
import ./booking { Booking }
import ./roles { Role }
import ./runs { ShownRun }
import ./state { State }

pub data CanceledRun { booking: Booking, manager: Text, reason: Text, notes: Text }

// Its booking ends when the manager ended it.
pub data EndedRun { booking: Booking, manager: Text, reason: Text }

// A manager hears of everyone's runs that are at risk, since a replacement could save them.
pub data Warnings { at_risk: List<ShownRun>, canceled: List<CanceledRun>, ended: List<EndedRun> }

export query mine(user: User, db: State, now: Now) -> Warnings {
  // Nobody goes unwarned, and there are no false alarms.
  claim if succeeds {
    every id: Text {
      lists(result.at_risk, id)
        == (is_at_risk(db, id, now)
          and has_tube(db, id)
          and (db.runs.row(id)?.owner_id == user.id or user.role >= Role.manager.rank()))
    }
  }

  canceled = access.own_cancellations(db, user).map((id, it) => CanceledRun {
    booking: booking.as_booking(id, it.run),
    manager: name_of(db, it.manager_id),
    reason: it.reason,
    notes: access.own_note(db, user, id),
  })

  ended = access.own_endings(db, user).map((id, it) => EndedRun {
    booking: booking.as_booking(id, it.run),
    manager: name_of(db, it.manager_id),
    reason: it.reason,
  })

  at_risk = all_at_risk(db, user, now).filter(run => run.is_mine or access.is_manager(user))
  Warnings { at_risk: at_risk.sorted_by(run => run.booking.span.start), canceled, ended }
}

spec fn lists(shown: [ShownRun], id: Str) -> Bool {
  any it in shown { it.booking.id == id }
}

spec fn is_at_risk(db: State, id: Str, now: Moment) -> Bool {
  db.runs.row(id) is some(run)
    and now < run.span.end
    and (any element in run.sample.avoids { db.threatens(element, run) })
}

// True of every run, since a run is only booked in a tube that's there, and no tube is deleted.
spec fn has_tube(db: State, id: Str) -> Bool {
  db.runs.row(id) is some(run) and db.tubes.row(run.tube_id) is not none
}

fn all_at_risk(db: State, user: User, now: Moment) -> List<ShownRun> {
  claim if succeeds {
    every id: Text {
      lists(result, id) == (is_at_risk(db, id, now) and has_tube(db, id))
    }
  }

  claim if succeeds {
    every it in result {
      it.is_mine == (db.runs.row(it.booking.id)?.owner_id == user.id)
    }
  }

  ids = ids_at_risk(db, now)
  shown = ids.map(id => runs.shown(db, user, now, id, access.run(db, id)))
  prove every id: Text { lists(shown, id) == ids.has(id) }
  shown
}

fn ids_at_risk(db: State, now: Moment) -> List<Text> {
  claim every id: Text {
    result.has(id) == (is_at_risk(db, id, now) and has_tube(db, id))
  }

  tube_ids = db.tubes.all().keys()
  var found = List<Text>()
  for done, tube_id in tube_ids {
    invariant every id: Text {
      found.has(id)
        == (is_at_risk(db, id, now)
          and db.runs.row(id) is some(run)
          and tube_ids[..done].has(run.tube_id))
    }

    found.append(at_risk_in(db, tube_id, now))
  }

  found
}

fn at_risk_in(db: State, tube_id: Str, now: Moment) -> List<Text> {
  claim every id: Text {
    result.has(id) == (db.runs.row(id)?.tube_id == tube_id and is_at_risk(db, id, now))
  }

  tube = db.timeline_since(tube_id, now)
  tube.runs.filter((_, run) => now < run.span.end and tube.is_at_risk(run)).keys()
}

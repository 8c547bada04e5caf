// What a person needs to hear about their reservations.
import server/backend { Now, User }
import ./access
import ./account { name_of }
import ./booking { Booking }
import ./runs { ShownRun }
import ./state { State }

pub data CanceledRun { booking: Booking, manager: Text, reason: Text, notes: Text }

// A manager hears of everyone's runs that are at risk, since a replacement could save them.
pub data Warnings { at_risk: List<ShownRun>, canceled: List<CanceledRun> }

export query mine(user: User, db: State, now: Now) -> Warnings {
  canceled = access.own_cancellations(db, user).map((id, it) => CanceledRun {
    booking: booking.as_booking(id, it.run),
    manager: name_of(db, it.manager_id),
    reason: it.reason,
    notes: access.own_note(db, user, id),
  })

  at_risk = all_at_risk(db, user, now).filter(run => run.is_mine or access.is_manager(user))
  Warnings { at_risk: at_risk.sorted_by(run => run.booking.span.start), canceled }
}

fn all_at_risk(db: State, user: User, now: Moment) -> List<ShownRun> {
  var found = List<ShownRun>()
  for tube_id in db.tubes.all().keys() {
    tube = db.timeline_since(tube_id, now)
    for id, run in tube.runs {
      if now < run.span.end and not tube.risks_to(run).is_empty() {
        found.push(runs.shown(db, user, now, id, run))
      }
    }
  }

  found
}

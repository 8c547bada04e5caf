// What warnings.stet's claims mean.
part of warnings

spec fn lists(shown: [ShownRun], id: Str) -> Bool {
  any it in shown { it.booking.id == id }
}

spec fn tells(notices: [ExposedRun], id: Str, element: Element) -> Bool {
  any it in notices { it.run.booking.id == id and it.news.has(element) }
}

// True of every run, since a run is only booked in a tube that's there, and no tube is deleted.
spec fn has_tube(db: State, id: Str) -> Bool {
  db.runs.row(id) is some(run) and db.tubes.row(run.tube_id) is not none
}

spec fn is_at_risk(db: State, id: Str, now: Moment) -> Bool {
  db.runs.row(id) is some(run)
    and now < run.span.end
    and (any element in run.sample.avoids { db.threatens(element, Text(id), run) })
}

spec fn is_to_check(db: State, user: User, id: Text, now: Moment) -> Bool {
  db.runs.row(id) is some(run) and run.owner_id == user.id and db.needs_a_check(run, id, now)
}

spec fn is_news(db: State, user: User, id: Text, element: Element, now: Moment) -> Bool {
  db.runs.row(id) is some(run)
    and run.owner_id == user.id
    and run.span.end <= now
    and db.threatens(element, id, run)
    and not (db.dismissals.row(id) is some(dismissal) and dismissal.elements.has(element))
}

spec fn is_owner_or_manager(db: State, user: User, id: Str) -> Bool {
  db.runs.row(id)?.owner_id == user.id or user.role >= Role.manager.rank()
}

// These are all the warnings for the runs in the tubes whose ids are covered, and no others.
spec fn Harms.covers(
  self,
  db: State,
  user: User,
  now: Moment,
  is_covered: fn(Text) -> Bool,
) -> Bool {
  (every id: Text {
    lists(@at_risk, id)
      == (is_in(db, id, is_covered)
        and is_at_risk(db, id, now)
        and is_owner_or_manager(db, user, id))
  })
    and (every id: Text {
      lists(@to_check, id) == (is_in(db, id, is_covered) and is_to_check(db, user, id, now))
    })
    and (every id: Text {
      every element: Element {
        tells(@exposed, id, element)
          == (is_in(db, id, is_covered) and is_news(db, user, id, element, now))
      }
    })
}

spec fn is_in(db: State, id: Str, is_covered: fn(Text) -> Bool) -> Bool {
  db.runs.row(id) is some(run) and is_covered(run.tube_id)
}

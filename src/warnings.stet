// What a person needs to hear about their reservations, and a manager about the replacements.
part warnings_meaning

import server/backend { Now, User }
import ../share/elements { Element }
import ./access
import ./account { name_of }
import ./booking { Booking }
import ./roles { Role }
import ./runs { ShownRun }
import ./state { State }
import ./timeline { Run, Timeline }
import ./tubes { ListedTube }

pub data CanceledRun { booking: Booking, manager: Text, reason: Text, notes: Text }

// Its booking ends when the manager ended it.
pub data EndedRun { booking: Booking, manager: Text, reason: Text }

// `news` is the elements that its owner hasn't dismissed.
pub data ExposedRun { run: ShownRun, news: List<Element> }

// Asks a manager whether a replacement was made.
pub data Reminder { replacement_id: Text, tube_id: Text, tube_name: Text, start: Moment }

// The runs `to_check` are only safe if a replacement that's unconfirmed was made.
pub data Warnings {
  at_risk: List<ShownRun>,
  to_check: List<ShownRun>,
  exposed: List<ExposedRun>,
  canceled: List<CanceledRun>,
  ended: List<EndedRun>,
  reminders: List<Reminder>,
}

export query mine(user: User, db: State, now: Now) -> Warnings {
  // Nobody goes unwarned, and there are no false alarms.
  claim if succeeds {
    every id: Text {
      lists(result.at_risk, id)
        == (is_at_risk(db, id, now) and has_tube(db, id) and is_owner_or_manager(db, user, id))
    }
  }

  // Its owner alone hears of each element that a finished run met, until they dismiss it.
  claim if succeeds {
    every id: Text {
      every element: Element {
        tells(result.exposed, id, element)
          == (is_news(db, user, id, element, now) and has_tube(db, id))
      }
    }
  }

  // Its owner alone is told to check the tube, by the rule that the forms go by.
  claim if succeeds {
    every id: Text {
      lists(result.to_check, id) == (is_to_check(db, user, id, now) and has_tube(db, id))
    }
  }

  canceled = access.own_cancellations(db, user).map((id, it) => CanceledRun {
    booking: booking.as_booking(id, it.run),
    manager: name_of(db, it.manager_id),
    reason: it.reason,
    notes: access.own_note(db, user, id),
  })

  ended = access.own_endings(db, user).map((id, it) => EndedRun {
    booking: booking.as_booking(id, it.run),
    manager: name_of(db, it.manager_id),
    reason: it.reason,
  })

  Harms { at_risk, to_check, exposed } = harms(db, user, now)
  Warnings {
    at_risk: at_risk.sorted_by(run => run.booking.span.start),
    to_check: to_check.sorted_by(run => run.booking.span.start),
    exposed: exposed.sorted_by(it => it.run.booking.span.start),
    canceled,
    ended,
    reminders: if access.is_manager(user) { reminders(db, now) } else { [] },
  }
}

// ## Runs that residue has reached, or may reach

pub data Harms {
  at_risk: List<ShownRun> = [],
  to_check: List<ShownRun> = [],
  exposed: List<ExposedRun> = [],
}

pub fn harms(db: State, user: User, now: Moment) -> Harms {
  claim if succeeds {
    result.covers(db, user, now, id => db.tubes.row(id) is not none)
  }

  (tube_ids, own_tube_ids) = (db.tubes.all().keys(), db.tubes_used_by(user.id))
  var found = Harms {}
  for done, tube_id in tube_ids {
    invariant found.covers(db, user, now, id => tube_ids[..done].has(id))

    found.at_risk.append(at_risk_in(db, user, now, tube_id))
    if own_tube_ids.has(tube_id) {
      found.to_check.append(to_check_in(db, user, now, tube_id))
      found.exposed.append(exposed_in(db, user, now, tube_id))
    }
  }

  found
}

fn at_risk_in(db: State, user: User, now: Moment, tube_id: Str) -> List<ShownRun> {
  claim if succeeds {
    every id: Text {
      lists(result, id)
        == (db.runs.row(id)?.tube_id == tube_id
          and is_at_risk(db, id, now)
          and is_owner_or_manager(db, user, id))
    }
  }

  tube = db.timeline_since(tube_id, now)
  at_risk = tube.runs.filter((id, run) => {
    access.hears_of_risk(user, run) and now < run.span.end and tube.is_harmed(id, run)
  })

  show_each(db, user, now, tube, at_risk.keys())
}

fn to_check_in(db: State, user: User, now: Moment, tube_id: Str) -> List<ShownRun> {
  claim if succeeds {
    every id: Text {
      lists(result, id) == (db.runs.row(id)?.tube_id == tube_id and is_to_check(db, user, id, now))
    }
  }

  // This only saves time. Each open screen asks every two seconds, and most tubes have none.
  if not db.has_unconfirmed(tube_id, now) {
    proof state.checks_need_an_unconfirmed_replacement(db, tube_id, now)
    return []
  }

  tube = db.timeline_since(tube_id, now)
  at_worst = db.skip_unconfirmed(db.timeline(tube_id), now)
  to_check = tube.runs.filter((id, run) => {
    access.owns(user, run) and state.is_in_doubt(tube, at_worst, id, run, now)
  })

  prove every id: Text {
    if db.runs.row(id)?.tube_id == tube_id and is_to_check(db, user, id, now) { tube.runs.has(id) }
  }

  prove every id, run in tube.runs {
    db.needs_a_check(run, id, now) == state.is_in_doubt(tube, at_worst, id, run, now)
  }

  show_each(db, user, now, tube, to_check.keys())
}

fn show_each(db: State, user: User, now: Moment, tube: Timeline, ids: [Text]) -> List<ShownRun> {
  proved require every id in ids {
    tube.runs.get(id) is some(run) and db.has_threats_of(tube, run.tube_id, run.span.end)
  }

  claim if succeeds {
    every id: Text { lists(result, id) == ids.has(id) }
  }

  ids.map(id => runs.shown(db, user, now, tube, id, tube.runs[id]))
}

fn exposed_in(db: State, user: User, now: Moment, tube_id: Str) -> List<ExposedRun> {
  claim if succeeds {
    every id: Text {
      every element: Element {
        tells(result, id, element)
          == (db.runs.row(id)?.tube_id == tube_id and is_news(db, user, id, element, now))
      }
    }
  }

  tube = db.timeline(tube_id)
  ids = tube.runs.keys()
  var found = List<ExposedRun>()
  for done, run_id in ids {
    invariant every id: Text {
      every element: Element {
        tells(found, id, element) == (ids[..done].has(id) and is_news(db, user, id, element, now))
      }
    }

    if notice_of(db, user, now, tube, run_id, tube.runs[run_id]) is some(notice) {
      found.push(notice)
    }
  }

  found
}

fn notice_of(
  db: State,
  user: User,
  now: Moment,
  tube: Timeline,
  id: Text,
  run: Run,
) -> ExposedRun? {
  proved require db.runs.row(id) == run and db.has_threats_of(tube, run.tube_id, run.span.end)
  claim if succeeds and result is some(it) { it.run.booking.id == id }
  claim if succeeds {
    every element: Element {
      (result is some(it) and it.news.has(element)) == is_news(db, user, id, element, now)
    }
  }

  if not access.owns(user, run) or now < run.span.end { return none }
  news = elements.without(tube.harmful_to(id, run), db.dismissed(id))
  if news.is_empty() {
    none
  } else {
    ExposedRun { run: runs.shown(db, user, now, tube, id, run), news }
  }
}

// ## Reminders

pub fn reminders(db: State, now: Moment) -> List<Reminder> {
  tubes.in_order(db).filter_map(tube => reminder_for(db, now, tube))
}

fn reminder_for(db: State, now: Moment, tube: ListedTube) -> Reminder? {
  all = db.replacements.all_with_key(it => it.tube, tube.id).to_list()
  (id, latest) = try all.filter(it => it.1.span.has_begun(now)).max_by(it => it.1.span.start)
  if not db.is_unconfirmed(id, latest, now) { return none }
  Reminder {
    replacement_id: id,
    tube_id: tube.id,
    tube_name: tube.details.name,
    start: latest.span.start,
  }
}

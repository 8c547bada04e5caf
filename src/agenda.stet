// What's under way or still to come in one tube.
import server/backend { Now, User }
import ./access
import ./account { name_of }
import ./refusals
import ./replacements { Details, Removal }
import ./runs { ShownRun }
import ./state { State }
import ./timeline { Replacement, Span, Timeline }

// `needed_by` names the runs that depend on it. `removal` is none if the user can't remove it.
pub data PlannedReplacement {
  id: Text,
  span: Span,
  manager: Text,
  details: Details,
  needed_by: List<Text>,
  may_change: Bool,
  removal: Removal?,
}

pub type Item = run(ShownRun) | replacement(PlannedReplacement)

// The soonest is first.
export query of_tube(user: User, db: State, now: Now, id: Text) -> List<Item> {
  // Who needs a replacement that's under way depends on what the old tube held.
  tube = db.timeline_since(id, db.being_replaced_since(id, now) else now)
  var items = List<(Moment, Item)>()
  for run_id, run in tube.runs {
    if now < run.span.end {
      items.push((run.span.start, :run(runs.shown(db, user, now, tube, run_id, run))))
    }
  }

  for replacement_id, it in tube.replacements {
    if now < it.span.end {
      items.push((it.span.start, :replacement(planned(db, user, now, tube, replacement_id, it))))
    }
  }

  items.sorted_by(item => item.0).map(item => copy item.1)
}

fn planned(
  db: State,
  user: User,
  now: Moment,
  tube: Timeline,
  id: Str,
  replacement: Replacement,
) -> PlannedReplacement {
  dependents = tube.dependents(id)
  may_remove = access.may_remove(user, now, replacement, dependents.values())
  PlannedReplacement {
    id,
    span: replacement.span,
    manager: name_of(db, replacement.manager_id),
    details: replacements.details_of(replacement),
    needed_by: dependents.values()
      .sorted_by(run => run.span.start)
      .map(run => refusals.run_name(db, run)),
    may_change: access.may_change(user, now, replacement),
    removal: if may_remove {
      Removal { replacement_id: id, start: replacement.span.start, own_run_ids: dependents.keys() }
    } else {
      none
    },
  }
}

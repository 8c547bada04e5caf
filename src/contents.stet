// What each tube holds, now or at any other moment, and where that came from.
import server/backend { Now, User }
import ../share/elements { Element }
import ./state { State }
import ./tubes { ListedTube }

// `run_count` is the runs since `replaced`, and `next_replacement` is the first one after that.
pub data Contents {
  tube: ListedTube,
  held: List<Element>,
  run_count: Int,
  replaced: Moment?,
  next_replacement: Moment?,
}

// With no `at`, these are for the present.
export query of_all(_user: User, db: State, now: Now, at: Moment?) -> List<Contents> {
  tubes.in_order(db).map(tube => contents_at(db, tube, at else now))
}

pub fn contents_at(db: State, tube: ListedTube, at: Moment) -> Contents {
  timeline = db.timeline(tube.id).since(at)
  starts = timeline.replacements.map((_, it) => it.span.start)
  Contents {
    tube,
    held: timeline.contents(at),
    run_count: timeline.runs.count((_, run) => run.span.has_begun(at)),
    replaced: timeline.last_replaced(at),
    next_replacement: starts.filter(start => start >= at).min(),
  }
}

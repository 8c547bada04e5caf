// What each tube holds, now or at any other moment, and where that came from.
import server/backend { Now, User }
import ../share/elements { Element }
import ./access
import ./account { name_of }
import ./state { State }
import ./timeline { Timeline }
import ./tubes { ListedTube }

// `run_count` is the runs since `replaced`, and `next_replacement` is the first one after that.
pub data Contents {
  tube: ListedTube,
  held: List<Element>,
  run_count: Int,
  replaced: Moment?,
  next_replacement: Moment?,
}

// With no `at`, these are for the present.
export query of_all(_user: User, db: State, now: Now, at: Moment?) -> List<Contents> {
  claim succeeds and every it in result { db.holds_just(it.tube.id, it.held, at else now) }

  tubes.in_order(db).map(tube => contents_at(db, tube, at else now))
}

fn contents_at(db: State, tube: ListedTube, at: Moment) -> Contents {
  claim result.tube == tube and db.holds_just(tube.id, result.held, at)

  timeline = db.timeline_since(tube.id, at)
  starts = timeline.replacements.map((_, it) => it.span.start)
  Contents {
    tube,
    held: timeline.contents(at),
    run_count: timeline.runs.count((_, run) => timeline.lingers(run.span.start, at)),
    replaced: timeline.last_replaced(at),
    next_replacement: starts.filter(start => start >= at).min(),
  }
}

pub type Origin = run(id: Text) | report(id: Text, is_mine: Bool, may_withdraw: Bool)

// A run that brought some elements into the tube, or a report, at the time that it counts from.
pub data Source { origin: Origin, at: Moment, title: Text, person: Text, brought: List<Element> }

// The earliest source is first.
pub data TracedContents { contents: Contents, sources: List<Source> }

export query of_tube(user: User, db: State, now: Now, id: Text, at: Moment?) -> TracedContents {
  claim if succeeds { db.holds_just(id, result.contents.held, at else now) }

  tube = tubes.listed(id, access.tube(db, id))
  TracedContents {
    contents: contents_at(db, tube, at else now),
    sources: first_to_bring(sources_at(db, user, id, at else now)),
  }
}

fn sources_at(db: State, user: User, tube_id: Str, at: Moment) -> List<Source> {
  timeline = db.timeline_since(tube_id, at)
  sources(db, user, timeline).filter(source => timeline.lingers(source.at, at))
}

// Each of the timeline's runs and reports, earliest first.
pub fn sources(db: State, user: User, timeline: Timeline) -> List<Source> {
  runs = timeline.runs.map((id, run) => Source {
    origin: :run(id),
    at: run.span.start,
    title: run.sample.name,
    person: name_of(db, run.owner_id),
    brought: run.sample.leaves,
  })

  reports = timeline.reports.map((id, report) => Source {
    origin: :report(id, access.is_author(user, report), access.may_withdraw(user, report)),
    at: report.since,
    title: report.remark,
    person: name_of(db, report.reporter_id),
    brought: report.found,
  })

  (runs + reports).sorted_by(source => source.at)
}

// A report is kept whole even if it has nothing new, since someone may want to withdraw it.
fn first_to_bring(all: [Source]) -> List<Source> {
  var held = List<Element>(), firsts = List<Source>()
  for source in all {
    new = elements.without(source.brought, held)
    held.extend(new)
    if source.origin is :report(_, _, _) {
      firsts.push(source)
    } else if not new.is_empty() {
      firsts.push(Source { ..source, brought: new })
    }
  }

  firsts
}

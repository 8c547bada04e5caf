// A week of every tube: its runs, its replacements, and how its residue builds up.
import calls
import time
import server/backend { Now, User }
import ../share/elements { Element }
import ./runs { ShownRun }
import ./state { State }
import ./timeline { Span, Timeline }
import ./tubes { ListedTube }
import ./zones

pub data Day { date: time.Date, span: Span }

// A stretch of time in which a tube's contents stay the same.
pub data Phase { span: Span, held: List<Element> }

// Each list is in order of time.
pub data Lane {
  tube: ListedTube,
  runs: List<ShownRun>,
  replacements: List<Span>,
  phases: List<Phase>,
}

pub data Week { span: Span, days: List<Day>, lanes: List<Lane> }

// The seven days from `first_day`, or else from today.
export query week(user: User, db: State, now: Now, first_day: time.Date?, zone: Text) -> Week {
  claim if succeeds {
    every it in result.lanes { is_true_to(db, it, result.span) }
  }

  local = zones.named(zone)
  first = first_day else local.to_local(now).date
  next_week =
    first.plus_days(7) else fail calls.not_found("The calendar ends before that week does.")

  dates = first.through(next_week)
  starts = dates.map(date => local.start_of_day(date))
  span = Span { start: starts[0], end: starts[7] }
  var days = List<Day>()
  for i in 0..7 {
    // A zone that has moved across the date line has skipped a whole day.
    if starts[i] < starts[i + 1] {
      days.push(Day { date: dates[i], span: Span { start: starts[i], end: starts[i + 1] } })
    }
  }

  lanes = tubes.in_order(db).map(tube => lane(db, user, now, tube, span))
  Week { span, days, lanes: lanes.filter(it => not it.tube.is_retired or not it.runs.is_empty()) }
}

fn lane(db: State, user: User, now: Moment, tube: ListedTube, week: Span) -> Lane {
  claim if succeeds { is_true_to(db, result, week) }

  timeline = db.timeline_since(tube.id, week.start)
  in_week = timeline.runs.filter((_, run) => run.span.overlaps(week))
  replacements = timeline.replacements.map((_, it) => it.span).filter(span => span.overlaps(week))
  Lane {
    tube,
    runs: in_week
      .map((id, run) => runs.shown(db, user, now, timeline, id, run))
      .sorted_by(it => it.booking.span.start),
    replacements: replacements.sorted_by(span => span.start),
    phases: phases(timeline, week),
  }
}

// The lane's phases fill the week, and at each moment they give what the saved rows do.
spec fn is_true_to(db: State, shown: Lane, week: Span) -> Bool {
  fill(shown.phases, week.start, week.end)
    and (every phase in shown.phases {
      every at: Moment {
        if phase.span.start < at <= phase.span.end { db.holds_just(shown.tube.id, phase.held, at) }
      }
    })
}

spec fn fill(list: [Phase], from: Moment, to: Moment) -> Bool {
  (list.first()?.span.start else to) == from
    and (list.last()?.span.end else from) == to
    and (every i in 1..list.size { list[i - 1].span.end == list[i].span.start })
}

spec fn Phase.is_true_of(self, tube: Timeline) -> Bool {
  every at: Moment {
    every element: Element {
      if @span.start < at <= @span.end { @held.has(element) == tube.holds(element, at) }
    }
  }
}

fn phases(tube: Timeline, week: Span) -> List<Phase> {
  claim fill(result, week.start, week.end)
  claim every phase in result { phase.is_true_of(tube) }

  ends = changes(tube).filter(at => at < week.end).sorted() + [week.end]
  var found = List<Phase>(), start = week.start
  for done, end in ends {
    invariant fill(found, week.start, start) and start <= week.end
    invariant every i in 0..done { ends[i] <= start }

    if end <= start { continue }

    // Nothing happens between two neighbors in the sorted list, so one look covers the stretch.
    prove every at: Moment {
      if start < at < end { not tube.changes_at(at) }
    }

    proof timeline.contents_are_steady(tube, start, end)
    held = tube.contents(end)
    if found.last()?.held == held {
      start = (found.pop() else panic("it has a last one")).span.start
    }

    found.push(Phase { span: Span { start, end }, held })
    start = end
  }

  found
}

fn changes(tube: Timeline) -> List<Moment> {
  claim every at: Moment {
    if tube.changes_at(at) { result.has(at) }
  }

  tube.runs.map((_, run) => run.span.start)
    + tube.replacements.map((_, replacement) => replacement.span.start)
    + tube.reports.map((_, report) => report.since)
}

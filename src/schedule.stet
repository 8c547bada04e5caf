// A week of every tube: its runs, its replacements, and how its residue builds up.
import calls
import time
import server/backend { Now, User }
import ../share/elements { Element }
import ./runs { ShownRun }
import ./state { State }
import ./timeline { Span, Timeline }
import ./tubes { ListedTube }
import ./zones

pub data Day { date: time.Date, span: Span }

// A stretch of time in which a tube's contents stay the same.
pub data Phase { span: Span, held: List<Element> }

// Each list is in order of time.
pub data Lane {
  tube: ListedTube,
  runs: List<ShownRun>,
  replacements: List<Span>,
  phases: List<Phase>,
}

pub data Week { span: Span, days: List<Day>, lanes: List<Lane> }

// The seven days from `first_day`, or else from today.
export query week(user: User, db: State, now: Now, first_day: time.Date?, zone: Text) -> Week {
  local = zones.named(zone)
  first = first_day else local.to_local(now).date
  next_week =
    first.plus_days(7) else fail calls.not_found("The calendar ends before that week does.")

  dates = first.through(next_week)
  starts = dates.map(date => local.start_of_day(date))
  span = Span { start: starts[0], end: starts[7] }
  var days = List<Day>()
  for i in 0..7 {
    // A zone that has moved across the date line has skipped a whole day.
    if starts[i] < starts[i + 1] {
      days.push(Day { date: dates[i], span: Span { start: starts[i], end: starts[i + 1] } })
    }
  }

  lanes = tubes.in_order(db).map(tube => lane(db, user, now, tube, span))
  Week { span, days, lanes: lanes.filter(it => not it.tube.is_retired or not it.runs.is_empty()) }
}

fn lane(db: State, user: User, now: Moment, tube: ListedTube, week: Span) -> Lane {
  timeline = db.timeline_since(tube.id, week.start)
  in_week = timeline.runs.filter((_, run) => run.span.overlaps(week))
  replacements = timeline.replacements.map((_, it) => it.span).filter(span => span.overlaps(week))
  Lane {
    tube,
    runs: in_week
      .map((id, run) => runs.shown(db, user, now, id, run))
      .sorted_by(it => it.booking.span.start),
    replacements: replacements.sorted_by(span => span.start),
    phases: phases(timeline, week),
  }
}

fn phases(tube: Timeline, week: Span) -> List<Phase> {
  changes = tube.runs.map((_, run) => run.span.start)
    + tube.replacements.map((_, replacement) => replacement.span.start)
    + tube.reports.map((_, report) => report.at)

  var found = List<Phase>(), start = week.start
  for end in changes.filter(at => at < week.end).sorted() + [week.end] {
    if end <= start { continue }
    held = tube.contents(end)
    if found.last()?.held == held {
      start = (found.pop() else panic("it has a last one")).span.start
    }

    found.push(Phase { span: Span { start, end }, held })
    start = end
  }

  found
}

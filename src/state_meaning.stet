// What the screens' claims mean, said of the saved rows and without a Timeline. `left_out` is the
// id of a run that doesn't count, since no run is in its own way.
part of state

spec fn State.is_same_tube(self, tube_id: Str, from: Moment, to: Moment) -> Bool {
  every id: Text {
    if @replacements.row(id) is some(it) and it.tube_id == tube_id {
      not (from < it.span.start < to)
    }
  }
}

spec fn State.other_run(self, tube_id: Str, id: Text, left_out: Text?) -> Run? {
  if left_out != id and @runs.row(id)?.tube_id == tube_id { @runs.row(id) } else { none }
}

spec fn State.was_left(self, tube_id: Str, element: Element, at: Moment, left_out: Text?) -> Bool {
  any id: Text {
    @other_run(tube_id, id, left_out) is some(run)
      and run.sample.leaves.has(element)
      and run.span.start < at
      and @is_same_tube(tube_id, run.span.start, at)
  }
}

pub spec fn State.was_reported(self, tube_id: Str, element: Element, at: Moment) -> Bool {
  any id: Text {
    @reports.row(id) is some(report)
      and report.tube_id == tube_id
      and report.found.has(element)
      and report.since < at
      and @is_same_tube(tube_id, report.since, at)
  }
}

pub spec fn State.holds(self, tube_id: Str, element: Element, at: Moment, left_out: Text?) -> Bool {
  @was_left(tube_id, element, at, left_out) or @was_reported(tube_id, element, at)
}

// `held` is every element that's in the tube at that moment, and no other.
pub spec fn State.holds_just(self, tube_id: Str, held: [Element], at: Moment) -> Bool {
  every element: Element { held.has(element) == @holds(tube_id, element, at, none) }
}

// The run can't tolerate this element, and a report or another run has put it in the run's way.
pub spec fn State.threatens(self, element: Element, id: Text, run: Run) -> Bool {
  run.sample.avoids.has(element) and @holds(run.tube_id, element, run.span.end, id)
}

// The run is safe as the book stands, but not if its tube's unconfirmed replacements were skipped.
pub spec fn State.needs_a_check(self, run: Run, left_out: Text?, now: Moment) -> Bool {
  now < run.span.end
    and (every element in run.sample.avoids {
      not @holds(run.tube_id, element, run.span.end, left_out)
    })
    and (any element in run.sample.avoids {
      @might_hold(run.tube_id, element, run.span.end, left_out, now)
    })
}

pub spec fn State.might_hold(
  self,
  tube_id: Str,
  element: Element,
  at: Moment,
  left_out: Text?,
  now: Moment,
) -> Bool {
  (any id: Text {
    @other_run(tube_id, id, left_out) is some(run)
      and run.sample.leaves.has(element)
      and run.span.start < at
      and @might_be_same_tube(tube_id, run.span.start, at, now)
  })
    or (any id: Text {
      @reports.row(id) is some(report)
        and report.tube_id == tube_id
        and report.found.has(element)
        and report.since < at
        and @might_be_same_tube(tube_id, report.since, at, now)
    })
}

// Every replacement between the two moments has begun, and nobody has confirmed it.
spec fn State.might_be_same_tube(
  self,
  tube_id: Str,
  from: Moment,
  to: Moment,
  now: Moment,
) -> Bool {
  every id: Text {
    if @replacements.row(id) is some(it) and it.tube_id == tube_id and from < it.span.start < to {
      it.span.start < now and @confirmations.row(id) is none
    }
  }
}

// The run has that time to itself, nothing in the tube spoils it, and it spoils no later run.
pub spec fn State.fits(self, tube_id: Str, run: Run, left_out: Text?) -> Bool {
  @is_free(tube_id, run.span, left_out)
    and @is_clean_for(tube_id, run, left_out)
    and @is_harmless(tube_id, run, left_out)
}

spec fn State.is_free(self, tube_id: Str, span: Span, left_out: Text?) -> Bool {
  (every id: Text {
    if @other_run(tube_id, id, left_out) is some(it) { are_apart(it.span, span) }
  })
    and (every id: Text {
      if @replacements.row(id) is some(it) and it.tube_id == tube_id { are_apart(it.span, span) }
    })
}

spec fn State.is_clean_for(self, tube_id: Str, run: Run, left_out: Text?) -> Bool {
  every element in run.sample.avoids {
    not @was_left(tube_id, element, run.span.start, left_out)
      and not @was_reported(tube_id, element, run.span.end)
  }
}

spec fn State.is_harmless(self, tube_id: Str, run: Run, left_out: Text?) -> Bool {
  every id: Text {
    if @other_run(tube_id, id, left_out) is some(later)
        and run.span.start < later.span.start
        and @is_same_tube(tube_id, run.span.start, later.span.start) {
      every element in later.sample.avoids { not run.sample.leaves.has(element) }
    }
  }
}

// `tube` has all of that tube's saved rows, and no others.
pub spec fn State.is_copied_by(self, tube: Timeline, tube_id: Str, left_out: Text?) -> Bool {
  (every id: Text { tube.runs.get(id) == @other_run(tube_id, id, left_out) })
    and (every id: Text {
      tube.replacements.get(id)
        == if @replacements.row(id)?.tube_id == tube_id { @replacements.row(id) } else { none }
    })
    and (every id: Text {
      tube.reports.get(id)
        == if @reports.row(id)?.tube_id == tube_id { @reports.row(id) } else { none }
    })
}

// From `from` on, `tube` has the saved runs, and holds what the saved rows say that it does.
pub spec fn State.is_shown_by(
  self,
  tube: Timeline,
  tube_id: Str,
  from: Moment,
  left_out: Text?,
) -> Bool {
  (every at: Moment {
    if from <= at { @has_contents_of(tube, tube_id, at, left_out) }
  })
    and (every id, run in tube.runs { @other_run(tube_id, id, left_out) == run })
    and (every id: Text {
      if @other_run(tube_id, id, left_out) is some(run) and from < run.span.end {
        tube.runs.has(id)
      }
    })
}

// `tube` also holds what the saved rows say that it does if any one run is left out.
pub spec fn State.has_threats_of(self, tube: Timeline, tube_id: Str, at: Moment) -> Bool {
  every id: Text {
    every element: Element {
      tube.holds_besides(id, element, at) == @holds(tube_id, element, at, id)
    }
  }
}

// `tube` holds what the saved rows would give if their unconfirmed replacements were skipped.
pub spec fn State.is_worst_case(self, tube: Timeline, tube_id: Str, now: Moment) -> Bool {
  every left_out: Text? {
    every element: Element {
      every at: Moment {
        tube.holds_besides(left_out, element, at)
          == @might_hold(tube_id, element, at, left_out, now)
      }
    }
  }
}

spec fn State.has_contents_of(
  self,
  tube: Timeline,
  tube_id: Str,
  at: Moment,
  left_out: Text?,
) -> Bool {
  every element: Element {
    tube.was_left(element, at) == @was_left(tube_id, element, at, left_out)
      and tube.was_reported(element, at) == @was_reported(tube_id, element, at)
  }
}

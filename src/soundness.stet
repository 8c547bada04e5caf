// The harm that the book exists to prevent, said of the saved rows and without any of the code that
// prevents it. An empty book is sound, and rules.stet has every mutation prove that it stays so.
part of state

pub spec fn State.is_sound(self) -> Bool {
  (every id: Text {
    if @runs.row(id) is some(run) { @has_own_time(id, run) and @is_unspoiled(id, run) }
  })
    and (every id: Text {
      if @replacements.row(id) is some(it) { @replaces_alone(id, it) }
    })
}

// Each run that isn't over yet is in a tube that's in service and can take its heat.
pub spec fn State.has_fit_tubes(self, now: Moment) -> Bool {
  every id: Text {
    if @runs.row(id) is some(run) and now < run.span.end {
      @tubes.row(run.tube_id) is some(tube)
        and not tube.is_retired
        and run.sample.temperature <= tube.details.max_temperature
    }
  }
}

// Nobody replaces a retired tube, so the book would call it clean with its residue still in it.
pub spec fn State.replaces_tubes_in_service(self, now: Moment) -> Bool {
  every id: Text {
    if @replacements.row(id) is some(it) and now <= it.span.start {
      @tubes.row(it.tube_id) is some(tube) and not tube.is_retired
    }
  }
}

pub proof fn an_empty_book_is_sound(now: Moment) {
  claim State {}.is_sound() and State {}.has_fit_tubes(now)
  claim State {}.replaces_tubes_in_service(now)
}

pub proof fn tubes_stay_fit_as_time_passes(db: State, now: Moment, later: Moment) {
  require now <= later
  claim if db.has_fit_tubes(now) { db.has_fit_tubes(later) }
  claim if db.replaces_tubes_in_service(now) { db.replaces_tubes_in_service(later) }
}

// Whatever spoils a run in this book spoiled it in the `earlier` one too, or is a new report.
pub spec fn State.adds_no_harm_to(self, earlier: State) -> Bool {
  every id: Text {
    every source_id: Text {
      (if @is_spoiled_by_run(id, source_id) { earlier.is_spoiled_by_run(id, source_id) })
        and (if @is_spoiled_by_report(id, source_id)
            and earlier.reports.row(source_id) is not none {
              earlier.is_spoiled_by_report(id, source_id)
            })
    }
  }
}

pub spec fn State.is_spoiled_by_run(self, id: Text, other_id: Text) -> Bool {
  @runs.row(id) is some(run)
    and @runs.row(other_id) is some(other)
    and would_spoil(other, run)
    and (every replacement_id: Text { not @comes_between(replacement_id, other, run) })
}

pub spec fn State.is_spoiled_by_report(self, id: Text, report_id: Text) -> Bool {
  @runs.row(id) is some(run)
    and @reports.row(report_id) is some(report)
    and would_reach(report, run)
    and (every replacement_id: Text { not @clears(replacement_id, report, run) })
}

// The screens only look at a run's end, and that misses nothing that the tube held while it ran.
pub proof fn the_end_shows_all(db: State, id: Text, run: Run, element: Element, at: Moment) {
  require db.is_sound() and db.runs.row(id) == run and run.span.start < at <= run.span.end
  claim if db.holds(run.tube_id, element, at, id) {
    db.holds(run.tube_id, element, run.span.end, id)
  }
}

// No other run, and no replacement, takes any of this run's time in its tube.
pub spec fn State.has_own_time(self, id: Str, run: Run) -> Bool {
  (every other_id: Text {
    if other_id != id and @runs.row(other_id) is some(other) and other.tube_id == run.tube_id {
      are_apart(run.span, other.span)
    }
  })
    and (every other_id: Text {
      if @replacements.row(other_id) is some(other) and other.tube_id == run.tube_id {
        are_apart(run.span, other.span)
      }
    })
}

// The same, for a replacement.
pub spec fn State.replaces_alone(self, id: Str, replacement: Replacement) -> Bool {
  (every other_id: Text {
    if @runs.row(other_id) is some(other) and other.tube_id == replacement.tube_id {
      are_apart(replacement.span, other.span)
    }
  })
    and (every other_id: Text {
      if other_id != id
          and @replacements.row(other_id) is some(other)
          and other.tube_id == replacement.tube_id {
        are_apart(replacement.span, other.span)
      }
    })
}

pub spec fn State.is_unspoiled(self, id: Str, run: Run) -> Bool {
  every other_id: Text {
    if other_id != id and @runs.row(other_id) is some(other) { @is_safe_pair(other, run) }
  }
}

pub spec fn State.spoils_nothing(self, id: Str, run: Run) -> Bool {
  every other_id: Text {
    if other_id != id and @runs.row(other_id) is some(other) { @is_safe_pair(run, other) }
  }
}

// If a run leaves an element that a later run in the same tube can't tolerate, the tube is replaced
// between the two, or was to be until a manager said that it hadn't been.
spec fn State.is_safe_pair(self, first: Run, second: Run) -> Bool {
  if would_spoil(first, second) {
    any id: Text {
      @comes_between(id, first, second) or @was_skipped_between(id, first, second)
    }
  }
}

// Wherever this replacement keeps one run from spoiling another, a second replacement does too, or
// the run that it protects is one of those that are `leaving` the book with it.
pub spec fn State.can_spare(self, id: Str, leaving: [Text]) -> Bool {
  every first_id: Text {
    every second_id: Text {
      if @runs.row(first_id) is some(first)
          and @runs.row(second_id) is some(second)
          and not leaving.has(second_id)
          and would_spoil(first, second)
          and @comes_between(id, first, second) {
        any other_id: Text { other_id != id and @comes_between(other_id, first, second) }
      }
    }
  }
}

// The same, for a run that it keeps a report's elements from.
pub spec fn State.can_spare_for_reports(self, id: Str, leaving: [Text]) -> Bool {
  every report_id: Text {
    every run_id: Text {
      if @reports.row(report_id) is some(report)
          and @runs.row(run_id) is some(run)
          and not leaving.has(run_id)
          and would_reach(report, run)
          and @clears(id, report, run) {
        any other_id: Text { other_id != id and @clears(other_id, report, run) }
      }
    }
  }
}

// Wherever this replacement keeps residue from a run, it still would if it started at `moved`, or a
// second replacement does too.
pub spec fn State.can_move(self, id: Str, moved: Moment) -> Bool {
  (every first_id: Text {
    every second_id: Text {
      if @runs.row(first_id) is some(first)
          and @runs.row(second_id) is some(second)
          and would_spoil(first, second)
          and @comes_between(id, first, second) {
        first.span.start < moved < second.span.start
          or (any other_id: Text { other_id != id and @comes_between(other_id, first, second) })
      }
    }
  })
    and (every report_id: Text {
      every run_id: Text {
        if @reports.row(report_id) is some(report)
            and @runs.row(run_id) is some(run)
            and would_reach(report, run)
            and @clears(id, report, run) {
          report.since < moved < run.span.end
            or (any other_id: Text { other_id != id and @clears(other_id, report, run) })
        }
      }
    })
}

spec fn would_reach(report: Report, run: Run) -> Bool {
  report.tube_id == run.tube_id
    and report.since < run.span.end
    and (any element in report.found { run.sample.avoids.has(element) })
}

spec fn State.clears(self, replacement_id: Str, report: Report, run: Run) -> Bool {
  @replacements.row(replacement_id) is some(it)
    and it.tube_id == run.tube_id
    and report.since < it.span.start < run.span.end
}

spec fn would_spoil(first: Run, second: Run) -> Bool {
  first.tube_id == second.tube_id
    and first.span.start < second.span.start
    and (any element in first.sample.leaves { second.sample.avoids.has(element) })
}

spec fn State.comes_between(self, replacement_id: Str, first: Run, second: Run) -> Bool {
  @replacements.row(replacement_id) is some(it)
    and it.tube_id == first.tube_id
    and first.span.start < it.span.start < second.span.start
}

spec fn State.was_skipped_between(self, replacement_id: Str, first: Run, second: Run) -> Bool {
  @skips.row(replacement_id) is some(skip)
    and skip.replacement.tube_id == first.tube_id
    and first.span.start < skip.replacement.span.start < second.span.start
}

spec fn are_apart(first: Span, second: Span) -> Bool {
  first.end <= second.start or second.end <= first.start
}

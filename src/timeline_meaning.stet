// What timeline.stet's claims mean. These say the rules again, an element at a time, and share no
// code with the functions that they judge.
part of timeline

pub spec fn Timeline.is_same_tube(self, from: Moment, to: Moment) -> Bool {
  every _, replacement in @replacements { not (from < replacement.span.start < to) }
}

pub spec fn Timeline.was_left(self, element: Element, at: Moment) -> Bool {
  any _, run in @runs {
    run.sample.leaves.has(element) and run.span.start < at and @is_same_tube(run.span.start, at)
  }
}

pub spec fn Timeline.was_reported(self, element: Element, at: Moment) -> Bool {
  any _, report in @reports {
    report.found.has(element) and report.since < at and @is_same_tube(report.since, at)
  }
}

pub spec fn Timeline.holds(self, element: Element, at: Moment) -> Bool {
  @was_left(element, at) or @was_reported(element, at)
}

// The same, leaving out what the run with this id left.
pub spec fn Timeline.holds_besides(self, left_out: Str?, element: Element, at: Moment) -> Bool {
  @was_reported(element, at)
    or (any id, run in @runs {
      id != left_out
        and run.sample.leaves.has(element)
        and run.span.start < at
        and @is_same_tube(run.span.start, at)
    })
}

pub spec fn Timeline.changes_at(self, at: Moment) -> Bool {
  (any _, run in @runs { run.span.start == at })
    or (any _, replacement in @replacements { replacement.span.start == at })
    or (any _, report in @reports { report.since == at })
}

pub spec fn Timeline.is_free(self, span: Span) -> Bool {
  (every _, run in @runs { run.span.end <= span.start or span.end <= run.span.start })
    and (every _, it in @replacements { it.span.end <= span.start or span.end <= it.span.start })
}

pub spec fn Timeline.is_clean_for(self, run: Run) -> Bool {
  every element in run.sample.avoids {
    not @was_left(element, run.span.start) and not @was_reported(element, run.span.end)
  }
}

pub spec fn Timeline.is_harmless(self, run: Run) -> Bool {
  every _, later in @runs {
    if run.span.start < later.span.start and @is_same_tube(run.span.start, later.span.start) {
      every element in later.sample.avoids { not run.sample.leaves.has(element) }
    }
  }
}

pub spec fn Timeline.fits(self, run: Run) -> Bool {
  @is_free(run.span) and @is_clean_for(run) and @is_harmless(run)
}

pub spec fn Timeline.needs(self, run: Run, replacement_id: Str) -> Bool {
  @replacements.get(replacement_id) is some(replacement)
    and replacement.span.start < run.span.start
    and (any element in run.sample.avoids {
      (any _, earlier in @runs {
        earlier.sample.leaves.has(element)
          and @alone_clears(replacement_id, earlier.span.start, run.span.start)
      })
        or (any _, report in @reports {
          report.found.has(element) and @alone_clears(replacement_id, report.since, run.span.end)
        })
    })
}

// The run needs that replacement, and would go without it if it started at `moved` instead.
pub spec fn Timeline.misses(self, run: Run, replacement_id: Str, moved: Moment) -> Bool {
  @replacements.get(replacement_id) is some(replacement)
    and replacement.span.start < run.span.start
    and (any element in run.sample.avoids {
      (any _, earlier in @runs {
        earlier.sample.leaves.has(element)
          and @alone_clears(replacement_id, earlier.span.start, run.span.start)
          and not (earlier.span.start < moved < run.span.start)
      })
        or (any _, report in @reports {
          report.found.has(element)
            and @alone_clears(replacement_id, report.since, run.span.end)
            and not (report.since < moved < run.span.end)
        })
    })
}

pub spec fn Timeline.alone_clears(self, replacement_id: Str, from: Moment, to: Moment) -> Bool {
  not @is_same_tube(from, to)
    and (every id, other in @replacements {
      id == replacement_id or not (from < other.span.start < to)
    })
}

// This has none but the whole's rows, and any that it lacks were over before the tube was replaced.
pub spec fn Timeline.is_recent_part_of(self, whole: Timeline, at: Moment) -> Bool {
  (every id, run in @runs { whole.runs.get(id) == run })
    and (every id, it in @replacements { whole.replacements.get(id) == it })
    and (every id, report in @reports { whole.reports.get(id) == report })
    and (every id, run in whole.runs { @runs.has(id) or @is_replaced_in(run.span.end, at) })
    and (every id, it in whole.replacements {
      @replacements.has(id) or @is_replaced_in(it.span.end, at)
    })
    and (every id, report in whole.reports {
      @reports.has(id) or not @is_same_tube(report.since, at)
    })
}

pub spec fn Timeline.is_replaced_in(self, from: Moment, to: Moment) -> Bool {
  any _, replacement in @replacements { from <= replacement.span.start < to }
}

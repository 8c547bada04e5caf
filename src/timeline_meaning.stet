// What timeline.stet's claims mean. These say the rules again, an element at a time, and share no
// code with the functions that they judge.
part of timeline

spec fn Timeline.is_same_tube(self, from: Moment, to: Moment) -> Bool {
  every _, replacement in @replacements { not (from < replacement.span.start < to) }
}

spec fn Timeline.was_left(self, element: Element, at: Moment) -> Bool {
  any _, run in @runs {
    run.sample.leaves.has(element) and run.span.start < at and @is_same_tube(run.span.start, at)
  }
}

spec fn Timeline.was_reported(self, element: Element, at: Moment) -> Bool {
  any _, report in @reports {
    report.found.has(element) and report.at < at and @is_same_tube(report.at, at)
  }
}

spec fn Timeline.holds(self, element: Element, at: Moment) -> Bool {
  @was_left(element, at) or @was_reported(element, at)
}

spec fn Timeline.is_free(self, span: Span) -> Bool {
  (every _, run in @runs { run.span.end <= span.start or span.end <= run.span.start })
    and (every _, it in @replacements { it.span.end <= span.start or span.end <= it.span.start })
}

spec fn Timeline.is_clean_for(self, run: Run) -> Bool {
  every element in run.sample.avoids {
    not @was_left(element, run.span.start) and not @was_reported(element, run.span.end)
  }
}

spec fn Timeline.is_harmless(self, run: Run) -> Bool {
  every _, later in @runs {
    if run.span.start < later.span.start and @is_same_tube(run.span.start, later.span.start) {
      every element in later.sample.avoids { not run.sample.leaves.has(element) }
    }
  }
}

spec fn Timeline.needs(self, run: Run, replacement_id: Str) -> Bool {
  @replacements.get(replacement_id) is some(replacement)
    and replacement.span.start < run.span.start
    and (any element in run.sample.avoids {
      (any _, earlier in @runs {
        earlier.sample.leaves.has(element)
          and @alone_clears(replacement_id, earlier.span.start, run.span.start)
      })
        or (any _, report in @reports {
          report.found.has(element) and @alone_clears(replacement_id, report.at, run.span.end)
        })
    })
}

spec fn Timeline.alone_clears(self, replacement_id: Str, from: Moment, to: Moment) -> Bool {
  not @is_same_tube(from, to)
    and (every id, other in @replacements {
      id == replacement_id or not (from < other.span.start < to)
    })
}

// Leaving out a tube's earlier rows, as `since` does, changes no answer from then on. And its
// contents stay the same while nothing happens to it.
part of timeline

pub proof fn contents_are_kept(recent: Timeline, whole: Timeline, from: Moment, at: Moment) {
  require recent.is_recent_part_of(whole, from) and from <= at
  claim every element: Element { recent.was_left(element, at) == whole.was_left(element, at) }
  claim every element: Element {
    recent.was_reported(element, at) == whole.was_reported(element, at)
  }
}

pub proof fn threats_are_kept(recent: Timeline, whole: Timeline, from: Moment, at: Moment) {
  require recent.is_recent_part_of(whole, from) and from <= at
  claim every id: Text {
    every element: Element {
      recent.holds_besides(id, element, at) == whole.holds_besides(id, element, at)
    }
  }

  contents_are_kept(recent, whole, from, at)
}

pub proof fn conflicts_are_kept(recent: Timeline, whole: Timeline, from: Moment, run: Run) {
  require recent.is_recent_part_of(whole, from) and from <= run.span.start
  claim recent.fits(run) == whole.fits(run)

  contents_are_kept(recent, whole, from, run.span.start)
  contents_are_kept(recent, whole, from, run.span.end)
  prove recent.is_free(run.span) == whole.is_free(run.span)
  prove recent.is_clean_for(run) == whole.is_clean_for(run)
  prove recent.is_harmless(run) == whole.is_harmless(run)
}

pub proof fn needs_are_kept(recent: Timeline, whole: Timeline, from: Moment, run: Run, id: Str) {
  require recent.is_recent_part_of(whole, from)
  require whole.replacements.get(id) is some(replacement) and from <= replacement.span.start
  claim recent.needs(run, id) == whole.needs(run, id)
}

pub proof fn contents_are_steady(tube: Timeline, start: Moment, end: Moment) {
  require every at: Moment {
    if start < at < end { not tube.changes_at(at) }
  }

  claim every at: Moment {
    every element: Element {
      if start < at <= end { tube.holds(element, at) == tube.holds(element, end) }
    }
  }

  prove every _, run in tube.runs { tube.changes_at(run.span.start) }
  prove every _, it in tube.replacements { tube.changes_at(it.span.start) }
  prove every _, report in tube.reports { tube.changes_at(report.since) }
}

// A run needs a replacement just if the old tube's residue would reach it before the next one.
proof fn needs_follow_from_old_tube(tube: Timeline, id: Str, start: Moment, next: Moment?) {
  require tube.replacements.get(id)?.span.start == start
  require every to: Moment {
    (to <= (next else to)) == (every other_id, other in tube.replacements {
      other_id == id or not (start <= other.span.start < to)
    })
  }

  claim every run: Run {
    tube.needs(run, id)
      == (start < run.span.start
        and (any element in run.sample.avoids {
          (run.span.start <= (next else run.span.start) and tube.was_left(element, start))
            or (run.span.end <= (next else run.span.end) and tube.was_reported(element, start))
        }))
  }

  // It's the only replacement between two moments just if no other is on either side of it.
  prove every from: Moment {
    every to: Moment {
      tube.alone_clears(id, from, to)
        == (from < start < to and tube.is_same_tube(from, start) and to <= (next else to))
    }
  }
}

// The same goes for one that has moved, where the old tube is the one that's then in use at
// `start`.
proof fn misses_follow_from_old_tube(
  tube: Timeline,
  after: Timeline,
  id: Str,
  changed: Replacement,
  start: Moment,
  next: Moment?,
) {
  require tube.replacements.get(id)?.span.start == start
  require identical(after.runs, tube.runs) and identical(after.reports, tube.reports)
  require every any_id: Text {
    after.replacements.get(any_id)
      == if any_id == id { some(changed) } else { tube.replacements.get(any_id) }
  }

  require every to: Moment {
    (to <= (next else to))
      == (every _, it in after.replacements { not (start <= it.span.start < to) })
  }

  claim every run: Run {
    tube.misses(run, id, changed.span.start)
      == (start < run.span.start
        and (any element in run.sample.avoids {
          (run.span.start <= (next else run.span.start) and after.was_left(element, start))
            or (run.span.end <= (next else run.span.end) and after.was_reported(element, start))
        }))
  }

  prove every from: Moment {
    every to: Moment {
      (tube.alone_clears(id, from, to) and not (from < changed.span.start < to))
        == (from < start < to and after.is_same_tube(from, start) and to <= (next else to))
    }
  }
}

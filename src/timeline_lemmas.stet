// Leaving out a tube's earlier rows, as `since` does, changes no answer from then on. And its
// contents stay the same while nothing happens to it.
part of timeline

pub proof fn contents_are_kept(recent: Timeline, whole: Timeline, from: Moment, at: Moment) {
  require recent.is_recent_part_of(whole, from) and from <= at
  claim every element: Element { recent.was_left(element, at) == whole.was_left(element, at) }
  claim every element: Element {
    recent.was_reported(element, at) == whole.was_reported(element, at)
  }
}

pub proof fn conflicts_are_kept(recent: Timeline, whole: Timeline, from: Moment, run: Run) {
  require recent.is_recent_part_of(whole, from) and from <= run.span.start
  claim recent.fits(run) == whole.fits(run)

  contents_are_kept(recent, whole, from, run.span.start)
  contents_are_kept(recent, whole, from, run.span.end)
  prove recent.is_free(run.span) == whole.is_free(run.span)
  prove recent.is_clean_for(run) == whole.is_clean_for(run)
  prove recent.is_harmless(run) == whole.is_harmless(run)
}

pub proof fn needs_are_kept(recent: Timeline, whole: Timeline, from: Moment, run: Run, id: Str) {
  require recent.is_recent_part_of(whole, from)
  require whole.replacements.get(id) is some(replacement) and from <= replacement.span.start
  claim recent.needs(run, id) == whole.needs(run, id)
}

pub proof fn contents_are_steady(tube: Timeline, start: Moment, end: Moment) {
  require every at: Moment {
    if start < at < end { not tube.changes_at(at) }
  }

  claim every at: Moment {
    every element: Element {
      if start < at <= end { tube.holds(element, at) == tube.holds(element, end) }
    }
  }

  prove every _, run in tube.runs { tube.changes_at(run.span.start) }
  prove every _, it in tube.replacements { tube.changes_at(it.span.start) }
  prove every _, report in tube.reports { tube.changes_at(report.at) }
}

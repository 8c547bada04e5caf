// Gathers a tube's saved rows into a Timeline.
part of state

pub fn State.timeline(self, tube_id: Str) -> Timeline {
  // A tube's timeline has all of that tube's rows, and no others.
  claim every id: Text {
    result.runs.get(id) == if @runs.row(id)?.tube_id == tube_id { @runs.row(id) } else { none }
  }

  claim every id: Text {
    result.replacements.get(id)
      == if @replacements.row(id)?.tube_id == tube_id { @replacements.row(id) } else { none }
  }

  claim every id: Text {
    result.reports.get(id)
      == if @reports.row(id)?.tube_id == tube_id { @reports.row(id) } else { none }
  }

  Timeline {
    runs: @runs.all_with_key(it => it.tube, tube_id).to_map(),
    replacements: @replacements.all_with_key(it => it.tube, tube_id).to_map(),
    reports: @reports.all_with_key(it => it.tube, tube_id).to_map(),
  }
}

// The whole timeline, for saying what harms any of its runs.
pub fn State.timeline_for_runs(self, tube_id: Str) -> Timeline {
  claim @is_copied_by(result, tube_id, none)
  claim every at: Moment { @has_threats_of(result, tube_id, at) }

  tube = @timeline(tube_id)
  prove every at: Moment { @has_threats_of(tube, tube_id, at) } by {
    copy_has_same_threats(self, tube, tube_id, at)
  }

  tube
}

// The tube's timeline less the run that's saved as `without`, which is being moved.
pub fn State.others(self, tube_id: Str, without: Text?) -> Timeline {
  claim @is_copied_by(result, tube_id, without)
  claim every run: Run { result.fits(run) == @fits(tube_id, run, without) }

  var tube = @timeline(tube_id)
  if without is some(id) { tube.runs.swap_remove(id) }
  prove every run: Run { tube.fits(run) == @fits(tube_id, run, without) } by {
    copy_has_same_room(self, tube, tube_id, without, run)
  }

  tube
}

// The tube as the screens and the offers see it, which is only right from `from` on.
pub fn State.timeline_since(self, tube_id: Str, from: Moment, without: Text? = none) -> Timeline {
  claim @is_shown_by(result, tube_id, from, without)
  claim every run: Run {
    if from <= run.span.start { result.fits(run) == @fits(tube_id, run, without) }
  }

  claim every at: Moment {
    if from <= at and without is none { @has_threats_of(result, tube_id, at) }
  }

  tube = @others(tube_id, without)
  spec whole = tube
  recent = tube.since(from)
  proof recent_part_is_enough(self, whole, recent, tube_id, from, without)
  prove every run: Run {
    if from <= run.span.start { recent.fits(run) == whole.fits(run) }
  } by {
    timeline.conflicts_are_kept(recent, whole, from, run)
  }

  prove every at: Moment {
    if from <= at and without is none { @has_threats_of(recent, tube_id, at) }
  } by {
    recent_part_has_threats(self, whole, recent, tube_id, from, at)
  }

  recent
}

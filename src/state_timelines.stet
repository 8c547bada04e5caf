// The two ways to gather a tube's saved rows into a Timeline. Use `timeline` unless you'll only ask
// about the time from some moment on. `left_out` is the id of a run that mustn't stand in its own
// way, as when it's being moved.
part of state

// All that has happened to the tube or is planned for it.
pub fn State.timeline(self, tube_id: Str, left_out: Text? = none) -> Timeline {
  claim @is_copied_by(result, tube_id, left_out)
  claim every run: Run { result.fits(run) == @fits(tube_id, run, left_out) }
  claim every at: Moment {
    if left_out is none { @has_threats_of(result, tube_id, at) }
  }

  var tube = Timeline {
    runs: @runs.all_with_key(it => it.tube, tube_id).to_map(),
    replacements: @replacements.all_with_key(it => it.tube, tube_id).to_map(),
    reports: @reports.all_with_key(it => it.tube, tube_id).to_map(),
  }

  if left_out is some(id) { tube.runs.swap_remove(id) }
  prove @is_copied_by(tube, tube_id, left_out)
  prove every run: Run { tube.fits(run) == @fits(tube_id, run, left_out) } by {
    copy_has_same_room(self, tube, tube_id, left_out, run)
  }

  prove every at: Moment {
    if left_out is none { @has_threats_of(tube, tube_id, at) }
  } by {
    copy_has_same_threats(self, tube, tube_id, at)
  }

  tube
}

// Just the part that matters from `from` on, which is quicker to search. It's wrong about any
// earlier moment.
pub fn State.timeline_since(self, tube_id: Str, from: Moment, left_out: Text? = none) -> Timeline {
  claim @is_shown_by(result, tube_id, from, left_out)
  claim every run: Run {
    if from <= run.span.start { result.fits(run) == @fits(tube_id, run, left_out) }
  }

  claim every at: Moment {
    if from <= at and left_out is none { @has_threats_of(result, tube_id, at) }
  }

  tube = @timeline(tube_id, left_out)
  spec whole = tube
  recent = tube.since(from)
  proof recent_part_is_enough(self, whole, recent, tube_id, from, left_out)
  prove every run: Run {
    if from <= run.span.start { recent.fits(run) == whole.fits(run) }
  } by {
    timeline.conflicts_are_kept(recent, whole, from, run)
  }

  prove every at: Moment {
    if from <= at and left_out is none { @has_threats_of(recent, tube_id, at) }
  } by {
    recent_part_has_threats(self, whole, recent, tube_id, from, at)
  }

  recent
}

// A tube's timeline gives the answers that its saved rows do.
part of state

pub proof fn recent_part_is_enough(
  db: State,
  whole: Timeline,
  recent: Timeline,
  tube_id: Str,
  from: Moment,
  left_out: Text?,
) {
  require db.is_copied_by(whole, tube_id, left_out) and recent.is_recent_part_of(whole, from)
  claim db.is_shown_by(recent, tube_id, from, left_out)

  prove every at: Moment {
    if from <= at { db.has_contents_of(recent, tube_id, at, left_out) }
  } by {
    copy_has_same_contents(db, whole, tube_id, left_out, at)
    timeline.contents_are_kept(recent, whole, from, at)
  }
}

proof fn recent_part_has_threats(
  db: State,
  whole: Timeline,
  recent: Timeline,
  tube_id: Str,
  from: Moment,
  at: Moment,
) {
  require db.is_copied_by(whole, tube_id, none) and recent.is_recent_part_of(whole, from)
  require from <= at
  claim db.has_threats_of(recent, tube_id, at)

  copy_has_same_threats(db, whole, tube_id, at)
  timeline.threats_are_kept(recent, whole, from, at)
}

proof fn copy_has_same_contents(
  db: State,
  tube: Timeline,
  tube_id: Str,
  left_out: Text?,
  at: Moment,
) {
  require db.is_copied_by(tube, tube_id, left_out)
  claim db.has_contents_of(tube, tube_id, at, left_out)
}

proof fn copy_has_same_threats(db: State, tube: Timeline, tube_id: Str, at: Moment) {
  require db.is_copied_by(tube, tube_id, none)
  claim db.has_threats_of(tube, tube_id, at)

  copy_has_same_contents(db, tube, tube_id, none, at)
}

proof fn copy_has_same_room(db: State, tube: Timeline, tube_id: Str, left_out: Text?, run: Run) {
  require db.is_copied_by(tube, tube_id, left_out)
  claim tube.fits(run) == db.fits(tube_id, run, left_out)

  copy_has_same_contents(db, tube, tube_id, left_out, run.span.start)
  copy_has_same_contents(db, tube, tube_id, left_out, run.span.end)
  prove every to: Moment {
    tube.is_same_tube(run.span.start, to) == db.is_same_tube(tube_id, run.span.start, to)
  }

  prove tube.is_free(run.span) == db.is_free(tube_id, run.span, left_out)
}

pub proof fn moves_are_judged_alike(
  db: State,
  tube: Timeline,
  tube_id: Str,
  id: Str,
  moved: Moment,
) {
  require db.is_copied_by(tube, tube_id, none) and db.replacements.row(id)?.tube_id == tube_id
  claim if db.is_sound() and db.can_move(id, moved) {
    every _, run in tube.runs { not tube.misses(run, id, moved) }
  }

  claim if db.is_sound() and not db.can_move(id, moved) {
    any _, run in tube.runs { tube.misses(run, id, moved) }
  }

  copy_has_same_gaps(db, tube, tube_id, id)
}

pub proof fn removals_are_judged_alike(
  db: State,
  tube: Timeline,
  tube_id: Str,
  id: Str,
  leaving: [Text],
) {
  require db.is_copied_by(tube, tube_id, none) and db.replacements.row(id)?.tube_id == tube_id
  require every run_id, run in tube.runs {
    if tube.needs(run, id) { leaving.has(run_id) }
  }

  claim db.can_spare(id, leaving)
  claim if db.is_sound() { db.can_spare_for_reports(id, leaving) }

  copy_has_same_gaps(db, tube, tube_id, id)
}

proof fn copy_has_same_gaps(db: State, tube: Timeline, tube_id: Str, id: Str) {
  require db.is_copied_by(tube, tube_id, none) and db.replacements.row(id)?.tube_id == tube_id
  claim every from: Moment {
    every to: Moment {
      tube.alone_clears(id, from, to)
        == (db.replacements.row(id) is some(it)
          and from < it.span.start < to
          and (every other_id: Text {
            if other_id != id
                and db.replacements.row(other_id) is some(other)
                and other.tube_id == tube_id {
              not (from < other.span.start < to)
            }
          }))
    }
  }
}

pub proof fn checks_need_an_unconfirmed_replacement(db: State, tube_id: Str, now: Moment) {
  require not db.has_unconfirmed(tube_id, now)
  claim every id: Text {
    if db.runs.row(id) is some(run) and run.tube_id == tube_id {
      not db.needs_a_check(run, id, now)
    }
  }
}

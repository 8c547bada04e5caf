// A tube's timeline gives the answers that its saved rows do.
part of state

proof fn recent_part_is_enough(
  db: State,
  whole: Timeline,
  recent: Timeline,
  tube_id: Str,
  from: Moment,
  without: Text?,
) {
  require db.is_copied_by(whole, tube_id, without) and recent.is_recent_part_of(whole, from)
  claim db.is_shown_by(recent, tube_id, from, without)

  prove every at: Moment {
    if from <= at { db.has_contents_of(recent, tube_id, at, without) }
  } by {
    copy_has_same_contents(db, whole, tube_id, without, at)
    timeline.contents_are_kept(recent, whole, from, at)
  }
}

proof fn recent_part_has_threats(
  db: State,
  whole: Timeline,
  recent: Timeline,
  tube_id: Str,
  from: Moment,
  at: Moment,
) {
  require db.is_copied_by(whole, tube_id, none) and recent.is_recent_part_of(whole, from)
  require from <= at
  claim db.has_threats_of(recent, tube_id, at)

  copy_has_same_threats(db, whole, tube_id, at)
  timeline.threats_are_kept(recent, whole, from, at)
}

proof fn copy_has_same_contents(
  db: State,
  tube: Timeline,
  tube_id: Str,
  without: Text?,
  at: Moment,
) {
  require db.is_copied_by(tube, tube_id, without)
  claim db.has_contents_of(tube, tube_id, at, without)
}

proof fn copy_has_same_threats(db: State, tube: Timeline, tube_id: Str, at: Moment) {
  require db.is_copied_by(tube, tube_id, none)
  claim db.has_threats_of(tube, tube_id, at)

  copy_has_same_contents(db, tube, tube_id, none, at)
}

proof fn copy_has_same_room(db: State, tube: Timeline, tube_id: Str, without: Text?, run: Run) {
  require db.is_copied_by(tube, tube_id, without)
  claim tube.fits(run) == db.fits(tube_id, run, without)

  copy_has_same_contents(db, tube, tube_id, without, run.span.start)
  copy_has_same_contents(db, tube, tube_id, without, run.span.end)
  prove every to: Moment {
    tube.is_same_tube(run.span.start, to) == db.is_same_tube(tube_id, run.span.start, to)
  }

  prove tube.is_free(run.span) == db.is_free(tube_id, run.span, without)
}

pub proof fn moves_are_judged_alike(
  db: State,
  tube: Timeline,
  tube_id: Str,
  id: Str,
  moved: Moment,
) {
  require db.is_copied_by(tube, tube_id, none) and db.replacements.row(id)?.tube_id == tube_id
  claim if db.is_sound() and db.can_move(id, moved) {
    every _, run in tube.runs { not tube.misses(run, id, moved) }
  }

  claim if db.is_sound() and not db.can_move(id, moved) {
    any _, run in tube.runs { tube.misses(run, id, moved) }
  }

  prove every from: Moment {
    every to: Moment {
      tube.alone_clears(id, from, to)
        == (db.replacements.row(id) is some(it)
          and from < it.span.start < to
          and (every other_id: Text {
            if other_id != id
                and db.replacements.row(other_id) is some(other)
                and other.tube_id == tube_id {
              not (from < other.span.start < to)
            }
          }))
    }
  }
}

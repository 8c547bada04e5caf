// Replacements that have begun and that nobody has marked, and the runs that depend on them.
part of state

pub fn State.is_unconfirmed(self, id: Str, replacement: Replacement, now: Moment) -> Bool {
  replacement.span.has_begun(now) and not @confirmations.has(id)
}

pub fn State.has_unconfirmed(self, tube_id: Str, now: Moment) -> Bool {
  claim result == any id: Text {
    @replacements.row(id) is some(it)
      and it.tube_id == tube_id
      and it.span.start < now
      and @confirmations.row(id) is none
  }

  @replacements
    .all_with_key(it => it.tube, tube_id)
    .to_map()
    .any((id, it) => @is_unconfirmed(id, it, now))
}

// A tube's whole timeline as it would be if all of its unconfirmed replacements were skipped.
pub fn State.skip_unconfirmed(self, take tube: Timeline, now: Moment) -> Timeline {
  claim every tube_id: Text {
    if @is_copied_by(old tube, tube_id, none) { @is_worst_case(result, tube_id, now) }
  }

  spec whole = tube
  tube.replacements.retain((id, it) => not @is_unconfirmed(id, it, now))
  prove every tube_id: Text {
    if @is_copied_by(whole, tube_id, none) {
      every from: Moment {
        every to: Moment {
          tube.is_same_tube(from, to) == @might_be_same_tube(tube_id, from, to, now)
        }
      }
    }
  }

  tube
}

// Whether the run's owner should check that its tube was replaced. `tube` is its whole timeline.
pub fn State.should_check(self, tube: Timeline, left_out: Text?, run: Run, now: Moment) -> Bool {
  proved require @is_copied_by(tube, run.tube_id, none)
  claim result == @needs_a_check(run, left_out, now)

  proof copy_has_same_contents(self, tube, run.tube_id, none, run.span.end)
  prove every element: Element {
    tube.holds_besides(left_out, element, run.span.end)
      == @holds(run.tube_id, element, run.span.end, left_out)
  }

  is_in_doubt(tube, @skip_unconfirmed(tube, now), left_out, run, now)
}

// The rule for that, given what `skip_unconfirmed` makes of the tube, which serves for many runs.
pub fn is_in_doubt(
  tube: Timeline,
  at_worst: Timeline,
  left_out: Str?,
  run: Run,
  now: Moment,
) -> Bool {
  now < run.span.end and at_worst.is_harmed(left_out, run) and not tube.is_harmed(left_out, run)
}

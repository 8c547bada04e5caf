// Replacements that have begun and that nobody has marked, and the runs that depend on them.
part of state

fn State.is_unconfirmed(self, id: Str, replacement: Replacement, now: Moment) -> Bool {
  replacement.span.has_begun(now) and not @confirmations.has(id)
}

pub fn State.has_unconfirmed(self, tube_id: Str, now: Moment) -> Bool {
  claim result
    or (every id: Text {
      if @runs.row(id) is some(run) and run.tube_id == tube_id { not @needs_a_check(run, id, now) }
    })

  @replacements
    .all_with_key(it => it.tube, tube_id)
    .to_map()
    .any((id, it) => @is_unconfirmed(id, it, now))
}

// The tube as it would be if all of its unconfirmed replacements were skipped.
pub fn State.timeline_at_worst(self, tube_id: Str, now: Moment) -> Timeline {
  claim every left_out: Text? {
    every element: Element {
      every at: Moment {
        result.holds_besides(left_out, element, at)
          == @might_hold(tube_id, element, at, left_out, now)
      }
    }
  }

  var tube = @timeline(tube_id)
  tube.replacements.retain((id, it) => not @is_unconfirmed(id, it, now))
  prove every from: Moment {
    every to: Moment {
      tube.is_same_tube(from, to) == @might_be_same_tube(tube_id, from, to, now)
    }
  }

  tube
}

// Whether the run's owner should check that its tube was replaced. `left_out` is the run's, or that
// of the run whose place it would take.
pub fn State.should_check(self, run: Run, left_out: Text?, now: Moment) -> Bool {
  claim result == @needs_a_check(run, left_out, now)

  (tube, at_worst) = (@timeline(run.tube_id), @timeline_at_worst(run.tube_id, now))
  prove every element: Element {
    tube.holds_besides(left_out, element, run.span.end)
      == @holds(run.tube_id, element, run.span.end, left_out)
  } by {
    copy_has_same_contents(self, tube, run.tube_id, none, run.span.end)
  }

  now < run.span.end and at_worst.is_harmed(left_out, run) and not tube.is_harmed(left_out, run)
}

// Small questions about the saved rows, which need no timeline.
part of state

// Whether anyone but this member has the name, even if they're only invited, or are disabled.
pub fn State.is_name_taken(self, name: Str, member_id: Str) -> Bool {
  claim result == any id: Text {
    id != member_id
      and @names.row(id) is some(other)
      and unicode.name_key(other) == unicode.name_key(name)
  }

  key = unicode.name_key(name)
  @names.all().to_map().any((id, other) => id != member_id and unicode.name_key(other) == key)
}

// The start of the replacement that's under way in this tube, if any is.
pub fn State.being_replaced_since(self, tube_id: Str, now: Moment) -> Moment? {
  spans = @replacements.all_with_key(it => it.tube, tube_id).values().map(it => it.span)
  spans.first_where(span => span.has_begun(now) and now < span.end)?.start
}

// The starts of the tube's skipped replacements that fall between two moments, earliest first.
pub fn State.skipped_between(self, tube_id: Str, from: Moment, to: Moment) -> List<Moment> {
  skips = @skips.all_with_key(it => it.tube, tube_id).values()
  skips.map(it => it.replacement.span.start).filter(start => from < start < to).sorted()
}

pub fn State.dismissed(self, run_id: Str) -> List<Element> {
  @dismissals.get(run_id)?.elements else []
}

// The ids of the tubes in which this person has a run, past or planned.
pub fn State.tubes_used_by(self, owner_id: Str) -> List<Text> {
  claim every tube_id in result { @tubes.row(tube_id) is not none }
  claim every id: Text {
    if @runs.row(id) is some(run)
        and run.owner_id == owner_id
        and @tubes.row(run.tube_id) is not none {
      result.has(run.tube_id)
    }
  }

  own = @runs.all_with_key(it => it.owner, owner_id).values()
  @tubes.all().keys().filter(tube_id => own.any(run => run.tube_id == tube_id))
}

pub fn State.unfinished_runs(self, tube_id: Str, now: Moment) -> List<Run> {
  claim every id: Text {
    if @runs.row(id) is some(run) and run.tube_id == tube_id and now < run.span.end {
      result.has(run)
    }
  }

  claim every run in result {
    run.tube_id == tube_id and now < run.span.end and (any id: Text { @runs.row(id) == run })
  }

  @runs.all_with_key(it => it.tube, tube_id).values().filter(run => now < run.span.end)
}

pub fn State.awaits_replacement(self, tube_id: Str, now: Moment) -> Bool {
  claim result == any id: Text {
    @replacements.row(id) is some(it) and it.tube_id == tube_id and now <= it.span.start
  }

  @replacements.all_with_key(it => it.tube, tube_id).values().any(it => not it.span.has_begun(now))
}

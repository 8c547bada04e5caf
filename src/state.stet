// What the server saves. Rows are held in memory, and each change is synced to a log on disk before
// the reply is sent. rules.stet has the rules that every change must follow.
part rules
part soundness
part state_lemmas
part state_meaning

import unicode
import server/members
import server/private_rows { Private }
import server/saved_state
import server/store
import ../share/elements { Element }
import ./roles { Role }
import ./timeline { Celsius, Remark, Replacement, Report, Run, Span, Timeline }

// A form shows the message that follows each `where`.
pub type UserName = Text
  where not it.is_blank() and it.char_count() <= 100, "Enter a name of up to 100 characters."

pub type TubeName = Text
  where not it.is_blank() and it.char_count() <= 40, "Enter a name of up to 40 characters."

pub type NoteText = Text where it.char_count() <= 5_000, "Keep your notes to 5,000 characters."

pub data TubeDetails { name: TubeName, description: Remark, max_temperature: Celsius }

// A furnace's tube. It keeps its name and its id when it's replaced.
pub data Tube { details: TubeDetails, is_retired: Bool = false }

pub fn Tube.can_run_at(self, temperature: Int) -> Bool {
  not @is_retired and temperature <= @details.max_temperature
}

pub data RunIndexes { tube: store.Index<Text>, owner: store.Index<Text> }

pub RunIndexes is store.Indexes<Text, Run> {
  fn add_keys(edit self, _id: Text, run: Run) {
    @tube.add(run.tube_id)
    @owner.add(run.owner_id)
  }
}

pub data ReplacementIndexes { tube: store.Index<Text> }

pub ReplacementIndexes is store.Indexes<Text, Replacement> {
  fn add_keys(edit self, _id: Text, replacement: Replacement) { @tube.add(replacement.tube_id) }
}

// A manager's word that a replacement was made. One that has begun is unconfirmed without it.
pub data Confirmation { manager_id: Text, at: Moment }

// A replacement that wasn't made. Only the history and the warnings show it, and it cleans nothing.
pub data Skip { replacement: Replacement, manager_id: Text, at: Moment, reason: Remark }

pub data SkipIndexes { tube: store.Index<Text> }

pub SkipIndexes is store.Indexes<Text, Skip> {
  fn add_keys(edit self, _id: Text, skip: Skip) { @tube.add(skip.replacement.tube_id) }
}

pub data ReportIndexes { tube: store.Index<Text> }

pub ReportIndexes is store.Indexes<Text, Report> {
  fn add_keys(edit self, _id: Text, report: Report) { @tube.add(report.tube_id) }
}

// A report that was a mistake. Only the tube's history shows it, and it counts for nothing.
pub data Withdrawal { report: Report, withdrawer_id: Text, at: Moment, reason: Remark }

pub data WithdrawalIndexes { tube: store.Index<Text> }

pub WithdrawalIndexes is store.Indexes<Text, Withdrawal> {
  fn add_keys(edit self, _id: Text, withdrawal: Withdrawal) { @tube.add(withdrawal.report.tube_id) }
}

// Tells a run's owner that a manager has canceled it or ended it. It's kept until they dismiss it.
pub data Notice { run: Run, manager_id: Text, reason: Remark }

// The elements that an exposed run's owner has been told of, and has dismissed.
pub data Dismissal { elements: List<Element> }

pub type State {
  // By user id. Show these to others, and not email addresses.
  pub names: store.Table<Text, UserName> = store.Table(),
  pub tubes: store.Table<Text, Tube> = store.Table(),
  pub runs: store.Table<Text, Run, store.InMemory, RunIndexes> = store.Table(),
  pub replacements: store.Table<Text, Replacement, store.InMemory, ReplacementIndexes> =
    store.Table(),
  pub reports: store.Table<Text, Report, store.InMemory, ReportIndexes> = store.Table(),
  pub cancellations: store.Table<Text, Notice> = store.Table(),  // by run id
  pub endings: store.Table<Text, Notice> = store.Table(),  // by run id, with the run as it ended
  pub dismissals: store.Table<Text, Dismissal> = store.Table(),  // by run id

  // By replacement id. A replacement moves to `skips` as it's skipped, even if it was confirmed.
  pub confirmations: store.Table<Text, Confirmation> = store.Table(),
  pub skips: store.Table<Text, Skip, store.InMemory, SkipIndexes> = store.Table(),

  // By report id. A report moves here as it's withdrawn.
  pub withdrawals: store.Table<Text, Withdrawal, store.InMemory, WithdrawalIndexes> = store.Table(),

  // By run id. These may be unpublished research, so only access.own_note can look inside one.
  pub notes: store.Table<Text, Private<NoteText>> = store.Table(),
}

pub State is store.Tables

// Whether anyone but this member has the name, even if they're only invited, or are disabled.
pub fn State.is_name_taken(self, name: Str, member_id: Str) -> Bool {
  claim result == any id: Text {
    id != member_id
      and @names.row(id) is some(other)
      and unicode.name_key(other) == unicode.name_key(name)
  }

  key = unicode.name_key(name)
  @names.all().to_map().any((id, other) => id != member_id and unicode.name_key(other) == key)
}

pub fn State.timeline(self, tube_id: Str) -> Timeline {
  // A tube's timeline has all of that tube's rows, and no others.
  claim every id: Text {
    result.runs.get(id) == if @runs.row(id)?.tube_id == tube_id { @runs.row(id) } else { none }
  }

  claim every id: Text {
    result.replacements.get(id)
      == if @replacements.row(id)?.tube_id == tube_id { @replacements.row(id) } else { none }
  }

  claim every id: Text {
    result.reports.get(id)
      == if @reports.row(id)?.tube_id == tube_id { @reports.row(id) } else { none }
  }

  Timeline {
    runs: @runs.all_with_key(it => it.tube, tube_id).to_map(),
    replacements: @replacements.all_with_key(it => it.tube, tube_id).to_map(),
    reports: @reports.all_with_key(it => it.tube, tube_id).to_map(),
  }
}

// The whole timeline, for saying what harms any of its runs.
pub fn State.timeline_for_runs(self, tube_id: Str) -> Timeline {
  claim @is_copied_by(result, tube_id, none)
  claim every at: Moment { @has_threats_of(result, tube_id, at) }

  tube = @timeline(tube_id)
  prove every at: Moment { @has_threats_of(tube, tube_id, at) } by {
    copy_has_same_threats(self, tube, tube_id, at)
  }

  tube
}

// The tube's timeline less the run that's saved as `without`, which is being moved.
pub fn State.others(self, tube_id: Str, without: Text?) -> Timeline {
  claim @is_copied_by(result, tube_id, without)
  claim every run: Run { result.fits(run) == @fits(tube_id, run, without) }

  var tube = @timeline(tube_id)
  if without is some(id) { tube.runs.swap_remove(id) }
  prove every run: Run { tube.fits(run) == @fits(tube_id, run, without) } by {
    copy_has_same_room(self, tube, tube_id, without, run)
  }

  tube
}

// The tube as the screens and the offers see it, which is only right from `from` on.
pub fn State.timeline_since(self, tube_id: Str, from: Moment, without: Text? = none) -> Timeline {
  claim @is_shown_by(result, tube_id, from, without)
  claim every run: Run {
    if from <= run.span.start { result.fits(run) == @fits(tube_id, run, without) }
  }

  claim every at: Moment {
    if from <= at and without is none { @has_threats_of(result, tube_id, at) }
  }

  tube = @others(tube_id, without)
  spec whole = tube
  recent = tube.since(from)
  proof recent_part_is_enough(self, whole, recent, tube_id, from, without)
  prove every run: Run {
    if from <= run.span.start { recent.fits(run) == whole.fits(run) }
  } by {
    timeline.conflicts_are_kept(recent, whole, from, run)
  }

  prove every at: Moment {
    if from <= at and without is none { @has_threats_of(recent, tube_id, at) }
  } by {
    recent_part_has_threats(self, whole, recent, tube_id, from, at)
  }

  recent
}

fn State.is_unconfirmed(self, id: Str, replacement: Replacement, now: Moment) -> Bool {
  replacement.span.has_begun(now) and not @confirmations.has(id)
}

pub fn State.has_unconfirmed(self, tube_id: Str, now: Moment) -> Bool {
  claim result
    or (every id: Text {
      if @runs.row(id) is some(run) and run.tube_id == tube_id { not @needs_a_check(run, id, now) }
    })

  @replacements
    .all_with_key(it => it.tube, tube_id)
    .to_map()
    .any((id, it) => @is_unconfirmed(id, it, now))
}

// The tube as it would be if all of its unconfirmed replacements were skipped.
pub fn State.timeline_at_worst(self, tube_id: Str, now: Moment) -> Timeline {
  claim every without: Text? {
    every element: Element {
      every at: Moment {
        result.holds_besides(without, element, at)
          == @might_hold(tube_id, element, at, without, now)
      }
    }
  }

  var tube = @timeline(tube_id)
  tube.replacements.retain((id, it) => not @is_unconfirmed(id, it, now))
  prove every from: Moment {
    every to: Moment {
      tube.is_same_tube(from, to) == @might_be_same_tube(tube_id, from, to, now)
    }
  }

  tube
}

// Whether the run's owner should check that its tube was replaced. `id` is the run's, or that of
// the run whose place it would take.
pub fn State.should_check(self, run: Run, id: Text?, now: Moment) -> Bool {
  claim result == @needs_a_check(run, id, now)

  (tube, at_worst) = (@timeline(run.tube_id), @timeline_at_worst(run.tube_id, now))
  prove every element: Element {
    tube.holds_besides(id, element, run.span.end) == @holds(run.tube_id, element, run.span.end, id)
  } by {
    copy_has_same_contents(self, tube, run.tube_id, none, run.span.end)
  }

  now < run.span.end and at_worst.is_harmed(id, run) and not tube.is_harmed(id, run)
}

// The start of the replacement that's under way in this tube, if any is.
pub fn State.being_replaced_since(self, tube_id: Str, now: Moment) -> Moment? {
  spans = @replacements.all_with_key(it => it.tube, tube_id).values().map(it => it.span)
  spans.first_where(span => span.has_begun(now) and now < span.end)?.start
}

// The starts of the tube's skipped replacements that fall between two moments, earliest first.
pub fn State.skipped_between(self, tube_id: Str, from: Moment, to: Moment) -> List<Moment> {
  skips = @skips.all_with_key(it => it.tube, tube_id).values()
  skips.map(it => it.replacement.span.start).filter(start => from < start < to).sorted()
}

pub fn State.dismissed(self, run_id: Str) -> List<Element> {
  @dismissals.get(run_id)?.elements else []
}

// The ids of the tubes in which this person has a run, past or planned.
pub fn State.tubes_used_by(self, owner_id: Str) -> List<Text> {
  claim every tube_id in result { @tubes.row(tube_id) is not none }
  claim every id: Text {
    if @runs.row(id) is some(run)
        and run.owner_id == owner_id
        and @tubes.row(run.tube_id) is not none {
      result.has(run.tube_id)
    }
  }

  own = @runs.all_with_key(it => it.owner, owner_id).values()
  @tubes.all().keys().filter(tube_id => own.any(run => run.tube_id == tube_id))
}

pub fn State.unfinished_runs(self, tube_id: Str, now: Moment) -> List<Run> {
  claim every id: Text {
    if @runs.row(id) is some(run) and run.tube_id == tube_id and now < run.span.end {
      result.has(run)
    }
  }

  claim every run in result {
    run.tube_id == tube_id and now < run.span.end and (any id: Text { @runs.row(id) == run })
  }

  @runs.all_with_key(it => it.tube, tube_id).values().filter(run => now < run.span.end)
}

pub fn State.awaits_replacement(self, tube_id: Str, now: Moment) -> Bool {
  claim result == any id: Text {
    @replacements.row(id) is some(it) and it.tube_id == tube_id and now <= it.span.start
  }

  @replacements.all_with_key(it => it.tube, tube_id).values().any(it => not it.span.has_begun(now))
}

pub const database = saved_state.Database<State>.new()

// Users sign in with an email address that they've shown is theirs. Their session is in a cookie.
pub const store_options: saved_state.Options = saved_state.Options {
  members: members.Options {
    token_transport: :cookie,
    names: :confirmed_emails,
    // So that an admin who leaves can be removed by another.
    top_role: Role.admin.rank(),
  },
}

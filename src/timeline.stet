// Everything that has happened to one tube or is planned for it, and what follows from that: what
// the tube holds at any moment, which runs fit, and which runs depend on a replacement.
part timeline_meaning
part timeline_lemmas

import server/store
import ../share/elements { Element }

// A form shows the message that follows each `where`.
pub type SampleName = Text
  where not it.is_blank() and it.char_count() <= 80, "Name the sample, in up to 80 characters."

pub type Remark = Text where it.char_count() <= 200, "Keep this to 200 characters."
pub type Celsius = Int where 20 <= it <= 3_000, "Enter a temperature from 20 to 3,000 °C."
pub type Elements = List<Element> where it.size <= Element.all.size, "List each element once."

// A span includes its start and not its end, so one may start just as another ends.
pub data Span { start: Moment, end: Moment } where start < end

pub fn Span.overlaps(self, other: Span) -> Bool { @start < other.end and other.start < @end }
pub fn Span.has_begun(self, now: Moment) -> Bool { @start < now }

pub data Sample { name: SampleName, temperature: Celsius, leaves: Elements, avoids: Elements }

pub fn Sample.is_harmed_by(self, residue: [Element]) -> Bool {
  residue.any(element => @avoids.has(element))
}

pub data Run { tube_id: Text, owner_id: Text, span: Span, sample: Sample }
pub data Replacement { tube_id: Text, manager_id: Text, span: Span, remark: Remark }

// Contamination that no run declared, as from a cracked crucible. It counts from `since`, which is
// also when it was made, unless it was dated back and so `made_later`.
pub data Report {
  tube_id: Text,
  reporter_id: Text,
  since: Moment,
  found: Elements,
  remark: Remark,
  made_later: Moment? = none,
}

pub Report is store.Row { since as "at" }

pub fn Report.made(self) -> Moment { @made_later else @since }

// Each of these is by id.
pub data Timeline {
  runs: Map<Text, Run> = Map(),
  replacements: Map<Text, Replacement> = Map(),
  reports: Map<Text, Report> = Map(),
}

// The latest replacement to have begun by `at`.
pub fn Timeline.last_replaced(self, at: Moment) -> Moment? {
  claim every _, it in @replacements {
    if it.span.start < at { result is some(latest) and it.span.start <= latest }
  }

  claim if result is some(latest) {
    latest < at and (any _, it in @replacements { it.span.start == latest })
  }

  claim every from: Moment { @is_same_tube(from, at) == ((result else from) <= from) }

  @replacements.map((_, it) => it.span.start).filter(start => start < at).max()
}

// Leaves out the tubes that had been thrown away by `at`, so that a screen's work doesn't grow with
// the years. Nothing from then on depends on them.
pub fn Timeline.since(take self, at: Moment) -> Timeline {
  claim result.is_recent_part_of(old self, at)

  replaced = @last_replaced(at) else return self
  @runs.retain((_, run) => run.span.end > replaced)
  @replacements.retain((_, replacement) => replacement.span.end > replaced)
  @reports.retain((_, report) => report.since >= replaced)
  self
}

// ## Residue

// Whether residue that got into the tube at `since` is still there at `at`.
pub fn Timeline.lingers(self, since: Moment, at: Moment) -> Bool {
  claim result == (since < at and @is_same_tube(since, at))

  since < at and not @replacements.any((_, it) => since < it.span.start and it.span.start < at)
}

pub fn Timeline.contents(self, at: Moment) -> List<Element> {
  claim every element: Element { result.has(element) == @holds(element, at) }

  proof elements.all_are_listed()
  Element.all.filter(element => @has_trace_of(element, at))
}

fn Timeline.has_trace_of(self, element: Element, at: Moment) -> Bool {
  claim result == @holds(element, at)

  @runs.any((_, run) => run.sample.leaves.has(element) and @lingers(run.span.start, at))
    or @has_report_of(element, at)
}

fn Timeline.has_report_of(self, element: Element, at: Moment) -> Bool {
  claim result == @was_reported(element, at)

  @reports.any((_, report) => report.found.has(element) and @lingers(report.since, at))
}

pub fn Timeline.spoils(self, earlier: Run, later: Run) -> Bool {
  @lingers(earlier.span.start, later.span.start)
    and later.sample.is_harmed_by(earlier.sample.leaves)
}

// A report counts against a run that's already under way, since nobody knows when the
// contamination really got in.
pub fn Timeline.endangers(self, report: Report, run: Run) -> Bool {
  @lingers(report.since, run.span.end) and run.sample.is_harmed_by(report.found)
}

// ## A run that's in the book

// Whether residue that got in at `since` harms this run, whose tube was last `replaced` then. A
// tube only gains elements while a run is in it, so one look at the run's end covers all of its
// time.
fn Run.meets(self, residue: [Element], since: Moment, replaced: Moment?) -> Bool {
  (replaced else since) <= since < @span.end and @sample.is_harmed_by(residue)
}

// Just the other runs and the reports that leave something in the way of the run that has this id.
pub fn Timeline.threats_to(self, id: Str, run: Run) -> Timeline {
  replaced = @last_replaced(run.span.end)
  Timeline {
    runs: @runs.filter(
      (other_id, it) => run.meets(it.sample.leaves, it.span.start, replaced) and other_id != id
    ),
    reports: @reports.filter((_, it) => run.meets(it.found, it.since, replaced)),
  }
}

// The elements that the run meets and can't tolerate, apart from its own residue.
pub fn Timeline.harmful_to(self, id: Str, run: Run) -> List<Element> {
  claim every element: Element {
    result.has(element)
      == (run.sample.avoids.has(element) and @holds_besides(id, element, run.span.end))
  }

  threats = @threats_to(id, run)
  elements.tidy(run.sample.avoids).filter(element => {
    threats.runs.any((_, other) => other.sample.leaves.has(element))
      or threats.reports.any((_, report) => report.found.has(element))
  })
}

// When the first of those got into the tube.
pub fn Timeline.harmful_since(self, id: Str, run: Run) -> Moment? {
  threats = @threats_to(id, run)
  (threats.runs.map((_, it) => it.span.start) + threats.reports.map((_, it) => it.since)).min()
}

// `left_out` is the run's id, or that of the run whose place it would take. A new run has neither.
pub fn Timeline.is_harmed(self, left_out: Str?, run: Run) -> Bool {
  claim result
    == any element in run.sample.avoids { @holds_besides(left_out, element, run.span.end) }

  replaced = @last_replaced(run.span.end)
  @runs.any((id, it) => run.meets(it.sample.leaves, it.span.start, replaced) and id != left_out)
    or @reports.any((_, it) => run.meets(it.found, it.since, replaced))
}

// ## Adding a run

// What stands in a new run's way. Each Text is the id of a run, a replacement or a report.
pub type Overlap = run(Text) | replacement(Text)

pub type Conflict =
  | overlaps(Overlap)
  | spoiled_by_run(Text)
  | spoiled_by_report(Text)
  | spoils_run(Text)

pub fn Timeline.overlap(self, span: Span) -> Overlap? {
  claim (result is none) == @is_free(span)

  for id, run in @runs {
    if run.span.overlaps(span) { return Overlap.run(id) }
  }

  for id, replacement in @replacements {
    if replacement.span.overlaps(span) { return Overlap.replacement(id) }
  }

  none
}

// Returns why `run` can't be added, or none if it can.
pub fn Timeline.conflict(self, run: Run) -> Conflict? {
  claim (result is none) == @fits(run)

  if @overlap(run.span) is some(overlap) { return Conflict.overlaps(overlap) }
  for id, earlier in @runs {
    if @spoils(earlier, run) { return Conflict.spoiled_by_run(id) }
  }

  for id, report in @reports {
    if @endangers(report, run) { return Conflict.spoiled_by_report(id) }
  }

  // No run or report has turned up that would spoil it.
  prove @is_clean_for(run)
  for id, later in @runs {
    if @spoils(run, later) { return Conflict.spoils_run(id) }
  }

  // Nor has a run that it would spoil.
  prove @is_harmless(run)
  none
}

// ## Removing or moving a replacement

// The runs that some residue would spoil if this replacement weren't made, by id.
pub fn Timeline.dependents(self, replacement_id: Str) -> Map<Text, Run> {
  claim every id, run in @runs { result.has(id) == @needs(run, replacement_id) }
  claim every id, run in result { @runs.get(id) == run }

  start = (@replacements.get(replacement_id) else return Map()).span.start
  next = @next_besides(replacement_id, start)
  proof needs_follow_from_old_tube(self, replacement_id, start, next)

  // Without it, the old tube would stay in use until the next replacement.
  @spoiled_by_old_tube(start, next)
}

// The runs that some more residue would spoil if this replacement were `changed`, by id. Moving it
// later can leave a run in the old tube, and moving it earlier can put residue in the new one.
pub fn Timeline.harmed_by_change(
  self,
  replacement_id: Str,
  changed: Replacement,
) -> Map<Text, Run> {
  claim every id, run in @runs {
    result.has(id) == @misses(run, replacement_id, changed.span.start)
  }

  claim every id, run in result { @runs.get(id) == run }

  start = (@replacements.get(replacement_id) else return Map()).span.start
  var after = copy self
  after.replacements[replacement_id] = changed
  next = after.replacements.map((_, it) => it.span.start).filter(at => start <= at).min()
  proof misses_follow_from_old_tube(self, after, replacement_id, changed, start, next)
  after.spoiled_by_old_tube(start, next)
}

// The runs that would be spoiled if what the tube holds at `start` stayed until `next`.
fn Timeline.spoiled_by_old_tube(self, start: Moment, next: Moment?) -> Map<Text, Run> {
  (left, reported) = (@left_by(start), @reported_by(start))
  @runs.filter((_, run) => {
    start < run.span.start
      and ((run.span.start <= (next else run.span.start) and run.sample.is_harmed_by(left))
        or (run.span.end <= (next else run.span.end) and run.sample.is_harmed_by(reported)))
  })
}

// A tube's page asks these two of every replacement. So unlike `contents`, they pick out the rows
// that count just once, and not for each element.
fn Timeline.left_by(self, at: Moment) -> List<Element> {
  claim every element: Element { result.has(element) == @was_left(element, at) }

  replaced = @last_replaced(at)
  runs = @runs.filter((_, run) => (replaced else run.span.start) <= run.span.start < at)
  prove every id, run in @runs {
    if run.span.start < at and @is_same_tube(run.span.start, at) { runs.get(id) == run }
  }

  proof elements.all_are_listed()
  Element.all.filter(element => runs.any((_, run) => run.sample.leaves.has(element)))
}

fn Timeline.reported_by(self, at: Moment) -> List<Element> {
  claim every element: Element { result.has(element) == @was_reported(element, at) }

  replaced = @last_replaced(at)
  reports = @reports.filter((_, report) => (replaced else report.since) <= report.since < at)
  prove every id, report in @reports {
    if report.since < at and @is_same_tube(report.since, at) { reports.get(id) == report }
  }

  proof elements.all_are_listed()
  Element.all.filter(element => reports.any((_, report) => report.found.has(element)))
}

// The earliest start of another replacement, from `at` on.
fn Timeline.next_besides(self, replacement_id: Str, at: Moment) -> Moment? {
  claim every id, it in @replacements {
    if id != replacement_id and at <= it.span.start {
      result is some(next) and next <= it.span.start
    }
  }

  claim if result is some(next) {
    at <= next and (any id, it in @replacements { id != replacement_id and it.span.start == next })
  }

  later = @replacements.filter((id, it) => id != replacement_id and at <= it.span.start)
  later.map((_, it) => it.span.start).min()
}

// Times here are whole hours, counted from the epoch.
pub fn hour(number: Int) -> Moment { Moment.from_seconds(number * 3_600) }

pub fn hours(start: Int, end: Int) -> Span { Span { start: hour(start), end: hour(end) } }

pub fn run_at(start: Int, end: Int, leaves: Elements = [], avoids: Elements = []) -> Run {
  sample = Sample { name: "Powder", temperature: 800, leaves, avoids }
  Run { tube_id: "tube", owner_id: "ann", span: hours(start, end), sample }
}

pub fn replacement_at(start: Int, end: Int) -> Replacement {
  Replacement { tube_id: "tube", manager_id: "mia", span: hours(start, end), remark: "" }
}

pub fn report_at(at: Int, found: Elements) -> Report {
  Report { tube_id: "tube", reporter_id: "bo", since: hour(at), found, remark: "" }
}

// Sodium goes in at 10 and sulfur at 25. The tube is replaced at 30, and from 50 it has a sample
// that can't tolerate sodium.
fn sample_timeline() -> Timeline {
  var tube = Timeline {}
  tube.runs["salt"] = run_at(10, 20, leaves: [:sodium])
  tube.reports["smell"] = report_at(25, [:sulfur])
  tube.replacements["new"] = replacement_at(30, 32)
  tube.runs["pure"] = run_at(50, 60, leaves: [:lithium], avoids: [:sodium])
  tube
}

test "a tube holds what has gone into it since it was last replaced" {
  tube = sample_timeline()
  expect tube.contents(hour(10)) == []
  expect tube.contents(hour(11)) == [:sodium]
  expect tube.contents(hour(30)) == [:sodium, :sulfur]
  expect tube.contents(hour(31)) == []
  expect tube.contents(hour(1_000_000)) == [:lithium]
  expect Timeline {}.contents(hour(5)) == []
}

test "a run may touch its neighbors, but not overlap them" {
  tube = sample_timeline()
  expect tube.conflict(run_at(20, 30)) is none
  expect tube.conflict(run_at(19, 21)) == Conflict.overlaps(:run("salt"))
  expect tube.conflict(run_at(0, 29)) == Conflict.overlaps(:run("salt"))
  expect tube.conflict(run_at(31, 40)) == Conflict.overlaps(:replacement("new"))
}

test "a run is refused after residue that it can't tolerate, until the tube is replaced" {
  tube = sample_timeline()
  expect tube.conflict(run_at(0, 10, avoids: [:sodium, :sulfur])) is none
  expect tube.conflict(run_at(20, 22, avoids: [:sodium])) == Conflict.spoiled_by_run("salt")
  expect tube.conflict(run_at(26, 28, avoids: [:sulfur])) == Conflict.spoiled_by_report("smell")
  expect tube.conflict(run_at(32, 40, avoids: [:sodium, :sulfur])) is none
}

test "a run is refused if it would spoil a later one in the same tube" {
  tube = sample_timeline()
  expect tube.conflict(run_at(32, 34, leaves: [:sodium])) == Conflict.spoils_run("pure")
  expect tube.conflict(run_at(28, 30, leaves: [:sodium])) is none
  expect tube.conflict(run_at(60, 62, leaves: [:sodium])) is none
}

test "a run doesn't spoil itself" {
  expect sample_timeline().conflict(run_at(40, 42, leaves: [:iron], avoids: [:iron])) is none
}

test "a run depends on the one replacement that stands between it and harm" {
  var tube = sample_timeline()
  tube.runs["hardy"] = run_at(40, 42, avoids: [:iron])
  tube.runs["fussy"] = run_at(44, 46, avoids: [:sulfur])
  expect tube.dependents("new").keys() == ["pure", "fussy"]
  expect tube.dependents("unknown").is_empty()

  // With a second one in the way too, the run needs neither in particular.
  tube.replacements["newer"] = replacement_at(48, 50)
  expect tube.dependents("new").keys() == ["fussy"]
  expect tube.dependents("newer").is_empty()
}

fn harmed_by_moving(tube: Timeline, id: Str, start: Int) -> List<Text> {
  tube.harmed_by_change(id, replacement_at(start, start + 1)).keys()
}

test "a replacement can move anywhere between the residue and the run that needs it" {
  var tube = sample_timeline()
  expect harmed_by_moving(tube, "new", each(20, 30, 31, 49)).is_empty()
  expect harmed_by_moving(tube, "new", each(9, 60)) == ["pure"]
  expect harmed_by_moving(tube, "unknown", 60).is_empty()

  // It can go further if a second one takes its place.
  tube.replacements["newer"] = replacement_at(48, 50)
  expect harmed_by_moving(tube, "new", each(9, 60)).is_empty()
}

test "a move harms a run if it lets a report through, even one that's at risk already" {
  var tube = sample_timeline()
  tube.runs["fussy"] = run_at(44, 46, avoids: [:sulfur])
  tube.reports["again"] = report_at(40, [:sulfur])
  expect harmed_by_moving(tube, "new", each(26, 43)).is_empty()

  // A report that's dated just as a replacement starts counts against the new tube.
  expect harmed_by_moving(tube, "new", each(25, 46)) == ["fussy"]
}

// ## Generated books

// So few elements and hours that runs often meet.
const few: [Element; 3] = [:lithium, :sodium, :iron]

pub type StepKind = run | replacement | report
pub type Start = Int where 0 <= it <= 40
pub type Length = Int where 1 <= it <= 4
pub data Step { kind: StepKind, start: Start, length: Length, leaves: [Bool; 3], avoids: [Bool; 3] }

fn chosen(flags: [Bool; 3]) -> Elements {
  var list = List<Element>()
  for i, is_chosen in flags {
    if is_chosen { list.push(few[i]) }
  }

  list
}

pub fn Step.run(self) -> Run {
  run_at(@start, @start + @length, chosen(@leaves), chosen(@avoids))
}

// Takes each step that the book would accept.
pub fn built_from(steps: [Step]) -> Timeline {
  var tube = Timeline {}
  for i, step in steps {
    run = step.run()
    match step.kind {
      :run => if tube.conflict(run) is none { tube.runs["{i}"] = run }
      :replacement => if tube.overlap(run.span) is none {
        tube.replacements["{i}"] = replacement_at(step.start, step.start + step.length)
      }
      :report => tube.reports["{i}"] = report_at(step.start, chosen(step.leaves))
    }
  }

  tube
}

// A plain model: goes through the hours in order, as the tube itself would.
fn replayed(tube: Timeline, until: Int) -> List<Element> {
  var held = List<Element>()
  for number in 0..until {
    if tube.replacements.any((_, it) => it.span.start == hour(number)) { held.clear() }
    for _, run in tube.runs {
      if run.span.start == hour(number) { held.extend(run.sample.leaves) }
    }

    for _, report in tube.reports {
      if report.since == hour(number) { held.extend(report.found) }
    }
  }

  elements.tidy(held)
}

test "a tube's contents are what replaying its hours gives" (steps: List<Step>, at: Start) {
  tube = built_from(steps)
  expect tube.contents(hour(at)) == replayed(tube, at)
}

test "leaving out earlier tubes changes nothing from then on" (
  steps: List<Step>,
  at: Start,
  next: Step,
) {
  tube = built_from(steps)
  recent = tube.since(hour(min(at, next.start)))
  expect recent.contents(hour(next.start)) == tube.contents(hour(next.start))
  expect recent.conflict(next.run()) == tube.conflict(next.run())
}

test "the earlier tubes' rows are really left out, even one that ends as the replacement starts" {
  var tube = sample_timeline()
  tube.runs["last"] = run_at(28, 30)
  tube.replacements["old"] = replacement_at(2, 4)
  tube.reports["fresh"] = report_at(30, [:lead])
  recent = tube.since(hour(31))
  expect recent.runs.keys() == ["pure"] and recent.replacements.keys() == ["new"]
  expect recent.reports.keys() == ["fresh"]
  expect tube.since(hour(30)).runs == tube.runs
}

test "a run depends on a replacement just if removing it would spoil the run" (steps: List<Step>) {
  var tube = built_from(steps)
  tube.reports.clear()
  for id, _ in tube.replacements {
    var without = copy tube
    without.replacements.swap_remove(id)
    spoiled = without.runs.filter((_, run) => {
      run.sample.is_harmed_by(replayed(without, run.span.start.seconds() / 3_600))
    })

    expect tube.dependents(id) == spoiled
  }
}

test "a move harms just the runs that then have a new threat" (steps: List<Step>, to: Start) {
  tube = built_from(steps)
  for id, _ in tube.replacements {
    var moved = copy tube
    moved.replacements.swap_remove(id)
    if moved.overlap(hours(to, to + 1)) is not none { continue }
    moved.replacements[id] = replacement_at(to, to + 1)
    harmed = tube.runs.filter((run_id, run) => {
      (before, after) = (tube.threats_to(run_id, run), moved.threats_to(run_id, run))
      after.runs.any((it, _) => not before.runs.has(it))
        or after.reports.any((it, _) => not before.reports.has(it))
    })

    expect harmed_by_moving(tube, id, to) == harmed.keys()
  }
}

test "a run is harmed by what reports and other runs put in its way, and not by its own residue" {
  var tube = sample_timeline()
  fussy = run_at(40, 44, leaves: [:iron], avoids: [:sodium, :sulfur, :iron, :lithium, :lead, :tin])
  tube.runs["fussy"] = fussy
  tube.reports["during"] = report_at(43, [:lead])
  tube.reports["after"] = report_at(44, [:tin])
  expect tube.harmful_to("fussy", fussy) == [:lead]

  tube.replacements.clear()
  expect tube.harmful_to("fussy", fussy) == [:sodium, :sulfur, :lead]
  tube.runs["rust"] = run_at(0, 1, leaves: [:iron])
  expect tube.harmful_to("fussy", fussy) == [:sodium, :sulfur, :iron, :lead]
}

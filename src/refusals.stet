// Says why something can't be booked, in words for the person who tried.
import ../share/elements
import ./account { name_of }
import ./state { State }
import ./timeline { Conflict, Overlap, Run, Sample, Timeline }

const days_ahead = 366
const days_back = 366

pub fn for_start(start: Moment, now: Moment) -> Text? {
  if start < now { return "That time has already passed." }
  if start - now > 24h * days_ahead { return "The book only runs a year ahead." }
  none
}

pub fn for_dating(since: Moment, now: Moment) -> Text? {
  if now < since { return "That time hasn't come yet." }
  if now - since > 24h * days_back { return "A report can only go back a year." }
  none
}

pub fn for_overlap(db: State, tube: Timeline, overlap: Overlap) -> Text {
  match overlap {
    :run(id) => "The tube is taken then, by {run_name(db, tube.runs[id])}."
    :replacement(_) => "The tube is being replaced then."
  }
}

// Explains a conflict that `tube` has found for `sample`.
pub fn for_conflict(db: State, tube: Timeline, conflict: Conflict, sample: Sample) -> Text {
  match conflict {
    :overlaps(overlap) => for_overlap(db, tube, overlap)
    :spoiled_by_run(id) => {
      earlier = tube.runs[id]
      harmful = elements.in_words(elements.shared(earlier.sample.leaves, sample.avoids))
      "By then the tube holds {harmful} from {run_name(db, earlier)}, which your sample can't tolerate."
    }
    :spoiled_by_report(id) => {
      report = tube.reports[id]
      harmful = elements.in_words(elements.shared(report.found, sample.avoids))
      "{name_of(db, report.reporter_id)} reported {harmful} in the tube, which your sample can't tolerate."
    }
    :spoils_run(id) => {
      later = tube.runs[id]
      harmful = elements.in_words(elements.shared(sample.leaves, later.sample.avoids))
      "Your {harmful} would spoil {run_name(db, later)}, which comes later in this tube."
    }
  }
}

pub fn for_dependents(db: State, runs: [Run]) -> Text {
  "This replacement has to stay. Without it, residue would spoil {run_names(db, runs)}."
}

pub fn for_moving(db: State, harmed: [Run]) -> Text {
  "If the tube were replaced then, residue would spoil {run_names(db, harmed)}."
}

fn run_names(db: State, runs: [Run]) -> Text { runs.map(run => run_name(db, run)).join(", ") }

pub fn run_name(db: State, run: Run) -> Text { "{name_of(db, run.owner_id)}'s “{run.sample.name}”" }

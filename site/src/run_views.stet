// The parts that show a run on several screens.
import locale
import ../../src/runs { ShownRun }
import ./element_views { Symbols }
import ./when

pub fn is_exposed(run: ShownRun) -> Bool { run.stage is :finished and not run.harmful.is_empty() }

pub fn is_at_risk(run: ShownRun) -> Bool {
  run.stage is not :finished and not run.harmful.is_empty()
}

// A sentence to follow a warning, with a space before it, or "" if no skip is to blame.
pub fn skips_in_words(run: ShownRun) -> Text {
  times = locale.list(run.skipped.map(start => when.day_and_time(start)))
  match run.skipped.size {
    0 => ""
    1 => " The replacement on {times} was skipped."
    else => " The replacements on {times} were skipped."
  }
}

pub view StageBadge(run: ShownRun) {
  if is_at_risk(run) { <span class="badge danger">"At risk"</span> }
  if is_exposed(run) { <span class="badge danger">"Exposed"</span> }
  if run.stage is :under_way { <span class="badge primary">"Under way"</span> }
}

// An item for a list of runs. `detail` follows its time.
pub view RunItem(run: ShownRun, detail: Str) {
  live sample = run.booking.sample

  <li class="entry">
    <div>
      <span class="row">
        <a class="entry-title" href="/runs/{run.booking.id}">{@sample.name}</a>
        <StageBadge run={run}/>
      </span>
      <small>"{when.between(run.booking.span.start, run.booking.span.end)} · {detail}"</small>
    </div>
    <span class="entry-elements">
      <Symbols list={@sample.leaves} if_none="No residue"/>
      if not @sample.avoids.is_empty() {
        <span class="muted">"avoids"</span>
        <Symbols list={@sample.avoids} class="avoided"/>
      }
    </span>
  </li>
}

// The parts that show a run on several screens.
import ../../src/runs { ShownRun }
import ./element_views { Symbols }
import ./when

pub fn is_at_risk(run: ShownRun) -> Bool {
  run.stage is not :finished and not run.harmful.is_empty()
}

pub view StageBadge(run: ShownRun) {
  if is_at_risk(run) { <span class="badge danger">"At risk"</span> }
  if run.stage is :under_way { <span class="badge primary">"Under way"</span> }
}

// An item for a list of runs. `detail` follows its time.
pub view RunItem(run: ShownRun, detail: Str) {
  live sample = run.booking.sample

  <li class="entry">
    <div>
      <span class="row">
        <a class="entry-title" href="/runs/{run.booking.id}">{@sample.name}</a>
        <StageBadge run={run}/>
      </span>
      <small>"{when.between(run.booking.span.start, run.booking.span.end)} · {detail}"</small>
    </div>
    <span class="entry-elements">
      <Symbols list={@sample.leaves} if_none="No residue"/>
      if not @sample.avoids.is_empty() {
        <span class="muted">"avoids"</span>
        <Symbols list={@sample.avoids} class="avoided"/>
      }
    </span>
  </li>
}

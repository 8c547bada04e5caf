// Tells a person that a run is at risk, or that a manager has canceled or ended one of theirs.
import icons { Icon }
import ../../share/elements
import ../../src/booking
import ../../src/runs { ShownRun }
import ../../src/warnings { CanceledRun, EndedRun, Warnings }
import ./run_views
import ./when

pub view WarningList(list: Warnings) {
  for run in list.at_risk key run.booking.id { <AtRisk run={run}/> }
  for run in list.canceled key run.booking.id { <Canceled run={run}/> }
  for run in list.ended key run.booking.id { <Ended run={run}/> }
}

view AtRisk(run: ShownRun) {
  live whose = if run.is_mine { "Your" } else { "{run.owner}'s" }

  <div class="alert danger notice">
    <Icon name={icons.triangle_alert}/>
    <p>
      "{@whose} “{run.booking.sample.name}” on {when.day_of(run.booking.span.start)} is at risk: {elements.in_words(run.harmful)} turned up in {run.tube_name}.{run_views.skips_in_words(run)}"
    </p>
    if not run.is_mine {
      <a href="/tubes/{run.booking.tube_id}">"See the tube"</a>
    } else if run.stage is :planned {
      <a href="/runs/{run.booking.id}/change">"Find another time"</a>
    }
  </div>
}

view Canceled(run: CanceledRun) {
  <div class="alert warning notice">
    <Icon name={icons.calendar_x}/>
    <p>
      "{run.manager} canceled your “{run.booking.sample.name}” on {when.day_of(run.booking.span.start)}: {run.reason}"
      if not run.notes.is_blank() {
        <small>"Your notes, which go when you dismiss this: {run.notes}"</small>
      }
    </p>
    <button class="link" on.click={await Server.booking.dismiss_cancellation(run.booking.id)}>
      "Dismiss"
    </button>
  </div>
}

view Ended(run: EndedRun) {
  <div class="alert warning notice">
    <Icon name={icons.circle_stop}/>
    <p>
      "{run.manager} ended your “{run.booking.sample.name}” on {when.day_and_time(run.booking.span.end)}: {run.reason}"
    </p>
    <button class="link" on.click={await Server.booking.dismiss_ending(run.booking.id)}>
      "Dismiss"
    </button>
  </div>
}

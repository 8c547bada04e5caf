// Tells a person what has become of their runs, and asks a manager whether replacements were made.
import icons { Icon }
import ../../share/elements
import ../../src/booking
import ../../src/runs { ShownRun }
import ../../src/warnings { CanceledRun, EndedRun, ExposedRun, Reminder, Warnings }
import ./replacement_marks { ConfirmButton, SkipButton }
import ./run_views
import ./when

pub view WarningList(list: Warnings) {
  for run in list.at_risk key run.booking.id { <AtRisk run={run}/> }
  for run in list.to_check key run.booking.id { <ToCheck run={run}/> }
  for it in list.exposed key it.run.booking.id { <Exposed notice={it}/> }
  for run in list.canceled key run.booking.id { <Canceled run={run}/> }
  for run in list.ended key run.booking.id { <Ended run={run}/> }
  for it in list.reminders key it.replacement_id { <Unconfirmed reminder={it}/> }
}

view AtRisk(run: ShownRun) {
  live whose = if run.is_mine { "Your" } else { "{run.owner}'s" }

  <div class="alert danger notice">
    <Icon name={icons.triangle_alert}/>
    <p>
      "{@whose} “{run.booking.sample.name}” on {when.day_of(run.booking.span.start)} is at risk: {elements.in_words(run.harmful)} turned up in {run.tube_name}.{run_views.skips_in_words(run)}"
    </p>
    if not run.is_mine {
      <a href="/tubes/{run.booking.tube_id}">"See the tube"</a>
    } else if run.stage is :planned {
      <a href="/runs/{run.booking.id}/change">"Find another time"</a>
    }
  </div>
}

pub view ToCheck(run: ShownRun) {
  <div class="alert warning notice to-check">
    <Icon name={icons.refresh_cw}/>
    <p>
      <span>"Check that the tube was replaced."</span>
      " Your “{run.booking.sample.name}” on {when.day_of(run.booking.span.start)} needs that, and nobody has confirmed it for {run.tube_name}."
    </p>
    <a href="/tubes/{run.booking.tube_id}">"See the tube"</a>
  </div>
}

view Exposed(notice: ExposedRun) {
  live run = notice.run.booking

  <div class="alert danger notice exposure">
    <Icon name={icons.flask_conical_off}/>
    <p>
      "Your "
      <a href="/runs/{@run.id}">"“{@run.sample.name}”"</a>
      " on {when.day_of(@run.span.start)} was exposed to {elements.in_words(notice.news)} in {notice.run.tube_name}."
    </p>
    <button
      class="link"
      on.click={await Server.booking.dismiss_exposure(@run.id, copy notice.news)}
    >
      "Dismiss"
    </button>
  </div>
}

view Canceled(run: CanceledRun) {
  <div class="alert warning notice">
    <Icon name={icons.calendar_x}/>
    <p>
      "{run.manager} canceled your “{run.booking.sample.name}” on {when.day_of(run.booking.span.start)}: {run.reason}"
      if not run.notes.is_blank() {
        <small>"Your notes, which go when you dismiss this: {run.notes}"</small>
      }
    </p>
    <button class="link" on.click={await Server.booking.dismiss_cancellation(run.booking.id)}>
      "Dismiss"
    </button>
  </div>
}

view Ended(run: EndedRun) {
  <div class="alert warning notice">
    <Icon name={icons.circle_stop}/>
    <p>
      "{run.manager} ended your “{run.booking.sample.name}” on {when.day_and_time(run.booking.span.end)}: {run.reason}"
    </p>
    <button class="link" on.click={await Server.booking.dismiss_ending(run.booking.id)}>
      "Dismiss"
    </button>
  </div>
}

view Unconfirmed(reminder: Reminder) {
  live start = when.day_and_time(reminder.start)
  live name = "the replacement of {reminder.tube_name} on {@start}"

  <div class="alert warning notice reminder">
    <Icon name={icons.refresh_cw}/>
    <p>
      "The replacement of "
      <a href="/tubes/{reminder.tube_id}">{reminder.tube_name}</a>
      " on {@start} is unconfirmed."
    </p>
    <div class="row actions">
      <ConfirmButton id={reminder.replacement_id} name={@name}/>
      <SkipButton id={reminder.replacement_id} name={@name}/>
    </div>
  </div>
}

// One run, with what its owner or a manager can do to it.
import calls
import icons { Icon }
import locale
import router
import widgets/toasts
import ../../share/elements
import ../../src/booking
import ../../src/notes
import ../../src/runs { RunDetails, ShownRun }
import ./dialogs { FormDialog, ReasonField }
import ./element_views { Symbols }
import ./layout { Shell }
import ./notes_form { NotesForm }
import ./report_form { ReportDialog }
import ./run_views { StageBadge }
import ./tube_views { SourceItem }
import ./warning_list { ToCheck }
import ./when

view RunScreen(id: Text) at "/runs/{id}" in Shell {
  live details = await Server.runs.details(id)
  live own_notes = await Server.notes.of_run(id)
  live run = @details.run

  <title>{@run.booking.sample.name}</title>
  <header>
    <hgroup>
      <h1 class="row">{@run.booking.sample.name}<StageBadge run={@run}/></h1>
      <p>
        "{@run.owner}'s run in "
        <a href="/tubes/{@run.booking.tube_id}">{@run.tube_name}</a>
      </p>
    </hgroup>
    if @details.allowed.has(:change) { <a class="button" href="/runs/{id}/change">"Change"</a> }
    if @run.is_mine { <a class="button" href="/runs/{id}/repeat">"Run again"</a> }
    if @details.allowed.has(:cancel) { <CancelButton run={@run}/> }
    if @details.allowed.has(:end_early) { <EndButton run={@run}/> }
    if @run.stage is not :planned { <ReportButton run={@run}/> }
  </header>
  if not @run.harmful.is_empty() { <RiskAlert run={@run}/> }
  if @details.should_check { <ToCheck run={@run}/> }
  <div class="columns">
    <RunFacts details={@details}/>
    if @own_notes is some(text) { <NotesForm run_id={id} text={text}/> }
  </div>
  if not @details.sources.is_empty() {
    <section>
      <h2>"Where {elements.in_words(@run.harmful)} came from"</h2>
      <ul class="list sources">
        for source in @details.sources key source.origin {
          <SourceItem source={source} is_whole={false}/>
        }
      </ul>
    </section>
  }
}

view RiskAlert(run: ShownRun) {
  <p class="alert danger">
    <Icon name={icons.triangle_alert}/>
    <span>
      "This sample can't tolerate {elements.in_words(run.harmful)}, which "
      if run.stage is :finished {
        "the tube held while it ran. "
      } else if run.skipped.is_empty() {
        "someone reported in the tube after it was reserved. "
      } else {
        "the tube holds. "
      }
      if run.stage is :planned {
        "It needs another tube, or this one replaced before it starts."
      } else {
        "It may have been spoiled."
      }
      {run_views.skips_in_words(run)}
    </span>
  </p>
}

view RunFacts(details: RunDetails) {
  live span = details.run.booking.span
  live sample = details.run.booking.sample
  live if_clean = if details.should_check {
    "Nothing, if the tube was replaced"
  } else {
    "Nothing: the tube is clean"
  }

  <dl class="card facts">
    <dt>"When"</dt>
    <dd>
      {when.between(@span.start, @span.end)}
      <span class="muted">" ({locale.duration(@span.end - @span.start)})"</span>
    </dd>
    <dt>"Peak temperature"</dt>
    <dd>"{@sample.temperature} °C"</dd>
    <dt>"Leaves behind"</dt>
    <dd><Symbols list={@sample.leaves} if_none="Nothing"/></dd>
    <dt>"Can't tolerate"</dt>
    <dd><Symbols list={@sample.avoids} if_none="Nothing listed" class="avoided"/></dd>
    <dt>"In the tube before it"</dt>
    <dd><Symbols list={details.held_before} if_none={@if_clean}/></dd>
    if details.relies_on is some(at) {
      <dt>"Depends on"</dt>
      <dd>"The replacement on {when.day_of(at)}"</dd>
    }
  </dl>
}

view ReportButton(run: ShownRun) {
  var is_reporting = false

  <button on.click={@is_reporting = true}>"Report what it left"</button>
  if @is_reporting {
    <ReportDialog
      tube_id={run.booking.tube_id}
      dated={run.booking.span.start}
      on.close={@is_reporting = false}
    />
  }
}

view EndButton(run: ShownRun) {
  var is_asking = false

  <button on.click={@is_asking = true}>"End early"</button>
  if @is_asking {
    <FormDialog
      title="End this run now?"
      accept="End it"
      decline="Let it run"
      is_destructive={true}
      on.close={@is_asking = false}
      on.submit={await Server.booking.end_early(run.booking.id, form)}
    >
      <p>"The tube is free for others from now on. What the run leaves behind still counts."</p>
      if not run.is_mine { <ReasonField>"Tell {run.owner} why"</ReasonField> }
    </FormDialog>
  }
}

fn cancel(seen: calls.Seen<booking.Booking>, next: Href, reason: booking.Reason = "") {
  await Server.booking.cancel(seen, reason)
  toasts.show("The run has been canceled.")
  router.replace(next)
}

view CancelButton(run: ShownRun) {
  live decision = calls.deciding_on(run.booking)
  var is_asking = false

  <button on.click={@is_asking = true}>"Cancel run"</button>
  if @is_asking {
    <FormDialog
      title="Cancel this run?"
      accept="Cancel it"
      decline="Keep it"
      is_destructive={true}
      on.close={@is_asking = false}
      on.submit={await cancel(@decision.seen, if run.is_mine { "/runs" } else { "/" }, form)}
    >
      <p>"“{run.booking.sample.name}” gives up its time in {run.tube_name}."</p>
      if run.is_mine {
        <p>"Any private notes on it are deleted too."</p>
      } else {
        <ReasonField limits_typing={false}>"Tell {run.owner} why"</ReasonField>
      }
    </FormDialog>
  }
}

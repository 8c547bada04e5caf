// What's to come in a tube, where a manager schedules, changes and removes replacements.
import calls
import editing { Draft }
import icons { Icon }
import locale
import widgets/dialog
import ../../src/agenda { Item, PlannedReplacement }
import ../../src/replacements { Removal }
import ./dialogs { FormDialog }
import ./layout { Field }
import ./run_views { RunItem }
import ./when

pub view Agenda(tube_id: Text, items: [Item], may_schedule: Bool) {
  var is_scheduling = false

  // It's kept as it was when its form was opened, which is what the server compares with.
  var changing: PlannedReplacement? = none

  <section class="agenda">
    <header>
      <h2>"Coming up"</h2>
      if may_schedule {
        <button on.click={@is_scheduling = true}>
          <Icon name={icons.refresh_cw}/>"Schedule a replacement"
        </button>
      }
    </header>
    if items.is_empty() { <p class="muted">"Nothing is planned."</p> }
    <ul class="list">
      for item in items key id_of(item) {
        match item {
          :run(run) => <RunItem run={run} detail={run.owner}/>
          :replacement(replacement) => <ReplacementItem
            replacement={replacement}
            on.change={@changing = replacement}
          />
        }
      }
    </ul>
    if @is_scheduling {
      <ScheduleDialog tube_id={tube_id} on.close={@is_scheduling = false}/>
    }
    if @changing is some(opened) {
      <ChangeDialog opened={opened} on.close={@changing = none}/>
    }
  </section>
}

fn id_of(item: Item) -> Text {
  match item {
    :run(run) => run.booking.id
    :replacement(replacement) => replacement.id
  }
}

view ReplacementItem(replacement: PlannedReplacement, on.change) {
  <li class="entry replacement">
    <div>
      <span class="row entry-title"><Icon name={icons.refresh_cw}/>"New tube"</span>
      <small>
        "{when.between(replacement.span.start, replacement.span.end)} · {replacement.manager}"
        if not replacement.details.remark.is_blank() { " · {replacement.details.remark}" }
      </small>
    </div>
    if not replacement.needed_by.is_empty() {
      <span class="row needed-by">
        <Icon name={icons.lock}/>"Needed by {locale.list(replacement.needed_by)}"
      </span>
    }
    if replacement.may_change {
      <span class="row">
        <button
          aria-label="Change the replacement on {when.day_and_time(replacement.span.start)}"
          on.click={on.change()}
        >
          "Change"
        </button>
        if replacement.removal is some(removal) {
          <RemoveButton replacement={replacement} removal={removal}/>
        }
      </span>
    }
  </li>
}

view RemoveButton(replacement: PlannedReplacement, removal: Removal) {
  live decision = calls.deciding_on(removal)
  live consequence = if replacement.needed_by.is_empty() {
    "No run depends on it. The tube will keep its residue."
  } else {
    "This also cancels {locale.list(replacement.needed_by)}, which the residue would spoil. Any private notes on a canceled run are deleted."
  }

  <button
    aria-label="Remove the replacement on {when.day_and_time(replacement.span.start)}"
    on.click={
      if await dialog.confirm(
        "Remove this replacement?",
        detail: @consequence,
        accept: "Remove it",
        is_destructive: true,
      ) {
        await Server.replacements.remove(@decision.seen)
      }
    }
  >
    "Remove"
  </button>
}

view ScheduleDialog(tube_id: Text, on.close) {
  <FormDialog
    title="Schedule a replacement"
    accept="Schedule"
    on.close={on.close()}
    on.submit={
      // allow(unchecked-edit): The form only suggests tomorrow, and replaces no saved value.
      _ = await Server.replacements.schedule(tube_id, form)
      on.close()
    }
  >
    <p class="muted">
      "From then on the tube counts as clean, and people can reserve runs that depend on that."
    </p>
    <Field
      label="Start"
      name="start"
      type="datetime-local"
      value="{when.days_after(when.today, 1)}T09:00"
      required
    />
    <Field label="Hours out of use" name="hours" inputmode="numeric" value="2" required/>
    <Field label="Note" name="remark" maxlength="200"/>
  </FormDialog>
}

// This outlasts the replacement's row, so that it can say why a save is refused once that has gone.
view ChangeDialog(opened: PlannedReplacement, on.close) {
  // allow(unchecked-edit): The server is sent what the form opened with, and checks each field.
  var draft = Draft.of(opened.details)

  <FormDialog
    title="Change this replacement"
    accept="Save"
    on.close={on.close()}
    edits={edit @draft}
    key={opened.id}
    on.submit={
      await Server.replacements.change(opened.id, opened.details, form)
      on.close()
    }
  >
    <p class="muted">"No run is moved or canceled, so the new time can't let residue reach one."</p>
    <Field label="Start" type="datetime-local" value={edit @draft.start} required/>
    <Field label="Hours out of use" inputmode="numeric" value={edit @draft.hours} required/>
    <Field label="Note" value={edit @draft.remark} maxlength="200"/>
  </FormDialog>
}

// Reports contamination that no run declared, and withdraws a report.
import ../../src/reports
import ../../src/timeline { Elements, Remark }
import ./element_field { ElementField, Picked }
import ./dialogs { FormDialog, ReasonField }
import ./layout { Field }

fn send(tube_id: Text, found: Elements, since: Moment?, is_suggested: Bool, remark: Remark) {
  _ = await Server.reports.add(tube_id, found, remark, since, is_suggested)
}

// The report is `dated` then, or else at the minute that this opens, unless the person gives
// another time.
pub view ReportDialog(tube_id: Text, dated: Moment? = none, on.close) {
  var found = Picked()
  var suggested = dated else Clock.now().round_down(1m)
  var since: Moment? = @suggested

  <FormDialog
    title="Report contamination"
    accept="Report"
    on.close={on.close()}
    on.submit={
      list = @found.list() else return Window.focus("found")
      await send(tube_id, list, @since, @since == @suggested, form)
      on.close()
    }
  >
    <p class="muted">
      "For what no run has listed: a spill, a cracked crucible, or what a used tube came with. Runs that it reaches are marked as at risk, or as exposed if they're over."
    </p>
    <fieldset name="found">
      <ElementField
        id="found"
        label="Elements found"
        hint="They count until the tube is replaced."
        picked={edit @found}
      />
    </fieldset>
    <Field label="There since" name="dated" type="datetime-local" value={edit @since} required/>
    <Field label="What happened" name="remark" maxlength="200"/>
  </FormDialog>
}

pub view WithdrawDialog(report_id: Text, is_mine: Bool, on.close) {
  <FormDialog
    title="Withdraw this report?"
    accept="Withdraw it"
    decline="Keep it"
    is_destructive={true}
    on.close={on.close()}
    on.submit={await Server.reports.withdraw(report_id, form)}
  >
    <p>
      "Do this only if it was a mistake. Its elements will stop counting, and it can't be brought back. It stays in the history, marked as withdrawn."
    </p>
    if not is_mine { <ReasonField>"Tell the lab why"</ReasonField> }
  </FormDialog>
}

// Reports contamination that no run declared, and withdraws a report.
import widgets/dialog
import ../../src/reports
import ../../src/timeline { Elements, Remark }
import ./element_field { ElementField, Picked }
import ./layout { Field }

fn send(tube_id: Text, found: Elements, since: Moment?, is_suggested: Bool, remark: Remark) {
  _ = await Server.reports.add(tube_id, found, remark, since, is_suggested)
}

// The report is `dated` then, or else at the minute that this opens, unless the person gives
// another time.
pub view ReportDialog(tube_id: Text, dated: Moment? = none, on.close) {
  var found = Picked()
  var suggested = dated else Clock.now().round_down(1m)
  var since: Moment? = @suggested

  <dialog.Dialog aria-label="Report contamination" on.close={on.close()}>
    <form
      on.submit={
        list = @found.list() else return Window.focus("found")
        await send(tube_id, list, @since, @since == @suggested, form)
        on.close()
      }
    >
      <h2>"Report contamination"</h2>
      <p class="muted">
        "For what no run has listed: a spill, a cracked crucible, or what a used tube came with. Runs that it reaches are marked as at risk, or as exposed if they're over."
      </p>
      <fieldset name="found">
        <ElementField
          id="found"
          label="Elements found"
          hint="They count until the tube is replaced."
          picked={edit @found}
        />
      </fieldset>
      <Field label="There since" name="dated" type="datetime-local" value={edit @since} required/>
      <Field label="What happened" name="remark" maxlength="200"/>
      <footer>
        <button type="button" on.click={on.close()}>"Cancel"</button>
        <button class="primary">"Report"</button>
      </footer>
    </form>
  </dialog.Dialog>
}

pub view WithdrawDialog(report_id: Text, is_mine: Bool, on.close) {
  <dialog.Dialog aria-label="Withdraw this report?" on.close={on.close()}>
    <form on.submit={await Server.reports.withdraw(report_id, form)}>
      <h2>"Withdraw this report?"</h2>
      <p>
        "Do this only if it was a mistake. Its elements will stop counting, and it can't be brought back. It stays in the history, marked as withdrawn."
      </p>
      if not is_mine {
        <Field label="Tell the lab why" name="reason" maxlength="200" required autofocus/>
      }
      <footer>
        <button type="button" on.click={on.close()}>"Keep it"</button>
        <button class="danger">"Withdraw it"</button>
      </footer>
    </form>
  </dialog.Dialog>
}

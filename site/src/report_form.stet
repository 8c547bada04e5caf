// Reports contamination that no run declared.
import widgets/dialog
import ../../src/reports
import ./element_field { ElementField, Picked }
import ./layout { Field }

pub view ReportDialog(tube_id: Text, on.close) {
  var found = Picked()

  <dialog.Dialog aria-label="Report contamination" on.close={on.close()}>
    <form
      on.submit={
        list = @found.list() else return Window.focus("found")
        _ = await Server.reports.add(tube_id, list, form)
        on.close()
      }
    >
      <h2>"Report contamination"</h2>
      <p class="muted">
        "For what no run has listed: a spill, a cracked crucible, or what a used tube came with. Reservations that it would spoil are marked as at risk."
      </p>
      <fieldset name="found">
        <ElementField
          id="found"
          label="Elements found"
          hint="They count until the tube is replaced."
          picked={edit @found}
        />
      </fieldset>
      <Field label="What happened" name="remark" maxlength="200"/>
      <footer>
        <button type="button" on.click={on.close()}>"Cancel"</button>
        <button class="primary">"Report"</button>
      </footer>
    </form>
  </dialog.Dialog>
}

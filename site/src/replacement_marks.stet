// The buttons with which a manager says whether a replacement was made. `name` tells one
// replacement's from another's, as in "the replacement on Tue, Mar 2, 9:00 AM".
import ../../src/replacements
import ./dialogs { FormDialog, ReasonField }

pub view ConfirmButton(id: Text, name: Text) {
  <button
    class="small"
    aria-label="Mark done: {name}"
    on.click={await Server.replacements.confirm(id)}
  >
    "Mark done"
  </button>
}

pub view SkipButton(id: Text, name: Text) {
  var is_asking = false

  <button class="small" aria-label="Mark skipped: {name}" on.click={@is_asking = true}>
    "Mark skipped"
  </button>
  if @is_asking {
    <FormDialog
      title="Was this replacement skipped?"
      accept="It was skipped"
      is_destructive={true}
      on.close={@is_asking = false}
      on.submit={await Server.replacements.skip(id, form)}
    >
      <p>
        "This says that {name} wasn't made, and it can't be undone. The tube keeps its residue, and the owner of each run that's harmed is told."
      </p>
      <ReasonField>"Tell the lab why"</ReasonField>
    </FormDialog>
  }
}

// The buttons with which a manager says whether a replacement was made. `name` tells one
// replacement's from another's, as in "the replacement on Tue, Mar 2, 9:00 AM".
import widgets/dialog
import ../../src/replacements
import ./layout { Field }

pub view ConfirmButton(id: Text, name: Text) {
  <button
    class="small"
    aria-label="Mark done: {name}"
    on.click={await Server.replacements.confirm(id)}
  >
    "Mark done"
  </button>
}

pub view SkipButton(id: Text, name: Text) {
  var is_asking = false

  <button class="small" aria-label="Mark skipped: {name}" on.click={@is_asking = true}>
    "Mark skipped"
  </button>
  if @is_asking {
    <dialog.Dialog aria-label="Was this replacement skipped?" on.close={@is_asking = false}>
      <form on.submit={await Server.replacements.skip(id, form)}>
        <h2>"Was this replacement skipped?"</h2>
        <p>
          "This says that {name} wasn't made, and it can't be undone. The tube keeps its residue, and the owner of each run that's harmed is told."
        </p>
        <Field label="Tell the lab why" name="reason" maxlength="200" required autofocus/>
        <footer>
          <button type="button" on.click={@is_asking = false}>"Cancel"</button>
          <button class="danger">"It was skipped"</button>
        </footer>
      </form>
    </dialog.Dialog>
  }
}

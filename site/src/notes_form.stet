// A run's private notes, which only its owner is shown.
import editing { Draft }
import icons { Icon }
import widgets/toasts
import ../../src/notes { NoteText }

pub view NotesForm(run_id: Text, text: NoteText) {
  var draft = Draft.of(text)

  <form
    class="card notes"
    edits={edit @draft}
    key={run_id}
    on.submit={
      await Server.notes.save(run_id, form)
      toasts.show("Your notes are saved.", kind: :success)
    }
  >
    <label>
      "Private notes"
      <textarea
        value={edit @draft}
        placeholder="Ramp rates, atmosphere, how it turned out…"
      ></textarea>
    </label>
    <div class="row">
      <small class="muted"><Icon name={icons.lock}/>"Only you can read these."</small>
      <button class="end">"Save notes"</button>
    </div>
  </form>
}

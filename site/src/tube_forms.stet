// The manager's forms for a tube's name and limits.
import editing { Draft }
import widgets/dialog
import ../../src/tubes { TubeDetails }
import ./layout { Field }

pub view NewTubeDialog(on.close) {
  var draft = Draft<TubeDetails>.blank()

  <dialog.Dialog aria-label="Add a tube" on.close={on.close()}>
    <form
      edits={edit @draft}
      key={1}
      on.submit={
        _ = await Server.tubes.add(form)
        form.reset()
        on.close()
      }
    >
      <h2>"Add a tube"</h2>
      <TubeFields details={edit @draft}/>
      <footer>
        <button type="button" on.click={on.close()}>"Cancel"</button>
        <button class="primary">"Add"</button>
      </footer>
    </form>
  </dialog.Dialog>
}

view TubeFields(edit details: Draft<TubeDetails>) {
  <Field label="Name" value={edit @details.name} placeholder="Alumina 1" required autofocus/>
  <Field
    label="Description"
    value={edit @details.description}
    placeholder="Room 214, on the argon line"
  />
  <Field
    label="Hottest it can stand, in °C"
    value={edit @details.max_temperature}
    inputmode="numeric"
    required
  />
}

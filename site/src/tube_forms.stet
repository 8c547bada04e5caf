// The manager's forms for a tube's name and limits.
import editing { Draft }
import icons { Icon }
import widgets/menus
import ../../src/tubes { ListedTube, TubeDetails }
import ./dialogs { FormDialog }
import ./layout { Field }

pub view NewTubeDialog(on.close) {
  var draft = Draft<TubeDetails>.blank()

  <FormDialog
    title="Add a tube"
    accept="Add"
    on.close={on.close()}
    edits={edit @draft}
    key={1}
    on.submit={
      _ = await Server.tubes.add(form)
      form.reset()
      on.close()
    }
  >
    <TubeFields details={edit @draft}/>
  </FormDialog>
}

pub view TubeMenu(tube: ListedTube) {
  var is_editing = false

  <menus.Menu>
    view label() { "Manage" <Icon name={icons.chevron_down}/> }
    <menus.MenuItem on.click={@is_editing = true}>"Edit"</menus.MenuItem>
    <menus.MenuItem on.click={await Server.tubes.set_retired(tube.id, not tube.is_retired)}>
      if tube.is_retired { "Bring back into service" } else { "Retire" }
    </menus.MenuItem>
  </menus.Menu>
  if @is_editing {
    <EditTubeDialog tube={tube} on.close={@is_editing = false}/>
  }
}

view EditTubeDialog(tube: ListedTube, on.close) {
  var draft = Draft.of(tube.details)

  <FormDialog
    title="Edit this tube"
    accept="Save"
    on.close={on.close()}
    edits={edit @draft}
    key={tube.id}
    on.submit={
      await Server.tubes.update(tube.id, form)
      on.close()
    }
  >
    <TubeFields details={edit @draft}/>
  </FormDialog>
}

view TubeFields(edit details: Draft<TubeDetails>) {
  <Field label="Name" value={edit @details.name} placeholder="Alumina 1" required autofocus/>
  <Field
    label="Description"
    value={edit @details.description}
    placeholder="Room 214, on the argon line"
  />
  <Field
    label="Hottest it can stand, in °C"
    value={edit @details.max_temperature}
    inputmode="numeric"
    required
  />
}

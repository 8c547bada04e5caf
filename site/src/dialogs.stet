// The frame that the page's dialogs share, and the field in which several of them ask for a reason.
import widgets/dialog

// A dialog that's one form. `accept` and `decline` are its buttons' labels.
pub view FormDialog(
  title: Str,
  accept: Str,
  decline: Str = "Cancel",
  is_destructive: Bool = false,
  on.close,
  children: view(),
  ...form,
) {
  <dialog.Dialog aria-label={title} on.close={on.close()}>
    <form ...>
      <h2>{title}</h2>
      children()
      <footer>
        <button type="button" on.click={on.close()}>{decline}</button>
        <button class={if is_destructive { "danger" } else { "primary" }}>
          {accept}
        </button>
      </footer>
    </form>
  </dialog.Dialog>
}

// Its children are its label. It stops at 200 characters if it `limits_typing`, and otherwise its
// form refuses more.
pub view ReasonField(limits_typing: Bool = true, children: view()) {
  <div>
    <label>
      children() <input name="reason" maxlength={if limits_typing { "200" }} required autofocus/>
    </label>
  </div>
}

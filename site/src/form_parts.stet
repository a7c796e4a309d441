// The frame and the buttons that the forms share. Each form stays in its own view, since a draft
// has to be a var of the view that has the `<form>`.
import widgets/dialog

// A screen reader calls the dialog by its title, unless it's given a `label`.
pub view TitledDialog(title: Str, label: Str? = none, on.close, children: view()) {
  <dialog.Dialog aria-label={label else title} on.close={on.close()}>
    <h2>{title}</h2>
    children()
  </dialog.Dialog>
}

// This goes at the end of a form. `verb` is on the button that sends it.
pub view FormButtons(verb: Str, is_destructive: Bool = false, on.cancel) {
  <footer>
    <button type="button" on.click={on.cancel()}>"Cancel"</button>
    <button class={if is_destructive { "danger" } else { "primary" }}>
      {verb}
    </button>
  </footer>
}

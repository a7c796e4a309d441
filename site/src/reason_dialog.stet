// Asks an agent for the reason that a seller will be given.
import widgets/dialog
import ../../src/records { Reason }

pub view ReasonDialog(title: Str, detail: Str, verb: Str, on.give: Reason, on.close) {
  fn give(reason: Reason) { await on.give(reason) }

  <dialog.Dialog aria-label={title} on.close={on.close()}>
    <h2>{title}</h2>
    <form on.submit={await give(form)}>
      <p>{detail}</p>
      <div><label>"Reason" <textarea name="reason" required autofocus></textarea></label></div>
      <footer>
        <button type="button" on.click={on.close()}>"Cancel"</button>
        <button class="danger">{verb}</button>
      </footer>
    </form>
  </dialog.Dialog>
}

// Asks an agent for the reason that a seller will be given.
import ../../src/records { Reason }
import ./form_parts { FormButtons, TitledDialog }

pub view ReasonDialog(title: Str, detail: Str, verb: Str, on.give: Reason, on.close) {
  fn give(reason: Reason) { await on.give(reason) }

  <TitledDialog title={title} on.close={on.close()}>
    <form on.submit={await give(form)}>
      <p>{detail}</p>
      <div><label>"Reason" <textarea name="reason" required autofocus></textarea></label></div>
      <FormButtons verb={verb} is_destructive={true} on.cancel={on.close()}/>
    </form>
  </TitledDialog>
}

// The dialog in which an agent puts off a shipment.
import calls
import locale
import time { Date }
import ../../src/records { DaysLater }
import ../../src/weighings
import ./form_parts { FormButtons, TitledDialog }
import ./layout { Field }

pub view PutOffButton(number: Int, departs: Date, last_day: Date) {
  live decision = calls.deciding_on(departs)
  var is_open = false

  <button class="ghost" on.click={@is_open = true}>"Put off…"</button>
  if @is_open {
    <TitledDialog title="Put off this shipment" on.close={@is_open = false}>
      <form
        on.submit={
          await Server.weighings.put_off(number, @decision.seen, form)
          @is_open = false
        }
      >
        <p>
          "Both sellers will see the new day and your reason. They accepted days up to {locale.date(last_day)}."
        </p>
        <DaysField departs={departs}/>
        <div><label>"Reason" <textarea name="reason" required></textarea></label></div>
        <FormButtons verb="Put it off" on.cancel={@is_open = false}/>
      </form>
    </TitledDialog>
  }
}

view DaysField(departs: Date) {
  var days: DaysLater? = none

  <Field label="Days later" name="days" inputmode="numeric" value={edit @days} required autofocus/>

  // The dialog hides the statement, and an agent who's asked to look again has to see what changed.
  <dl class="facts" aria-live="polite">
    <div><dt>"Due to leave"</dt><dd>{locale.date(departs)}</dd></div>
    if @days is some(days) and departs.plus_days(days) is some(new_day) {
      <div><dt>"New day"</dt><dd>{locale.date(new_day)}</dd></div>
    }
  </dl>
}

// What an unfinished shipment is waiting for, and the buttons for whoever can move it on.
import calls
import widgets/dialog
import ../../share/freight { Bill, Measurements, Money, Side }
import ../../share/quote { Quote }
import ../../src/shipments { Statement, WeighingDetails }
import ../../src/weighings
import ./figures { dollars, size_text }
import ./form_parts { FormButtons, TitledDialog }
import ./put_off { PutOffButton }
import ./reason_dialog { ReasonDialog }

pub view NextStep(number: Int, shipment: Statement, weighing: WeighingDetails, is_agent: Bool) {
  live quote = shipment.quote

  <div class="card stack next-step">
    <h2>"What's next"</h2>
    for side in weighing.approved key side.name {
      <p class="status success">"{seller_of(@quote, side)} has approved."</p>
    }
    for side in weighing.awaited key side.name {
      <p class="status warning">"Waiting for {seller_of(@quote, side)} to approve."</p>
    }
    if weighing.new_bill is some(bill) {
      if shipment.own_side is some(side) and weighing.awaited.has(side) {
        <Answer
          number={number}
          measured={weighing.measured}
          confirmed={@quote.bill.share(side).pays}
          asked={bill.share(side).pays}
        />
      }
      if shipment.stage is :ready_to_finalize {
        <p class="status primary">"An agent finalizes next."</p>
      }
    } else {
      <p class="status primary">"An agent measures both loads next."</p>
    }
    if is_agent {
      <div class="decision">
        <CallOffButton number={number}/>
        <PutOffButton number={number} departs={shipment.departs} last_day={@quote.days.last}/>
        if shipment.stage is :ready_to_finalize and weighing.new_bill is some(bill) {
          <FinalizeButton number={number} quote={@quote} measured={weighing.measured} bill={bill}/>
        }
      </div>
    }
  </div>
}

// Names needn't be unique, so this gives the goods too.
fn seller_of(quote: Quote, side: Side) -> Text {
  "{quote.load(side).seller} ({quote.load(side).goods})"
}

view Answer(number: Int, measured: Measurements, confirmed: Money, asked: Money) {
  live decision = calls.deciding_on(measured)

  fn approve() {
    if await dialog.confirm(
      "Approve a share of {dollars(asked)}?",
      detail: "You can't take an approval back.",
      accept: "Yes, approve",
    ) {
      await Server.weighings.approve(number, @decision.seen)
    }
  }

  fn refuse() {
    if await dialog.confirm(
      "Refuse a share of {dollars(asked)}?",
      detail: "This calls the shipment off for both sellers, and nobody owes anything.",
      accept: "Yes, refuse",
      is_destructive: true,
    ) {
      await Server.weighings.refuse(number, @decision.seen)
    }
  }

  <p>"Your new share is {dollars(asked)}, up from {dollars(confirmed)}."</p>
  <div class="decision">
    <button class="ghost" on.click={await refuse()}>"Refuse"</button>
    <button class="primary" on.click={await approve()}>"Approve"</button>
  </div>
}

view FinalizeButton(number: Int, quote: Quote, measured: Measurements, bill: Bill) {
  live decision = calls.deciding_on(measured)
  var is_open = false

  <button class="primary" on.click={@is_open = true}>"Finalize…"</button>
  if @is_open {
    <TitledDialog title="Finalize this shipment" on.close={@is_open = false}>
      <form on.submit={await Server.weighings.finalize(number, @decision.seen)}>
        // The dialog hides the statement, and an agent who's asked to look again has to see what
        // changed.
        <ul class="list">
          for side in Side.all key side.name {
            cargo = measured.size(side) else continue
            <li>
              <div>{quote.load(side).goods}<small>{size_text(cargo)}</small></div>
              {dollars(bill.share(side).pays)}
            </li>
          }
        </ul>
        <p>"The final bill will be {dollars(bill.total)}. This can't be undone."</p>
        <FormButtons verb="Finalize shipment" on.cancel={@is_open = false}/>
      </form>
    </TitledDialog>
  }
}

view CallOffButton(number: Int) {
  var is_open = false

  <button class="ghost" on.click={@is_open = true}>"Call off…"</button>
  if @is_open {
    <ReasonDialog
      title="Call off this shipment"
      detail="Nobody will owe anything, and both sellers will see your reason. This can't be undone."
      verb="Call it off"
      on.give={await Server.weighings.call_off(number, value)}
      on.close={@is_open = false}
    />
  }
}

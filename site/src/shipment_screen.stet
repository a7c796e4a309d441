// One shipment's statement, which prints as it is.
import locale
import ../../src/shipments { Statement }
import ./bill { Parties, QuoteWorkings }
import ./figures { dollars }
import ./lanes { LaneLabel }
import ./layout { Shell }
import ./stage_parts { StageBadge }

view ShipmentScreen(number: Int) at "/shipments/{number}" in Shell {
  live shipment = await Server.shipments.one(number)

  <title>"Shipment {number}"</title>
  <main class="flow">
    <hgroup>
      <h1>"Shipment {number}"</h1>
      <p class="meta">
        <StageBadge stage={@shipment.stage}/>
        <span>"Confirmed by {@shipment.agent}"</span>
        <LaneLabel lane={@shipment.quote.lane}/>
      </p>
    </hgroup>
    <div class="with-aside summary-first">
      <div class="card stack">
        <Parties
          quote={@shipment.quote}
          heavy_pickup={@shipment.heavy_pickup}
          bulky_pickup={@shipment.bulky_pickup}
          emails={@shipment.emails}
        />
        <QuoteWorkings quote={@shipment.quote}/>
      </div>
      <aside class="stack">
        <Summary shipment={@shipment}/>
        if not @shipment.instructions.is_blank() {
          <div class="card stack">
            <h2>"From the agent"</h2>
            <p class="note">{@shipment.instructions}</p>
          </div>
        }
      </aside>
    </div>
  </main>
}

view Summary(shipment: Statement) {
  <div class="card stack">
    if shipment.own_share is some(share) {
      <h2>"Your share"</h2>
      <div>
        <p class="price">{dollars(share.pays)}</p>
        <small class="success">"{dollars(share.saving())} less than shipping alone"</small>
      </div>
    } else {
      <h2>"Combined charge"</h2>
      <p class="price">{dollars(shipment.quote.bill.total)}</p>
    }
    <dl class="facts">
      <div><dt>"Leaves"</dt><dd>{locale.date(shipment.departs)}</dd></div>
      <div><dt>"Expected"</dt><dd>{locale.date(shipment.arrives)}</dd></div>
    </dl>
  </div>
}

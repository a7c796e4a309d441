// An agent's first screen, with the pairs that are waiting to be confirmed and the shipments that
// aren't finished.
import calls
import locale
import extra/data_table { DataTable }
import widgets/toasts
import ../../share/quote { Quote }
import ../../src/desk { Request, Unfinished }
import ./bill { Parties, QuoteWorkings }
import ./figures { dollars }
import ./form_parts { FormButtons, TitledDialog }
import ./lanes { LaneLabel }
import ./layout { Field, Shell }
import ./load_parts { DaysLabel, TransitLabel }
import ./reason_dialog { ReasonDialog }
import ./stage_parts { StageBadge, stage_column }

view DeskScreen() at "/desk" in Shell {
  live requests = await Server.desk.requests()
  live unfinished = await Server.desk.unfinished()

  <title>"Desk"</title>
  <main class="flow">
    <hgroup>
      <h1>"Ready to confirm"</h1>
      <p>"Both sellers have accepted each of these. The most urgent comes first."</p>
    </hgroup>
    if @requests.is_empty() {
      <div class="empty">
        <p>"Nothing is waiting. A pair appears here once both of its sellers accept."</p>
        <a href="/routes">"Check your routes and rates"</a>
      </div>
    }
    <ul class="cards">
      for request in @requests
          key "{request.booking.quote.heavy.id} {request.booking.quote.bulky.id}" {
        <RequestCard request={request}/>
      }
    </ul>
    <UnfinishedShipments rows={@unfinished}/>
  </main>
}

view UnfinishedShipments(rows: List<Unfinished>) {
  live columns = [
    data_table.column("shipment.number", "No."),
    stage_column("shipment.stage"),
    data_table.column("shipment.departs", "Leaves"),
    data_table.column("shipment.lane.origin", "Route", also_shows: ["shipment.lane.destination"]),
    data_table.column("shipment.heavy_goods", "Goods", cell_class: "wrap", also_shows: [
      "shipment.bulky_goods",
    ]),
  ]
  live table = data_table.table(
    rows,
    row => "{row.shipment.number}",
    @columns,
    default_sort: "shipment.departs",
  )

  <section class="unfinished">
    <h2>"To weigh and finalize"</h2>
    <DataTable
      table={@table}
      label="Unfinished shipments"
      empty="Every shipment is final or called off."
    >
      view cell(row, field) {
        shipment = row.shipment
        match field {
          "shipment.number" => <a class="row-link" href="/shipments/{shipment.number}">
            "{shipment.number}"
          </a>
          "shipment.stage" => <StageBadge stage={shipment.stage}/>
          "shipment.departs" => <span>
            "{locale.date(shipment.departs)} "
            if row.is_overdue { <span class="badge danger">"Day has passed"</span> }
          </span>
          "shipment.lane.origin" => <LaneLabel lane={shipment.lane}/>
          else => "{shipment.heavy_goods} + {shipment.bulky_goods}"
        }
      }
    </DataTable>
  </section>
}

view RequestCard(request: Request) {
  live quote = request.booking.quote

  <li class="card stack request">
    <div class="title-row">
      <div>
        <h2><LaneLabel lane={@quote.lane}/></h2>
        <p class="meta">
          <DaysLabel days={@quote.days}/><TransitLabel days={@quote.transit_days}/>
        </p>
      </div>
      <div class="amounts">
        <strong class="price">{dollars(@quote.bill.total)}</strong>
        <small class="muted">"Combined charge"</small>
      </div>
    </div>
    <Sellers request={request}/>
    <details>
      <summary>"How it adds up"</summary>
      <QuoteWorkings quote={@quote}/>
    </details>
    <div class="decision"><TurnDownButton quote={@quote}/><ConfirmButton request={request}/></div>
  </li>
}

fn pair_name(quote: Quote) -> Text { "{quote.heavy.goods} and {quote.bulky.goods}" }

view TurnDownButton(quote: Quote) {
  live decision = calls.deciding_on(quote)
  var is_open = false

  <button class="ghost" aria-label="Turn down {pair_name(quote)}" on.click={@is_open = true}>
    "Turn down…"
  </button>
  if @is_open {
    <ReasonDialog
      title="Turn down this pair"
      detail="Both sellers will see your reason, and can look for other partners."
      verb="Turn it down"
      on.give={await Server.desk.turn_down(@decision.seen, value)}
      on.close={@is_open = false}
    />
  }
}

view ConfirmButton(request: Request) {
  live quote = request.booking.quote
  live decision = calls.deciding_on(request.booking)
  var is_open = false

  <button class="primary" aria-label="Confirm {pair_name(@quote)}" on.click={@is_open = true}>
    "Confirm…"
  </button>
  if @is_open {
    <TitledDialog title="Confirm this shipment" on.close={@is_open = false}>
      <form
        on.submit={
          number = await Server.desk.confirm(@decision.seen, form)
          toasts.show("Shipment {number} is confirmed.", kind: :success)
        }
      >
        // The dialog hides the card, and an agent who's asked to look again has to see what
        // changed.
        <Sellers request={request}/>
        <p class="meta">
          <LaneLabel lane={@quote.lane}/><TransitLabel days={@quote.transit_days}/>
        </p>
        <p>
          "{pair_name(@quote)} will be billed as one, for {dollars(@quote.bill.total)}. The price depends on weighing, and a seller has to approve any rise in their share."
        </p>
        <ConfirmFields request={request}/>
        <FormButtons verb="Confirm shipment" on.cancel={@is_open = false}/>
      </form>
    </TitledDialog>
  }
}

view Sellers(request: Request) {
  <Parties
    quote={request.booking.quote}
    heavy_pickup={request.booking.heavy_pickup}
    bulky_pickup={request.booking.bulky_pickup}
    emails={request.emails}
  />
}

view ConfirmFields(request: Request) {
  <Field
    label="Leaves on"
    name="departs"
    type="date"
    value="{request.earliest}"
    min="{request.earliest}"
    max="{request.booking.quote.days.last}"
    required
  />
  <div>
    <label>
      "Instructions for both sellers"
      <textarea name="instructions" placeholder="Where and when to have the goods ready"></textarea>
    </label>
  </div>
}

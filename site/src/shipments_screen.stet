// A seller's shipments, or for an agent, everyone's.
import locale
import extra/data_table { DataTable }
import ../../src/account
import ../../src/shipments
import ./figures { dollars }
import ./lanes { LaneLabel }
import ./layout { Shell }
import ./stage_parts { StageBadge, stage_column }

view ShipmentsScreen() at "/shipments" in Shell {
  live rows = await Server.shipments.list()
  live is_agent = await Server.account.is_agent()
  live charge_label = if @is_agent { "Charged" } else { "You pay" }
  live saving_label = if @is_agent { "Sellers saved" } else { "You saved" }
  live columns = [
    data_table.column("number", "No."),
    stage_column("stage"),
    data_table.column("departs", "Leaves"),
    data_table.column("lane.origin", "Route", also_shows: ["lane.destination"]),
    data_table.column("heavy_goods", "Goods", cell_class: "wrap", also_shows: ["bulky_goods"]),
    data_table.column("charge", @charge_label),
    data_table.column("saving", @saving_label),
  ]
  live table = data_table.table(@rows, row => "{row.number}", @columns, default_sort: "-number")

  <title>"Shipments"</title>
  <main class="flow">
    <h1>"Shipments"</h1>
    <dl class="stats">
      <div>
        <dt>"Confirmed"</dt>
        <dd>{@rows.count(row => row.stage is not :called_off).with_commas()}</dd>
      </div>
      <div><dt>{@charge_label}</dt><dd>{dollars(@rows.sum(row => row.charge))}</dd></div>
      <div>
        <dt>{@saving_label}</dt><dd class="success">{dollars(@rows.sum(row => row.saving))}</dd>
      </div>
    </dl>
    <DataTable
      table={@table}
      label="Shipments"
      empty="A shipment is listed here once the agent has confirmed it."
    >
      view cell(row, field) {
        match field {
          "number" => <a class="row-link" href="/shipments/{row.number}">"{row.number}"</a>
          "stage" => <StageBadge stage={row.stage}/>
          "departs" => "{locale.date(row.departs)}"
          "lane.origin" => <LaneLabel lane={row.lane}/>
          "heavy_goods" => "{row.heavy_goods} + {row.bulky_goods}"
          "charge" => "{dollars(row.charge)}"
          "saving" => <span class="success">{dollars(row.saving)}</span>
          else => "{@table.cell_text(row, field)}"
        }
      }
    </DataTable>
  </main>
}

// The agents' list of every load that's waiting to ship.
import calls
import icons { Icon }
import locale
import extra/data_table { DataTable }
import ../../src/board { BoardRow }
import ./figures { days_text, kilograms }
import ./lanes { LaneLabel }
import ./layout { Shell }
import ./load_parts { KindBadge }
import ./reason_dialog { ReasonDialog }

view BoardScreen() at "/board" in Shell {
  live rows = await Server.board.list()
  live columns = [
    data_table.column("goods", "Goods", cell_class: "wrap"),
    data_table.column("seller", "Seller", cell_class: "wrap"),
    data_table.column("lane.origin", "Route", also_shows: ["lane.destination"]),
    data_table.column("kind", "Kind", filter: true),
    data_table.column("cargo.weight", "Weight"),
    data_table.column("cargo.volume", "Volume"),
    data_table.column("days.last", "Can ship"),
    data_table.actions_column("Take down"),
  ]
  live table = data_table.table(@rows, row => row.id, @columns, default_sort: "days.last")

  <title>"Loads"</title>
  <main class="flow">
    <hgroup>
      <h1>"Loads"</h1>
      <p>"Everything that sellers are waiting to ship."</p>
    </hgroup>
    <DataTable table={@table} label="Loads" empty="No seller has a load waiting.">
      view cell(row, field) { <BoardCell row={row} field={field}/> }
    </DataTable>
  </main>
}

view BoardCell(row: BoardRow, field: Text) {
  match field {
    "goods" => {
      "{row.goods} "
      if row.is_held { <span class="badge success paired">"Paired"</span> }
    }
    "seller" => "{row.seller}"
    "lane.origin" => <LaneLabel lane={row.lane}/>
    "kind" => <KindBadge kind={row.kind}/>
    "cargo.weight" => "{kilograms(row.cargo.actual_weight())}"
    "cargo.volume" => "{locale.number(row.cargo.volume)} m³"
    "days.last" => "{days_text(row.days)}"
    else => <TakeDownButton row={row}/>
  }
}

view TakeDownButton(row: BoardRow) {
  live decision = calls.deciding_on(row)
  var is_asking = false

  <button
    class="ghost icon small"
    aria-label="Take down {row.goods}"
    title="Take down"
    on.click={@is_asking = true}
  >
    <Icon name={icons.ban}/>
  </button>
  if @is_asking {
    <ReasonDialog
      title="Take down “{row.goods}”"
      detail="This withdraws the load and cancels its acceptances. Only its seller will see your reason."
      verb="Take it down"
      on.give={await Server.board.take_down(@decision.seen, value)}
      on.close={@is_asking = false}
    />
  }
}

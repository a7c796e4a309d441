// A shipment's posted and measured sizes, and the form in which an agent records them.
import editing { Draft }
import fields
import extra/data_table
import ../../share/freight { Cargo, Measurements, Side }
import ../../share/quote { Quote, QuotedLoad }
import ../../src/weighings
import ./figures { cubic_meters, kilograms, size_text }
import ./form_parts { FormButtons, TitledDialog }
import ./layout { Field }

data SizeRow { side: Side, goods: Text, posted: Cargo, measured: Cargo? }

SizeRow is fields.Fields

pub view Sizes(number: Int, quote: Quote, measured: Measurements, may_measure: Bool) {
  live rows = Side.all.map(side => SizeRow {
    side,
    goods: quote.load(side).goods,
    posted: quote.load(side).cargo,
    measured: measured.size(side),
  })

  live columns = [
    data_table.column("goods", "Load", sortable: false, cell_class: "wrap"),
    data_table.column("posted.weight", "Posted", sortable: false, cell_class: "wrap"),
    data_table.column("measured.weight", "Measured", sortable: false, cell_class: "wrap"),
    data_table.Column {
      ..data_table.actions_column("Measure", width: 120),
      hidden: not may_measure,
    },
  ]
  live table = data_table.table(@rows, row => row.side.name, @columns, is_paged: false)

  <data_table.Table table={@table} label="Sizes" class="sizes">
    view cell(row, field) {
      match field {
        "goods" => "{row.goods}"
        "posted.weight" => <SizeFigures cargo={row.posted}/>
        "measured.weight" => if row.measured is some(cargo) {
          <SizeFigures cargo={cargo}/>
        } else {
          <span class="muted">"Not measured"</span>
        }
        else => <MeasureButton number={number} row={row}/>
      }
    }
  </data_table.Table>
}

// In a narrow column the volume goes under the weight, and each keeps its unit.
view SizeFigures(cargo: Cargo) {
  <span class="figure">"{kilograms(cargo.actual_weight())},"</span>
  " "
  <span class="figure">{cubic_meters(cargo.volume)}</span>
}

view MeasureButton(number: Int, row: SizeRow) {
  live verb = if row.measured is none { "Measure" } else { "Correct" }
  var is_open = false

  <button class="small" aria-label="{@verb} {row.goods}" on.click={@is_open = true}>
    "{@verb}…"
  </button>
  if @is_open {
    <TitledDialog
      title="Measure “{row.goods}”"
      label="Measure {row.goods}"
      on.close={@is_open = false}
    >
      <MeasureForm number={number} row={row} on.close={@is_open = false}/>
    </TitledDialog>
  }
}

view MeasureForm(number: Int, row: SizeRow, on.close) {
  var draft = Draft.of(row.measured)

  <form
    edits={edit @draft}
    key="{number} {row.side.name}"
    on.submit={
      await Server.weighings.measure(number, row.side, form)
      on.close()
    }
  >
    <p>"It was posted as {size_text(row.posted)}."</p>
    if row.measured is not none {
      <p class="alert">"Any change cancels both sellers' approvals."</p>
    }
    <div class="field-pair">
      <Field label="Weight (kg)" inputmode="decimal" value={edit @draft.weight} required autofocus/>
      <Field label="Volume (m³)" inputmode="decimal" value={edit @draft.volume} required/>
    </div>
    <FormButtons verb="Save measurement" on.cancel={on.close()}/>
  </form>
}

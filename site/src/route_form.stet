// The dialog in which an agent adds a route or edits one.
import editing { Draft }
import ../../share/lane { Mode }
import ../../src/rates { ListedRoute, RouteDetails }
import ./form_parts { FormButtons, TitledDialog }
import ./layout { Field }

pub view RouteDialog(route: ListedRoute?, on.close) {
  live title = if route is none { "Add a route" } else { "Edit this route" }

  <TitledDialog title={@title} on.close={on.close()}>
    if route is some(saved) {
      <EditRouteForm route={saved} on.close={on.close()}/>
    } else {
      <NewRouteForm on.close={on.close()}/>
    }
  </TitledDialog>
}

view NewRouteForm(on.close) {
  var draft = Draft<RouteDetails>.blank().preset((edit new) => new.lane.mode.set(:air))

  <form
    edits={edit @draft}
    key={1}
    on.submit={
      _ = await Server.rates.add(form)
      form.reset()
      on.close()
    }
  >
    <RouteFields route={edit @draft}/>
    <FormButtons verb="Add route" on.cancel={on.close()}/>
  </form>
}

view EditRouteForm(route: ListedRoute, on.close) {
  var draft = Draft.of(route.details)

  <form
    edits={edit @draft}
    key={route.id}
    on.submit={
      await Server.rates.update(route.id, form)
      on.close()
    }
  >
    <RouteFields route={edit @draft}/>
    <label>
      <input type="checkbox" role="switch" checked={edit @draft.is_open}/>"Open for loads"
    </label>
    <p class="alert">
      "Changing the rate or the conversion, making the time in transit longer, or closing the route, cancels the acceptances on it. A shorter time cancels none. Confirmed shipments keep their prices and their days."
    </p>
    <FormButtons verb="Save route" on.cancel={on.close()}/>
  </form>
}

view RouteFields(edit route: Draft<RouteDetails>) {
  <div class="field-pair">
    <Field label="From" value={edit @route.lane.origin} required/>
    <Field label="To" value={edit @route.lane.destination} required/>
    <label>
      "By"
      <select value={edit @route.lane.mode}>
        for mode in Mode.all { <option value={mode.name}>{mode.name}</option> }
      </select>
    </label>
    <Field label="Days in transit" inputmode="numeric" value={edit @route.transit_days} required/>
    <Field label="Rate ($ per kg)" inputmode="decimal" value={edit @route.tariff.rate} required/>
    <Field
      label="Conversion (kg per m³)"
      inputmode="numeric"
      value={edit @route.tariff.conversion}
      required
    />
  </div>
  <small class="muted">
    "Usual conversions are 167 by air, 200 by express courier, 333 by road and 1000 by sea."
  </small>
}

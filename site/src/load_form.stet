// The screens on which a seller posts a load or edits one. Both price it as it's typed.
import editing { Draft }
import router
import ../../share/calendar { Days }
import ../../share/freight { Cargo }
import ../../src/loads { LoadDetails }
import ../../src/partners
import ../../src/rates { ListedRoute }
import ./cartons { CartonCalculator }
import ./figures { dollars }
import ./form_parts { FormButtons }
import ./lanes { lane_name }
import ./layout { Field, Shell }
import ./load_parts { SoloQuote }

const no_routes = "The freight agent has no open routes yet, so loads can't be posted."
const may_cancel = "Changing the goods, even to correct a typo, cancels the acceptances for this load. So does changing the weight, volume or route, or dropping an accepted day that is today or later."

view NewLoadScreen() at "/loads/new" in Shell {
  live routes = await Server.rates.list()

  <NewLoad routes={@routes} start={none}/>
}

view PostAgainScreen(id: Text) at "/loads/{id}/again" in Shell {
  live routes = await Server.rates.list()
  live start = await Server.loads.to_post_again(id)

  <NewLoad routes={@routes} start={@start}/>
}

view NewLoad(routes: List<ListedRoute>, start: LoadDetails?) {
  var draft =
    Draft<LoadDetails>.blank().preset((edit new) => if start is some(details) { new.set(details) })
  live warning = if routes.any(route => route.details.is_open) { none } else { some(no_routes) }

  <LoadPage title="Post a load" warning={@warning} load={edit @draft} routes={routes} is_new={true}>
    <form
      class="card"
      edits={edit @draft}
      key={1}
      on.submit={
        id = await Server.loads.add(form)
        form.reset()
        router.push("/loads/{id}")
      }
    >
      <LoadFields load={edit @draft} routes={routes}/>
      <FormButtons verb="Post and find partners" on.cancel={router.push("/")}/>
    </form>
  </LoadPage>
}

view EditLoadScreen(id: Text) at "/loads/{id}/edit" in Shell {
  live routes = await Server.rates.list()
  live load = await Server.loads.one(id)
  var draft = Draft.of(@load.details)
  live warning = if @load.progress is :has_offer | :offered | :agreed {
    some(may_cancel)
  } else {
    none
  }

  <LoadPage title="Edit a load" warning={@warning} load={edit @draft} routes={@routes}>
    <form
      class="card"
      edits={edit @draft}
      key={id}
      on.submit={
        await Server.loads.update(id, form)
        router.push("/loads/{id}")
      }
    >
      <LoadFields load={edit @draft} routes={@routes}/>
      <FormButtons verb="Save" on.cancel={router.push("/loads/{id}")}/>
    </form>
  </LoadPage>
}

// All that's around the form. Only a new load gets a forecast, since a posted one has its ranking.
view LoadPage(
  title: Str,
  warning: Str?,
  edit load: Draft<LoadDetails>,
  routes: List<ListedRoute>,
  is_new: Bool = false,
  children: view(),
) {
  <title>{title}</title>
  <main class="flow">
    <h1>{title}</h1>
    if warning is some(text) { <p class="alert warning">{text}</p> }
    <div class="with-aside">
      children()
      <aside class="stack">
        <Preview load={@load} routes={routes}/>
        if is_new
            and @load.route_id.value() is some(route_id)
            and not route_id.is_empty()
            and @load.cargo.value() is some(cargo)
            and @load.days.value() is some(days) {
          <Forecast route_id={route_id} cargo={cargo} days={days}/>
        }
        <CartonCalculator on.apply={@load.cargo.set(value)}/>
      </aside>
    </div>
  </main>
}

view LoadFields(edit load: Draft<LoadDetails>, routes: List<ListedRoute>) {
  <Field label="Goods" placeholder="Cast-iron pans" value={edit @load.goods} required/>
  <div>
    <label>
      "Route"
      <select value={edit @load.route_id} required>
        <option value="">"Choose a route"</option>
        for route in routes if route.details.is_open or route.id == @load.route_id.text() {
          <option value={route.id}>
            "{lane_name(route.details.lane)}, {dollars(route.details.tariff.rate)} per kg"
          </option>
        }
      </select>
    </label>
  </div>
  <div class="field-pair">
    <Field label="Weight (kg)" inputmode="decimal" value={edit @load.cargo.weight} required/>
    <Field label="Volume (m³)" inputmode="decimal" value={edit @load.cargo.volume} required/>
  </div>
  <div class="field-pair">
    <Field label="First day it can ship" type="date" value={edit @load.days.first} required/>
    <Field label="Last day it can ship" type="date" value={edit @load.days.last} required/>
  </div>
  <div>
    <label>
      "Pickup details"
      <textarea
        value={edit @load.pickup}
        placeholder="An address, and whom to call. Only the agent sees this."
      ></textarea>
    </label>
  </div>
}

view Preview(load: Draft<LoadDetails>, routes: List<ListedRoute>) {
  live route = routes.first_where(it => it.id == load.route_id.text())

  <div class="card stack">
    if @route is some(route) and load.cargo.value() is some(cargo) {
      <SoloQuote tariff={route.details.tariff} cargo={cargo}/>
    } else {
      <h2>"Heavy or bulky?"</h2>
      <p class="muted">
        "Choose a route and enter the weight and volume, and you'll see what this load costs alone."
      </p>
    }
  </div>
}

view Forecast(route_id: Text, cargo: Cargo, days: Days) {
  live forecast = Server.partners.forecast(route_id, cargo, days)

  if @forecast is some(forecast) {
    <p class="alert forecast" class.success={forecast.partner_count > 0} role="status">
      if forecast.best_saving is some(saving) {
        "You could save {dollars(saving)}, with {forecast.partner_count.with_noun("partner", "partners")} to choose from."
      } else {
        "No partner fits yet. Post it, and sellers who come later can find you."
      }
    </p>
  }
}

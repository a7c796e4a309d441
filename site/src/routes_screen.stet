// The routes and their rates. Agents add and edit them here.
import icons { Icon }
import ../../src/account
import ../../src/rates { ListedRoute }
import ./figures { dollars }
import ./lanes { ModeIcon, lane_name }
import ./layout { Shell }
import ./route_form { RouteDialog }

view RoutesScreen() at "/routes" in Shell {
  live routes = await Server.rates.list()
  live is_agent = await Server.account.is_agent()
  var is_adding = false

  <title>"Routes and rates"</title>
  <main class="flow">
    <header>
      <hgroup>
        <h1>"Routes and rates"</h1>
        <p>
          "A shipment is billed for its actual weight or its volume weight, whichever is greater."
        </p>
      </hgroup>
      if @is_agent {
        <button class="primary" on.click={@is_adding = true}>
          <Icon name={icons.plus}/>"Add a route"
        </button>
      }
    </header>
    if @routes.is_empty() {
      <p class="empty">
        if @is_agent {
          "Add your first route, so that sellers can post loads on it."
        } else {
          "The freight agent hasn't entered any routes yet."
        }
      </p>
    }
    <ul class="tiles">
      for route in @routes { <RouteCard route={route} may_edit={@is_agent}/> }
    </ul>
    if @is_adding {
      <RouteDialog route={none} on.close={@is_adding = false}/>
    }
  </main>
}

view RouteCard(route: ListedRoute, may_edit: Bool) {
  live details = route.details
  var is_editing = false

  <li class="card stack route">
    <div class="route-title">
      <span class="mode"><ModeIcon mode={@details.lane.mode}/></span>
      <div>
        <h2>"{@details.lane.origin} → {@details.lane.destination}"</h2>
        <small class="muted">
          "By {@details.lane.mode.name}, about {@details.transit_days.with_noun("day", "days")}"
        </small>
      </div>
      if not @details.is_open { <span class="badge">"Closed"</span> }
      if may_edit {
        <button
          class="ghost icon"
          aria-label="Edit {lane_name(@details.lane)}"
          on.click={@is_editing = true}
        >
          <Icon name={icons.pencil}/>
        </button>
      }
    </div>
    <dl class="facts">
      <div><dt>"Rate"</dt><dd>"{dollars(@details.tariff.rate)} per kg"</dd></div>
      <div><dt>"1 m³ counts as"</dt><dd>"{@details.tariff.conversion.with_commas()} kg"</dd></div>
    </dl>
    if @is_editing {
      <RouteDialog route={route} on.close={@is_editing = false}/>
    }
  </li>
}

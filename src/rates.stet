// The freight routes and their rates, which agents enter and everyone can look up.
import calls { Edit }
import server/backend { Staff, Tx, User }
import ../share/freight { Tariff }
import ../share/lane { Lane, TransitDays }
import ./access
import ./pairing
import ./records { Route }
import ./state { State }

pub data RouteDetails {
  lane: Lane,
  tariff: Tariff,
  transit_days: TransitDays,
  is_open: Bool = true,
}

pub data ListedRoute { key id: Text, details: RouteDetails }

pub fn RouteDetails.new(route: Route) -> RouteDetails {
  Route { lane, tariff, transit_days, is_open } = route
  RouteDetails { lane, tariff, transit_days, is_open }
}

fn RouteDetails.to_route(self) -> Route {
  Route { lane: @lane, tariff: @tariff, transit_days: @transit_days, is_open: @is_open }
}

// Open routes come first.
export query list(_: User, db: State) -> List<ListedRoute> {
  db.routes.all()
    .map(row => ListedRoute { id: row.key(), details: RouteDetails(row.value()) })
    .sorted_by(
      it => (not it.details.is_open, it.details.lane.origin[..], it.details.lane.destination[..])
    )
}

export mutation add(_: Staff, edit db: State, edit tx: Tx, details: RouteDetails) -> Text {
  id = tx.new_id()
  db.routes.insert(id, details.to_route())
  id
}

export mutation update(
  _: Staff,
  edit db: State,
  edit tx: Tx,
  id: Text,
  change: Edit<RouteDetails>,
) -> RouteDetails {
  saved = access.route(db, id)
  details = change.over(RouteDetails(saved))
  if details.lane != saved.lane and db.loads.count_by(it => it.route, id) > 0 {
    fail calls.invalid(
      "Sellers have posted loads on this route, so its places and mode have to stay. Add another route instead."
    )
  }

  db.routes.put(id, details.to_route())
  reason = reason_to_cancel(saved, details)
  if details.transit_days > saved.transit_days {
    pairing.cancel_all_on_route(edit db, edit tx, id, reason)
  } else {
    pairing.cancel_outdated_on_route(edit db, edit tx, id, reason)
  }

  details
}

fn reason_to_cancel(was: Route, route: RouteDetails) -> Text {
  if not route.is_open { return "The agent closed the route." }
  repriced = "The agent changed the route's prices."
  if route.transit_days <= was.transit_days { return repriced }
  slower =
    "The route now takes longer: {route.transit_days} days in transit, not {was.transit_days}."
  if route.tariff == was.tariff { slower } else { "{repriced} {slower}" }
}

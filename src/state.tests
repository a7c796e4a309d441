// These tests break each rule on purpose. The mutations never do, so nothing else would notice if a
// rule were weakened or removed.
import ../share/calendar { Days }
import ../share/freight { Cargo, Tariff }
import ./records { Lane }

const air = Route {
  lane: Lane { origin: "Shenzhen", destination: "Chicago", mode: :air },
  tariff: Tariff { rate: 4.00, conversion: 167 },
  transit_days: 5,
}

fn march(day: Int) -> Date { Date.of(2027, 3, day) else panic("that's a day in March") }

fn load_of(seller_id: Str, cargo: Cargo) -> Load {
  Load {
    seller_id,
    goods: "Goods",
    route_id: "air",
    cargo,
    days: Days { first: march(1), last: march(9) },
  }
}

const pans = load_of("ann", Cargo { weight: 500, volume: 0.6 })
const pillows = load_of("bo", Cargo { weight: 80, volume: 3 })

fn with_route() -> State {
  var db = State {}
  db.routes.insert("air", air)
  db
}

fn with_loads() -> State {
  var db = with_route()
  db.loads.insert("pans", pans)
  db.loads.insert("pillows", pillows)
  db
}

// Returns the name of the rule that stops `user_id` from making this edit, or "" if none does. The
// agent is "gil".
fn objection(before: State, user_id: Str, make_edit: fn(edit State)) -> Text {
  role = if user_id == "gil" { Role.agent } else { Role.seller }
  var after = copy before, tx = saved_state.fake_tx(user_id, Moment.epoch(), role.rank())
  make_edit(edit after)
  saved_state.run_rules(before, after, edit tx)
  if tx.broken_rule is some(rule) { "{rule.text()}" } else { "" }
}

test "only an agent can set someone else's name" {
  expect objection(State {}, each("ann", "gil"), db => db.names.put("ann", "Ann")) == ""
  expect objection(State {}, "bo", db => db.names.put("ann", "Ann")).contains("else's name")
}

test "only an agent can add or edit a route, and none is removed" {
  (id, closed) = (each("air", "new"), Route { ..air, is_open: false })
  expect objection(with_route(), "gil", db => db.routes.put(id, closed)) == ""
  expect objection(with_route(), "ann", db => db.routes.put(id, closed)).contains("edit a route")
  expect objection(with_route(), "gil", db => db.routes.remove("air")).contains("edit a route")
}

test "a route that has loads keeps its places and its mode" {
  by_sea = Route { ..air, lane: Lane { ..air.lane, mode: :sea } }
  expect objection(with_route(), "gil", db => db.routes.put("air", by_sea)) == ""
  expect objection(with_loads(), "gil", db => db.routes.put("air", by_sea)).contains("its places")
}

test "only its seller posts or edits a load" {
  (id, woks, rule) = (each("pans", "new"), Load { ..pans, goods: "Woks" }, "edits a load")
  expect objection(with_loads(), "ann", db => db.loads.put(id, woks)) == ""
  expect objection(with_loads(), each("bo", "gil"), db => db.loads.put(id, woks)).contains(rule)
  expect objection(with_loads(), "bo", db => db.loads.put("pans", pillows)).contains(rule)
  expect objection(with_loads(), "ann", db => db.loads.remove("pans")).contains(rule)
}

test "an agent can withdraw a load, but can't post one" {
  (withdrawn, own) = (Load { ..pans, status: :withdrawn }, Load { ..pans, seller_id: "gil" })
  expect objection(with_loads(), "gil", db => db.loads.put("pans", withdrawn)) == ""
  expect objection(with_loads(), "gil", db => db.loads.put("new", own)).contains("edits a load")
}

test "only its seller gives a load's pickup details" {
  pickup = Private("ann", Pickup { details: "Dock 4" })
  expect objection(with_loads(), "ann", db => db.pickups.put("pans", pickup)) == ""
  expect objection(with_loads(), "ann", db => db.pickups.put("pillows", pickup)).contains("pickup")
  expect objection(with_loads(), "gil", db => db.pickups.put("pans", pickup)).contains("pickup")
}

// These tests break each rule on purpose. The mutations never do, so nothing else would notice if a
// rule were weakened or removed.
import ../share/freight { Tariff }
import ./records { Lane }

const air = Route {
  lane: Lane { origin: "Shenzhen", destination: "Chicago", mode: :air },
  tariff: Tariff { rate: 4.00, conversion: 167 },
  transit_days: 5,
}

fn with_route() -> State {
  var db = State {}
  db.routes.insert("air", air)
  db
}

// Returns the name of the rule that stops `user_id` from making this edit, or "" if none does. The
// agent is "gil".
fn objection(before: State, user_id: Str, make_edit: fn(edit State)) -> Text {
  role = if user_id == "gil" { Role.agent } else { Role.seller }
  var after = copy before, tx = saved_state.fake_tx(user_id, Moment.epoch(), role.rank())
  make_edit(edit after)
  saved_state.run_rules(before, after, edit tx)
  if tx.broken_rule is some(rule) { "{rule.text()}" } else { "" }
}

test "only an agent can set someone else's name" {
  expect objection(State {}, each("ann", "gil"), db => db.names.put("ann", "Ann")) == ""
  expect objection(State {}, "bo", db => db.names.put("ann", "Ann")).contains("else's name")
}

test "only an agent can add or edit a route, and none is removed" {
  (id, closed) = (each("air", "new"), Route { ..air, is_open: false })
  expect objection(with_route(), "gil", db => db.routes.put(id, closed)) == ""
  expect objection(with_route(), "ann", db => db.routes.put(id, closed)).contains("edit a route")
  expect objection(with_route(), "gil", db => db.routes.remove("air")).contains("edit a route")
}

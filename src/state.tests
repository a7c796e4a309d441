// These tests break each rule on purpose. The mutations never do, so nothing else would notice if a
// rule were weakened or removed.
import server/backend
import ../share/calendar { Days }
import ../share/freight { Bill, Cargo, Measurements, Tariff }
import ../share/lane { Lane }
import ./records { Ending, Names, PutOff }
import ./shipments
import ./weighings
import ./helpers/samples { january }

const air = Route {
  lane: Lane { origin: "Shenzhen", destination: "Chicago", mode: :air },
  tariff: Tariff { rate: 4.00, conversion: 167 },
  transit_days: 5,
}

fn load_of(seller_id: Str, cargo: Cargo) -> Load {
  Load {
    seller_id,
    goods: "Goods",
    route_id: "air",
    cargo,
    days: Days { first: january(1), last: january(9) },
  }
}

const pans = load_of("ann", Cargo { weight: 500, volume: 0.6 })
const pillows = load_of("bo", Cargo { weight: 80, volume: 3 })

fn with_route() -> State {
  var db = State {}
  db.routes.insert("air", air)
  db
}

fn with_loads() -> State {
  var db = with_route()
  db.loads.insert("pans", pans)
  db.loads.insert("pillows", pillows)
  db
}

fn terms_with(bulky_id: Str, bulky: Load) -> Terms {
  Terms {
    heavy: Party { load_id: "pans", seller_id: "ann", cargo: pans.cargo },
    bulky: Party { load_id: bulky_id, seller_id: bulky.seller_id, cargo: bulky.cargo },
    route_id: "air",
    tariff: air.tariff,
    days: pans.days,
    bill: air.tariff.split(pans.cargo, bulky.cargo),
  }
}

const terms = terms_with("pillows", pillows)
const anns_offer = Pairing { terms, heavy_accepted: true }
const agreed = Pairing { terms, heavy_accepted: true, bulky_accepted: true }

fn save(edit db: State, pairing: Pairing) { db.pairings.put(pairing.terms.key(), pairing) }

fn with_pairing(pairing: Pairing) -> State {
  var db = with_loads()
  save(edit db, pairing)
  db
}

// Cy's foam is a second partner for the pans.
const foam = load_of("cy", pillows.cargo)
const foam_offer = Pairing { terms: terms_with("foam", foam), heavy_accepted: true }

fn with_foam(pairing: Pairing) -> State {
  var db = with_pairing(pairing)
  db.loads.insert("foam", foam)
  db
}

// Returns the name of the rule that stops `user_id` from making this edit, or "" if none does. The
// agent is "gil", and the day is January 2.
fn objection(before: State, user_id: Str, make_edit: fn(edit State)) -> Text {
  role = if user_id == "gil" { Role.agent } else { Role.seller }
  var after = copy before, tx = saved_state.fake_tx(user_id, january(2).start_of_day(), role.rank())
  make_edit(edit after)
  saved_state.run_rules(before, after, edit tx)
  if tx.broken_rule is some(rule) { "{rule.text()}" } else { "" }
}

test "only an agent can set someone else's name" {
  expect objection(State {}, each("ann", "gil"), db => db.names.put("ann", "Ann")) == ""
  expect objection(State {}, "bo", db => db.names.put("ann", "Ann")).contains("else's name")
}

test "nobody marks someone else's updates as read" {
  expect objection(State {}, "ann", db => db.last_read.put("ann", "1")) == ""
  expect objection(State {}, each("bo", "gil"), db => db.last_read.put("ann", "1"))
    .contains("as read")
}

test "only an agent can add or edit a route, and none is removed" {
  (id, closed) = (each("air", "new"), Route { ..air, is_open: false })
  expect objection(with_route(), "gil", db => db.routes.put(id, closed)) == ""
  expect objection(with_route(), "ann", db => db.routes.put(id, closed)).contains("edit a route")
  expect objection(with_route(), "gil", db => db.routes.remove("air")).contains("edit a route")
}

test "a route that has loads keeps its places and its mode" {
  by_sea = Route { ..air, lane: Lane { ..air.lane, mode: :sea } }
  expect objection(with_route(), "gil", db => db.routes.put("air", by_sea)) == ""
  expect objection(with_loads(), "gil", db => db.routes.put("air", by_sea)).contains("its places")
}

test "only its seller posts or edits a load" {
  (id, woks, rule) = (each("pans", "new"), Load { ..pans, goods: "Woks" }, "edits a load")
  expect objection(with_loads(), "ann", db => db.loads.put(id, woks)) == ""
  expect objection(with_loads(), each("bo", "gil"), db => db.loads.put(id, woks)).contains(rule)
  expect objection(with_loads(), "bo", db => db.loads.put("pans", pillows)).contains(rule)
  expect objection(with_loads(), "ann", db => db.loads.remove("pans")).contains(rule)
}

test "an agent can withdraw a load, but can't post one" {
  (withdrawn, own) = (Load { ..pans, status: :withdrawn }, Load { ..pans, seller_id: "gil" })
  expect objection(with_loads(), "gil", db => db.loads.put("pans", withdrawn)) == ""
  expect objection(with_loads(), "gil", db => db.loads.put("new", own)).contains("edits a load")
}

test "only its seller gives a load's pickup details" {
  pickup = Private("ann", Pickup { details: "Dock 4" })
  expect objection(with_loads(), "ann", db => db.pickups.put("pans", pickup)) == ""
  expect objection(with_loads(), "ann", db => db.pickups.put("pillows", pickup)).contains("pickup")
  expect objection(with_loads(), "gil", db => db.pickups.put("pans", pickup)).contains("pickup")
}

test "only its seller accepts terms for a load" {
  rule = "accepts terms"
  expect objection(with_loads(), "ann", db => save(edit db, anns_offer)) == ""
  expect objection(with_pairing(anns_offer), "bo", db => save(edit db, agreed)) == ""
  expect objection(with_loads(), each("bo", "gil"), db => save(edit db, anns_offer)).contains(rule)
  expect objection(with_pairing(anns_offer), "ann", db => save(edit db, agreed)).contains(rule)
}

test "an acceptance can't be carried over to other terms" {
  shorter = Pairing {
    ..agreed,
    terms: Terms { ..terms, days: Days { first: january(2), last: january(2) } },
  }

  expect objection(with_pairing(anns_offer), "bo", db => save(edit db, shorter))
    .contains("accepts terms")
}

test "no seller adds a load past their limit, though one who is over it can still edit" {
  var db = with_route()
  db.loads.insert("withdrawn", Load { ..pans, status: :withdrawn })
  db.loads.insert("pillows", pillows)
  count = each(999, 1_000, 1_001)
  for i in 0..count { db.loads.insert("{i}", pans) }
  adding = objection(db, "ann", after => after.loads.put("new", pans))
  expect if count < 1_000 { adding == "" } else { adding.contains("their limit") }
  expect objection(db, "ann", after => after.loads.put("0", Load { ..pans, goods: "Woks" })) == ""
}

test "no seller adds an offer past their limit" {
  (seller, count) = (each("ann", "bo"), each(1_999, 2_000))
  var db = with_loads()
  offer = Pairing { terms, heavy_accepted: seller == "ann", bulky_accepted: seller == "bo" }
  for i in 0..count {
    db.loads.insert("{i}", pillows)
    save(edit db, Pairing { ..offer, terms: terms_with("{i}", pillows) })
  }

  adding = objection(db, seller, after => save(edit after, offer))
  expect if count < 2_000 { adding == "" } else { adding.contains("their limit") }
}

const for_cause = "canceled for cause"

fn cancel_pair(edit db: State) { db.pairings.remove(terms.key()) }

test "only its sellers can cancel an offer that still stands" {
  offered = with_pairing(anns_offer)
  expect objection(offered, each("ann", "bo"), cancel_pair) == ""

  outsider = each("cy", "gil", "")  // A job is made for nobody.
  expect objection(offered, outsider, cancel_pair).contains(for_cause)
  expect objection(offered, outsider, db => save(edit db, Pairing { terms })).contains(for_cause)
}

test "only its sellers or an agent can cancel what both have accepted, or half of it" {
  held = with_pairing(agreed)
  expect objection(held, each("ann", "bo", "gil"), cancel_pair) == ""
  expect objection(held, each("cy", ""), cancel_pair).contains(for_cause)
  half = each(anns_offer, Pairing { terms, bulky_accepted: true })
  expect objection(held, "cy", db => save(edit db, half)).contains(for_cause)
}

test "an acceptance can be cleared away once its route closes or its last day has passed" {
  closing = objection(with_pairing(anns_offer), "gil", db => {
    db.routes.put("air", Route { ..air, is_open: false })
    cancel_pair(edit db)
  })

  expect closing == ""

  last = each(1, 2)
  ending = Pairing {
    ..agreed,
    terms: Terms { ..terms, days: Days { first: january(1), last: january(last) } },
  }

  expect objection(with_pairing(ending), "", cancel_pair).contains(for_cause) == (last == 2)
}

test "an offer can be cleared away when its route gets slower, but not when it gets faster" {
  days = each(4, 5, 6)
  retiming = objection(with_pairing(anns_offer), "gil", db => {
    db.routes.put("air", Route { ..air, transit_days: days })
    cancel_pair(edit db)
  })

  expect if days > 5 { retiming == "" } else { retiming.contains(for_cause) }
}

test "a third seller closes an offer only by agreeing on one of its loads" {
  var offered = with_foam(anns_offer)
  save(edit offered, foam_offer)
  expect objection(offered, "cy", cancel_pair).contains(for_cause)

  agreeing = objection(offered, "cy", db => {
    save(edit db, Pairing { ..foam_offer, bulky_accepted: true })
    cancel_pair(edit db)
  })

  expect agreeing == ""
}

test "a pair is billed by its sizes and its rate" {
  var unequal = anns_offer
  unequal.terms.bill = air.tariff.split(pillows.cargo, pans.cargo)
  expect objection(with_loads(), "ann", db => save(edit db, unequal)).contains("billed by")
}

test "no acceptance outlives the figures that it was made on" {
  (offered, rule) = (with_pairing(anns_offer), "outlives")
  edited = each(
    Load { ..pillows, cargo: Cargo { weight: 81, volume: 3 } },
    Load { ..pillows, cargo: Cargo { weight: 80, volume: 4 } },
    Load { ..pillows, days: Days { first: january(3), last: january(9) } },
    Load { ..pillows, days: Days { first: january(1), last: january(8) } },
    Load { ..pillows, route_id: "sea" },
    Load { ..pillows, status: :withdrawn },
  )
  expect objection(offered, "bo", db => db.loads.put("pillows", edited)).contains(rule)

  var changed_first = with_loads()
  changed_first.loads.put("pillows", edited)
  expect objection(changed_first, "ann", db => save(edit db, anns_offer)).contains(rule)

  route = each(
    Route { ..air, is_open: false },
    Route { ..air, tariff: Tariff { rate: 5, conversion: 167 } },
    Route { ..air, tariff: Tariff { rate: 4, conversion: 168 } },
  )
  expect objection(offered, "gil", db => db.routes.put("air", route)).contains(rule)
}

test "an acceptance outlives a day that has passed, and a release then starts on it" {
  var db = with_pairing(each(anns_offer, agreed))
  from_today = Load { ..pillows, days: Days { first: january(2), last: january(9) } }
  expect objection(db, "bo", after => after.loads.put("pillows", from_today)) == ""

  db.loads.put("pillows", from_today)
  expect rules.pairings_are_valid(db, end_of_time)
    and objection(db, "cy", cancel_pair).contains(for_cause)
}

test "a release doesn't start on an acceptance whose last day a load has dropped" {
  var db = with_pairing(anns_offer)
  (first, last) = each((1, 8), (10, 12))
  db.loads.put("pillows", Load {
    ..pillows,
    days: Days { first: january(first), last: january(last) },
  })

  expect not rules.figures_are_current(State {}, db, end_of_time)
  expect not rules.pairings_are_valid(db, end_of_time)
}

test "no acceptance outlives a change of goods" {
  (accepted, renamed) = (with_pairing(each(anns_offer, agreed)), Load { ..pillows, goods: "goods" })
  expect objection(accepted, "bo", db => db.loads.put("pillows", renamed)).contains("of goods")

  canceling = objection(accepted, "bo", db => {
    db.loads.put("pillows", renamed)
    cancel_pair(edit db)
  })

  expect canceling == ""
}

test "no acceptance outlives a slower route" {
  (accepted, days) = (with_pairing(each(anns_offer, agreed)), each(4, 5, 6))
  retiming =
    objection(accepted, "gil", db => db.routes.put("air", Route { ..air, transit_days: days }))
  expect if days <= 5 { retiming == "" } else { retiming.contains("slower route") }
}

test "each pairing has an acceptance, and a held load has only one" {
  (posted, rule) = (with_loads(), "has an acceptance")
  expect objection(posted, each("ann", "cy"), db => save(edit db, Pairing { terms })).contains(rule)
  expect objection(posted, "ann", db => db.pairings.put(("pillows", "pans"), anns_offer))
    .contains(rule)

  // These are rows that a release might find at its start.
  first = each(anns_offer, agreed)
  var found = with_foam(first)
  expect rules.pairings_are_valid(found, end_of_time)
  save(edit found, foam_offer)
  expect rules.pairings_are_valid(found, end_of_time) == not first.is_agreed()
}

const nameless = Names { heavy: "", bulky: "", agent: "" }

// Ships the pans and the pillows as the desk would, but with none of its checks.
fn ship(edit db: State, number: Int, departs: Date = january(5), names: Names? = nameless) {
  db.shipments.put(number, Shipment {
    terms,
    departs,
    transit_days: 5,
    instructions: "",
    agent_id: "gil",
    names,
  })

  db.weighings.put(number, Weighing {})
  db.loads.put("pans", Load { ..pans, status: :shipped(number) })
  db.loads.put("pillows", Load { ..pillows, status: :shipped(number) })
  db.pairings.remove(terms.key())
}

test "an agent confirms only what both sellers accepted" {
  expect objection(with_pairing(agreed), "gil", db => ship(edit db, 1)) == ""
  expect objection(with_pairing(agreed), "ann", db => ship(edit db, 1)) != ""

  other_days = Pairing {
    ..agreed,
    terms: Terms { ..terms, days: Days { first: january(5), last: january(6) } },
  }

  bos_offer = Pairing { terms, bulky_accepted: true }
  before =
    each(with_loads(), with_pairing(anns_offer), with_pairing(bos_offer), with_pairing(other_days))
  expect objection(before, "gil", db => ship(edit db, 1)).contains("both sellers accepted")
}

test "a shipment has the time in transit that its route had" {
  var before = with_pairing(agreed)
  before.routes.put("air", Route { ..air, transit_days: each(4, 6) })
  expect objection(before, "gil", db => ship(edit db, 1)).contains("both sellers accepted")

  // Nor can the route be slowed in the change that ships the pair.
  before.routes.put("air", Route { ..air, transit_days: 4 })
  slowing = objection(before, "gil", db => {
    db.routes.put("air", air)
    ship(edit db, 1)
  })

  expect slowing.contains("both sellers accepted")
}

test "a shipment has the names that it was confirmed with" {
  var named = with_pairing(agreed)
  named.names.put(each("ann", "bo", "gil"), "Someone")
  expect objection(named, "gil", db => ship(edit db, 1)).contains("the names")
  expect objection(with_pairing(agreed), "gil", db => ship(edit db, 1, names: none))
    .contains("the names")
}

test "a shipment that was saved without names is shown with the current ones" {
  var db = with_pairing(agreed)
  ship(edit db, 1, names: none)
  for (id, name) in [("ann", "Ann"), ("bo", "Bo"), ("gil", "Gil")] { db.names.put(id, name) }
  accounts = saved_state.fake_tx("ann", january(2).start_of_day(), 0).members
  shown = shipments.statement(db, accounts, backend.fake_user("ann"), 1)
  expect (shown.quote.heavy.seller, shown.quote.bulky.seller, shown.agent) == ("Ann", "Bo", "Gil")
}

test "a shipment can't leave on a day that has passed" {
  expect objection(with_pairing(agreed), "gil", db => ship(edit db, 1, january(2))) == ""
  expect objection(with_pairing(agreed), "gil", db => ship(edit db, 1, january(1))) != ""
}

test "a load joins only one shipment" {
  twice = objection(with_pairing(agreed), "gil", db => {
    ship(edit db, 1)
    ship(edit db, 2)
  })

  expect twice.contains("only one shipment")
}

test "a shipped load is in its shipment" {
  (user_id, rule) = (each("ann", "gil"), "in its shipment")
  marked = Load { ..pans, status: :shipped(1) }
  expect objection(with_loads(), user_id, db => db.loads.put("pans", marked)).contains(rule)

  // Nor can a third load be slipped into a shipment that exists.
  var shipped = with_pairing(agreed)
  ship(edit shipped, 1)
  shipped.loads.insert("woks", pans)
  expect objection(shipped, user_id, db => db.loads.put("woks", marked)).contains(rule)
}

test "a shipment and its loads never change" {
  var shipped = with_pairing(agreed)
  ship(edit shipped, 1)
  expect objection(shipped, "gil", db => db.shipments.remove(1)).contains("never change")
  expect objection(shipped, each("ann", "gil"), db => db.loads.put("pans", pans)) != ""

  pickup = Private("ann", Pickup { details: "Dock 4" })
  expect objection(shipped, "ann", db => db.pickups.put("pans", pickup)).contains("never change")
}

// With none, this is a shipment that was saved before loads were weighed.
fn with_weighing(weighing: Weighing?) -> State {
  var db = with_pairing(agreed)
  ship(edit db, 1)
  if weighing is some(row) { db.weighings.put(1, row) } else { db.weighings.remove(1) }
  db
}

fn weigh(edit db: State, weighing: Weighing) { db.weighings.put(1, weighing) }

const as_posted = Weighing { measured: Measurements { heavy: pans.cargo, bulky: pillows.cargo } }

test "only a new shipment starts to be weighed, and each does" {
  rule = "starts to be weighed"
  skipping = objection(with_pairing(agreed), "gil", db => {
    ship(edit db, 1)
    if each(false, true) { db.weighings.remove(1) } else { weigh(edit db, as_posted) }
  })

  expect skipping.contains(rule)
  expect objection(
    each(with_loads(), with_weighing(none)),
    "gil",
    db => weigh(edit db, Weighing {}),
  ).contains(rule)
  expect objection(with_weighing(Weighing {}), "gil", db => db.weighings.remove(1)).contains(rule)
}

test "a final or called-off shipment never changes" {
  ending = each(Ending.finalized(terms.bill), Ending.refused(:heavy), Ending.called_off("", "No."))
  ended = with_weighing(Weighing { ..as_posted, ending })
  changed = each(as_posted, Weighing { ending }, Weighing { ..as_posted, ending: :refused(:bulky) })
  expect objection(ended, each("bo", "gil"), db => weigh(edit db, changed))
    .contains("never changes")
}

test "a shipment that was saved before loads were weighed is final, at its confirmed bill" {
  accounts = saved_state.fake_tx("ann", january(2).start_of_day(), 0).members
  (db, ann) = (with_weighing(none), backend.fake_user("ann"))
  shown = shipments.statement(db, accounts, ann, 1)
  expect shown.stage is :final and shown.weighing is none and shown.charge == 2_404.80
  expect shipments.list(ann, db).map(it => (it.stage, it.charge)) == [(:final, 1_200.40)]

  // Measuring, putting off and calling off start with the same check.
  expect weighings.unfinished(db, ann, 1) fails e and e.message.contains("is final")
}

test "only an agent measures a load" {
  confirmed = with_weighing(Weighing {})
  expect objection(confirmed, "gil", db => weigh(edit db, as_posted)) == ""
  expect objection(confirmed, each("ann", "bo", ""), db => weigh(edit db, as_posted))
    .contains("measures a load")
}

// With these sizes, both shares are above those that were confirmed.
const skillets = Cargo { weight: 520, volume: 0.7 }
const duvets = Cargo { weight: 80, volume: 3.2 }
const dearer = Weighing { measured: Measurements { heavy: skillets, bulky: duvets } }
const dearer_bill = air.tariff.split(skillets, duvets)
const approved = Weighing { ..dearer, heavy_approved: dearer_bill, bulky_approved: dearer_bill }

const as_measured = "as long as the measurements"

test "only a seller who is asked approves, and only the new bill for their own load" {
  (asking, by_bo) = (with_weighing(dearer), Weighing { ..dearer, bulky_approved: dearer_bill })
  expect objection(asking, "bo", db => weigh(edit db, by_bo)) == ""
  expect objection(asking, each("ann", "cy", "gil"), db => weigh(edit db, by_bo))
    .contains(as_measured)
  expect objection(asking, each("ann", "bo"), db => weigh(edit db, approved)).contains(as_measured)

  other_bill = Weighing { ..dearer, bulky_approved: terms.bill }
  expect objection(asking, "bo", db => weigh(edit db, other_bill)).contains(as_measured)
  unasked = Weighing { ..as_posted, bulky_approved: terms.bill }
  expect objection(with_weighing(as_posted), "bo", db => weigh(edit db, unasked))
    .contains(as_measured)
}

test "an approval isn't taken back, and doesn't outlive a correction that leaves the bill alone" {
  (both, by_ann) = (with_weighing(approved), Weighing { ..dearer, heavy_approved: dearer_bill })
  expect objection(both, each("bo", "gil"), db => weigh(edit db, by_ann)).contains(as_measured)

  measured = Measurements { heavy: skillets, bulky: Cargo { ..duvets, weight: 81 } }
  expect objection(both, "gil", db => weigh(edit db, Weighing { measured })) == ""
  expect objection(both, "gil", db => weigh(edit db, Weighing { ..by_ann, measured }))
    .contains(as_measured)
}

fn ending_it(user_id: Str, was: Weighing, ending: Ending) -> Text {
  var before = with_weighing(was)
  before.names.put(user_id, "Their name")
  objection(before, user_id, db => weigh(edit db, Weighing { ..was, ending }))
}

fn finalizing(user_id: Str, was: Weighing, bill: Bill) -> Text {
  ending_it(user_id, was, :finalized(bill))
}

test "an agent finalizes only the measured bill, with each rise approved" {
  rule = "finalizes only"
  expect finalizing("gil", as_posted, terms.bill) == ""
    and finalizing("gil", approved, dearer_bill) == ""
  expect finalizing("bo", approved, dearer_bill).contains(rule)
  expect finalizing("gil", each(Weighing {}, approved), terms.bill).contains(rule)

  unapproved = each(
    Weighing { ..approved, heavy_approved: none },
    Weighing { ..approved, bulky_approved: none },
    Weighing { ..approved, bulky_approved: terms.bill },
  )
  expect finalizing("gil", unapproved, dearer_bill).contains(rule)
}

test "an agent or a seller who is asked calls it off, in their own name" {
  (rule, by_agent) = ("calls it off", Ending.called_off("Their name", "Lost."))
  expect ending_it("gil", each(Weighing {}, dearer, approved), by_agent) == ""
  expect ending_it("gil", dearer, :called_off("Someone else", "Lost.")).contains(rule)
  expect ending_it("bo", dearer, by_agent).contains(rule)

  expect ending_it("bo", dearer, :refused(:bulky)) == ""
  expect ending_it(each("ann", "gil"), dearer, :refused(:bulky)).contains(rule)
  expect ending_it("bo", each(Weighing {}, as_posted, approved), :refused(:bulky)).contains(rule)
}

// The shipment was confirmed for January 5.
fn put_off_to(day: Int, was: Weighing = Weighing {}) -> Weighing {
  Weighing { ..was, put_off: PutOff { departs: january(day), reason: "Fog" } }
}

// These sellers accepted the whole of January.
fn changing(user_id: Str, was: Weighing, weighing: Weighing, departs: Date = january(5)) -> Text {
  var before = with_weighing(was)
  _ = before.shipments.update(1, shipment => {
    shipment.terms.days = Days { first: january(1), last: january(31) }
    shipment.departs = departs
  })

  objection(before, user_id, db => weigh(edit db, weighing))
}

const puts_off = "puts off a shipment"

test "only an agent puts off a shipment, by 1 to 14 days from its latest day" {
  (was, from) = each((Weighing {}, 5), (put_off_to(8), 8))
  expect changing("gil", was, put_off_to(from + each(1, 14))) == ""
  expect changing("gil", was, put_off_to(from + each(-1, 15))).contains(puts_off)
  expect changing(each("ann", ""), was, put_off_to(from + 1)).contains(puts_off)
}

test "putting off isn't undone, and its reason only changes with its day" {
  reworded = Weighing { put_off: PutOff { departs: january(8), reason: "A strike" } }
  expect changing("gil", put_off_to(8), each(Weighing {}, as_posted, reworded)).contains(puts_off)
  expect changing("gil", put_off_to(8), put_off_to(8, as_posted)) == ""
}

test "putting off changes nothing else" {
  expect changing("gil", approved, put_off_to(6, approved)) == ""
  other = each(as_posted, Weighing { ..approved, ending: :finalized(dearer_bill) })
  expect changing("gil", approved, put_off_to(6, other)).contains(puts_off)
}

test "a shipment that's final or called off isn't put off" {
  ending = each(Ending.finalized(terms.bill), Ending.refused(:heavy), Ending.called_off("", "No."))
  ended = Weighing { ..as_posted, ending }
  expect changing("gil", ended, put_off_to(6, ended)).contains("never changes")
  expect objection(with_weighing(none), "gil", db => weigh(edit db, put_off_to(6)))
    .contains("starts to be weighed")
}

test "a new leaving day suits both sellers, and hasn't passed" {
  rule = "suits both sellers"
  expect changing("gil", put_off_to(30), put_off_to(31)) == ""
  expect objection(with_weighing(Weighing {}), "gil", db => weigh(edit db, put_off_to(10)))
    .contains(rule)

  expect changing("gil", Weighing {}, put_off_to(2), departs: january(1)) == ""
  var late = with_weighing(Weighing {})
  _ = late.shipments.update(1, shipment => {
    shipment.terms.days.first = Date { year: 2026, month: 12, day: 30 }
    shipment.departs = shipment.terms.days.first
  })

  expect objection(late, "gil", db => weigh(edit db, put_off_to(1))).contains(rule)
}

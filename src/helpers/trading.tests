// The market that scenes start in, and what people do there until a pair is confirmed.
import calls { Edit, ExportCall, Seen }
import server/scenarios { TestClient }
import ../../share/calendar { Days }
import ../../share/freight { Cargo }
import ../../share/quote { Quote }
import ../desk { Booking }
import ../loads { LoadDetails, Progress }
import ../partners { AcceptedBy, Partner }
import ../rates { RouteDetails }
import ./samples { air, january, pans, pillows, usual_days }
import ./users { joined, signed_in }

// Ann's pans and Bo's pillows, on one route.
pub data Market {
  agent: TestClient,
  ann: TestClient,
  bo: TestClient,
  route: Text,
  pans: Text,
  pillows: Text,
}

// Both loads are posted, and nobody has accepted. Only the pillows have pickup details.
pub fn open_market(pans_days: Days = usual_days, pillows_days: Days = usual_days) -> Market {
  (agent, ann, bo) = (signed_in("admin"), joined("Ann"), joined("Bo"))
  route = agent.send(Server.rates.add(air))
  pans_id = post(ann, route, "Pans", pans, pans_days)
  pillows_id = post(bo, route, "Pillows", pillows, pillows_days, pickup: "Dock 1")
  Market { agent, ann, bo, route, pans: pans_id, pillows: pillows_id }
}

pub fn change_route(agent: TestClient, id: Str, details: RouteDetails) {
  saved = agent.send(Server.rates.list()).first_where(route => route.id == id) else never
  _ = agent.send(Server.rates.update(id, Edit.of(saved.details, details)))
}

pub fn post(
  seller: TestClient,
  route_id: Str,
  goods: Str,
  cargo: Cargo,
  days: Days = usual_days,
  pickup: Str = "",
) -> Text {
  seller.send(Server.loads.add(LoadDetails { goods, route_id, cargo, days, pickup }))
}

pub fn change_load(seller: TestClient, id: Str, make_edit: fn(edit LoadDetails)) {
  saved = seller.send(Server.loads.one(id)).details
  var details = copy saved
  make_edit(edit details)
  _ = seller.send(Server.loads.update(id, Edit.of(saved, details)))
}

pub fn withdraw_load(seller: TestClient, id: Str) {
  seller.send(Server.loads.withdraw(id, Seen.of(seller.send(Server.loads.one(id)).details)))
}

pub fn progress(seller: TestClient, id: Str) -> Progress {
  seller.send(Server.loads.one(id)).progress
}

pub fn partner(seller: TestClient, load_id: Str, partner_id: Str) -> Partner {
  seller.send(Server.partners.ranking(load_id)).partners.first_where(it => it.id == partner_id)
    else panic("that isn't a partner")
}

pub fn accept_partner(seller: TestClient, load_id: Str, partner_id: Str) {
  seller.send(Server.partners.accept(load_id, Seen.of(partner(seller, load_id, partner_id).quote)))
}

// Declines the partner's offer, takes back the seller's own, or backs out.
pub fn decline_partner(seller: TestClient, load_id: Str, partner_id: Str) {
  seller.send(Server.partners.decline(load_id, Seen.of(partner(seller, load_id, partner_id).quote)))
}

// Both sellers accept, and this returns what they saw.
pub fn Market.agree(self) -> Quote {
  accept_partner(@ann, @pans, @pillows)
  accept_partner(@bo, @pillows, @pans)
  partner(@ann, @pans, @pillows).quote
}

pub fn Market.move_loads(self, route: Str) {
  change_load(@ann, @pans, load => load.route_id = route)
  change_load(@bo, @pillows, load => load.route_id = route)
}

pub fn Market.accepted_by(self) -> AcceptedBy { partner(@ann, @pans, @pillows).accepted_by }

// Both sellers accept, and this returns what the desk then shows.
pub fn Market.on_desk(self) -> Seen<Booking> {
  key = @agree().key()
  requests = @agent.send(Server.desk.requests())
  Seen.of(requests.first_where(it => it.booking.quote.key() == key)?.booking else never)
}

// For a quote that needn't be on the desk, and whose heavy load has no pickup details.
pub fn booked(quote: Quote, bulky_pickup: Str = "") -> Seen<Booking> {
  Seen.of(Booking { quote, heavy_pickup: "", bulky_pickup })
}

pub fn confirming(seen: Seen<Booking>, day: Int = 12) -> ExportCall<Int> {
  Server.desk.confirm(seen, january(day), "Deliver to dock 2.")
}

// Both sellers accept, and the agent confirms. Returns the shipment's number.
pub fn Market.confirm(self, day: Int = 12) -> Int { @agent.send(confirming(@on_desk(), day)) }

// The market that scenes start in, and what people do there until a pair is confirmed.
import calls { Edit, Seen }
import server/scenarios { TestClient, move_clock }
import ../../share/calendar { Days }
import ../../share/freight { Cargo }
import ../desk { Booking }
import ../loads { LoadDetails, Progress }
import ../partners { AcceptedBy, Partner }
import ../quotes { Quote }
import ../rates { RouteDetails }
import ./samples { air, from_to, march, mid_january, pans, pillows }
import ./users { joined, signed_in }

// Ann's pans and Bo's pillows, on one route.
pub data Market {
  agent: TestClient,
  ann: TestClient,
  bo: TestClient,
  route: Text,
  pans: Text,
  pillows: Text,
}

pub fn open_market() -> Market {
  (agent, ann, bo) = (signed_in("admin"), joined("ann"), joined("bo"))
  route = agent.send(Server.rates.add(air))
  (pans_id, pillows_id) =
    (post(ann, route, "Pans", pans), post(bo, route, "Pillows", pillows, from_to(3, 12)))
  Market { agent, ann, bo, route, pans: pans_id, pillows: pillows_id }
}

// The owner's cases start here. It's January 9, and both loads' days began before that.
pub fn january_market() -> Market {
  move_clock(-24h * 51)
  (agent, ann, bo) = (signed_in("admin"), joined("Ann"), joined("Bo"))
  route = agent.send(Server.rates.add(air))
  (pans_id, pillows_id) =
    (post(ann, route, "Pans", pans, mid_january), post(bo, route, "Pillows", pillows, mid_january))
  change_load(bo, pillows_id, load => load.pickup = "Dock 1")
  Market { agent, ann, bo, route, pans: pans_id, pillows: pillows_id }
}

pub fn change_route(agent: TestClient, id: Str, details: RouteDetails) {
  saved = agent.send(Server.rates.list()).first_where(route => route.id == id) else never
  _ = agent.send(Server.rates.update(id, Edit.of(saved.details, details)))
}

pub fn post(
  seller: TestClient,
  route_id: Str,
  goods: Str,
  cargo: Cargo,
  days: Days = from_to(1, 9),
) -> Text {
  seller.send(Server.loads.add(LoadDetails { goods, route_id, cargo, days }))
}

pub fn change_load(seller: TestClient, id: Str, make_edit: fn(edit LoadDetails)) {
  saved = seller.send(Server.loads.one(id)).details
  var details = copy saved
  make_edit(edit details)
  _ = seller.send(Server.loads.update(id, Edit.of(saved, details)))
}

pub fn withdraw_load(seller: TestClient, id: Str) {
  seller.send(Server.loads.withdraw(id, Seen.of(seller.send(Server.loads.one(id)).details)))
}

pub fn progress(seller: TestClient, id: Str) -> Progress {
  seller.send(Server.loads.one(id)).progress
}

pub fn partner(seller: TestClient, load_id: Str, partner_id: Str) -> Partner {
  seller.send(Server.partners.ranking(load_id)).partners.first_where(it => it.id == partner_id)
    else panic("that isn't a partner")
}

pub fn accept_partner(seller: TestClient, load_id: Str, partner_id: Str) {
  seller.send(Server.partners.accept(load_id, Seen.of(partner(seller, load_id, partner_id).quote)))
}

// Declines the partner's offer, takes back the seller's own, or backs out.
pub fn decline_partner(seller: TestClient, load_id: Str, partner_id: Str) {
  seller.send(Server.partners.decline(load_id, Seen.of(partner(seller, load_id, partner_id).quote)))
}

// Both sellers accept, and this returns what they saw.
pub fn Market.agree(self) -> Quote {
  accept_partner(@ann, @pans, @pillows)
  accept_partner(@bo, @pillows, @pans)
  partner(@ann, @pans, @pillows).quote
}

pub fn Market.move_loads(self, route: Str) {
  change_load(@ann, @pans, load => load.route_id = route)
  change_load(@bo, @pillows, load => load.route_id = route)
}

pub fn Market.accepted_by(self) -> AcceptedBy { partner(@ann, @pans, @pillows).accepted_by }

// For a pair whose loads have no pickup details.
pub fn booked(quote: Quote) -> Seen<Booking> {
  Seen.of(Booking { quote, heavy_pickup: "", bulky_pickup: "" })
}

pub fn confirming(quote: Quote, day: Int = 5) -> calls.ExportCall<Int> {
  Server.desk.confirm(booked(quote), march(day), "Deliver to dock 2.")
}

// Both sellers accept, and this returns what the desk then shows.
pub fn on_desk(m: Market) -> Seen<Booking> {
  key = m.agree().key()
  requests = m.agent.send(Server.desk.requests())
  Seen.of(requests.first_where(it => it.booking.quote.key() == key)?.booking else never)
}

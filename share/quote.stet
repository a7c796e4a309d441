// A pair's terms, as the page shows them.
import ./calendar { Days }
import ./freight { Bill, Cargo, Side, Tariff }
import ./lane { Lane, TransitDays }

// This is all that a seller learns of a partner's load.
pub data QuotedLoad { id: Text, goods: Text, seller: Text, cargo: Cargo }

// A decision sends this back, so that it's refused if any of these has changed since it was shown.
// It has the lane as well as the route, since a route that its loads have left can be redirected.
pub data Quote {
  heavy: QuotedLoad,
  bulky: QuotedLoad,
  route_id: Text,
  lane: Lane,
  transit_days: TransitDays,
  tariff: Tariff,
  days: Days,
  bill: Bill,
}

pub fn Quote.key(self) -> (Text, Text) { (@heavy.id, @bulky.id) }

pub fn Quote.load(self, side: Side) -> QuotedLoad {
  if side is :heavy { @heavy } else { @bulky }
}

// Returns none if the load isn't one of the two.
pub fn Quote.side_of(self, load_id: Str) -> Side? {
  if @heavy.id == load_id { return :heavy }
  if @bulky.id == load_id { :bulky } else { none }
}

// The rows that the server saves. A form shows the message that follows each `where`.
import time { Date }
import ../share/calendar { Days }
import ../share/freight { Bill, Cargo, Measurements, Share, Side, Tariff }
import ../share/lane { Lane, TransitDays }

pub type UserName = Text
  where not it.is_blank() and it.char_count() <= 100, "Enter a name of up to 100 characters."

// ## Routes

pub data Route { lane: Lane, tariff: Tariff, transit_days: TransitDays, is_open: Bool = true }

// ## Loads

pub type Goods = Text
  where not it.is_blank() and it.char_count() <= 80,
    "Say what the goods are, in up to 80 characters."

pub type Note = Text where it.char_count() <= 500, "Keep this to 500 characters."

pub type Reason = Text
  where not it.is_blank() and it.char_count() <= 500, "Give a reason, in up to 500 characters."

pub type LoadStatus = open | withdrawn | shipped(number: Int)

pub data Load {
  seller_id: Text,
  goods: Goods,
  route_id: Text,
  cargo: Cargo,
  days: Days,
  status: LoadStatus = :open,
}

// Where the agent collects a load, and whom to call.
pub data Pickup { details: Note }

// ## Pairs of loads

// A load, at the size that it had when a pair was priced.
pub data Party { load_id: Text, seller_id: Text, cargo: Cargo }

// All the figures that two sellers are asked to accept.
pub data Terms {
  heavy: Party,
  bulky: Party,
  route_id: Text,
  tariff: Tariff,
  days: Days,
  bill: Bill,
} where heavy.load_id != bulky.load_id and heavy.seller_id != bulky.seller_id

pub fn Terms.has_load(self, load_id: Str) -> Bool {
  @heavy.load_id == load_id or @bulky.load_id == load_id
}

pub fn Terms.party(self, side: Side) -> Party {
  if side is :heavy { @heavy } else { @bulky }
}

// These three take the id of one of the pair's loads.
pub fn Terms.side_of(self, load_id: Str) -> Side {
  if @heavy.load_id == load_id { :heavy } else { :bulky }
}

pub fn Terms.partner_of(self, load_id: Str) -> Party { @party(@side_of(load_id).other()) }

pub fn Terms.share_of(self, load_id: Str) -> Share {
  claim if @has_load(load_id) { half_for_load(self, load_id) == result }

  @bill.share(@side_of(load_id))
}

// Whose half of a bill is whose, for the claims about what a seller is shown or mailed.
pub spec fn half_for_load(terms: Terms, load_id: Str) -> Share? {
  if load_id == terms.bulky.load_id { return terms.bill.bulky }
  if load_id == terms.heavy.load_id { terms.bill.heavy } else { none }
}

pub spec fn half_for_seller(terms: Terms, seller_id: Str) -> Share? {
  if seller_id == terms.bulky.seller_id { return terms.bill.bulky }
  if seller_id == terms.heavy.seller_id { terms.bill.heavy } else { none }
}

// The ids of the heavy load and the bulky one.
pub type PairKey = (Text, Text)

pub fn Terms.key(self) -> PairKey { (@heavy.load_id, @bulky.load_id) }

// Terms that one seller has accepted, or both have. Canceling an acceptance removes the row.
pub data Pairing { terms: Terms, heavy_accepted: Bool = false, bulky_accepted: Bool = false }

pub fn Pairing.is_agreed(self) -> Bool { @heavy_accepted and @bulky_accepted }

// The seller who is waiting for the other to accept.
pub fn Pairing.offered_by(self) -> Text? {
  if @heavy_accepted == @bulky_accepted { return none }
  if @heavy_accepted { @terms.heavy.seller_id } else { @terms.bulky.seller_id }
}

pub fn Pairing.is_accepted_for(self, load_id: Str) -> Bool {
  if @terms.side_of(load_id) is :heavy { @heavy_accepted } else { @bulky_accepted }
}

pub fn Pairing.accept(edit self, side: Side) {
  if side is :heavy { @heavy_accepted = true } else { @bulky_accepted = true }
}

// What a shipment's two sellers and its agent were called when it was confirmed.
pub data Names { heavy: Text, bulky: Text, agent: Text }

// What an agent has confirmed. It keeps its own figures, so a later rate doesn't change it.
pub data Shipment {
  terms: Terms,
  departs: Date,  // as it was confirmed, which `stages.leaving_day` brings up to date
  transit_days: TransitDays,
  instructions: Note,
  agent_id: Text,
  names: Names? = none,  // This is none if it was confirmed before names were kept.
} where terms.days.has(departs)

// `agent` is what they were called when they called it off.
pub type Ending =
  | finalized(bill: Bill)
  | refused(side: Side)
  | called_off(agent: Text, reason: Reason)

pub type DaysLater = Int where 1 <= it <= 14, "Enter a whole number of days, from 1 to 14."

// The day that a shipment was last put off to, and why.
pub data PutOff { departs: Date, reason: Reason }

// All that happens to a shipment after it's confirmed. An approval is the bill that was approved.
pub data Weighing {
  measured: Measurements = Measurements {},
  heavy_approved: Bill? = none,
  bulky_approved: Bill? = none,
  ending: Ending? = none,
  put_off: PutOff? = none,
}

pub fn Weighing.approved(self, side: Side) -> Bill? {
  if side is :heavy { @heavy_approved } else { @bulky_approved }
}

// ## Updates

pub type News =
  | offered
  | agreed
  | confirmed
  | canceled
  | weighed
  | needs_approval
  | finalized
  | called_off
  | put_off

// Something that has happened to one of a seller's loads, in the words that they're shown.
pub data Update { at: Moment, load_id: Text, news: News, text: Text }

// An offer for `load_id` that came too soon after other mail about that load. `id` sorts by age.
pub data UnmailedOffer { id: Text, load_id: Text, due: Moment }

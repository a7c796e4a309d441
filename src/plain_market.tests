// The market as NOTES.md describes it, in plain lists, for busy_market.tests to compare the server
// with. Its only code in common with the server is the bill's, which is proved. A method that
// returns a Bool says whether the server should accept that request.
import time { Date }
import ../share/calendar { Days }
import ../share/freight { Bill, Cargo, Measurements, Money, Side }
import ../share/quote { Quote, QuotedLoad }
import ./loads { LoadDetails, Progress }
import ./partners { AcceptedBy }
import ./rates { RouteDetails }
import ./records { LoadStatus }
import ./stages { Stage }

pub data PlainLoad { id: Text, seller: Text, details: LoadDetails, status: LoadStatus = :open }

// A quote, and the loads whose sellers have accepted it.
pub data Deal { quote: Quote, accepted_for: List<Text> }

fn Deal.has(self, id: Str) -> Bool { @quote.heavy.id == id or @quote.bulky.id == id }
fn Deal.is_for(self, quote: Quote) -> Bool { @has(quote.heavy.id) and @has(quote.bulky.id) }
pub fn Deal.is_agreed(self) -> Bool { @accepted_for.size == 2 }

pub data PlainShipment {
  quote: Quote,
  departs: Date,
  measured: Measurements = Measurements {},
  approved_by: List<Text> = [],
  ended: Stage? = none,
  earlier_days: List<Date> = [],  // each day that it was put off from
}

pub data PlainMarket {
  today: Date,
  routes: Map<Text, RouteDetails> = Map(),
  loads: Map<Text, PlainLoad> = Map(),  // in the order that they were posted
  deals: List<Deal> = [],
  shipments: List<PlainShipment> = [],  // The first is number 1001.
}

// ## What people see

pub fn PlainMarket.load(self, id: Str) -> PlainLoad { @loads.get(id) else never }
pub fn PlainMarket.route(self, id: Str) -> RouteDetails { @routes.get(id) else never }

fn PlainMarket.is_held(self, id: Str) -> Bool { @deals.any(it => it.has(id) and it.is_agreed()) }

fn quoted(load: PlainLoad) -> QuotedLoad {
  QuotedLoad {
    id: load.id,
    goods: load.details.goods,
    seller: load.seller,
    cargo: load.details.cargo,
  }
}

fn PlainMarket.quote(self, heavy: PlainLoad, bulky: PlainLoad) -> Quote? {
  if @deals.first_where(it => it.quote.heavy.id == heavy.id and it.quote.bulky.id == bulky.id)
      is some(deal) {
    return deal.quote
  }

  (a, b) = (heavy.details, bulky.details)
  RouteDetails { lane, tariff, transit_days, is_open } = @route(a.route_id)
  if not is_open or a.route_id != b.route_id or heavy.seller == bulky.seller { return none }
  if [heavy, bulky].any(it => it.status != :open or @is_held(it.id)) { return none }
  if tariff.kind(a.cargo) != :heavy or tariff.kind(b.cargo) != :bulky { return none }

  (first, last) = (max(a.days.first, b.days.first), min(a.days.last, b.days.last))
  bill = tariff.split(a.cargo, b.cargo)
  if last < first or last < @today or bill.saving() == 0 { return none }
  Quote {
    heavy: quoted(heavy),
    bulky: quoted(bulky),
    route_id: a.route_id,
    lane,
    transit_days,
    tariff,
    days: Days { first, last },
    bill,
  }
}

pub fn PlainMarket.ranking(self, id: Str) -> List<Quote> {
  own = @load(id)
  @loads.values()
    .filter_map(other => if @quote(own, other) is some(quote) {
      some(quote)
    } else {
      @quote(other, own)
    })
    .sorted_by(quote => -quote.bill.saving().units)
}

pub fn PlainMarket.accepted_by(self, id: Str, quote: Quote) -> AcceptedBy {
  deal = @deals.first_where(it => it.is_for(quote)) else return :nobody
  if deal.is_agreed() { :both } else if deal.accepted_for[0] == id { :you } else { :them }
}

pub fn PlainMarket.progress(self, load: PlainLoad) -> Progress {
  if load.status is :shipped(number) {
    shipment = @shipments[number - 1001]
    if shipment.awaited().has(load.seller) { return :needs_approval(number) }
    return if shipment.stage() is :called_off { :called_off(number) } else { :shipped(number) }
  }

  if load.status is :withdrawn { return :withdrawn }
  if load.details.days.last < @today { return :expired }
  if not @route(load.details.route_id).is_open { return :route_closed }
  accepted_by = @ranking(load.id).map(quote => @accepted_by(load.id, quote))
  if accepted_by.has(:both) { return :agreed }
  if accepted_by.has(:them) {
    :has_offer
  } else if accepted_by.has(:you) {
    :offered
  } else {
    :looking
  }
}

// ## What sellers do

pub fn PlainMarket.may_post(self, details: LoadDetails) -> Bool {
  @route(details.route_id).is_open and @today <= details.days.last
}

pub fn PlainMarket.change(edit self, id: Str, details: LoadDetails) -> Bool {
  was = @load(id)
  if was.status != :open or not @may_post(details) { return false }
  is_same = details.goods == was.details.goods
    and details.cargo == was.details.cargo
    and details.route_id == was.details.route_id
  @deals.retain(it => {
    accepted = it.quote.days.first.through(it.quote.days.last)
    has_its_days =
      accepted.all(day => day < @today or details.days.first <= day <= details.days.last)
    not it.has(id) or (is_same and has_its_days)
  })

  @loads[id] = PlainLoad { ..was, details }
  true
}

pub fn PlainMarket.withdraw(edit self, id: Str) -> Bool {
  was = @load(id)
  if was.status != :open { return false }
  @deals.retain(it => not it.has(id))
  @loads[id] = PlainLoad { ..was, status: :withdrawn }
  true
}

pub fn PlainMarket.accept(edit self, id: Str, quote: Quote) -> Bool {
  if not @ranking(id).has(quote) { return false }
  var deal = @deals.first_where(it => it.is_for(quote)) else Deal { quote, accepted_for: [] }
  if not deal.accepted_for.has(id) { deal.accepted_for.push(id) }
  @deals.retain(it => not it.is_for(quote))
  if deal.is_agreed() {
    @deals.retain(it => not it.has(quote.heavy.id) and not it.has(quote.bulky.id))
  }

  @deals.push(deal)
  true
}

// Declining what's already off does nothing, and isn't an error.
pub fn PlainMarket.decline(edit self, id: Str, quote: Quote) -> Bool {
  if @load(id).status != :open or @deals.any(it => it.is_for(quote) and it.quote != quote) {
    return false
  }

  @deals.retain(it => not it.is_for(quote))
  true
}

// ## What agents and time do

pub fn PlainMarket.change_route(edit self, id: Str, details: RouteDetails) {
  was = @route(id)
  if not details.is_open
      or details.tariff != was.tariff
      or details.transit_days > was.transit_days {
    @deals.retain(it => it.quote.route_id != id)
  }

  for edit deal in @deals {
    if deal.quote.route_id == id { deal.quote.transit_days = details.transit_days }
  }

  @routes[id] = details
}

pub fn PlainMarket.turn_down(edit self, quote: Quote) -> Bool {
  at = @deals.find_where(it => it.quote == quote and it.is_agreed()) else return false
  @deals.remove(at)
  true
}

pub fn PlainMarket.confirm(edit self, quote: Quote, departs: Date) -> Bool {
  if departs < max(@today, quote.days.first) or quote.days.last < departs { return false }
  at = @deals.find_where(it => it.quote == quote and it.is_agreed()) else return false
  @deals.remove(at)
  @shipments.push(PlainShipment { quote, departs })
  for id in [quote.heavy.id, quote.bulky.id] {
    @loads[id] = PlainLoad { ..@load(id), status: :shipped(1000 + @shipments.size) }
  }

  true
}

pub fn PlainMarket.begin_day(edit self, today: Date) {
  @today = today
  @deals.retain(it => today <= it.quote.days.last)
}

// ## Weighing

fn PlainShipment.new_bill(self) -> Bill? {
  @quote.tariff.split(try @measured.heavy, try @measured.bulky)
}

// The sellers who are asked, and haven't answered.
fn PlainShipment.awaited(self) -> List<Text> {
  bill = @new_bill() else return []
  var asked = List<Text>()
  if bill.heavy.pays > @quote.bill.heavy.pays { asked.push(@quote.heavy.seller) }
  if bill.bulky.pays > @quote.bill.bulky.pays { asked.push(@quote.bulky.seller) }
  asked.filter(seller => @ended is none and not @approved_by.has(seller))
}

pub fn PlainShipment.stage(self) -> Stage {
  if @ended is some(stage) { return stage }
  if @new_bill() is none { return :to_weigh }
  if @awaited().is_empty() { :ready_to_finalize } else { :awaiting_approval }
}

// What's in this seller's list, or none if the shipment isn't theirs.
pub fn PlainShipment.charge_for(self, seller: Str) -> Money? {
  if seller != @quote.heavy.seller and seller != @quote.bulky.seller { return none }
  if @stage() is :called_off { return some(0) }
  bill = if @stage() is :final { @new_bill() else never } else { @quote.bill }
  if seller == @quote.heavy.seller { bill.heavy.pays } else { bill.bulky.pays }
}

pub fn PlainShipment.measure(edit self, side: Side, cargo: Cargo) -> Bool {
  if @ended is not none { return false }
  was = copy @measured
  if side is :heavy { @measured.heavy = cargo } else { @measured.bulky = cargo }
  if @measured != was { @approved_by.clear() }
  true
}

// Approving again does nothing, and isn't an error.
pub fn PlainShipment.approve(edit self, seller: Str, seen: Measurements) -> Bool {
  if @ended is not none or seen != @measured { return false }
  if @awaited().has(seller) { @approved_by.push(seller) }
  @approved_by.has(seller)
}

pub fn PlainShipment.refuse(edit self, seller: Str, seen: Measurements) -> Bool {
  seen == @measured and @awaited().has(seller) and @call_off()
}

pub fn PlainShipment.finalize(edit self, seen: Measurements) -> Bool {
  if seen != @measured or @stage() is not :ready_to_finalize { return false }
  @ended = :final
  true
}

pub fn PlainShipment.call_off(edit self) -> Bool {
  if @ended is not none { return false }
  @ended = :called_off
  true
}

pub fn PlainShipment.put_off(edit self, seen: Date, days: Int, today: Date) -> Bool {
  new_day = @departs.plus_days(days) else never
  if @ended is not none or seen != @departs { return false }
  if new_day < today or @quote.days.last < new_day { return false }
  @earlier_days.push(@departs)
  @departs = new_day
  true
}

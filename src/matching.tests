// The search, against a plain one in whole numbers that shares none of its code.
import sim
import ../share/freight { Cargo, CubicMeters, Rate, Tariff, Tenths }
import ../share/lane { Lane }
import ./records { Pairing }
import ./helpers/samples { from_to, january }

type Few = Int where 0 <= it <= 3

// Sizes come in steps of 100 kg and 1 m³, so that savings tie. The scraps that are added to those
// make others differ by a cent, or come to less than one.
data Posting {
  seller: Few,
  route: Few,
  kilos: Few,
  volume: Few,
  scrap_tenths: Few,
  scrap_liters: Few,
  first: Few,
  length: Few,
  is_open: Bool,
}

fn Posting.tenths(self) -> Int { 1_000 * (@kilos + 1) + @scrap_tenths }
fn Posting.liters(self) -> Int { 1_000 * (@volume + 1) + @scrap_liters }
fn Posting.days(self) -> List<Int> { List.filled_by(@length + 1, i => @first + 1 + i) }

fn Posting.load(self) -> Load {
  Load {
    seller_id: "seller {@seller}",
    goods: "Goods",
    route_id: "route {@route / 3}",
    cargo: Cargo { weight: Tenths.units(@tenths()), volume: CubicMeters.units(@liters()) },
    days: from_to(@first + 1, @first + 1 + @length),
    status: if @is_open { :open } else { :withdrawn },
  }
}

// Loads are named by their places among the postings, and days by their dates in January.
data Accepted { heavy: Int, bulky: Int, days: List<Int>, by_both: Bool }

data PlainMarket { postings: List<Posting>, tariff: Tariff, accepted: List<Accepted> = [] }

// What a load is offered. `saving` is the pair's, and like `pays`, it's in cents.
data Offer { partner: Int, saving: Int, pays: Int, days: List<Int> }

fn PlainMarket.cents(self, loads: [Posting]) -> Int {
  grams = max(loads.sum(it => it.tenths() * 100), loads.sum(it => it.liters() * @tariff.conversion))
  (grams * @tariff.rate.units).ceil_div(1_000)
}

// Positive for a heavy load, and negative for a bulky one.
fn PlainMarket.excess_grams(self, load: Posting) -> Int {
  load.tenths() * 100 - load.liters() * @tariff.conversion
}

fn PlainMarket.holder(self, i: Int) -> Accepted? {
  @accepted.first_where(it => it.by_both and (it.heavy == i or it.bulky == i))
}

fn PlainMarket.offer(self, i: Int, j: Int, today: Int) -> Offer? {
  (own, other) = (@postings[i], @postings[j])
  if not (own.is_open and other.is_open) or own.days().all(day => day < today) { return none }
  if own.seller == other.seller or own.route / 3 != other.route / 3 { return none }
  if @excess_grams(own) * @excess_grams(other) >= 0 { return none }

  accepted =
    @accepted.first_where(it => (it.heavy, it.bulky) == (i, j) or (it.heavy, it.bulky) == (j, i))
  days = accepted?.days else own.days().filter(day => other.days().has(day))
  if accepted?.by_both != true {
    if @holder(i) is not none or @holder(j) is not none or days.all(day => day < today) {
      return none
    }
  }

  saving = @cents([own]) + @cents([other]) - @cents([own, other])
  if saving == 0 { return none }
  own_saving = if @excess_grams(own) > 0 { saving / 2 } else { saving - saving / 2 }
  Offer { partner: j, saving, pays: @cents([own]) - own_saving, days }
}

// This keeps taking the first of the best that are left.
fn PlainMarket.ranking(self, i: Int, today: Int) -> List<Offer> {
  var left = List.filled_by(@postings.size, j => @offer(i, j, today)).filter_map(it => it)
  var ranking = List<Offer>()
  while left.find_where(it => left.all(other => other.saving <= it.saving)) is some(best) {
    ranking.push(left.remove(best))
  }

  ranking
}

// On January 1, sellers accept some of the pairs. An offer may have fewer days than its loads do,
// as it has if they've since gained some.
fn PlainMarket.accept_some(edit self) {
  for heavy, posting in copy @postings {
    if @excess_grams(posting) <= 0 { continue }
    for bulky in 0..@postings.size {
      var days = @offer(heavy, bulky, 1)?.days else continue
      if Sim.below(2) == 0 { continue }
      if days.size > 1 and Sim.below(2) == 0 { _ = days.pop() }
      by_both = Sim.below(3) == 0
      if by_both {
        @accepted.retain(it => it.heavy != heavy and it.bulky != bulky)
      }

      @accepted.push(Accepted { heavy, bulky, days, by_both })
    }
  }
}

fn id_at(i: Int) -> Text { i.zero_pad(6) }

fn PlainMarket.party(self, i: Int) -> Party {
  Load { seller_id, cargo, .. } = @postings[i].load()
  Party { load_id: id_at(i), seller_id, cargo }
}

fn PlainMarket.saved(self) -> State {
  var db = State {}
  lane = Lane { origin: "Here", destination: "There", mode: :air }
  for id in ["route 0", "route 1"] {
    db.routes.insert(id, Route { lane, tariff: @tariff, transit_days: 1 })
  }

  for i, posting in @postings { db.loads.insert(id_at(i), posting.load()) }
  for accepted in @accepted {
    (heavy, bulky) = (@party(accepted.heavy), @party(accepted.bulky))
    terms = Terms {
      heavy,
      bulky,
      route_id: @postings[accepted.heavy].load().route_id,
      tariff: @tariff,
      days: from_to(accepted.days[0], accepted.days[accepted.days.size - 1]),
      bill: @tariff.split(heavy.cargo, bulky.cargo),
    }

    db.pairings.insert(terms.key(), Pairing {
      terms,
      heavy_accepted: true,
      bulky_accepted: accepted.by_both,
    })
  }

  db
}

fn as_offer(terms: Terms, id: Str) -> Offer {
  Offer {
    partner: terms.partner_of(id).load_id.to_int() else never,
    saving: terms.bill.saving().units,
    pays: terms.share_of(id).pays.units,
    days: terms.days.first.through(terms.days.last).map(date => Int(date.day)),
  }
}

test "the ranking matches a plain search" (postings: List<Posting>, late: Few, rate: Rate) {
  tariff = each(
    Tariff { rate: 1, conversion: 100 },
    Tariff { rate: 0.01, conversion: 100 },
    Tariff { rate, conversion: 167 },
  )
  var plain = PlainMarket { postings, tariff }
  if each(false, true) { plain.accept_some() }

  db = plain.saved()
  for i, posting in postings[..min(postings.size, 10)] {
    found = options(db, id_at(i), posting.load(), january(late + 1))
    expect found.map(terms => as_offer(terms, id_at(i))) == plain.ranking(i, late + 1)
  }
}

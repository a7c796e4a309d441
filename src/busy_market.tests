// Three sellers and an agent act at random on two routes as the days go by, often on a quote that
// they saw some time ago. A plain market says which requests succeed, and what everyone then sees.
import calls { CallError, Edit, Seen }
import random
import time { Date }
import server/scenarios { TestClient, wait }
import ../share/calendar { Days }
import ../share/freight { Cargo, Measurements, Side, Tariff }
import ../share/quote { Quote }
import ./desk
import ./loads { LoadDetails, Progress }
import ./main { play }
import ./partners
import ./plain_market { PlainLoad, PlainMarket }
import ./rates
import ./records { DaysLater }
import ./shipments
import ./weighings
import ./helpers/outages { while_down }
import ./helpers/samples { air, from_to, january, lampshades, pans, pillows, to_denver }
import ./helpers/trading { booked, change_load, change_route, post, withdraw_load }
import ./helpers/users { joined, signed_in }

with scenarios

type Action =
  | post
  | rename
  | resize
  | move
  | redate
  | start_today
  | withdraw
  | accept
  | decline
  | confirm
  | turn_down
  | reprice
  | retime
  | close
  | reopen
  | pass_time

// How often each is chosen. Most pairs need a quiet spell to get as far as a shipment.
table Action.weight(self) -> Int {
  :accept                                => 24
  :post                                  => 12
  :confirm                               => 8
  :start_today or :pass_time             => 4
  :move or :redate or :retime or :reopen => 3
  :rename or :resize or :decline         => 2
  else                                   => 1
}

// What can be done to a shipment, with how often each is chosen.
table Step | weight: Int {
  measure  | 12
  approve  | 12
  finalize | 5
  refuse   | 2
  call_off | 1
}

// The last of these is heavy at one conversion, and bulky at the other.
const cargoes = [
  pans,
  pillows,
  Cargo { weight: 900, volume: 1 },
  lampshades,
  Cargo { weight: 180, volume: 1 },
]

const tariffs = [
  air.tariff,
  Tariff { rate: 4.01, conversion: 167 },
  Tariff { rate: 4, conversion: 199 },
]

data Scene {
  agent: TestClient,
  sellers: Map<Text, TestClient>,  // by name
  plain: PlainMarket,
  rng: random.Rng,
  shown: List<Quote> = [],                   // all that anyone has been shown, with the newest last
  measured: List<(Int, Measurements)> = [],  // the same, by shipment number
}

fn Scene.new(seed: Int) -> Scene {
  (agent, sellers) =
    (signed_in("admin"), Map.of(["Ann", "Bo", "Cy"], name => (Text(name), joined(name))))
  var plain = PlainMarket { today: january(9) }
  for route in [air, to_denver] { plain.routes[agent.send(Server.rates.add(route))] = route }
  Scene { agent, sellers, plain, rng: random.new(u64(seed)) }
}

fn Scene.seller(self, name: Str) -> TestClient { @sellers.get(name) else never }

fn pick<T: Copy>(edit rng: random.Rng, choices: [T]) -> T { choices[rng.below(choices.size)] }

fn Scene.day_near_today(edit self) -> Date { @plain.today.plus_days(@rng.below(4) - 1) else never }

fn Scene.some_days(edit self) -> Days {
  first = @day_near_today()
  Days { first, last: first.plus_days(@rng.below(5)) else never }
}

// The first route is the busier.
fn Scene.some_route(edit self) -> Text { @plain.routes.keys()[@rng.below(3) / 2] }

// Usually what's on the screen, and otherwise one of the last few that were.
fn Scene.some_quote(edit self, current: [Quote], is_wanted: fn(Quote) -> Bool) -> Quote? {
  @shown.extend(current)
  if not current.is_empty() and @rng.below(4) > 0 { return pick(edit @rng, current) }
  @shown.filter(is_wanted).reversed().get(@rng.below(6))
}

// A broken rule would be answered with a 500, and not with a refusal.
fn is_granted(request: fn() fails CallError) -> Bool {
  request() catch e {
    expect e.kind is :invalid or e.code == "changed_elsewhere"
    return false
  }

  true
}

// Usually one that has an offer or else a partner, since little happens to the others.
fn Scene.some_load(edit self) -> PlainLoad? {
  all = @plain.loads.values()
  with_offers = all.filter(it => @plain.progress(it) is :has_offer | :agreed)
  with_partners = all.filter(it => not @plain.ranking(it.id).is_empty())
  choices = pick(edit @rng, [
    with_offers,
    with_offers,
    with_offers,
    with_partners,
    with_partners,
    with_partners,
    all,
  ])
  if choices.is_empty() { none } else { pick(edit @rng, choices) }
}

fn Scene.act(edit self, action: Action) {
  match action {
    :post => @post()
    :confirm | :turn_down => @decide(action)
    :reprice | :retime | :close | :reopen => @change_a_route(action)
    :pass_time => @pass_time()
    else => if @some_load() is some(load) { @act_on(load, action) }
  }
}

fn Scene.post(edit self) {
  name = pick(edit @rng, @sellers.keys())
  seller = @seller(name)
  details = LoadDetails {
    goods: "Goods",
    route_id: @some_route(),
    cargo: pick(edit @rng, cargoes),
    days: @some_days(),
  }

  if not @plain.may_post(details) {
    expect seller.send(Server.loads.add(details)) fails e and e.kind is :invalid
    return
  }

  _ = @post_as(name, details)
}

fn Scene.post_as(edit self, name: Str, details: LoadDetails) -> Text {
  id = @seller(name).send(Server.loads.add(details))
  @plain.loads[id] = PlainLoad { id, seller: name, details }
  id
}

fn Scene.act_on(edit self, load: PlainLoad, action: Action) {
  (id, seller) = (load.id, @seller(load.seller))
  partners = seller.send(Server.partners.ranking(id)).partners
  expect partners.map(it => it.quote) == @plain.ranking(id)
  expect partners.all(it => it.accepted_by == @plain.accepted_by(id, it.quote))

  if action is :withdraw {
    expect is_granted(() => withdraw_load(seller, id)) == @plain.withdraw(id)
  } else if action is :accept | :decline {
    offers = partners.filter(it => it.accepted_by is :them | :both)
    current = (if offers.is_empty() { partners } else { offers }).map(it => it.quote)
    quote = @some_quote(current, it => it.heavy.id == id or it.bulky.id == id) else return
    if action is :accept {
      expect is_granted(() => seller.send(Server.partners.accept(id, Seen.of(quote))))
        == @plain.accept(id, quote)
    } else {
      expect is_granted(() => seller.send(Server.partners.decline(id, Seen.of(quote))))
        == @plain.decline(id, quote)
    }
  } else {
    var details = copy load.details
    if action is :rename {
      details.goods = Text(pick(edit @rng, ["Goods", "goods", "Goods "]))
    }

    if action is :resize { details.cargo = pick(edit @rng, cargoes) }
    if action is :move { details.route_id = @some_route() }
    if action is :redate { details.days = @some_days() }
    if action is :start_today { details.days.first = min(@plain.today, details.days.last) }
    expect is_granted(() => change_load(seller, id, it => it = copy details))
      == @plain.change(id, details)
  }
}

fn Scene.decide(edit self, action: Action) {
  agent = copy @agent
  quote = @some_quote(agent.send(Server.desk.requests()).map(it => it.booking.quote), _ => true)
    else return
  if action is :turn_down {
    expect is_granted(() => agent.send(Server.desk.turn_down(Seen.of(quote), "No.")))
      == @plain.turn_down(quote)
  } else {
    departs =
      pick(edit @rng, [quote.days.first, quote.days.last, quote.days.last, @day_near_today()])
    expect is_granted(() => {
      _ = agent.send(Server.desk.confirm(booked(quote), departs, ""))
    }) == @plain.confirm(quote, departs)
  }
}

fn Scene.change_a_route(edit self, action: Action) {
  closed = @plain.routes.keys().first_where(it => not @plain.route(it).is_open)
  id = if action is :reopen { closed else return } else { @some_route() }
  var details = @plain.route(id)
  if action is :reprice {
    details.tariff = pick(edit @rng, tariffs)
  } else if action is :retime {
    details.transit_days = 4 + @rng.below(3)
  } else {
    details.is_open = action is :reopen
  }

  change_route(@agent, id, details)
  @plain.change_route(id, details)
}

// Usually on a shipment that's unfinished, and on the measurements that it has now.
fn Scene.weigh(edit self) {
  step = pick(edit @rng, Step.all.flat_map(it => List.filled(it.weight, it)))
  all = List.filled_by(@plain.shipments.size, i => i)
  unfinished = all.filter(i => @plain.shipments[i].ended is none)
  choices = if unfinished.is_empty() or @rng.below(8) == 0 { all } else { unfinished }
  if choices.is_empty() { return }
  at = pick(edit @rng, choices)
  number = 1001 + at
  var plain = copy @plain.shipments[at]

  @measured.push((number, plain.measured))
  earlier = @measured.filter(it => it.0 == number)
  seen = if @rng.below(4) > 0 { copy plain.measured } else { pick(edit @rng, earlier).1 }
  side = pick(edit @rng, Side.all)
  load = if side is :heavy { copy plain.quote.heavy } else { copy plain.quote.bulky }
  (agent, seller) = (copy @agent, @seller(load.seller))
  match step {
    :measure => {
      cargo = @size_near(load.cargo)
      change = Edit.of(plain.measured.size(side), some(cargo))
      expect is_granted(() => {
        _ = agent.send(Server.weighings.measure(number, side, change))
      }) == plain.measure(side, cargo)
    }
    :approve => expect is_granted(
      () => seller.send(Server.weighings.approve(number, Seen.of(seen)))
    ) == plain.approve(load.seller, seen)
    :refuse => expect is_granted(() => seller.send(Server.weighings.refuse(number, Seen.of(seen))))
      == plain.refuse(load.seller, seen)
    :finalize => expect is_granted(
      () => agent.send(Server.weighings.finalize(number, Seen.of(seen)))
    ) == plain.finalize(seen)
    :call_off => expect is_granted(() => agent.send(Server.weighings.call_off(number, "No.")))
      == plain.call_off()
  }

  @plain.shipments[at] = plain
}

fn Scene.size_near(edit self, posted: Cargo) -> Cargo {
  other = pick(edit @rng, cargoes)
  pick(edit @rng, [
    posted,
    Cargo { ..posted, weight: posted.weight + 10 },
    Cargo { ..posted, volume: posted.volume + 0.1 },
    Cargo { ..posted, volume: posted.volume - 0.1 },
    other,
  ])
}

// Usually by a day or two, from the day that it has now.
fn Scene.put_off(edit self) {
  if @plain.shipments.is_empty() { return }
  at = @rng.below(@plain.shipments.size)
  var plain = copy @plain.shipments[at]
  seen =
    pick(edit @rng, [plain.departs, plain.departs, plain.earlier_days.last() else plain.departs])
  days = DaysLater.of(pick(edit @rng, [1, 1, 1, 2, 3, 14])) else never
  agent = copy @agent
  expect is_granted(
    () => agent.send(Server.weighings.put_off(1001 + at, Seen.of(seen), days, "Fog"))
  ) == plain.put_off(seen, days, @plain.today)

  @plain.shipments[at] = plain
  shown = agent.send(Server.shipments.one(1001 + at))
  expect shown.departs == plain.departs
    and shown.put_off?.first_confirmed == plain.earlier_days.first()
  expect time.days_between(shown.departs, shown.arrives) == plain.quote.transit_days
}

// Half a day passes, for some of which the server may be down.
fn Scene.pass_time(edit self) {
  if @rng.below(4) == 0 { while_down(() => wait(12h)) } else { wait(12h) }
  wait(1m)
  @plain.begin_day(time.date(Clock.now()))
}

fn Scene.compare_screens(self) {
  for name, seller in @sellers {
    expected = @plain.loads.values().filter(it => it.seller == name).reversed()
    expect seller.send(Server.loads.mine()).map(it => (it.details, it.progress))
      == expected.map(it => (it.details, @plain.progress(it)))
    expect seller.send(Server.shipments.list()).reversed().map(it => (it.stage, it.charge))
      == @plain.shipments.filter_map(it => some((it.stage(), try it.charge_for(name))))
  }

  unfinished = @plain.shipments.filter(it => it.ended is none).sorted_by(it => it.departs)
  expect @agent.send(Server.desk.unfinished())
      .map(it => (it.shipment.stage, it.shipment.departs, it.is_overdue))
    == unfinished.map(it => (it.stage(), it.departs, it.departs < @plain.today))

  requests = @agent.send(Server.desk.requests()).map(it => it.booking.quote)
  agreed = @plain.deals.filter(it => it.is_agreed())
  expect requests.size == agreed.size and agreed.all(it => requests.has(it.quote))
}

// This doesn't go by the plain market, which could share a mistake with the server.
fn Scene.check_each_load_shipped_once(self) {
  var shipped = Set<Text>()
  own_loads = @sellers.values().flat_map(seller => seller.send(Server.loads.mine()))
  for row in @agent.send(Server.shipments.list()) {
    quote = @agent.send(Server.shipments.one(row.number)).quote
    for billed in [quote.heavy, quote.bulky] {
      load = own_loads.first_where(it => it.id == billed.id) else never
      expect load.details.cargo == billed.cargo and shipment_of(load.progress) == some(row.number)
      expect load.details.route_id == quote.route_id and load.details.days.has(row.departs)
      shipped.add(billed.id)
    }
  }

  expect shipped.size >= 2
    and shipped.size == own_loads.count(load => shipment_of(load.progress) is not none)
}

fn shipment_of(progress: Progress) -> Int? {
  if progress is :shipped(number) | :needs_approval(number) | :called_off(number) {
    number
  } else {
    none
  }
}

test "whatever order people act in, each load ships once, on the terms that were accepted" {
  set_time_limit(5m)
  play(() => {
    var scene = Scene(each(1, 2, 3, 4))
    actions = Action.all.flat_map(action => List.filled(action.weight(), action))
    for _ in 0..10 { scene.post() }
    for _ in 0..250 {
      scene.act(pick(edit scene.rng, actions))
      scene.weigh()
      scene.compare_screens()
    }

    scene.check_each_load_shipped_once()
    statements = scene.agent.send(Server.shipments.list())
      .reversed()
      .map(row => scene.agent.send(Server.shipments.one(row.number)))
    expect statements.map(it => (it.quote, it.departs))
      == scene.plain.shipments.map(it => (it.quote, it.departs))
    expect statements.map(it => it.weighing?.measured)
      == scene.plain.shipments.map(it => some(it.measured))
  })
}

// Few pairs get as far as a shipment above, so this one is taken straight there.
fn Scene.ship(edit self, heavy_seller: Str, bulky_seller: Str) {
  days = from_to(9, 17)
  details = LoadDetails { goods: "Goods", route_id: @some_route(), cargo: pans, days }
  heavy = @post_as(heavy_seller, details)
  bulky =
    @post_as(bulky_seller, LoadDetails { ..details, cargo: pick(edit @rng, [pillows, lampshades]) })
  quote = copy @plain.ranking(heavy)[0]
  for (name, id) in [(heavy_seller, heavy), (bulky_seller, bulky)] {
    @seller(name).send(Server.partners.accept(id, Seen.of(quote)))
    expect @plain.accept(id, quote)
  }

  departs = january(9 + @rng.below(9))
  _ = @agent.send(Server.desk.confirm(booked(quote), departs, ""))
  expect @plain.confirm(quote, departs)
}

test "however shipments are weighed and put off, each is billed as it was measured and approved" {
  set_time_limit(5m)
  play(() => {
    var scene = Scene(each(1, 2))
    for _ in 0..4 {
      for (heavy, bulky) in [("Ann", "Bo"), ("Bo", "Cy"), ("Cy", "Ann")] {
        scene.ship(heavy, bulky)
      }
    }

    for i in 0..300 {
      if i % 30 == 0 {
        scene.act(pick(edit scene.rng, [Action.reprice, Action.close, Action.pass_time]))
      }

      if i % 3 == 0 { scene.put_off() }
      scene.weigh()
      scene.compare_screens()
    }

    scene.check_each_load_shipped_once()
    shipments = scene.plain.shipments
    expect shipments.any(it => it.stage() is :final and not it.approved_by.is_empty())
    expect shipments.any(it => it.stage() is :called_off)
    expect shipments.any(it => it.earlier_days.size > 1)
  })
}

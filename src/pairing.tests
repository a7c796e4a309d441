import calls { Seen }
import random
import server/scenarios { TestClient, kill, start, wait }
import ../share/freight { Cargo, Tariff }
import ./account { joined }
import ./desk { confirming }
import ./loads { change_load, pans, pillows, post, progress, withdraw_load }
import ./main { play }
import ./partners { Market, lampshades, open_market }
import ./quotes { Quote }
import ./rates { RouteDetails, air, change_route }
import ./shipments
import ./updates { is_off, told }

with scenarios

test "a pair that isn't confirmed by its last day is called off, even across a restart" {
  play(() => {
    m = open_market()
    quote = m.agree()
    wait(24h * 8 + 14h)  // It's now an hour before March 9 ends.
    expect progress(m.bo, m.pillows) is :agreed and m.agent.send(Server.desk.requests()).size == 1

    is_down = each(false, true)
    if is_down { kill() }
    wait(2h)
    if is_down { start([]) }
    wait(1m)

    expect progress(m.ann, m.pans) is :expired and progress(m.bo, m.pillows) is :looking
    expect m.agent.send(Server.desk.requests()).is_empty()
    expect m.agent.send(confirming(quote, 9)) fails e
      and e.message.contains("no longer both accept")
    expect m.bo.send(Server.partners.accept(m.pillows, Seen.of(quote))) fails e
      and e.message.contains("no longer available")
    for seller in [m.ann, m.bo] {
      expect told(seller)[0] == "{is_off} The last day that suited both has passed."
    }
  })
}

// ## A busy market

// Everyone acts at random, often on a quote that they saw some time ago. A broken rule would be
// answered with a 500, and the shipments are checked at the end.
test "whatever order people act in, each load ships once, at the size that was billed" {
  set_time_limit(3m)
  play(() => {
    m = open_market()
    sellers = [copy m.ann, copy m.bo, joined("cy")]
    var rng = random.new(each(1, 2, 3, 4)), quotes = List<Quote>()
    for _ in 0..150 {
      seller = sellers[rng.below(3)]
      act_as_seller(seller, m.route, edit quotes, edit rng) catch e {
        expect e.kind is :invalid | :not_found
      }

      if rng.below(4) == 0 { act_as_agent(m, edit rng) }
    }

    var shipped = Set<Text>()
    own_loads = sellers.flat_map(seller => seller.send(Server.loads.mine()))
    for row in m.agent.send(Server.shipments.list()) {
      quote = m.agent.send(Server.shipments.one(row.number)).quote
      for billed in [quote.heavy, quote.bulky] {
        load = own_loads.first_where(it => it.id == billed.id) else never
        expect load.details.cargo == billed.cargo and load.progress == :shipped(row.number)
        shipped.add(billed.id)
      }
    }

    expect shipped.size >= 2
      and shipped.size == own_loads.count(load => load.progress is :shipped(_))
  })
}

fn act_as_seller(seller: TestClient, route: Str, edit quotes: List<Quote>, edit rng: random.Rng) {
  cargo = [pans, pillows, Cargo { weight: 900, volume: 1 }, lampshades][rng.below(4)]
  waiting =
    seller.send(Server.loads.mine()).filter(it => it.progress is not :shipped(_) | :withdrawn)
  if waiting.size < 2 {
    _ = post(seller, route, "Goods", cargo)
    return
  }

  id = waiting[rng.below(2)].id
  quotes.append(seller.send(Server.partners.ranking(id)).partners.map(it => it.quote))
  recent = quotes.filter(it => it.heavy.id == id or it.bulky.id == id).reversed()
  seen = Seen.of(recent.get(rng.below(4)) else return)
  match rng.below(12) {
    0 => change_load(seller, id, load => load.cargo = cargo)
    1 => withdraw_load(seller, id)
    2 => seller.send(Server.partners.decline(id, seen))
    else => seller.send(Server.partners.accept(id, seen))
  }
}

fn act_as_agent(m: Market, edit rng: random.Rng) {
  if rng.below(8) == 0 {
    tariff = Tariff { rate: 4, conversion: 160 + rng.below(40) }
    return change_route(m.agent, m.route, RouteDetails { ..air, tariff })
  }

  for request in m.agent.send(Server.desk.requests()) {
    _ = m.agent.send(confirming(request.quote))
  }
}

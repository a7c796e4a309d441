import calls { Seen }
import test_tabs { css }
import server/scenarios { becomes_true, move_clock, wait }
import ../share/freight
import ./desk
import ./main { play }
import ./partners
import ./rates { RouteDetails }
import ./shipments
import ./helpers/inbox { goods_changed, is_off, told }
import ./helpers/outages { restart, while_down }
import ./helpers/samples { air, begun_days, from_to, january, later_days }
import ./helpers/trading {
  Market, accept_partner, change_load, change_route, confirming, open_market, partner, progress,
}

with scenarios

test "a pair that isn't confirmed by its last day is canceled, even across a restart" {
  play(() => {
    m = open_market(pillows_days: later_days)
    seen = m.on_desk()
    wait(24h * 9 + 14h)  // It's now an hour before January 18 ends.
    expect progress(m.bo, m.pillows) is :agreed and m.agent.send(Server.desk.requests()).size == 1

    if each(false, true) { while_down(() => wait(2h)) } else { wait(2h) }
    wait(1m)

    expect progress(m.ann, m.pans) is :expired and progress(m.bo, m.pillows) is :looking
    expect m.agent.send(Server.desk.requests()).is_empty()
    expect m.agent.send(confirming(seen, 18)) fails e
      and e.message.contains("no longer both accept")
    expect m.bo.send(Server.partners.accept(m.pillows, Seen.of(seen.value.quote))) fails e
      and e.message.contains("no longer available")
    for seller in [m.ann, m.bo] {
      expect told(seller)[0] == "{is_off} The last day that suited both has passed."
    }
  })
}

test "other goods cancel both acceptances, and changing them back restores none" with test_tabs {
  play(() => {
    m = open_market()
    _ = m.agree()
    tab = m.agent.open_tab("/desk")
    tab.click("Confirm Pans and Pillows")
    tab.set_network(:late_request(2s))
    tab.click("Confirm shipment")
    change_load(m.bo, m.pillows, load => load.goods = "Fireworks")
    expect m.agent.send(Server.desk.requests()).is_empty()
    expect becomes_true(15s, () => tab.has_text(css("body"), "no longer both accept"))
    expect m.agent.send(Server.shipments.list()).is_empty()
    expect told(m.ann)[0] == goods_changed

    change_load(m.bo, m.pillows, load => load.goods = "Pillows")
    expect m.accepted_by() is :nobody
  })
}

test "renaming goods cancels an offer for them, but saving them unchanged doesn't" with test_tabs {
  play(() => {
    m = open_market()
    accept_partner(m.ann, m.pans, m.pillows)
    tab = m.bo.open_tab("/loads/{m.pillows}/edit")
    tab.type("Goods", "Cushions")
    tab.click("Save")
    expect m.accepted_by() is :nobody and told(m.ann) == [goods_changed]

    accept_partner(m.ann, m.pans, m.pillows)
    tab.click("Edit")
    expect tab.has_text(css(".alert.warning"), "Changing the goods,")
    tab.click("Save")
    expect tab.address() == "/loads/{m.pillows}"
    expect m.accepted_by() is :you and told(m.ann) == [goods_changed]
  })
}

fn set_transit(m: Market, days: Int) {
  change_route(m.agent, m.route, RouteDetails { ..air, transit_days: days })
}

test "a slower route cancels acceptances, and a faster one only needs a fresh look" {
  play(() => {
    m = open_market()
    at_five = Seen.of(m.agree())
    set_transit(m, 6)
    expect m.accepted_by() is :nobody
    for seller in [m.ann, m.bo] {
      expect told(seller)[0] == "{is_off} The route now takes longer: 6 days in transit, not 5."
    }

    expect m.ann.send(Server.partners.accept(m.pans, at_five)) fails e
      and e.code == "changed_elsewhere"

    at_six = m.on_desk()
    heard = (told(m.ann), told(m.bo))
    set_transit(m, 4)
    expect m.accepted_by() is :both and (told(m.ann), told(m.bo)) == heard
    expect m.agent.send(confirming(at_six, 10)) fails e and e.code == "changed_elsewhere"

    at_four = Seen.of(m.agent.send(Server.desk.requests())[0].booking)
    number = m.agent.send(confirming(at_four, 10))
    expect m.ann.send(Server.shipments.one(number)).arrives == january(14)
  })
}

test "a route that slows down again cancels an offer, even if it was made on a slower one" {
  play(() => {
    m = open_market()
    accept_partner(m.ann, m.pans, m.pillows)
    set_transit(m, 3)
    expect m.accepted_by() is :you
    change_route(m.agent, m.route, RouteDetails {
      ..air,
      transit_days: 4,
      tariff: each(air.tariff, freight.Tariff { rate: 5, conversion: 167 }),
    })

    expect m.accepted_by() is :nobody
    was_repriced = partner(m.ann, m.pans, m.pillows).quote.tariff != air.tariff
    expect told(m.ann)[0].contains("prices") == was_repriced
    expect told(m.ann)[0].ends_with("takes longer: 4 days in transit, not 3.")
  })
}

test "the days in transit are shown with a partner and on the desk" with test_tabs {
  play(() => {
    m = open_market()
    ann = m.ann.open_tab("/loads/{m.pans}")
    expect ann.has_text(css(".partner .meta"), "5 days in transit")

    _ = m.agree()
    agent = m.agent.open_tab("/routes")
    agent.click("Edit Shenzhen → Chicago by air")
    expect agent.has_text(css("dialog .alert"), "making the time in transit longer")
    agent.type("Days in transit", "1")
    agent.click("Save route")
    agent.click("Desk")
    expect agent.has_text(css(".request .title-row"), "1 day in transit")
    expect becomes_true(15s, () => ann.has_text(css(".partner .meta"), "1 day in transit"))
  })
}

test "dropping days that have passed cancels nothing, and nobody is told" {
  play(() => {
    m = open_market(begun_days, begun_days)
    seen = m.on_desk()
    heard = told(m.ann)
    change_load(m.bo, m.pillows, load => load.days.first = january(9))
    expect m.agent.send(Server.desk.requests()).size == 1 and told(m.ann) == heard

    restart()
    expect m.agent.send(confirming(seen, 9)) == 1001
  })
}

test "a pair doesn't leave on a day that a seller dropped, even if the clock is set back to it" {
  play(() => {
    m = open_market(begun_days, begun_days)
    seen = m.on_desk()
    change_load(m.bo, m.pillows, load => load.days.first = january(9))
    move_clock(-24h)
    expect m.agent.send(confirming(seen, 8)) fails e and e.kind is :invalid
  })
}

test "dropping today, or a later day that was accepted, still cancels" {
  play(() => {
    m = open_market(begun_days, begun_days)
    _ = m.agree()
    (first, last) = each((10, 18), (9, 17))
    change_load(m.bo, m.pillows, load => load.days = from_to(first, last))
    expect m.accepted_by() is :nobody
    expect told(m.ann)[0] == "{is_off} The seller changed the shipping days of “Pillows”."
  })
}

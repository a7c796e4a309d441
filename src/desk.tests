import tasks
import test_tabs { css }
import server/scenarios { becomes_true, wait }
import ../share/freight { Tariff }
import ./loads { LoadDetails }
import ./main { play }
import ./partners
import ./rates { RouteDetails }
import ./weighings
import ./helpers/inbox { told }
import ./helpers/outages { restart }
import ./helpers/samples {
  air, begun_days, from_to, january, lampshades, later_days, pans, pillows, pillows_of, to_denver,
}
import ./helpers/shipping { confirmed_market, finalizing, record }
import ./helpers/trading {
  Market, accept_partner, booked, change_load, change_route, confirming, open_market, partner, post,
  progress, withdraw_load,
}
import ./helpers/users { joined, joined_as, rename }

with scenarios

test "an agent confirms a pair once both sellers have accepted, and no sooner" {
  play(() => {
    m = open_market()
    seen = booked(partner(m.ann, m.pans, m.pillows).quote, bulky_pickup: "Dock 1")
    expect m.agent.send(confirming(seen)) fails e and e.message.contains("no longer both accept")
    accept_partner(m.ann, m.pans, m.pillows)
    expect m.agent.send(confirming(seen)) fails e and e.message.contains("no longer both accept")
    expect m.agent.send(Server.desk.requests()).is_empty()

    accept_partner(m.bo, m.pillows, m.pans)
    expect m.ann.send(confirming(seen)) fails e and e.kind is :forbidden
    expect m.ann.send(Server.desk.requests()) fails e and e.kind is :forbidden
    expect m.agent.send(confirming(seen)) == 1001
    expect progress(m.ann, m.pans) == :shipped(1001) and progress(m.bo, m.pillows) == :shipped(1001)
    expect m.agent.send(Server.desk.requests()).is_empty()
  })
}

test "a shipment leaves on a day that both accepted, and that hasn't passed" {
  play(() => {
    m = open_market(pillows_days: later_days)
    seen = m.on_desk()
    for day in [10, 19] {
      expect m.agent.send(confirming(seen, day)) fails e
        and e.message.contains("both sellers accepted")
    }

    wait(96h)
    expect m.agent.send(Server.desk.requests())[0].earliest == january(13)
    expect m.agent.send(confirming(seen, 12)) fails e and e.message == "That day has passed."
    _ = m.agent.send(confirming(seen, each(13, 18)))
  })
}

test "an agent can't confirm old figures, even after both sellers accept the new ones" {
  play(() => {
    m = open_market()
    old_seen = m.on_desk()
    change_load(m.bo, m.pillows, load => load.cargo = lampshades)
    expect m.agent.send(confirming(old_seen)) fails e
      and e.message.contains("no longer both accept")
    new_seen = m.on_desk()
    expect m.agent.send(confirming(old_seen)) fails e and e.message.contains("has changed")
    _ = m.agent.send(confirming(new_seen))
  })
}

type Meanwhile =
  | nothing
  | heavy_pickup
  | bulky_pickup
  | no_pickup
  | name
  | faster
  | more_days
  | midnight

test "a confirmation is refused exactly when the desk's card has changed since it was shown" {
  play(() => {
    m = open_market(begun_days, begun_days)
    _ = m.agree()
    shown = m.agent.send(Server.desk.requests())[0]
    match Meanwhile.all[each(0..Meanwhile.all.size)] {
      :nothing => {}
      :heavy_pickup => change_load(m.ann, m.pans, load => load.pickup = "Dock 1")
      :bulky_pickup => change_load(m.bo, m.pillows, load => load.pickup = "Dock 9")
      :no_pickup => change_load(m.bo, m.pillows, load => load.pickup = "")
      :name => rename(m.bo, "Bo's Bedding")
      :faster => change_route(m.agent, m.route, RouteDetails { ..air, transit_days: 4 })
      :more_days => change_load(m.bo, m.pillows, load => load.days.last = january(25))
      :midnight => wait(24h)
    }

    // The earliest day only fills in a field, which the agent's own choice replaces.
    current = Request { ..m.agent.send(Server.desk.requests())[0], earliest: shown.earliest }
    confirmation = confirming(Seen.of(shown.booking))
    if current == shown {
      made = m.agent.send(Server.shipments.one(m.agent.send(confirmation)))
      expect shown.booking == Booking {
        quote: made.quote,
        heavy_pickup: made.heavy_pickup,
        bulky_pickup: made.bulky_pickup,
      }
    } else {
      expect m.agent.send(confirmation) fails e and e.code == "changed_elsewhere"
    }
  })
}

test "an agent who saw a pair bound for Chicago can't confirm it to Denver" {
  play(() => {
    m = open_market()
    to_chicago = m.on_desk()
    m.move_loads(m.agent.send(Server.rates.add(to_denver)))
    if each(false, true) {
      // With no load on it, the first route can be sent to Denver too.
      change_route(m.agent, m.route, to_denver)
      m.move_loads(m.route)
    }

    new_seen = m.on_desk()
    expect m.agent.send(confirming(to_chicago)) fails e and e.message.contains("has changed")
    _ = m.agent.send(confirming(new_seen))
    expect m.ann.send(Server.shipments.list()).map(it => it.lane) == [to_denver.lane]
  })
}

test "a load that's in a shipment can't be changed or paired again" {
  play(() => {
    (m, cy) = (open_market(), joined("Cy"))
    foam = post(cy, m.route, "Foam", pillows)
    with_foam = Seen.of(partner(cy, foam, m.pans).quote)
    seen = m.on_desk()
    _ = m.agent.send(confirming(seen))

    reason = "The agent has confirmed this load in shipment 1001, so it can't be changed."
    expect change_load(m.ann, m.pans, load => load.cargo.weight = 1) fails e and e.message == reason
    expect withdraw_load(m.ann, m.pans) fails e and e.message == reason
    expect m.ann.send(Server.partners.decline(m.pans, Seen.of(seen.value.quote))) fails e
      and e.message == reason
    expect m.ann.send(Server.partners.accept(m.pans, with_foam)) fails e and e.message == reason
    expect cy.send(Server.partners.accept(foam, with_foam)) fails e
      and e.message.contains("no longer available")

    change_route(m.agent, m.route, RouteDetails {
      ..air,
      tariff: Tariff { rate: 9, conversion: 200 },
    })

    restart()
    shipped = m.ann.send(Server.loads.one(m.pans))
    expect shipped.saving == some(799.60) and shipped.route.tariff == air.tariff
  })
}

test "when two agents confirm as a seller edits, one of the three wins" {
  play(() => {
    simulate(only: [], () => {
      (m, gil) = (open_market(), joined_as("Gil", :agent))
      seen = m.on_desk()
      was = m.bo.send(Server.loads.one(m.pillows)).details
      resize =
        Server.loads.update(m.pillows, calls.Edit.of(was, LoadDetails { ..was, cargo: lampshades }))

      first = each(0, 1, 2)
      statuses = tasks.map_index(3, i => match (first + i) % 3 {
        0 => m.agent.post_call(confirming(seen)).status()
        1 => gil.post_call(confirming(seen)).status()
        else => m.bo.post_call(resize).status()
      })

      expect statuses.count(status => status == 200) == 1 and statuses.all(status => status < 500)
      after = m.bo.send(Server.loads.one(m.pillows))
      expect (after.progress is :shipped(_)) == (after.details.cargo == pillows)
    })
  })
}

test "a shipment is saved once, even if the server crashes or its disk fails" {
  play(() => {
    m = open_market()
    (seen, same_call) = (m.on_desk(), m.agent.with_header("idempotency-key", "k1"))
    _ = simulate(() => same_call.post_call(confirming(seen)))
    expect same_call.send(confirming(seen)) == 1001
    expect m.agent.send(confirming(seen)) fails e
      and e.message == "“Pans” is already in shipment 1001."
    expect progress(m.bo, m.pillows) == :shipped(1001)
  })
}

// ## Through the page

test "an agent sees a pair arrive at the desk, and confirms it" with test_tabs {
  play(() => {
    m = open_market(pillows_days: later_days)
    change_load(m.bo, m.pillows, load => load.pickup = "Gate 7")
    tab = m.agent.open_tab("/")
    expect tab.address() == "/desk" and tab.has_text(css("main"), "Nothing is waiting.")
    _ = m.agree()
    expect becomes_true(15s, () => tab.texts(css(".request .price")) == ["$2,404.80"])
    expect tab.texts(css(".party.bulky .note")) == ["Pickup: Gate 7"]

    tab.click("Confirm Pans and Pillows")
    expect tab.has_text(css("dialog"), "will be billed as one, for $2,404.80.")
    expect tab.has_text(css("dialog"), "The price depends on weighing")
    expect tab.value("Leaves on") == "2027-01-11"
    tab.type("Leaves on", "2027-01-14")
    tab.type("Instructions for both sellers", "Ready by noon.")
    tab.set_network(each(:ok, :lost_reply(1)))
    tab.click("Confirm shipment")
    wait(45s)
    expect tab.count(css(".request")) == 0 and m.agent.send(Server.shipments.list()).size == 1
    statement = m.ann.send(Server.shipments.one(1001))
    expect statement.departs == january(14) and statement.instructions == "Ready by noon."
  })
}

test "the desk has the most urgent pair first" with test_tabs {
  play(() => {
    m = open_market()
    _ = m.agree()
    woks = post(m.ann, m.route, "Woks", pans, from_to(9, 12))
    _ = Market { ..m, pans: woks, pillows: post(m.bo, m.route, "Shades", lampshades) }.agree()
    tab = m.agent.open_tab("/desk")
    expect tab.texts(css(".party h3")) == ["Woks", "Shades", "Pans", "Pillows"]
    expect tab.texts(css(".request .price")) == ["$2,200.00", "$2,404.80"]
  })
}

test "an agent whose confirmation is overtaken by a seller backing out is told so" with test_tabs {
  play(() => {
    m = open_market()
    (quote, tab) = (m.agree(), m.agent.open_tab("/desk"))
    tab.click("Confirm Pans and Pillows")
    tab.set_network(:late_request(2s))
    tab.click("Confirm shipment")
    m.bo.send(Server.partners.decline(m.pillows, Seen.of(quote)))
    expect becomes_true(
      15s,
      () => tab.has_text(css("body"), "These sellers no longer both accept this pair."),
    )
    expect m.agent.send(Server.shipments.list()).is_empty()
  })
}

test "new pickup details under the Confirm dialog stop it, until the agent has seen them"
    with test_tabs {
  play(() => {
    m = open_market()
    _ = m.agree()
    (tab, heard) = (m.agent.open_tab("/desk"), told(m.ann))
    tab.click("Confirm Pans and Pillows")

    // The change either reaches the page first, or overtakes the confirmation.
    is_overtaken = each(false, true)
    if is_overtaken {
      tab.set_network(:late_request(2s))
      tab.click("Confirm shipment")
    }

    change_load(m.bo, m.pillows, load => load.pickup = "Dock 9")
    wait(15s)
    tab.set_network(:ok)
    if not is_overtaken { tab.click("Confirm shipment") }
    expect m.agent.send(Server.shipments.list()).is_empty()
    expect m.accepted_by() is :both and told(m.ann) == heard
    expect tab.has_text(css("dialog"), "changed since")
      and tab.has_text(css("dialog"), "Pickup: Dock 9")

    tab.click("Confirm shipment")
    expect m.agent.send(Server.shipments.one(1001)).bulky_pickup == "Dock 9"
    expect m.ann.send(Server.shipments.one(1001)).bulky_pickup == ""
  })
}

test "the desk lists unfinished shipments by leaving day, and marks those whose day has passed"
    with test_tabs {
  play(() => {
    m = confirmed_market()
    for day in [13, 10, 12] {
      pair = Market {
        ..m,
        pans: post(m.ann, m.route, "Woks", pans),
        pillows: post(m.bo, m.route, "Foam", pillows),
      }

      _ = pair.confirm(day)
    }

    expect m.ann.send(Server.desk.unfinished()) fails e and e.kind is :forbidden
    record(m, :heavy, pans)
    wait(96h)
    tab = m.agent.open_tab("/desk")
    expect tab.texts(css(".unfinished td:first-child")) == ["1003", "1001", "1004", "1002"]
    expect tab.texts(css(".unfinished td:nth-child(3)")) == [
      "Jan 10, 2027 Day has passed",
      "Jan 12, 2027 Day has passed",
      "Jan 12, 2027 Day has passed",
      "Jan 13, 2027",
    ]
    expect tab.texts(css(".stage")).all(stage => stage == "To weigh")

    record(m, :bulky, pillows_of(2.9))
    m.agent.send(Server.weighings.call_off(1003, "Lost."))
    wait(15s)
    expect tab.texts(css(".stage")) == ["Ready to finalize", "To weigh", "To weigh"]
    m.agent.send(finalizing(m))
    wait(15s)
    expect tab.texts(css(".unfinished td:first-child")) == ["1004", "1002"]
    tab.click("1004")
    expect tab.is_visible("Measure Woks")
  })
}

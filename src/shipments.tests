import test_tabs { css }
import server/scenarios { checkpoint, wait }
import ../share/freight { Cargo, Tariff }
import ./main { play }
import ./partners
import ./people
import ./rates { RouteDetails }
import ./helpers/inbox { told }
import ./helpers/outages { restart }
import ./helpers/samples { air, lampshades, pans, usual_days }
import ./helpers/trading {
  Market, accept_partner, change_load, change_route, confirming, open_market, post, withdraw_load,
}
import ./helpers/users { joined, joined_as, person, rename }

with scenarios

// Ann's pans go with Bo's pillows in 1001. Her lampshades go with Cy's woks in 1002, for $2,200.00.
fn two_shipments() -> Market {
  (m, cy) = (open_market(), joined("Cy"))
  change_load(m.ann, m.pans, load => load.pickup = "Dock 4")
  _ = m.confirm()
  (woks, shades) = (post(cy, m.route, "Woks", pans), post(m.ann, m.route, "Lampshades", lampshades))
  _ = Market { ..m, ann: cy, bo: m.ann, pans: woks, pillows: shades }.confirm(16)
  m
}

test "a seller's list has their own shares, and an agent's has the whole charges" with test_tabs {
  play(() => {
    m = two_shipments()
    ann = m.ann.open_tab("/shipments")
    expect ann.texts(css(".stats dd")) == ["2", "$1,634.40", "$1,033.60"]
    expect ann.texts(css("tbody tr:first-child td")) == [
      "1002",
      "To weigh",
      "Jan 16, 2027",
      "Shenzhen → Chicago by air",
      "Woks + Lampshades",
      "$434.00",
      "$234.00",
    ]
    expect m.bo.open_tab("/shipments").texts(css(".stats dd")) == ["1", "$1,204.40", "$799.60"]
    expect m.agent.open_tab("/shipments").texts(css(".stats dd")) == ["2", "$4,604.80", "$2,067.20"]
  })
}

test "shipped loads move down a seller's first screen, with what each saved" with test_tabs {
  play(() => {
    tab = two_shipments().ann.open_tab("/")
    expect tab.texts(css(".earlier .status")) == ["In shipment 1002", "In shipment 1001"]
    expect tab.texts(css(".earlier strong")) == ["Saved $234.00", "Saved $799.60"]
    expect tab.count(css(".current li")) == 0
  })
}

test "a statement has the dates and the reader's share, but not a partner's pickup" with test_tabs {
  play(() => {
    m = two_shipments()
    bo = m.bo.open_tab("/loads/{m.pillows}")
    bo.click("See the shipment")
    expect bo.texts(css(".price")) == ["$1,204.40"]
      and bo.is_visible("$799.60 less than shipping alone")
    expect bo.texts(css(".facts dd")) == ["Jan 12, 2027", "Jan 17, 2027"]
    expect bo.texts(css(".stage")) == ["To weigh"]
    expect bo.is_visible("Deliver to dock 2.") and not bo.screen().contains("Dock 4")

    (ann, agent) = (m.ann.open_tab("/shipments/1001"), m.agent.open_tab("/shipments/1001"))
    expect ann.texts(css(".price")) == ["$1,200.40"] and ann.is_visible("Pickup: Dock 4")
    expect agent.texts(css(".price")) == ["$2,404.80"] and agent.is_visible("Pickup: Dock 4")
  })
}

// Elsewhere both sellers save the same, so a screen that showed the wrong one's saving would pass.
test "with an odd cent, each seller is shown their own half at every step" with test_tabs {
  play(() => {
    opened = open_market()
    withdraw_load(opened.bo, opened.pillows)

    // Alone these cost $668.67, and with the pans they save $468.67.
    cargo = Cargo { weight: 50, volume: 1.001 }
    forecast = opened.bo.send(Server.partners.forecast(opened.route, cargo, usual_days))
    expect forecast.best_saving == some(234.34)
    m = Market { ..opened, pillows: post(opened.bo, opened.route, "Shades", cargo) }

    (is_heavy, saves, pays) = each((true, "$234.33", "$1,765.67"), (false, "$234.34", "$434.33"))
    (seller, id, other, other_id) = if is_heavy {
      (m.ann, m.pans, m.bo, m.pillows)
    } else {
      (m.bo, m.pillows, m.ann, m.pans)
    }

    tab = seller.open_tab("/")
    expect tab.is_visible("Save up to {saves}")
    tab.visit("/loads/{id}")
    expect tab.is_visible("Save {saves}") and tab.has_text(css(".amounts"), "You pay {pays},")

    accept_partner(other, other_id, id)
    expect told(seller)[0].ends_with("You'd save {saves}.")
    _ = m.confirm()
    expect told(seller)[0].ends_with("Your share is {pays}.")
    tab.visit("/shipments")
    expect tab.texts(css(".stats dd")) == ["1", pays, saves]
    tab.visit("/shipments/1001")
    expect tab.texts(css(".price")) == [pays] and tab.is_visible("{saves} less than shipping alone")
  })
}

test "someone else's shipment looks like one that doesn't exist" {
  play(() => {
    m = two_shipments()
    expect m.bo.send(Server.shipments.one(each(1002, 1003))) fails e
      and e.message == "You have no such shipment."
  })
}

test "a statement keeps the names that it was confirmed with" with test_tabs {
  play(() => {
    (m, gus) = (open_market(), joined_as("Gus", :agent))
    rename(gus, "Gustav")
    _ = gus.send(confirming(m.on_desk(), 10))
    rename(m.bo, "Ann")
    rename(gus, "Hal")
    if each(false, true) { restart() }
    for reader in [m.ann, m.bo, gus] {
      tab = reader.open_tab("/shipments/1001")
      expect tab.texts(css(".party h3, .party .meta > :first-child"))
        == ["Pans", "Ann", "Pillows", "Bo"]
      expect tab.is_visible("Confirmed by Gustav")
    }
  })
}

test "an agent sees both sellers' email addresses, and neither is sent the other's" with test_tabs {
  play(() => {
    (m, since) = (open_market(), checkpoint())
    (ann, bo) = (m.ann.open_tab("/loads/{m.pans}"), m.bo.open_tab("/loads/{m.pillows}"))
    seen = m.on_desk()
    both: List<Text> = ["ann@example.com", "bo@example.com"]
    agent = m.agent.open_tab("/desk")
    expect agent.texts(css(".party .email")) == both

    wait(15s)
    _ = m.agent.send(confirming(seen))
    agent.visit("/shipments/1001")
    expect agent.texts(css(".party .email")) == both

    for (tab, other) in [(ann, "bo@example.com"), (bo, "ann@example.com")] {
      for screen in ["/updates", "/shipments", "/shipments/1001"] { tab.visit(screen) }
      expect tab.is_visible("Shipment 1001") and not tab.received_text().contains(other)
      wait(20s)
      expect since.places_reached(other) == [:mail(other)]
    }

    expect both.all(address => agent.received_text().contains(address))
  })
}

// Everything that a statement draws on, and that someone can still edit.
type Afterwards =
  | heavy_name
  | bulky_name
  | agent_name
  | prices
  | slower
  | faster
  | closed
  | disabled
  | promoted

test "whatever is edited afterwards, a shipment reads the same" {
  play(() => {
    m = open_market()
    number = m.confirm()
    readers = [copy m.ann, copy m.agent]
    before =
      readers.map(it => (it.send(Server.shipments.one(number)), it.send(Server.shipments.list())))
    match Afterwards.all[each(0..Afterwards.all.size)] {
      :heavy_name => rename(m.ann, "Someone")
      :bulky_name => rename(m.bo, "Someone")
      :agent_name => rename(m.agent, "Someone")
      :prices => change_route(m.agent, m.route, RouteDetails {
        ..air,
        tariff: Tariff { rate: 9, conversion: 200 },
      })
      :slower => change_route(m.agent, m.route, RouteDetails { ..air, transit_days: 120 })
      :faster => change_route(m.agent, m.route, RouteDetails { ..air, transit_days: 1 })
      :closed => change_route(m.agent, m.route, RouteDetails { ..air, is_open: false })
      :disabled => m.agent.send(Server.people.set_disabled(person(m.agent, "Bo").id, true))
      :promoted => m.agent.send(Server.people.set_role(person(m.agent, "Bo").id, :agent))
    }

    expect readers.map(
      it => (it.send(Server.shipments.one(number)), it.send(Server.shipments.list()))
    ) == before
  })
}

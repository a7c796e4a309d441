import test_tabs { css }
import server/scenarios { TestClient }
import ../share/freight { Cargo }
import ./account { joined, signed_in }
import ./loads { bar_widths, from_to, pans, pillows, post, withdraw_load }
import ./main { play }
import ./rates { air }

with scenarios

// Ann's pans and Bo's pillows, on one route.
pub data Market {
  agent: TestClient,
  ann: TestClient,
  bo: TestClient,
  route: Text,
  pans: Text,
  pillows: Text,
}

pub fn open_market() -> Market {
  (agent, ann, bo) = (signed_in("admin"), joined("ann"), joined("bo"))
  route = agent.send(Server.rates.add(air))
  (pans_id, pillows_id) =
    (post(ann, route, "Pans", pans), post(bo, route, "Pillows", pillows, from_to(3, 12)))
  Market { agent, ann, bo, route, pans: pans_id, pillows: pillows_id }
}

// With the pans, these save $468.00 in all.
pub const lampshades = Cargo { weight: 50, volume: 1 }

test "partners are ranked by the money saved, and loads that don't fit are left out"
    with test_tabs {
  play(() => {
    (m, cy) = (open_market(), joined("cy"))
    _ = post(cy, m.route, "Lampshades", lampshades)
    _ = post(cy, m.route, "Foam", Cargo { weight: 20, volume: 9 }, from_to(9, 20))
    _ = post(cy, m.route, "Too late", pillows, from_to(10, 20))
    _ = post(cy, m.route, "Also heavy", pans)
    _ = post(cy, m.agent.send(Server.rates.add(air)), "Another route", pillows)
    _ = post(m.ann, m.route, "Her own", pillows, from_to(1, 1))
    withdraw_load(cy, post(cy, m.route, "Withdrawn", pillows))

    // The pillows and the foam both use up the pans' 399.8 kg of spare volume weight.
    tab = m.ann.open_tab("/loads/{m.pans}")
    expect tab.texts(css(".partner h3")) == ["Pillows", "Foam", "Lampshades"]
    expect tab.texts(css(".partner .price")) == ["Save $799.60", "Save $799.60", "Save $234.00"]
    expect tab.is_visible("You pay $1,766.00, not $2,000.00")
    expect tab.is_visible("Mar 3 to Mar 9") and tab.is_visible("Mar 9")

    tab.click("My loads")
    expect tab.is_visible("3 matches so far") and tab.is_visible("Save $799.60")
  })
}

test "the bill and its drawing show how a saving is worked out" with test_tabs {
  play(() => {
    m = open_market()
    tab = m.bo.open_tab("/loads/{m.pillows}")
    expect tab.texts(css(".partner h3")) == ["Pans"]
      and tab.is_visible("You pay $1,204.40, not $2,004.00")
    expect tab.texts(css(".bill td")) == [
      "$2,000.00", "$799.60", "$1,200.40",
      "$2,004.00", "$799.60", "$1,204.40",
      "$4,004.00", "$1,599.20", "$2,404.80",
    ]
    expect tab.texts(css(".workings dt"))
      == ["Billed if shipped apart", "Actual weight together", "Volume weight together (billed)"]
    expect tab.texts(css(".workings dd:not(.bar)")) == ["1,001 kg", "580 kg", "601.2 kg"]
    expect bar_widths(tab, ".workings") == [[50, 50], [50, 8], [10, 50, 40]]
  })
}

test "a seller can't see the partners of someone else's load" {
  play(() => {
    m = open_market()
    expect m.bo.send(Server.partners.ranking(m.pans)) fails e and e.kind is :not_found
  })
}

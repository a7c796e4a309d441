import test_tabs { BrowserTab, css }
import server/scenarios
import ../share/calendar { Days }
import ../share/freight { Measurements, Money, Tariff, Volume }
import ./desk { on_desk }
import ./loads { change_load, january, pans, pillows }
import ./main { play }
import ./partners { Market, january_market }
import ./people { invited }
import ./rates { RouteDetails, air, change_route }
import ./shipments { Statement, WeighingDetails }

with scenarios

// The owner's cases start here, with shipment 1001. Ann pays $1,200.40, and Bo $1,204.40.
pub fn confirmed_market() -> Market {
  m = january_market()
  days = Days { first: january(9), last: january(18) }
  change_load(m.ann, m.pans, load => load.days = days)
  change_load(m.bo, m.pillows, load => load.days = days)
  expect m.agent.send(Server.desk.confirm(on_desk(m), january(12), "")) == 1001
  m
}

pub fn statement_of(m: Market) -> Statement { m.agent.send(Server.shipments.one(1001)) }

pub fn weighing_of(m: Market) -> WeighingDetails { statement_of(m).weighing else never }

// The total, Ann's share and Bo's.
pub fn new_amounts(m: Market) -> (Money, Money, Money) {
  bill = weighing_of(m).new_bill else never
  (bill.total, bill.heavy.pays, bill.bulky.pays)
}

pub fn record(m: Market, side: Side, cargo: Cargo) {
  change = Edit.of(weighing_of(m).measured.size(side), some(cargo))
  _ = m.agent.send(Server.weighings.measure(1001, side, change))
}

pub fn pillows_of(volume: Volume) -> Cargo { Cargo { ..pillows, volume } }

pub fn weighed_market(heavy: Cargo, bulky: Cargo) -> Market {
  m = confirmed_market()
  record(m, :heavy, heavy)
  record(m, :bulky, bulky)
  m
}

// ## Measuring

test "only an agent measures, within the limits for posting, and there's a new bill once both are" {
  play(() => {
    m = confirmed_market()
    confirmed = statement_of(m).quote
    record(m, :heavy, pans)
    expect statement_of(m).stage is :to_weigh and weighing_of(m).new_bill is none

    measuring = Server.weighings.measure(1001, :bulky, Edit.of(none, some(pillows_of(2.9))))
    for seller in [m.ann, m.bo] {
      expect seller.send(measuring) fails e and e.kind is :forbidden
    }

    for (weight, volume) in [("0", "2.9"), ("100000.1", "2.9"), ("80", "0"), ("80", "1000.001")] {
      size =
        `{"weight":"WEIGHT","volume":"VOLUME"}`.replace("WEIGHT", weight).replace("VOLUME", volume)
      body = `{"number":1001,"side":"bulky","change":{"was":null,"now":SIZE}}`.replace("SIZE", size)
      reply = m.agent.post("/_calls/weighings/measure", body)
      expect reply.status() == 400 and reply.contains("Enter a")
    }

    erasing = Server.weighings.measure(1001, :heavy, Edit.of(some(pans), none))
    expect m.agent.send(erasing) fails e and e.kind is :invalid
    expect weighing_of(m).measured == Measurements { heavy: pans }

    _ = m.agent.send(measuring)
    expect new_amounts(m) == (2_338.00, 1_200.40, 1_137.60)
    expect statement_of(m).stage is :ready_to_finalize and statement_of(m).quote == confirmed
  })
}

test "the new bill is at the shipment's own prices, whatever the route has now" {
  play(() => {
    m = confirmed_market()
    change_route(m.agent, m.route, RouteDetails {
      ..air,
      tariff: Tariff { rate: 5, conversion: 200 },
      is_open: false,
    })

    record(m, :bulky, pillows_of(3.6))
    record(m, :heavy, pans)
    expect new_amounts(m) == (2_805.60, 1_200.40, 1_605.20)
  })
}

test "an odd cent goes to the load that was confirmed as bulky, even once it's the heavy one" {
  play(() => {
    // Alone these cost $668.67 and $2,000.00, and together they save $468.67.
    m = weighed_market(Cargo { weight: 50, volume: 1.001 }, pans)
    expect new_amounts(m) == (2_200.00, 434.34, 1_765.66)
  })
}

// ## Through the page

pub fn enter_size(tab: BrowserTab, button: Str, weight: Str, volume: Str) {
  tab.click(button)
  tab.type("Weight (kg)", weight)
  tab.type("Volume (m³)", volume)
  tab.click("Save measurement")
}

test "an agent measures each load, and the statement has both sizes and both bills" with test_tabs {
  play(() => {
    m = confirmed_market()
    tab = m.agent.open_tab("/shipments/1001")
    enter_size(tab, "Measure Pans", "500", "0.6")
    expect tab.texts(css(".stage")) == ["To weigh"] and tab.count(css(".new-bill")) == 0
    enter_size(tab, "Measure Pillows", "0", "2.9")
    expect tab.is_visible("Enter a weight from 0.1 to 100,000 kg.")
    tab.type("Weight (kg)", "80")
    tab.click("Save measurement")
    tab.click("Correct Pillows")
    expect (tab.value("Weight (kg)"), tab.value("Volume (m³)")) == ("80.0", "2.900")

    bo = m.bo.open_tab("/shipments/1001")
    expect bo.texts(css(".stage")) == ["Ready to finalize"] and bo.count(css("main button")) == 0
    expect bo.texts(css(".sizes td")) == [
      "Pans", "500 kg, 0.6 m³", "500 kg, 0.6 m³",
      "Pillows", "80 kg, 3 m³", "80 kg, 2.9 m³",
    ]
    expect bo.texts(css(".new-bill td:last-child")) == ["$1,200.40", "$1,137.60", "$2,338.00"]
    expect bo.texts(css(".confirmed-bill td:last-child")) == ["$1,200.40", "$1,204.40", "$2,404.80"]
    expect bo.has_text(css(".new-bill"), "Billed as one: 584.5 kg at $4.00 per kg")
  })
}

test "an agent doesn't overwrite a measurement that they haven't seen" {
  play(() => {
    (m, (gil, _)) = (weighed_market(pans, pillows_of(2.9)), invited("gil", :agent))
    late = Server.weighings.measure(1001, :bulky, Edit.of(none, some(pillows)))
    expect gil.send(late) fails e and e.code == "changed_elsewhere"
    expect weighing_of(m).measured.bulky == some(pillows_of(2.9))
  })
}

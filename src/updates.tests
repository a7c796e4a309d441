import calls { Seen }
import test_tabs { css }
import server/scenarios { becomes_true }
import ./desk
import ./loads
import ./main { play }
import ./partners
import ./rates { RouteDetails }
import ./helpers/inbox { goods_changed, is_off, told }
import ./helpers/samples { air, from_to, january, lampshades, pans, pillows, pillows_of, to_denver }
import ./helpers/trading {
  Market, accept_partner, change_load, change_route, open_market, partner, post, progress,
  withdraw_load,
}
import ./helpers/users { joined }

with scenarios

test "each seller hears of the other's acceptance, and both hear of the shipment" {
  play(() => {
    m = open_market()
    _ = m.confirm()
    expect told(m.ann) == [
      "“Pans” leaves on January 12 in shipment 1001. Your share is $1,200.40.",
      "Bo agreed to ship “Pillows” with your “Pans”. The agent confirms next.",
    ]
    expect told(m.bo) == [
      "“Pillows” leaves on January 12 in shipment 1001. Your share is $1,204.40.",
      "Ann wants to ship “Pans” with your “Pillows”. You'd save $799.60.",
    ]
  })
}

test "a seller is told why their acceptance was canceled" {
  play(() => {
    (m, cy) = (open_market(), joined("Cy"))
    accept_partner(m.ann, m.pans, m.pillows)
    reason = each(
      "Bo declined.",
      "The seller changed the size of “Pillows”.",
      "The seller changed the shipping days of “Pillows”.",
      "The seller changed the route of “Pillows”.",
      "“Pillows” was withdrawn.",
      "The agent closed the route.",
      "One of them has found another partner.",
    )
    if reason.contains("declined") {
      m.bo.send(Server.partners.decline(m.pillows, Seen.of(partner(m.bo, m.pillows, m.pans).quote)))
    }

    if reason.contains("size") {
      change_load(m.bo, m.pillows, load => load.cargo = lampshades)
    }

    if reason.contains("days") {
      change_load(m.bo, m.pillows, load => load.days = from_to(20, 21))
    }

    if reason.contains("route of") {
      other_route = m.agent.send(Server.rates.add(air))
      change_load(m.bo, m.pillows, load => load.route_id = other_route)
    }

    if reason.contains("withdrawn") { withdraw_load(m.bo, m.pillows) }
    if reason.contains("closed") {
      change_route(m.agent, m.route, RouteDetails { ..air, is_open: false })
    }

    if reason.contains("another") {
      _ = Market { ..m, ann: cy, pans: post(cy, m.route, "Woks", pans) }.agree()
    }

    expect told(m.ann) == ["{is_off} {reason}"]
  })
}

test "a plan that's canceled by an edit goes by the name that the partner knew" {
  play(() => {
    m = open_market()
    _ = m.agree()
    denver = m.agent.send(Server.rates.add(to_denver))
    change_load(m.bo, m.pillows, load => {
      load.goods = "Prototypes"
      load.route_id = denver
    })

    expect told(m.ann)[0] == goods_changed
    expect m.bo.send(Server.loads.one(m.pillows)).details.goods == "Prototypes"
  })
}

test "an edit of several things gives one cause, with the size before the route and the days" {
  play(() => {
    m = open_market()
    _ = m.agree()
    (denver, heard) = (m.agent.send(Server.rates.add(to_denver)), told(m.ann))
    (cargo, cause) = each((pillows_of(2.9), "size"), (pillows, "route"))
    change_load(m.bo, m.pillows, load => {
      load.cargo = cargo
      load.route_id = denver
      load.days.last = january(15)
    })

    expect told(m.ann) == ["{is_off} The seller changed the {cause} of “Pillows”."] + heard
  })
}

test "an agent turns a pair down, and both sellers get the reason" with test_tabs {
  play(() => {
    m = open_market()
    quote = m.agree()
    expect m.ann.send(Server.desk.turn_down(Seen.of(quote), "No.")) fails e and e.kind is :forbidden
    tab = m.agent.open_tab("/desk")
    tab.click("Turn down Pans and Pillows")
    tab.type("Reason", "The flight is full.")
    tab.click("Turn it down")
    expect tab.count(css(".request")) == 0 and progress(m.ann, m.pans) is :looking
    for seller in [m.ann, m.bo] {
      expect told(seller)[0] == "{is_off} The agent turned it down: The flight is full."
    }
  })
}

test "unread updates are counted until the seller opens them" with test_tabs {
  play(() => {
    m = open_market()
    tab = m.bo.open_tab("/")
    accept_partner(m.ann, m.pans, m.pillows)
    withdraw_load(m.ann, m.pans)
    expect becomes_true(15s, () => tab.texts(css(".count")) == ["2"])
    tab.visit("/updates")
    expect tab.count(css(".update.unread")) == 2 and tab.count(css(".count")) == 0
    tab.reload()
    expect tab.count(css(".update")) == 2 and tab.count(css(".update.unread")) == 0
    tab.click("{is_off} “Pans” was withdrawn.")
    expect tab.address() == "/loads/{m.pillows}"
  })
}

test "only the newest hundred updates are kept" {
  play(() => {
    m = open_market()
    seen = Seen.of(partner(m.ann, m.pans, m.pillows).quote)
    for _ in 0..50 {
      m.ann.send(Server.partners.accept(m.pans, seen))
      m.ann.send(Server.partners.decline(m.pans, seen))
    }

    m.ann.send(Server.partners.accept(m.pans, seen))
    texts = told(m.bo)
    expect texts.size == 100
      and texts[0].contains("wants to")
      and texts[99] == "{is_off} Ann backed out."
  })
}

import test_tabs { css }
import server/scenarios { wait }
import ./main { play }
import ./partners
import ./people
import ./rates
import ./shipments
import ./helpers/inbox { is_off, told }
import ./helpers/samples { january, lampshades, pans, to_denver }
import ./helpers/trading { Market, change_load, confirming, open_market, post, progress }
import ./helpers/users { joined, person, rename }

with scenarios

test "an agent takes a load down, and only its seller is given the reason" with test_tabs {
  play(() => {
    m = open_market()
    _ = m.agree()
    tab = m.agent.open_tab("/board")
    expect tab.texts(css("tbody tr:last-child td")) == [
      "Pillows Paired",
      "Bo",
      "Shenzhen → Chicago by air",
      "Bulky",
      "80 kg",
      "3 m³",
      "Jan 9 to Jan 18, 2027",
      "",
    ]
    tab.click("Take down Pillows")
    tab.type("Reason", "We can't fly feathers.")
    tab.click("Take it down")
    expect tab.texts(css("tbody td:first-child")) == ["Pans"]
    expect told(m.bo)[0] == "The agent took down “Pillows”: We can't fly feathers."
    expect told(m.ann)[0] == "{is_off} “Pillows” was withdrawn."
  })
}

test "a load isn't taken down for a route that it has just left" with test_tabs {
  play(() => {
    m = open_market()
    (denver, tab) = (m.agent.send(Server.rates.add(to_denver)), m.agent.open_tab("/board"))
    tab.click("Take down Pillows")
    tab.type("Reason", "We can't take feathers to Chicago.")
    change_load(m.bo, m.pillows, load => load.route_id = denver)
    wait(15s)
    tab.click("Take it down")
    expect progress(m.bo, m.pillows) is :looking and tab.has_text(css("dialog"), "changed since")

    tab.click("Take it down")
    expect progress(m.bo, m.pillows) is :withdrawn
  })
}

type Meanwhile = goods | route | weight | volume | first_day | last_day | pickup | name | paired

test "a take-down is refused exactly when the board's row has changed since it was shown" {
  play(() => {
    m = open_market()
    denver = m.agent.send(Server.rates.add(to_denver))
    row = m.agent.send(Server.board.list()).first_where(it => it.id == m.pillows) else never
    match Meanwhile.all[each(0..Meanwhile.all.size)] {
      :goods => change_load(m.bo, m.pillows, load => load.goods = "Foam")
      :route => change_load(m.bo, m.pillows, load => load.route_id = denver)
      :weight => change_load(m.bo, m.pillows, load => load.cargo.weight = 81)
      :volume => change_load(m.bo, m.pillows, load => load.cargo.volume = 4)
      :first_day => change_load(m.bo, m.pillows, load => load.days.first = january(10))
      :last_day => change_load(m.bo, m.pillows, load => load.days.last = january(28))
      :pickup => change_load(m.bo, m.pillows, load => load.pickup = "Gate 7")
      :name => rename(m.bo, "Bo's Bedding")
      :paired => _ = m.agree()
    }

    taking_down = Server.board.take_down(Seen.of(row), "No.")
    if m.agent.send(Server.board.list()).has(row) {
      m.agent.send(taking_down)
    } else {
      expect m.agent.send(taking_down) fails e and e.code == "changed_elsewhere"
    }
  })
}

test "a seller can't use the board, and a shipped load can't be taken down" {
  play(() => {
    m = open_market()
    taking_down = Server.board.take_down(Seen.of(m.agent.send(Server.board.list())[0]), "No.")
    expect m.bo.send(Server.board.list()) fails e and e.kind is :forbidden
    expect m.bo.send(taking_down) fails e and e.kind is :forbidden
    _ = m.confirm()
    expect m.agent.send(taking_down) fails e and e.message.contains("in shipment 1001")
    expect m.agent.send(Server.board.list()).is_empty()
  })
}

test "a seller who is disabled or made an agent leaves the market, but their shipments stay" {
  play(() => {
    (m, cy) = (open_market(), joined("Cy"))
    _ = m.confirm()
    woks = post(cy, m.route, "Woks", pans)
    seen = Market {
      ..m,
      ann: cy,
      pans: woks,
      pillows: post(m.bo, m.route, "Shades", lampshades),
    }.on_desk()

    bo_id = person(m.agent, "Bo").id
    m.agent.send(
      if each(true, false) {
        Server.people.set_disabled(bo_id, true)
      } else {
        Server.people.set_role(bo_id, :agent)
      }
    )
    expect progress(cy, woks) is :looking and cy.send(Server.partners.ranking(woks)).count == 0
    expect m.agent.send(confirming(seen)) fails e and e.message.contains("no longer both accept")
    expect m.ann.send(Server.shipments.one(1001)).quote.bulky.seller == "Bo"
  })
}

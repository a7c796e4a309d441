import test_tabs { css }
import server/scenarios { anonymous }
import ./main { play }
import ./helpers/inbox { is_off, told }
import ./helpers/samples { air }
import ./helpers/trading { change_route, open_market }
import ./helpers/users { joined, signed_in }

with scenarios

test "an agent adds a route and edits it, and a seller sees its figures" with test_tabs {
  play(() => {
    (desk, shop) = (signed_in("admin").open_tab("/routes"), joined("Ann").open_tab("/routes"))
    expect shop.is_visible("The freight agent hasn't entered any routes yet.")
    desk.click("Add a route")
    desk.type("From", "Ningbo")
    desk.type("To", "Hamburg")
    desk.type("By", "sea")
    desk.type("Days in transit", "32")
    desk.type("Rate ($ per kg)", "0")
    desk.type("Conversion (kg per m³)", "1000")
    desk.click("Add route")
    expect desk.is_visible("Enter a rate from $0.01 to $1,000.")
    desk.type("Rate ($ per kg)", "0.12")
    desk.click("Add route")
    expect desk.texts(css(".route dd")) == ["$0.12 per kg", "1,000 kg"]

    desk.click("Edit Ningbo → Hamburg by sea")
    desk.type("Rate ($ per kg)", "0.15")
    desk.click("Open for loads")
    desk.click("Save route")
    shop.reload()
    expect shop.texts(css(".route dd")) == ["$0.15 per kg", "1,000 kg"]
    expect shop.is_visible("Closed") and shop.is_visible("By sea, about 32 days")
    expect shop.count(css("main button")) == 0
  })
}

test "a seller can't enter a route, and a visitor can't see one" {
  play(() => {
    (id, ann) = (signed_in("admin").send(Server.rates.add(air)), joined("Ann"))
    expect ann.send(Server.rates.add(air)) fails e and e.kind is :forbidden
    expect change_route(ann, id, air) fails e and e.kind is :forbidden
    expect anonymous().send(Server.rates.list()) fails e and e.kind is :signed_out
  })
}

test "an edit from an old screen doesn't undo another agent's" {
  play(() => {
    agent = signed_in("admin")
    id = agent.send(Server.rates.add(air))
    change_route(agent, id, RouteDetails { ..air, is_open: false })
    late = Edit.of(air, RouteDetails { ..air, transit_days: 9 })
    expect agent.send(Server.rates.update(id, late)) fails e and e.code == "changed_elsewhere"
  })
}

test "a route that's repriced, slowed and closed at once is only said to close, and is listed last"
    with test_tabs {
  play(() => {
    m = open_market()
    _ = m.agree()
    heard = [told(m.ann), told(m.bo)]
    dearer = RouteDetails { ..air, tariff: Tariff { rate: 5, conversion: 167 }, transit_days: 6 }
    change_route(m.agent, m.route, RouteDetails { ..dearer, is_open: false })
    for i, seller in [m.ann, m.bo] {
      expect told(seller) == ["{is_off} The agent closed the route."] + heard[i]
    }

    for (origin, destination) in [
      ("Shenzhen", "Denver"), ("Ningbo", "Hamburg"), ("Shenzhen", "Boston"),
    ] {
      lane = Lane { origin, destination, mode: :air }
      _ = m.agent.send(Server.rates.add(RouteDetails { ..air, lane }))
    }

    tab = m.ann.open_tab("/routes")
    expect tab.texts(css(".route h2"))
      == ["Ningbo → Hamburg", "Shenzhen → Boston", "Shenzhen → Denver", "Shenzhen → Chicago"]

    change_route(m.agent, m.route, dearer)
    tab.visit("/loads/{m.pans}")
    expect tab.texts(css(".partner h3")) == ["Pillows"] and m.accepted_by() is :nobody
    expect tab.is_visible("You pay $1,500.50, not $2,500.00")
  })
}

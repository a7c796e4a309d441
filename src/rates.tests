import test_tabs { css }
import server/scenarios { anonymous }
import ./main { play }
import ./helpers/samples { air }
import ./helpers/trading { change_route }
import ./helpers/users { joined, signed_in }

with scenarios

test "an agent adds a route and edits it, and a seller sees its figures" with test_tabs {
  play(() => {
    (desk, shop) = (signed_in("admin").open_tab("/routes"), joined("Ann").open_tab("/routes"))
    expect shop.is_visible("The freight agent hasn't entered any routes yet.")
    desk.click("Add a route")
    desk.type("From", "Ningbo")
    desk.type("To", "Hamburg")
    desk.type("By", "sea")
    desk.type("Days in transit", "32")
    desk.type("Rate ($ per kg)", "0")
    desk.type("Conversion (kg per m³)", "1000")
    desk.click("Add route")
    expect desk.is_visible("Enter a rate from $0.01 to $1,000.")
    desk.type("Rate ($ per kg)", "0.12")
    desk.click("Add route")
    expect desk.texts(css(".route dd")) == ["$0.12 per kg", "1,000 kg"]

    desk.click("Edit Ningbo → Hamburg by sea")
    desk.type("Rate ($ per kg)", "0.15")
    desk.click("Open for loads")
    desk.click("Save route")
    shop.reload()
    expect shop.texts(css(".route dd")) == ["$0.15 per kg", "1,000 kg"]
    expect shop.is_visible("Closed") and shop.is_visible("By sea, about 32 days")
    expect shop.count(css("main button")) == 0
  })
}

test "a seller can't enter a route, and a visitor can't see one" {
  play(() => {
    (id, ann) = (signed_in("admin").send(Server.rates.add(air)), joined("Ann"))
    expect ann.send(Server.rates.add(air)) fails e and e.kind is :forbidden
    expect change_route(ann, id, air) fails e and e.kind is :forbidden
    expect anonymous().send(Server.rates.list()) fails e and e.kind is :signed_out
  })
}

test "an edit from an old screen doesn't undo another agent's" {
  play(() => {
    agent = signed_in("admin")
    id = agent.send(Server.rates.add(air))
    change_route(agent, id, RouteDetails { ..air, is_open: false })
    late = Edit.of(air, RouteDetails { ..air, transit_days: 9 })
    expect agent.send(Server.rates.update(id, late)) fails e and e.code == "changed_elsewhere"
  })
}

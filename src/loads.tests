import test_tabs { css }
import server/scenarios { TestClient, wait }
import ./main { play }
import ./helpers/outages { restart }
import ./helpers/samples { air, from_to, january, pans }
import ./helpers/screens { bar_widths }
import ./helpers/trading { change_load, change_route, post, progress, withdraw_load }
import ./helpers/users { joined, signed_in }

with scenarios

fn with_route() -> (TestClient, Text) {
  agent = signed_in("admin")
  route = agent.send(Server.rates.add(air))
  (agent, route)
}

test "a load is posted once, even if it's sent again after the server is killed" {
  play(() => {
    ((_, route), ann) = (with_route(), joined("Ann"))
    same_call = ann.with_header("idempotency-key", "k1")
    id = post(same_call, route, "Pans", pans)
    restart()
    expect post(same_call, route, "Pans", pans) == id
    expect ann.send(Server.loads.mine()).size == 1
  })
}

test "a load needs a seller, an open route and a day that's still to come" {
  play(() => {
    ((agent, route), ann) = (with_route(), joined("Ann"))
    expect post(agent, route, "Pans", pans) fails e and e.message == "Only a seller can do that."
    expect post(ann, "nowhere", "Pans", pans) fails e and e.message == "There's no such route."
    far_off = Days { first: january(9), last: january(9).plus_days(366) else never }
    expect post(ann, route, "Pans", pans, far_off) fails e and e.message.contains("next year")

    wait(24h)
    expect post(ann, route, "Pans", pans, from_to(9, 9)) fails e
      and e.message == "That day has passed."
    id = post(ann, route, "Pans", pans, from_to(9, 10))
    change_route(agent, route, RouteDetails { ..air, is_open: false })
    expect progress(ann, id) is :route_closed
    expect post(ann, route, "Pans", pans) fails e and e.message.contains("route is closed")
  })
}

test "a seller can have a thousand open loads, and withdrawing one makes room" {
  play(() => {
    ((_, route), ann) = (with_route(), joined("Ann"))
    ids = List.filled_by(1_000, _ => post(ann, route, "Pans", pans))
    expect post(ann, route, "Pans", pans) fails e and e.message.contains("up to 1,000 unshipped")
    _ = post(joined("Bo"), route, "Pans", pans)
    change_load(ann, ids[0], load => load.goods = "Woks")
    withdraw_load(ann, ids[0])
    _ = post(ann, route, "Pans", pans)
  })
}

test "a load expires after its last day, and new days bring it back" {
  play(() => {
    ((_, route), ann) = (with_route(), joined("Ann"))
    id = post(ann, route, "Pans", pans, from_to(9, 9))
    wait(14h)
    expect progress(ann, id) is :looking
    wait(1h)
    expect progress(ann, id) is :expired
    change_load(ann, id, load => load.days = from_to(9, 13))
    expect progress(ann, id) is :looking
  })
}

test "only its seller can open, edit or withdraw a load, and a withdrawn one stays so" {
  play(() => {
    ((_, route), ann, bo) = (with_route(), joined("Ann"), joined("Bo"))
    id = post(ann, route, "Pans", pans)
    details = ann.send(Server.loads.one(id)).details
    expect bo.send(Server.loads.mine()).is_empty()
    expect bo.send(Server.loads.one(id)) fails e and e.kind is :not_found
    expect bo.send(Server.loads.update(id, Edit.of(details, details))) fails e
      and e.kind is :not_found
    expect bo.send(Server.loads.withdraw(id, Seen.of(details))) fails e and e.kind is :not_found

    withdraw_load(ann, id)
    expect change_load(ann, id, load => load.goods = "Woks") fails e
      and e.message == "This load has been withdrawn."
  })
}

test "a route can't be moved from under a load" {
  play(() => {
    (agent, route) = with_route()
    _ = post(joined("Ann"), route, "Pans", pans)
    var moved = air
    moved.lane.destination = "Denver"
    expect change_route(agent, route, moved) fails e and e.message.contains("Add another route")
  })
}

// ## Through the page

test "a seller sees a load's price as they type, and is told of their mistakes" with test_tabs {
  play(() => {
    _ = with_route()
    tab = joined("Ann").open_tab("/")
    expect tab.is_visible("You have nothing waiting to ship. Post a load to see its partners.")
    tab.click("Post a load")
    tab.type("Goods", "Pillows")
    tab.type("Route", "Shenzhen → Chicago by air, $4.00 per kg")
    tab.type("Weight (kg)", "80")
    tab.type("Volume (m³)", "3")
    expect tab.texts(css(".price, .working")) == ["$2,004.00", "501 kg at $4.00 per kg"]
    expect tab.is_visible("Bulky") and tab.is_visible("Volume weight (billed)")
    expect bar_widths(tab, "aside") == [[16, 84], [100, 0]]

    tab.type("First day it can ship", "2027-01-02")
    tab.type("Last day it can ship", "2027-01-01")
    tab.click("Post and find partners")
    expect tab.has_text(css("form"), "The last day can't be before the first.")
    tab.type("Last day it can ship", "2027-01-08")
    tab.click("Post and find partners")
    expect tab.is_visible("That day has passed.")
    tab.type("Last day it can ship", "2027-02-09")
    tab.click("Post and find partners")
    expect tab.texts(css("h1")) == ["Pillows"] and tab.is_visible("Jan 2 to Feb 9, 2027")
  })
}

test "days that run into next year aren't shown as a single week" with test_tabs {
  play(() => {
    ((_, route), ann) = (with_route(), joined("Ann"))
    days = Days { first: january(2), last: Date.of(2028, 1, 7) else never }
    tab = ann.open_tab("/loads/{post(ann, route, "Pans", pans, days)}")
    expect tab.texts(css("hgroup .meta > :last-child")) == ["Jan 2, 2027 to Jan 7, 2028"]
  })
}

test "a seller edits a load, and then withdraws it" with test_tabs {
  play(() => {
    ((_, route), ann) = (with_route(), joined("Ann"))
    _ = post(ann, route, "Pans", pans)
    tab = ann.open_tab("/")
    expect tab.is_visible("$2,000.00 alone") and tab.is_visible("500 kg, 0.6 m³")
    tab.click("Pans")
    tab.click("Edit")
    tab.type("Weight (kg)", "0")
    tab.click("Save")
    expect tab.is_visible("Enter a weight from 0.1 to 100,000 kg.")
    tab.type("Weight (kg)", "250.5")
    tab.type("Pickup details", "Dock 4")
    tab.click("Save")
    expect tab.texts(css(".price")) == ["$1,002.00"] and tab.is_visible("Dock 4")

    tab.click("Withdraw")
    tab.click("Withdraw it")
    expect tab.is_visible("This load has been withdrawn.") and not tab.is_visible("Edit")
    tab.click("My loads")
    expect tab.texts(css(".earlier h3")) == ["Pans"] and tab.count(css(".current li")) == 0
  })
}

// An agent can leave any dialog without doing anything.
import test_tabs { BrowserTab, css }
import server/scenarios
import ./loads
import ./main { play }
import ./rates
import ./helpers/samples { air, pans, pillows_of }
import ./helpers/shipping { record, statement_of }
import ./helpers/trading { confirming, open_market }

with scenarios, test_tabs

fn open_and_cancel(tab: BrowserTab, button: Str, title: Str) {
  tab.click(button)
  expect tab.texts(css("dialog h2")) == [title]
  tab.click("Cancel")
  expect tab.count(css("dialog")) == 0
}

test "Cancel closes each dialog on the desk and on a statement, and changes nothing" {
  play(() => {
    m = open_market()
    (seen, tab) = (m.on_desk(), m.agent.open_tab("/desk"))
    open_and_cancel(tab, "Confirm Pans and Pillows", "Confirm this shipment")
    open_and_cancel(tab, "Turn down Pans and Pillows", "Turn down this pair")
    expect tab.texts(css(".request h3")) == ["Pans", "Pillows"]

    _ = m.agent.send(confirming(seen))
    record(m, :heavy, pans)
    record(m, :bulky, pillows_of(2.9))
    tab.visit("/shipments/1001")
    before = (statement_of(m), tab.texts(css("main")))
    open_and_cancel(tab, "Correct Pillows", "Measure “Pillows”")
    open_and_cancel(tab, "Put off…", "Put off this shipment")
    open_and_cancel(tab, "Call off…", "Call off this shipment")
    open_and_cancel(tab, "Finalize…", "Finalize this shipment")
    expect (statement_of(m), tab.texts(css("main"))) == before
  })
}

test "Cancel closes the dialog for a route, and leaves the form for a load" {
  play(() => {
    m = open_market()
    agent = m.agent.open_tab("/routes")
    open_and_cancel(agent, "Add a route", "Add a route")
    open_and_cancel(agent, "Edit Shenzhen → Chicago by air", "Edit this route")
    expect m.agent.send(Server.rates.list()).map(it => it.details) == [air]

    ann = m.ann.open_tab("/")
    for (form, next) in [("/loads/new", "/"), ("/loads/{m.pans}/edit", "/loads/{m.pans}")] {
      ann.visit(form)
      ann.type("Goods", "Woks")
      ann.click("Cancel")
      expect ann.address() == next
    }

    expect m.ann.send(Server.loads.mine()).map(it => it.details.goods) == ["Pans"]
  })
}

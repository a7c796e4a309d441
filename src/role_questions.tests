// What People asks before a role is changed or someone is disabled.
import test_tabs { BrowserTab, css }
import server/scenarios { TestClient }
import ./loads { progress }
import ./main { play }
import ./partners { january_market }
import ./people { Person, invited }

with scenarios

fn question(tab: BrowserTab) -> Text { tab.texts(css("dialog")).join(" ") }

fn person(staff: TestClient, name: Str) -> Person {
  staff.send(Server.people.list()).first_where(it => it.name == name) else never
}

test "“Make admin” and “Disable” each ask their own question" with test_tabs {
  play(() => {
    (m, _, _) = (january_market(), invited("gil", :agent), invited("di", :admin))
    (tab, bo) = (m.agent.open_tab("/people"), person(m.agent, "Bo").email)
    tab.click("Make {bo} admin")
    expect question(tab).contains("Make Bo ({bo}) an admin?")
      and question(tab).contains("Bo becomes an admin.")
      and question(tab).contains("withdraws their unshipped loads")
    expect tab.texts(css("dialog button")) == ["Cancel", "Yes, make admin"]
    tab.click("Cancel")
    expect person(m.agent, "Bo").role is :seller and progress(m.bo, m.pillows) is :looking

    tab.click("Disable {bo}")
    expect question(tab).contains("Disable Bo ({bo})?") and not question(tab).contains("admin")
    expect tab.texts(css("dialog button")) == ["Cancel", "Yes, disable"]
    tab.click("Cancel")

    tab.click("Make gil@example.com admin")
    expect question(tab).contains("gil becomes an admin.") and not question(tab).contains("load")
    tab.click("Cancel")

    tab.click("Disable di@example.com")
    expect question(tab).contains("withdraws every unused invitation to be an agent or an admin")
  })
}

// What People asks before a role is changed or someone is disabled.
import test_tabs { BrowserTab, css }
import server/scenarios { TestClient, wait }
import ./board
import ./main { play }
import ./people
import ./rates
import ./roles { Role }
import ./helpers/samples { air, pillows }
import ./helpers/trading { open_market, post, progress }
import ./helpers/users { invite, joined_as, person, signed_in }

with scenarios

fn question(tab: BrowserTab) -> Text { tab.texts(css("dialog")).join(" ") }

test "“Make admin” and “Disable” each ask their own question" with test_tabs {
  play(() => {
    (m, _, _) = (open_market(), joined_as("Gil", :agent), joined_as("Di", :admin))
    (tab, bo) = (m.agent.open_tab("/people"), person(m.agent, "Bo").email)
    tab.click("Make {bo} admin")
    expect question(tab).contains("Make Bo ({bo}) an admin?")
      and question(tab).contains("Bo becomes an admin.")
      and question(tab).contains("withdraws their unshipped loads")
    expect tab.texts(css("dialog button")) == ["Cancel", "Yes, make admin"]
    tab.click("Cancel")
    expect person(m.agent, "Bo").role is :seller and progress(m.bo, m.pillows) is :looking

    tab.click("Disable {bo}")
    expect question(tab).contains("Disable Bo ({bo})?") and not question(tab).contains("admin")
    expect tab.texts(css("dialog button")) == ["Cancel", "Yes, disable"]
    tab.click("Cancel")

    tab.click("Make gil@example.com admin")
    expect question(tab).contains("Gil becomes an admin.") and not question(tab).contains("load")
    tab.click("Cancel")

    tab.click("Disable di@example.com")
    expect question(tab).contains("withdraws every unused invitation to be an agent or an admin")
  })
}

// Adds Pat, who has a load if they can. Returns the admin.
fn office_with_pat(role: Role, is_invited: Bool, is_disabled: Bool) -> TestClient {
  admin = signed_in("admin")
  if is_invited {
    _ = invite(admin, "Pat", role)
  } else {
    pat = joined_as("Pat", role)
    if role is :seller {
      _ = post(pat, admin.send(Server.rates.add(air)), "Foam", pillows)
    }
  }

  if is_disabled {
    admin.send(Server.people.set_disabled(person(admin, "Pat").id, true))
  }

  admin
}

test "every act on every kind of person asks first, and warns of just what it then withdraws"
    with test_tabs {
  set_time_limit(2m)
  play(() => {
    (role, is_invited, is_disabled) = (each(Role.all), each(false, true), each(false, true))
    new_role = each(Role.all)  // Their own role stands for Disable.
    if new_role == role and is_disabled { return }
    (button, act, yes) = if new_role == role {
      ("Disable pat@example.com", "Disable Pat", "Yes, disable")
    } else {
      ("Make pat@example.com {new_role.name}", " {new_role.name}?", "Yes, make {new_role.name}")
    }

    admin = office_with_pat(role, is_invited, is_disabled)
    _ = invite(admin, "Gus", :agent)
    (people, loads) = (admin.send(Server.people.list()), admin.send(Server.board.list()))
    tab = admin.open_tab("/people")
    tab.click(button)
    asked = question(tab)
    expect asked.contains("Pat (pat@example.com)") and asked.contains(act)
    tab.click("Cancel")
    expect admin.send(Server.people.list()) == people and admin.send(Server.board.list()) == loads

    tab.click(button)
    tab.click(yes)
    pat = person(admin, "Pat")
    expect pat.role == new_role and pat.is_disabled == (is_disabled or new_role == role)
    expect asked.contains("load") == (admin.send(Server.board.list()) != loads)
    expect asked.contains("invitation")
      == not admin.send(Server.people.list()).any(it => it.name == "Gus")
  })
}

test "a question that's overtaken is asked again, with the warning that now applies"
    with test_tabs {
  play(() => {
    admin = office_with_pat(:agent, false, false)
    tab = admin.open_tab("/people")
    tab.click("Disable pat@example.com")
    admin.send(Server.people.set_role(person(admin, "Pat").id, :admin))
    wait(15s)
    tab.click("Yes, disable")
    expect question(tab).contains("invitation") and not person(admin, "Pat").is_disabled
    wait(1s)
    tab.click("Yes, disable")
    expect person(admin, "Pat").is_disabled
  })
}

test "an act that someone else has just done isn't undone, or asked about again" with test_tabs {
  play(() => {
    admin = office_with_pat(:agent, false, false)
    (tab, id) = (admin.open_tab("/people"), person(admin, "Pat").id)
    (button, same_act, yes) = each(
      ("Disable pat@example.com", Server.people.set_disabled(id, true), "Yes, disable"),
      ("Make pat@example.com seller", Server.people.set_role(id, :seller), "Yes, make seller"),
    )
    tab.click(button)
    admin.send(same_act)
    done = person(admin, "Pat")
    tab.click(yes)
    expect person(admin, "Pat") == done and question(tab) == ""
  })
}

test "Enable doesn't ask" with test_tabs {
  play(() => {
    admin = office_with_pat(:agent, false, true)
    admin.open_tab("/people").click("Enable pat@example.com")
    expect not person(admin, "Pat").is_disabled
  })
}

test "a long name and address are read whole on a phone" with test_tabs {
  play(() => {
    (admin, name) = (signed_in("admin"), "w".repeat(60))
    _ = invite(admin, name, :seller)
    tab = admin.open_tab("/people")
    tab.resize(390, 800)
    tab.click("Disable {name}@example.com")
    expect not tab.overflows_horizontally(css("dialog, dialog :is(h2, p)"))
  })
}

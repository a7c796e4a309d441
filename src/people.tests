import test_tabs
import server/scenarios
import ./main { play }
import ./helpers/inbox { Mailbox }
import ./helpers/users { joined_as, person, signed_in, use_link }

test "an admin invites someone as an agent, demotes them, and disables them"
    with scenarios, test_tabs {
  play(() => {
    (office, mail) = (signed_in("admin").open_tab("/account"), Mailbox("Ann"))
    office.click("People")
    office.type("Their name", "Ann")
    office.type("Their email", "ann@example.com")
    office.type("Their role", "agent")
    office.click("Invite")
    use_link(mail.code())

    ann = signed_in("Ann")
    expect ann.send(Server.people.list()).size == 2
    office.click("Make ann@example.com seller")
    office.click("Yes, make seller")
    expect ann.send(Server.people.list()) fails e and e.kind is :forbidden
    office.click("Disable ann@example.com")
    expect office.is_visible("Disable Ann (ann@example.com)?")
    office.click("Yes, disable")
    expect ann.send(Server.people.list()) fails e and e.kind is :signed_out
  })
}

test "an agent can't give a role, or change another agent or an admin" with scenarios {
  play(() => {
    (ann, _) = (joined_as("Ann", :agent), joined_as("Bo", :agent))
    inviting = Server.people.invite("Cy", "cy@example.com", :agent)
    expect ann.send(inviting) fails e and e.kind is :forbidden
    for listed in ann.send(Server.people.list()) {
      expect ann.send(Server.people.set_disabled(listed.id, true)) fails e and e.kind is :forbidden
    }
  })
}

test "an admin can disable another, even the first, but not themselves" with scenarios {
  play(() => {
    (ann, first) = (joined_as("Ann", :admin), signed_in("admin"))
    ann.send(Server.people.set_disabled(person(ann, "admin").id, true))
    expect first.send(Server.people.list()) fails e and e.kind is :signed_out
    expect ann.send(Server.people.set_disabled(person(ann, "Ann").id, true)) fails e
      and e.kind is :forbidden
  })
}

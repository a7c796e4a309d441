// What becomes of unused invitations when an admin is disabled or demoted.
import random
import tasks
import test_tabs { css }
import server/scenarios { TestClient }
import ./account
import ./main { play }
import ./people
import ./roles { Role }
import ./helpers/outages { restart }
import ./helpers/trading { open_market }
import ./helpers/users { invite, joined, joined_as, person, signed_in, use_link }

with scenarios

// Returns the role that their link gives them, or none if it's refused.
fn role_by_link(name: Str, code: Str) -> Role? {
  use_link(code) catch e {
    expect e.code == "bad-link"
    return none
  }

  user = signed_in(name)
  if user.send(Server.account.is_admin()) { return :admin }
  if user.send(Server.account.is_agent()) { :agent } else { :seller }
}

fn listed(staff: TestClient) -> List<Text> { staff.send(Server.people.list()).map(it => it.name) }

test "disabling or demoting an admin withdraws the invitations to be an agent or an admin" {
  play(() => {
    (first, di) = (signed_in("admin"), joined_as("Di", :admin))
    di_id = person(first, "Di").id
    (dee, sam, eve) =
      (invite(di, "Dee", :admin), invite(di, "Sam", :seller), invite(di, "Eve", :seller))
    di.send(Server.people.set_role(person(di, "Eve").id, :admin))
    gus = invite(first, "Gus", :agent)

    (removing, restoring) = each(
      (Server.people.set_disabled(di_id, true), Server.people.set_disabled(di_id, false)),
      (Server.people.set_role(di_id, :agent), Server.people.set_role(di_id, :admin)),
    )
    first.send(removing)
    for moment in ["at once", "after a restart", "once she's back"] {
      if moment == "after a restart" { restart() }
      if moment == "once she's back" { first.send(restoring) }
      for (name, code) in [("Dee", dee), ("Eve", eve), ("Gus", gus)] {
        expect role_by_link(name, code) == none
      }

      expect listed(first) == ["Admin", "Di", "Sam"]
    }

    expect role_by_link("Sam", sam) == :seller
    again = invite(first, "Gus", :agent)
    expect role_by_link("Gus", gus) == none and role_by_link("Gus", again) == :agent
  })
}

test "disabling a seller or an agent, or demoting an admin who is only invited, withdraws none" {
  play(() => {
    (admin, _, _) = (signed_in("admin"), joined("Bo"), joined_as("Gil", :agent))
    (dee, eve) = (invite(admin, "Dee", :admin), invite(admin, "Eve", :admin))
    for name in ["Bo", "Gil"] {
      admin.send(Server.people.set_disabled(person(admin, name).id, true))
    }

    admin.send(Server.people.set_role(person(admin, "Eve").id, :seller))
    expect role_by_link("Dee", dee) == :admin and role_by_link("Eve", eve) == :seller
  })
}

test "an agent deletes a seller's invitation unasked, but not an agent's, and nobody deletes a user"
    with test_tabs {
  play(() => {
    (m, gil) = (open_market(), joined_as("Gil", :agent))
    (sam, gus) = (invite(m.agent, "Sam", :seller), invite(m.agent, "Gus", :agent))
    tab = gil.open_tab("/people")
    tab.click("Delete sam@example.com")
    expect tab.count(css("dialog")) == 0 and not tab.screen().contains("Sam")
    expect role_by_link("Sam", sam) == none
    expect joined("Sam").send(Server.account.my_name()) == "Sam"

    expect gil.send(Server.people.withdraw(person(gil, "Gus").id)) fails e and e.kind is :forbidden
    expect m.agent.send(Server.people.withdraw(person(gil, "Bo").id)) fails e and e.kind is :invalid
    expect listed(gil) == ["Admin", "Ann", "Bo", "Gil", "Gus", "Sam"]
    expect role_by_link("Gus", gus) == :agent
  })
}

// ## Admins who act at random

type Act = invite | use_link | set_role | disable | enable

// `code` is in their newest link, while that should work.
data Account { role: Role, is_invited: Bool = true, is_disabled: Bool = false, code: Text? }

data Office {
  accounts: Map<Text, Account> = Map(),  // by name, without the first admin
  withdrawn: List<(Text, Text)> = [],    // the name and the code of each link that must never work
}

fn Office.lose_admin(edit self) {
  for name in @accounts.keys() {
    account = @accounts.get(name) else never
    if not account.is_invited or account.role is :seller { continue }
    if account.code is some(code) { @withdrawn.push((name, code)) }
    @accounts.swap_remove(name)
  }
}

fn Office.act(edit self, admin: TestClient, act: Act, name: Text, role: Role) {
  found = copy @accounts.get(name)
  if act is :invite or found is none {
    if found is some(was) and (was.is_disabled or not was.is_invited) { return }
    @accounts[name] = Account { role, code: invite(admin, name, role) }
    return
  }

  was = found else never
  is_admin = was.role is :admin and not was.is_invited
  match act {
    :invite => never
    :use_link => if was.code is some(code) {
      expect role_by_link(name, code) == was.role
      @accounts[name] = Account { ..was, is_invited: false, code: none }
    }
    :set_role => {
      admin.send(Server.people.set_role(person(admin, name).id, role))
      @accounts[name] = Account { ..was, role }
      if is_admin and role is not :admin { @lose_admin() }
    }
    :disable => {
      admin.send(Server.people.set_disabled(person(admin, name).id, true))
      @accounts[name] = Account { ..was, is_disabled: true, code: none }
      if is_admin and not was.is_disabled { @lose_admin() }
    }
    :enable => {
      admin.send(Server.people.set_disabled(person(admin, name).id, false))
      @accounts[name] = Account { ..was, is_disabled: false }
    }
  }
}

test "whatever admins do, no invitation above a seller's outlasts an admin, and no other is lost" {
  set_time_limit(2m)
  play(() => {
    (first, second) = (signed_in("admin"), joined_as("Root", :admin))
    var office = Office {}, rng = random.new(u64(each(1..=4)))
    acts = [Act.invite, Act.use_link, Act.use_link, Act.set_role, Act.disable, Act.enable]
    roles = [Role.seller, Role.agent, Role.admin, Role.admin]
    for step in 0..200 {
      // New people keep coming, since nobody who has used a link can be invited again.
      name: Text = "p{step / 12 + rng.below(5)}"
      admin = if rng.below(2) == 0 { first } else { second }
      office.act(admin, acts[rng.below(acts.size)], name, roles[rng.below(roles.size)])

      rows = first.send(Server.people.list())
      expect rows.size == office.accounts.size + 2
      for row in rows[2..] {
        expect office.accounts.get(row.name) is some(account)
          and (account.role, account.is_invited, account.is_disabled)
            == (row.role, row.is_invited, row.is_disabled)
      }
    }

    expect not office.withdrawn.is_empty()
    for (name, code) in office.withdrawn { expect role_by_link(name, code) == none }
  })
}

test "an admin who is inviting as they're disabled or demoted leaves no invitation behind" {
  play(() => {
    simulate(only: [], () => {
      (first, di) = (signed_in("admin"), joined_as("Di", :admin))
      di_id = person(first, "Di").id
      removing =
        each(Server.people.set_disabled(di_id, true), Server.people.set_role(di_id, :agent))
      turn = each(0, 1, 2)
      statuses = tasks.map_index(3, i => if i == turn {
        first.post_call(removing).status()
      } else {
        di.post_call(Server.people.invite("p{i}", "p{i}@example.com", :admin)).status()
      })

      expect statuses[turn] == 200 and statuses.all(it => it < 500)
      expect listed(first) == ["Admin", "Di"]
    })
  })
}

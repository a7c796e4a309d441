// What becomes of unused invitations when an admin is disabled or demoted.
import random
import tasks
import server/scenarios { TestClient, anonymous, kill, start }
import ./account
import ./main { play }
import ./people
import ./reset
import ./roles { Role }
import ./helpers/users { id_of, invite, invited, joined, signed_in }

with scenarios

// Returns the role that their link gives them, or none if it's refused.
fn role_by_link(name: Str, code: Str) -> Role? {
  anonymous().send(Server.reset.set_password(code, "a-password")) catch e {
    expect e.code == "bad-link"
    return none
  }

  person = signed_in(name)
  if person.send(Server.account.is_admin()) { return :admin }
  if person.send(Server.account.is_agent()) { :agent } else { :seller }
}

fn listed(staff: TestClient) -> List<Text> { staff.send(Server.people.list()).map(it => it.name) }

test "disabling or demoting an admin withdraws the invitations to be an agent or an admin" {
  play(() => {
    (first, (di, di_id)) = (signed_in("admin"), invited("di", :admin))
    (dee, sam, eve) =
      (invite(di, "dee", :admin), invite(di, "sam", :seller), invite(di, "eve", :seller))
    di.send(Server.people.set_role(id_of(di, "eve"), :admin))
    gus = invite(first, "gus", :agent)

    (removing, restoring) = each(
      (Server.people.set_disabled(di_id, true), Server.people.set_disabled(di_id, false)),
      (Server.people.set_role(di_id, :agent), Server.people.set_role(di_id, :admin)),
    )
    first.send(removing)
    for moment in ["at once", "after a restart", "once she's back"] {
      if moment == "after a restart" {
        kill()
        start([])
      }

      if moment == "once she's back" { first.send(restoring) }
      for (name, code) in [("dee", dee), ("eve", eve), ("gus", gus)] {
        expect role_by_link(name, code) == none
      }

      expect listed(first) == ["Admin", "di", "sam"]
    }

    expect role_by_link("sam", sam) == :seller
    again = invite(first, "gus", :agent)
    expect role_by_link("gus", gus) == none and role_by_link("gus", again) == :agent
  })
}

test "disabling a seller or an agent, or demoting an admin who is only invited, withdraws none" {
  play(() => {
    (admin, _, _) = (signed_in("admin"), joined("bo"), invited("gil", :agent))
    (dee, eve) = (invite(admin, "dee", :admin), invite(admin, "eve", :admin))
    for name in ["bo", "gil"] {
      admin.send(Server.people.set_disabled(id_of(admin, name), true))
    }

    admin.send(Server.people.set_role(id_of(admin, "eve"), :seller))
    expect role_by_link("dee", dee) == :admin and role_by_link("eve", eve) == :seller
  })
}

// ## Admins who act at random

type Act = invite | use_link | set_role | disable | enable

// `code` is in their newest link, while that should work.
data Account { role: Role, is_invited: Bool = true, is_disabled: Bool = false, code: Text? }

data Office {
  accounts: Map<Text, Account> = Map(),  // by name, without the first admin
  withdrawn: List<(Text, Text)> = [],    // the name and the code of each link that must never work
}

fn Office.lose_admin(edit self) {
  for name in @accounts.keys() {
    account = @accounts.get(name) else never
    if not account.is_invited or account.role is :seller { continue }
    if account.code is some(code) { @withdrawn.push((name, code)) }
    @accounts.swap_remove(name)
  }
}

fn Office.act(edit self, admin: TestClient, act: Act, name: Text, role: Role) {
  found = copy @accounts.get(name)
  if act is :invite or found is none {
    if found is some(was) and (was.is_disabled or not was.is_invited) { return }
    @accounts[name] = Account { role, code: invite(admin, name, role) }
    return
  }

  was = found else never
  is_admin = was.role is :admin and not was.is_invited
  match act {
    :invite => never
    :use_link => if was.code is some(code) {
      expect role_by_link(name, code) == was.role
      @accounts[name] = Account { ..was, is_invited: false, code: none }
    }
    :set_role => {
      admin.send(Server.people.set_role(id_of(admin, name), role))
      @accounts[name] = Account { ..was, role }
      if is_admin and role is not :admin { @lose_admin() }
    }
    :disable => {
      admin.send(Server.people.set_disabled(id_of(admin, name), true))
      @accounts[name] = Account { ..was, is_disabled: true, code: none }
      if is_admin and not was.is_disabled { @lose_admin() }
    }
    :enable => {
      admin.send(Server.people.set_disabled(id_of(admin, name), false))
      @accounts[name] = Account { ..was, is_disabled: false }
    }
  }
}

test "whatever admins do, no invitation above a seller's outlasts an admin, and no other is lost" {
  set_time_limit(2m)
  play(() => {
    (first, second) = (signed_in("admin"), invited("root", :admin).0)
    var office = Office {}, rng = random.new(u64(each(1..=4)))
    acts = [Act.invite, Act.use_link, Act.use_link, Act.set_role, Act.disable, Act.enable]
    roles = [Role.seller, Role.agent, Role.admin, Role.admin]
    for step in 0..200 {
      // New people keep coming, since nobody who has used a link can be invited again.
      name: Text = "p{step / 12 + rng.below(5)}"
      admin = if rng.below(2) == 0 { first } else { second }
      office.act(admin, acts[rng.below(acts.size)], name, roles[rng.below(roles.size)])

      people = first.send(Server.people.list())
      expect people.size == office.accounts.size + 2
      for person in people[2..] {
        expect office.accounts.get(person.name) is some(account)
          and (account.role, account.is_invited, account.is_disabled)
            == (person.role, person.is_invited, person.is_disabled)
      }
    }

    expect not office.withdrawn.is_empty()
    for (name, code) in office.withdrawn { expect role_by_link(name, code) == none }
  })
}

test "an admin who is inviting as they're disabled or demoted leaves no invitation behind" {
  play(() => {
    simulate(only: [], () => {
      (first, (di, di_id)) = (signed_in("admin"), invited("di", :admin))
      removing =
        each(Server.people.set_disabled(di_id, true), Server.people.set_role(di_id, :agent))
      turn = each(0, 1, 2)
      statuses = tasks.map_index(3, i => if i == turn {
        first.post_call(removing).status()
      } else {
        di.post_call(Server.people.invite("p{i}", "p{i}@example.com", :admin)).status()
      })

      expect statuses[turn] == 200 and statuses.all(it => it < 500)
      expect listed(first) == ["Admin", "di"]
    })
  })
}

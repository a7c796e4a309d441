// What becomes of unused invitations when an admin is disabled or demoted.
import server/scenarios { TestClient, anonymous, checkpoint, kill, start }
import ./account { joined, mailed_code, signed_in }
import ./main { play }
import ./people { id_of, invited }
import ./reset
import ./roles { Role }

with scenarios

// Returns the code in their link.
pub fn invite(staff: TestClient, name: Str, role: Role) -> Text {
  since = checkpoint()
  staff.send(Server.people.invite(name, "{name}@example.com", role))
  mailed_code(name, since)
}

// Returns the role that their link gives them, or none if it's refused.
fn role_by_link(name: Str, code: Str) -> Role? {
  anonymous().send(Server.reset.set_password(code, "a-password")) catch e {
    expect e.code == "bad_code"
    return none
  }

  person = signed_in(name)
  if person.send(Server.account.is_admin()) { return :admin }
  if person.send(Server.account.is_agent()) { :agent } else { :seller }
}

fn listed(staff: TestClient) -> List<Text> { staff.send(Server.people.list()).map(it => it.name) }

test "disabling or demoting an admin withdraws the invitations to be an agent or an admin" {
  play(() => {
    (first, (di, di_id)) = (signed_in("admin"), invited("di", :admin))
    (dee, sam, eve) =
      (invite(di, "dee", :admin), invite(di, "sam", :seller), invite(di, "eve", :seller))
    di.send(Server.people.set_role(id_of(di, "eve"), :admin))
    gus = invite(first, "gus", :agent)

    (removing, restoring) = each(
      (Server.people.set_disabled(di_id, true), Server.people.set_disabled(di_id, false)),
      (Server.people.set_role(di_id, :agent), Server.people.set_role(di_id, :admin)),
    )
    first.send(removing)
    for moment in ["at once", "after a restart", "once she's back"] {
      if moment == "after a restart" {
        kill()
        start([])
      }

      if moment == "once she's back" { first.send(restoring) }
      for (name, code) in [("dee", dee), ("eve", eve), ("gus", gus)] {
        expect role_by_link(name, code) == none
      }

      expect listed(first) == ["Admin", "di", "sam"]
    }

    expect role_by_link("sam", sam) == :seller
    again = invite(first, "gus", :agent)
    expect role_by_link("gus", gus) == none and role_by_link("gus", again) == :agent
  })
}

test "disabling a seller or an agent, or demoting an admin who is only invited, withdraws none" {
  play(() => {
    (admin, _, _) = (signed_in("admin"), joined("bo"), invited("gil", :agent))
    (dee, eve) = (invite(admin, "dee", :admin), invite(admin, "eve", :admin))
    for name in ["bo", "gil"] {
      admin.send(Server.people.set_disabled(id_of(admin, name), true))
    }

    admin.send(Server.people.set_role(id_of(admin, "eve"), :seller))
    expect role_by_link("dee", dee) == :admin and role_by_link("eve", eve) == :seller
  })
}

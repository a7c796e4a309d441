import calls { Edit, Seen }
import server/access_test { Customer }
import server/scenarios { anonymous }
import server/two_worlds
import ./account { joined, signed_in }
import ./desk { confirming }
import ./loads { LoadDetails, march, pans, pillows, post }
import ./main { play }
import ./partners { Market, accept_partner, open_market }
import ./people { invited }
import ./rates { air }
import ./shipments

// This fails if a user can see or change what's another's, or use what's only for staff. It finds
// each export by itself. What the app is meant to share is listed here.
test "each route keeps users apart" with scenarios {
  set_time_limit(5m)
  access_test.run(play, set_up_users, [
    :shared("/_calls/account/join"),
    :shared("/_calls/reset/*"),

    // Routes are a catalog that every seller chooses from.
    :shared("/_calls/rates/list"),
    :shared_input("POST /_calls/loads/add", "route_id"),
    :shared_input("POST /_calls/loads/update", "route_id"),

    // Showing other sellers' loads is what a ranking is for. The tests below check its limits.
    :shared_reply("POST /_calls/partners/ranking"),
    :shared_reply("POST /_calls/partners/forecast"),
    :shared_input("POST /_calls/partners/forecast", "route_id"),
  ])
}

// The test above lets a `:shared` route send anything. This one plays a scene twice, changing only
// a secret, and fails if any route then sends an outsider something different.
test "only agents can tell what a seller's email address is" with scenarios {
  set_time_limit(5m)
  two_worlds.run(play, worlds => {
    (admin, (bo, _)) = (signed_in("admin"), invited("bo"))
    _ = worlds.secretly_either(
      owner: admin,
      outsiders: [bo, anonymous()],
      () => admin.post_call(Server.people.invite("Ann", "ann@example.com", :seller)),
      () => admin.post_call(Server.people.invite("Ann", "amy@example.com", :seller)),
    )
  })
}

test "a partner can't tell what a load's pickup details are" with scenarios {
  set_time_limit(5m)
  two_worlds.run(play, worlds => {
    m = open_market()
    saved = m.ann.send(Server.loads.one(m.pans)).details
    accept_partner(m.bo, m.pillows, m.pans)
    _ = worlds.secretly_either(
      owner: m.ann,
      outsiders: [copy m.bo, anonymous()],
      () => m.ann.post_call(Server.loads.update(m.pans, Edit.of(saved, LoadDetails {
        ..saved,
        pickup: "Dock 4",
      }))),
      () => m.ann.post_call(Server.loads.update(m.pans, Edit.of(saved, LoadDetails {
        ..saved,
        pickup: "Gate 7",
      }))),
    )
  })
}

test "a third seller can't tell when a shipment leaves, or what the agent wrote" with scenarios {
  set_time_limit(5m)
  two_worlds.run(play, worlds => {
    (m, cy) = (open_market(), joined("cy"))
    _ = post(cy, m.route, "Foam", pillows)
    seen = Seen.of(m.agree())
    _ = worlds.secretly_either(
      owner: m.agent,
      outsiders: [copy cy, anonymous()],
      () => m.agent.post_call(Server.desk.confirm(seen, march(5), "Dock 2")),
      () => m.agent.post_call(Server.desk.confirm(seen, march(6), "Gate 9")),
    )
    expect cy.send(Server.shipments.one(1001)) fails e and e.kind is :not_found
  })
}

// List what a lower role may use after `except`, so that a route that's added later is refused too.
const only_for_admins = """
  /_calls/people/* except /_calls/people/list /_calls/people/invite /_calls/people/withdraw
  /_calls/people/set_disabled
  """

// This is called for each of two users, on one server. If the test can't make an export work, it
// prints a line to add here, and a release waits for that.
fn set_up_users(name: Str) -> Customer {
  (user, signed_out, admin) = (joined(name), joined("old-{name}"), signed_in("admin"))
  expect signed_out.post("/_calls/sign_out", "").status() == 204
  ((clerk, _), (leaver, leaver_id)) =
    (invited("clerk-{name}", :agent), invited("left-{name}", :agent))
  route = admin.send(Server.rates.add(air))
  pans_id = post(user, route, "{name}'s pans", pans)
  pal = joined("pal-{name}")
  accept_partner(user, pans_id, post(pal, route, "Pillows", pillows))
  _ = admin.send(
    confirming(
      Market {
        agent: admin,
        ann: user,
        bo: pal,
        route,
        pans: post(user, route, "{name}'s woks", pans),
        pillows: post(pal, route, "Foam", pillows),
      }.agree()
    )
  )
  Customer {
    people: [user],
    staff: [copy admin, copy clerk],  // They may see every user's data.
    staff_only: [
      "/_calls/board/*", "/_calls/desk/*", "/_calls/people/*", "/_calls/rates/add",
      "/_calls/rates/update",
    ],
    refused: [(signed_out, "/_calls/account/my_name"), (clerk, only_for_admins)],
    leavers: [(leaver, admin.new_call(Server.people.set_disabled(leaver_id, true)))],
  }
}

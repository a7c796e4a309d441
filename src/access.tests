import calls { Edit, Seen }
import server/access_test { Customer }
import server/scenarios { Reply, TestClient, anonymous }
import server/two_worlds
import ../share/freight { Cargo, Measurements }
import ./account
import ./board
import ./desk { Booking }
import ./loads { LoadDetails }
import ./main { play }
import ./partners
import ./people
import ./rates
import ./records { Reason }
import ./reset
import ./shipments
import ./weighings
import ./helpers/samples { air, from_to, january, larger_pans, pans, pillows, pillows_of }
import ./helpers/shipping { record }
import ./helpers/trading { Market, accept_partner, booked, confirming, open_market, post }
import ./helpers/users { joined, joined_as, person, rename, signed_in }

// This fails if a user can see or change what's another's, or use what's only for staff. It finds
// each export by itself. What the app is meant to share is listed here.
test "each route keeps users apart" with scenarios {
  set_time_limit(5m)
  access_test.run(play, set_up_users, [
    :shared("/_calls/account/join"),
    :shared("/_calls/reset/*"),

    // Routes are a catalog that every seller chooses from.
    :shared("/_calls/rates/list"),
    :shared_input("POST /_calls/loads/add", "route_id"),
    :shared_input("POST /_calls/loads/update", "route_id"),

    // Showing other sellers' loads is what a ranking is for. The tests below check its limits.
    :shared_reply("POST /_calls/partners/ranking"),
    :shared_reply("POST /_calls/partners/forecast"),
    :shared_input("POST /_calls/partners/forecast", "route_id"),
  ])
}

// The test above lets a `:shared` route send anything. This one plays a scene twice, changing only
// a secret, and fails if any route then sends an outsider something different.
test "only agents can tell what a seller's email address is" with scenarios {
  set_time_limit(5m)
  two_worlds.run(play, worlds => {
    m = open_market()
    (admin, seen) = (copy m.agent, m.on_desk())
    _ = worlds.secretly_either(
      owner: admin,
      outsiders: [copy m.bo, anonymous()],
      () => admin.post_call(Server.people.invite("Cy", "cy@example.com", :seller)),
      () => admin.post_call(Server.people.invite("Cy", "di@example.com", :seller)),
    )
    try_decisions(m.bo, m.pillows, seen)
  })
}

test "a seller can't tell which of two namesakes they ship with, as an address would show"
    with scenarios {
  set_time_limit(5m)
  two_worlds.run(play, worlds => {
    (m, cy, di) = (open_market(), joined("Cy"), joined("Di"))
    rename(di, "Cy")
    _ = worlds.secretly_either(
      owner: m.agent,
      outsiders: [copy m.bo, anonymous()],
      () => ship_with_bo(m, cy),
      () => ship_with_bo(m, di),
    )
    shipped = m.bo.send(Server.shipments.one(1001))
    try_decisions(m.bo, m.pillows, booked(shipped.quote, shipped.bulky_pickup))
  })
}

fn ship_with_bo(m: Market, seller: TestClient) -> Reply {
  pair = Market { ..m, ann: seller, pans: post(seller, m.route, "Woks", pans) }
  m.agent.post_call(confirming(pair.on_desk()))
}

test "a partner can't tell what a load's pickup details are" with scenarios {
  set_time_limit(5m)
  two_worlds.run(play, worlds => {
    m = open_market()
    saved = m.ann.send(Server.loads.one(m.pans)).details
    seen = m.on_desk()
    _ = worlds.secretly_either(
      owner: m.ann,
      outsiders: [copy m.bo, anonymous()],
      () => m.ann.post_call(Server.loads.update(m.pans, Edit.of(saved, LoadDetails {
        ..saved,
        pickup: "Dock 4",
      }))),
      () => m.ann.post_call(Server.loads.update(m.pans, Edit.of(saved, LoadDetails {
        ..saved,
        pickup: "Gate 7",
      }))),
    )
    try_decisions(m.bo, m.pillows, seen)
  })
}

test "a third seller can't tell when a shipment leaves, or what the agent wrote" with scenarios {
  set_time_limit(5m)
  two_worlds.run(play, worlds => {
    (m, cy) = (open_market(), joined("Cy"))
    foam = post(cy, m.route, "Foam", pillows)
    seen = m.on_desk()
    _ = worlds.secretly_either(
      owner: m.agent,
      outsiders: [copy cy, anonymous()],
      () => m.agent.post_call(Server.desk.confirm(seen, january(12), "Dock 2")),
      () => m.agent.post_call(Server.desk.confirm(seen, january(13), "Gate 9")),
    )
    expect cy.send(Server.shipments.one(1001)) fails e and e.kind is :not_found
    try_decisions(cy, foam, seen)
  })
}

test "a third seller can't tell what a load measured, or why its shipment was put off or called off"
    with scenarios {
  set_time_limit(5m)
  two_worlds.run(play, worlds => {
    (m, cy) = (open_market(), joined("Cy"))
    (foam, seen) = (post(cy, m.route, "Foam", pillows), m.on_desk())
    _ = m.agent.send(confirming(seen))
    _ = worlds.secretly_either(
      owner: m.agent,
      outsiders: [copy cy, anonymous()],
      () => weigh_and_call_off(m, pillows_of(2.9), "Lost."),
      () => weigh_and_call_off(m, pillows_of(3.6), "Leaking."),
    )
    expect cy.send(Server.loads.to_post_again(m.pillows)) fails e and e.kind is :not_found
    try_decisions(cy, foam, seen)
  })
}

fn weigh_and_call_off(m: Market, cargo: Cargo, reason: Reason) -> Reply {
  record(m, :bulky, cargo)
  m.agent.send(Server.weighings.put_off(1001, Seen.of(january(12)), 1, reason))
  m.agent.post_call(Server.weighings.call_off(1001, reason))
}

test "a seller can't tell what a load is if it could never be their partner" with scenarios {
  set_time_limit(5m)
  two_worlds.run(play, worlds => {
    (m, cy) = (open_market(), joined("Cy"))
    seen = m.on_desk()

    // Cy's load is bulky, as Bo's is, and only an outsider with a heavy one may see it.
    posting = LoadDetails {
      goods: "Foam",
      route_id: m.route,
      cargo: pillows,
      days: from_to(20, 25),
    }

    _ = worlds.secretly_either(
      owner: cy,
      outsiders: [copy m.bo, anonymous()],
      () => cy.post_call(Server.loads.add(posting)),
      () => cy.post_call(Server.loads.add(LoadDetails { ..posting, goods: "Wool" })),
    )
    try_decisions(m.bo, m.pillows, seen)
  })
}

test "a former partner can't tell what a load became in the edit that parted them" with scenarios {
  set_time_limit(5m)
  parting = each(Parting.other_route, Parting.other_days, Parting.same_kind)

  // With these, Bo could get a load that's a partner again, and he may then see Ann's.
  ways_back: [Str] = ["POST /_calls/loads/add", "POST /_calls/loads/update"]
  two_worlds.run(play, except: ways_back, worlds => {
    m = open_market()
    (seen, saved) = (m.on_desk(), m.ann.send(Server.loads.one(m.pans)).details)
    var one = LoadDetails { ..saved, goods: "Woks" }
    match parting {
      :other_route => one.route_id = m.agent.send(Server.rates.add(air))
      :other_days => one.days = from_to(20, 25)
      :same_kind => one.cargo = pillows
    }

    // Bo may be told that the size has changed, so it changes in both worlds.
    one.cargo.weight += 1
    var other = LoadDetails { ..one, goods: "Pots", pickup: "Dock 4" }
    other.cargo.weight += 1
    other.days.last = january(26)
    _ = worlds.secretly_either(
      owner: m.ann,
      outsiders: [copy m.bo],
      () => m.ann.post_call(Server.loads.update(m.pans, Edit.of(saved, one))),
      () => m.ann.post_call(Server.loads.update(m.pans, Edit.of(saved, other))),
    )
    try_decisions(m.bo, m.pillows, seen)
  })
}

type Parting = other_route | other_days | same_kind

test "a partner can't tell why an agent took a load down" with scenarios {
  set_time_limit(5m)
  two_worlds.run(play, worlds => {
    m = open_market()
    seen = m.on_desk()
    listed = m.agent.send(Server.board.list()).first_where(it => it.id == m.pans) else never
    _ = worlds.secretly_either(
      owner: m.ann,
      outsiders: [copy m.bo, anonymous()],
      () => m.agent.post_call(Server.board.take_down(Seen.of(listed), "Unpaid bills")),
      () => m.agent.post_call(Server.board.take_down(Seen.of(listed), "Stolen goods")),
    )
    try_decisions(m.bo, m.pillows, seen)
  })
}

// two_worlds can't make up arguments for these by itself.
fn try_decisions(seller: TestClient, load_id: Str, seen: Seen<Booking>) {
  quote = seen.value.quote
  for outsider in [copy seller, anonymous()] {
    _ = outsider.post_call(confirming(seen))
    _ = outsider.post_call(Server.desk.turn_down(Seen.of(quote), "No."))
    _ = outsider.post_call(Server.partners.decline(load_id, Seen.of(quote)))
    _ = outsider.post_call(Server.reset.set_password("a-guess", "a-password"))
    _ = outsider.post_call(Server.account.change_password("a-guess", "another-password"))
  }

  // A seller who had been signed out would be refused everything, and so could learn nothing.
  _ = seller.send(Server.account.my_name())
}

// List what a lower role may use after `except`, so that a route that's added later is refused too.
const only_for_admins = """
  /_calls/people/* except /_calls/people/list /_calls/people/invite /_calls/people/withdraw
  /_calls/people/set_disabled
  """

// This is called for each of two users, on one server. If the test can't make an export work, it
// prints a line to add here, and a release waits for that.
fn set_up_users(name: Str) -> Customer {
  (user, signed_out, admin) = (joined(name), joined("old-{name}"), signed_in("admin"))
  expect signed_out.post("/_calls/sign_out", "").status() == 204
  (clerk, leaver) = (joined_as("clerk-{name}", :agent), joined_as("left-{name}", :agent))
  leaver_id = person(admin, "left-{name}").id
  add_freight(name, user, admin)
  Customer {
    people: [user],
    staff: [copy admin, copy clerk],  // They may see every user's data.
    staff_only: [
      "/_calls/board/*", "/_calls/desk/*", "/_calls/people/*", "/_calls/rates/add",
      "/_calls/rates/update", "/_calls/weighings/measure", "/_calls/weighings/finalize",
      "/_calls/weighings/call_off", "/_calls/weighings/put_off",
    ],
    refused: [(signed_out, "/_calls/account/my_name"), (clerk, only_for_admins)],
    leavers: [(leaver, admin.new_call(Server.people.set_disabled(leaver_id, true)))],
  }
}

// Gives a seller a put-off shipment whose new bill they've approved, one whose bill they've
// refused, and a load for which they've accepted a partner.
fn add_freight(name: Str, seller: TestClient, agent: TestClient) {
  (route, pal) = (agent.send(Server.rates.add(air)), joined("pal-{name}"))
  (woks, foam) = (post(seller, route, "{name}'s woks", pans), post(pal, route, "Foam", pillows))
  market = Market { agent, ann: seller, bo: pal, route, pans: woks, pillows: foam }
  number = market.confirm()
  agent.send(Server.weighings.put_off(number, Seen.of(january(12)), 1, "Fog"))
  seller.send(Server.weighings.approve(number, weighed_dearer(agent, number)))
  pots = Market {
    ..market,
    pans: post(seller, route, "Pots", pans),
    pillows: post(pal, route, "Wool", pillows),
  }

  refused = pots.confirm()
  seller.send(Server.weighings.refuse(refused, weighed_dearer(agent, refused)))
  pair = Market {
    ..market,
    pans: post(seller, route, "{name}'s pans", pans),
    pillows: post(pal, route, "Pillows", pillows),
  }

  agent.send(Server.desk.turn_down(Seen.of(pair.agree()), "Not this week."))
  accept_partner(seller, pair.pans, pair.pillows)
}

// Both sellers are then asked to approve.
fn weighed_dearer(agent: TestClient, number: Int) -> Seen<Measurements> {
  measured = Measurements { heavy: larger_pans, bulky: pillows_of(3.2) }
  for side in Side.all {
    _ = agent.send(Server.weighings.measure(number, side, Edit.of(none, measured.size(side))))
  }

  Seen.of(measured)
}

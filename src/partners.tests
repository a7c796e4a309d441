import tasks
import test_tabs { BrowserTab, css }
import server/scenarios { becomes_true, wait }
import ../share/freight { Tariff, Tenths }
import ./desk
import ./main { play }
import ./rates { RouteDetails }
import ./helpers/samples { air, from_to, lampshades, later_days, pans, pillows, to_denver }
import ./helpers/screens { bar_widths }
import ./helpers/trading {
  accept_partner, change_load, change_route, open_market, partner, post, progress, withdraw_load,
}
import ./helpers/users { joined }

with scenarios

test "partners are ranked by the money saved, and loads that don't fit are left out"
    with test_tabs {
  play(() => {
    (m, cy) = (open_market(pillows_days: later_days), joined("Cy"))
    _ = post(cy, m.route, "Lampshades", lampshades)
    _ = post(cy, m.route, "Foam", Cargo { weight: 20, volume: 9 }, from_to(18, 28))
    _ = post(cy, m.route, "Too late", pillows, from_to(19, 28))
    _ = post(cy, m.route, "Also heavy", pans)
    _ = post(cy, m.agent.send(Server.rates.add(air)), "Another route", pillows)
    _ = post(m.ann, m.route, "Her own", pillows, from_to(9, 9))
    withdraw_load(cy, post(cy, m.route, "Withdrawn", pillows))

    // The pillows and the foam both use up the pans' 399.8 kg of spare volume weight.
    tab = m.ann.open_tab("/loads/{m.pans}")
    expect tab.texts(css(".partner h3")) == ["Pillows", "Foam", "Lampshades"]
    expect tab.texts(css(".partner .price")) == ["Save $799.60", "Save $799.60", "Save $234.00"]
    expect tab.is_visible("You pay $1,766.00, not $2,000.00")
    expect tab.is_visible("Jan 11 to Jan 18, 2027") and tab.is_visible("Jan 18, 2027")

    tab.click("My loads")
    expect tab.is_visible("3 partners to choose from") and tab.is_visible("Save up to $799.60")
  })
}

test "the bill and its drawing show how a saving is worked out" with test_tabs {
  play(() => {
    m = open_market()
    tab = m.bo.open_tab("/loads/{m.pillows}")
    expect tab.texts(css(".partner h3")) == ["Pans"]
      and tab.is_visible("You pay $1,204.40, not $2,004.00")
    expect tab.has_text(css(".partner .decision"), "The price depends on weighing.")
    expect tab.texts(css(".bill td")) == [
      "$2,000.00", "$799.60", "$1,200.40",
      "$2,004.00", "$799.60", "$1,204.40",
      "$4,004.00", "$1,599.20", "$2,404.80",
    ]
    expect tab.texts(css(".workings dt"))
      == ["Billed if shipped apart", "Actual weight together", "Volume weight together (billed)"]
    expect tab.texts(css(".workings dd:not(.bar)")) == ["1,001 kg", "580 kg", "601.2 kg"]
    expect tab.is_visible("Billed as one: 601.2 kg at $4.00 per kg, with 1 m³ counted as 167 kg.")
    expect bar_widths(tab, ".workings") == [[50, 50], [50, 8], [10, 50, 40]]
  })
}

test "a seller can't see, accept or decline partners for someone else's load" {
  play(() => {
    (m, mal) = (open_market(), joined("Mal"))
    accept_partner(m.ann, m.pans, m.pillows)
    seen = Seen.of(partner(m.ann, m.pans, m.pillows).quote)
    for stranger in [copy m.ann, copy mal, copy m.agent] {
      expect stranger.send(Server.partners.ranking(m.pillows)) fails e and e.kind is :not_found
      expect stranger.send(Server.partners.accept(m.pillows, seen)) fails e
        and e.kind is :not_found | :forbidden
      expect stranger.send(Server.partners.decline(m.pillows, seen)) fails e
        and e.kind is :not_found
    }

    // Nor can they reach another pair by way of a load of their own.
    own = post(mal, m.route, "Foam", pillows)
    expect mal.send(Server.partners.accept(own, seen)) fails e
      and e.message.contains("no longer available")
    mal.send(Server.partners.decline(own, seen))
    expect m.accepted_by() is :you
  })
}

test "figures that a seller has made up aren't accepted" {
  play(() => {
    m = open_market()
    var forged = partner(m.ann, m.pans, m.pillows).quote
    forged.bill = Tariff { rate: 0.01, conversion: 167 }.split(pans, pillows)
    expect m.ann.send(Server.partners.accept(m.pans, Seen.of(forged))) fails e
      and e.message == has_changed
  })
}

test "the first partner to accept gets the load, and backing out frees it" {
  play(() => {
    (m, cy) = (open_market(), joined("Cy"))
    shades = post(cy, m.route, "Lampshades", lampshades)
    accept_partner(m.ann, m.pans, shades)
    expect progress(m.ann, m.pans) is :offered and progress(cy, shades) is :has_offer
    with_shades = Seen.of(partner(cy, shades, m.pans).quote)

    quote = m.agree()
    expect progress(m.ann, m.pans) is :agreed and progress(cy, shades) is :looking
    expect cy.send(Server.partners.ranking(shades)).count == 0
    expect cy.send(Server.partners.accept(shades, with_shades)) fails e
      and e.message.contains("no longer available")
    expect m.ann.send(Server.partners.accept(m.pans, with_shades)) fails e
      and e.message.contains("already agreed")

    m.bo.send(Server.partners.decline(m.pillows, Seen.of(quote)))
    expect m.accepted_by() is :nobody and partner(cy, shades, m.pans).accepted_by is :nobody
  })
}

test "of four sellers who take up one load's offers at once, exactly one gets it" {
  play(() => {
    simulate(only: [], () => {
      m = open_market()
      sellers = ["Cy", "Di", "Ed", "Flo"].map(name => joined(name))
      ids = sellers.map(seller => post(seller, m.route, "Foam", pillows))
      for id in ids { accept_partner(m.ann, m.pans, id) }
      seen = ids.map(id => Seen.of(partner(m.ann, m.pans, id).quote))
      replies =
        tasks.map_index(4, i => sellers[i].post_call(Server.partners.accept(ids[i], seen[i])))
      expect replies.count(reply => reply.status() == 200) == 1
      expect replies.count(reply => reply.contains("no longer available")) == 3
    })
  })
}

test "editing a load's size cancels both acceptances, and changing it back doesn't restore them" {
  play(() => {
    m = open_market()
    old_quote = Seen.of(m.agree())
    resized = each(Cargo { weight: 80.1, volume: 3 }, Cargo { weight: 80, volume: 3.001 })
    change_load(m.bo, m.pillows, load => load.cargo = resized)
    expect m.accepted_by() is :nobody
    expect m.ann.send(Server.partners.accept(m.pans, old_quote)) fails e
      and e.message == has_changed
    change_load(m.bo, m.pillows, load => load.cargo = pillows)
    expect m.accepted_by() is :nobody
  })
}

test "editing a load's size cancels every offer for it, whoever made it" {
  play(() => {
    (m, cy) = (open_market(), joined("Cy"))
    shades = post(cy, m.route, "Lampshades", lampshades)
    accept_partner(cy, shades, m.pans)
    accept_partner(m.ann, m.pans, m.pillows)
    change_load(m.ann, m.pans, load => load.cargo.weight = 600)
    expect m.accepted_by() is :nobody and partner(cy, shades, m.pans).accepted_by is :nobody
  })
}

test "new pickup details or more days keep an acceptance, but losing an accepted day cancels it" {
  play(() => {
    m = open_market(pillows_days: later_days)
    accept_partner(m.bo, m.pillows, m.pans)
    change_load(m.ann, m.pans, load => {
      load.pickup = "Dock 4"
      load.days = from_to(11, 28)
    })

    expect m.accepted_by() is :them
      and partner(m.ann, m.pans, m.pillows).quote.days == from_to(11, 18)
    change_load(m.ann, m.pans, load => load.days = from_to(12, 28))
    expect m.accepted_by() is :nobody
  })
}

test "a load that moves to another route loses its acceptances, and finds that route's partners" {
  play(() => {
    (m, cy) = (open_market(), joined("Cy"))
    denver = m.agent.send(Server.rates.add(to_denver))
    shades = post(cy, denver, "Lampshades", lampshades)
    _ = m.agree()
    change_load(m.ann, m.pans, load => load.route_id = denver)
    expect m.ann.send(Server.partners.ranking(m.pans)).partners.map(it => it.id) == [shades]
    expect m.bo.send(Server.partners.ranking(m.pillows)).count == 0
    expect m.agent.send(Server.desk.requests()).is_empty()

    change_load(m.ann, m.pans, load => load.route_id = m.route)
    expect m.accepted_by() is :nobody
  })
}

test "a quote for one route isn't accepted on another, even at the same price" {
  play(() => {
    m = open_market()
    to_chicago = Seen.of(partner(m.ann, m.pans, m.pillows).quote)
    m.move_loads(m.agent.send(Server.rates.add(each(to_denver, air))))
    expect m.ann.send(Server.partners.accept(m.pans, to_chicago)) fails e
      and e.message == has_changed
    expect m.accepted_by() is :nobody
  })
}

test "a new rate or conversion cancels acceptances, but a shorter time in transit doesn't" {
  play(() => {
    m = open_market()
    _ = m.agree()
    change_route(m.agent, m.route, RouteDetails { ..air, transit_days: 4 })
    expect m.accepted_by() is :both
    tariff = each(Tariff { rate: 4.01, conversion: 167 }, Tariff { rate: 4, conversion: 200 })
    change_route(m.agent, m.route, RouteDetails { ..air, tariff })
    expect m.accepted_by() is :nobody
  })
}

test "a long ranking is cut short, but an offer from far down it is still shown" {
  play(() => {
    (m, cy) = (open_market(), joined("Cy"))
    for _ in 0..21 { _ = post(m.bo, m.route, "Foam", pillows) }
    accept_partner(cy, post(cy, m.route, "Lampshades", lampshades), m.pans)
    found = m.ann.send(Server.partners.ranking(m.pans))
    expect found.count == 23 and found.partners.size == 21 and found.partners[20].rank == 23
  })
}

test "a ranking shows where better partners are left out, above an offer from far down it"
    with test_tabs {
  play(() => {
    m = open_market()
    for _ in 0..24 { _ = post(m.bo, m.route, "Pillows", pillows) }
    accept_partner(m.bo, post(m.bo, m.route, "Shades", lampshades), m.pans)
    tab = m.ann.open_tab("/loads/{m.pans}")
    expect not tab.screen().contains("no more than")
    expect tab.texts(css(".partner .price, .left-out"))
      == List<Text>.filled(20, "Save $799.60") + ["5 partners are left out here.", "Save $234.00"]
    expect tab.texts(css(".partner:last-child :is(.rank, h3)")) == ["26", "Shades"]

    tab.click("Show 5 more")
    expect tab.texts(css(".rank, .left-out, .more")) == List.filled_by(26, i => "{i + 1}")
    expect tab.texts(css(".partner .price"))
      == List<Text>.filled(25, "Save $799.60") + ["Save $234.00"]
  })
}

test "a seller asks for more partners, and accepts the twenty-first" with test_tabs {
  play(() => {
    m = open_market()
    for _ in 0..19 { _ = post(m.bo, m.route, "Pillows", pillows) }
    shades = post(joined("Cy"), m.route, "Lampshades", Cargo { weight: 80, volume: 2 })
    tab = m.ann.open_tab("/loads/{m.pans}")
    expect tab.is_visible("21 partners, best saving first")
    expect tab.texts(css(".partner .price")) == List.filled(20, "Save $799.60")

    tab.click("Show 1 more")
    expect tab.texts(css(".partner:last-child :is(.rank, h3, .price)"))
      == ["21", "Lampshades", "Save $508.00"]
    expect tab.count(css(".partner")) == 21 and tab.count(css(".more")) == 0
    wait(1s)
    tab.click("Accept Lampshades")
    expect tab.is_visible("You've accepted. Waiting for Cy.")
      and partner(m.ann, m.pans, shades).accepted_by is :you
  })
}

test "however long a ranking is, asking for more lists 20 more in order, until it has them all"
    with test_tabs {
  set_time_limit(2m)
  play(() => {
    m = open_market()
    withdraw_load(m.bo, m.pillows)

    // Each of these saves more than the one that was posted before it. Some have made an offer, and
    // so are listed from the start.
    (count, offered) = each((20, []), (40, []), (41, [41]), (65, [3, 21, 40, 42, 64]))
    for rank in reverse 1..=count {
      id = post(m.bo, m.route, "Foam {rank}", Cargo { weight: Tenths.units(100 + rank), volume: 1 })
      if offered.has(rank) { accept_partner(m.bo, id, m.pans) }
    }

    tab = m.ann.open_tab("/loads/{m.pans}")
    ranks = List.filled_by(count, i => i + 1)
    var unlisted = ranks.filter(rank => rank > 20 and not offered.has(rank))
    loop {
      listed = ranks.filter(rank => not unlisted.has(rank))
      expect tab.texts(css(".partner :is(.rank, h3)"))
        == listed.flat_map(rank => ["{rank}", "Foam {rank}"])
      if unlisted.is_empty() { break }
      more = min(20, unlisted.size)
      wait(1s)
      tab.click("Show {more} more")
      unlisted.remove_range(0, more)
    }

    expect tab.count(css(".more")) == 0
  })
}

// Reads a ranking from the top, where each partner saves less than the one before. Every partner
// has to be listed or counted in its own place, and only those below all that are listed save no
// more.
fn check_ranking(tab: BrowserTab, count: Int, listed: [Int]) {
  var next = 1, seen = List<Int>()
  for line in tab.texts(css(".rank, .left-out, .more p")) {
    number = line.words().list().filter_map(it => it.to_int()).first() else never
    if line == "{number}" {
      expect number == next
      seen.push(number)
      next += 1
      continue
    }

    if line.contains("no more than") { expect listed.all(rank => rank < next) }
    if line.contains("The other") { expect number == count - listed.size }
    expect number > 0
    next += number
  }

  expect next == count + 1 and seen == listed
  expect tab.count(css(".more button")) == if listed.size < count { 1 } else { 0 }
}

test "whichever partners have made offers, a ranking accounts for all the others truly"
    with test_tabs {
  set_time_limit(2m)
  play(() => {
    m = open_market()
    withdraw_load(m.bo, m.pillows)
    ranks = [1, 2, 3, 4, 5, 6]
    offered = ranks.filter(rank => rank > 1 and each(false, true))
    for rank in ranks {
      id = post(m.bo, m.route, "Foam", Cargo { weight: Tenths.units(100 + rank), volume: 1 })
      if offered.has(rank) { accept_partner(m.bo, id, m.pans) }
    }

    for depth in [1, 3] {
      tab = m.ann.open_tab("/loads/{m.pans}?depth={depth}")
      check_ranking(tab, ranks.size, ranks.filter(rank => rank <= depth or offered.has(rank)))
      tab.close()
    }
  })
}

test "a seller with two thousand offers waiting can't make another, but can take one up" {
  set_time_limit(2m)
  play(() => {
    m = open_market()
    heavy = List.filled_by(100, _ => post(m.ann, m.route, "Pans", pans))
    bulky = List.filled_by(20, _ => post(m.bo, m.route, "Pillows", pillows))
    var quote = partner(m.ann, m.pans, m.pillows).quote
    for heavy_id in heavy {
      for bulky_id in bulky {
        quote.heavy.id = heavy_id
        quote.bulky.id = bulky_id
        m.ann.send(Server.partners.accept(heavy_id, Seen.of(quote)))
      }
    }

    expect accept_partner(m.ann, m.pans, m.pillows) fails e
      and e.message.contains("up to 2,000 offers")
    accept_partner(m.bo, m.pillows, m.pans)
    accept_partner(m.ann, m.pans, m.pillows)
    expect m.accepted_by() is :both

    m.ann.send(Server.partners.decline(quote.heavy.id, Seen.of(quote)))
    m.ann.send(Server.partners.accept(quote.heavy.id, Seen.of(quote)))
  })
}

test "two sellers accept on their own screens, and one backs out" with test_tabs {
  play(() => {
    m = open_market()
    (ann, bo) = (m.ann.open_tab("/loads/{m.pans}"), m.bo.open_tab("/"))
    ann.click("Accept Pillows")
    expect ann.is_visible("You've accepted. Waiting for Bo.")
    expect becomes_true(15s, () => bo.is_visible("An offer is waiting for you"))
    bo.click("Pillows")
    bo.click("Decline Pans")
    expect m.accepted_by() is :nobody
    bo.click("Accept Pans")
    bo.click("Take back Pans")
    expect m.accepted_by() is :nobody

    bo.click("Accept Pans")
    expect becomes_true(15s, () => ann.is_visible("Bo has accepted, and is waiting for you."))
    ann.click("Accept Pillows")
    expect ann.is_visible("You've both accepted. The agent confirms next.")
    ann.click("Back out")
    ann.click("Yes, back out")
    expect m.accepted_by() is :nobody
  })
}

test "an acceptance that's overtaken by an edit is refused, and the new price is shown"
    with test_tabs {
  play(() => {
    m = open_market()
    tab = m.ann.open_tab("/loads/{m.pans}")
    tab.set_network(:late_request(2s))
    tab.click("Accept Pillows")
    change_load(m.bo, m.pillows, load => load.cargo = lampshades)
    expect becomes_true(
      15s,
      () => tab.has_text(css("body"), has_changed) and tab.is_visible("Save $234.00"),
    )
    expect m.accepted_by() is :nobody
  })
}

test "Accept is stopped once if the price changed while the tab was hidden" with test_tabs {
  play(() => {
    m = open_market()
    tab = m.ann.open_tab("/loads/{m.pans}")
    tab.hide()
    change_load(m.bo, m.pillows, load => load.cargo = lampshades)
    tab.show()
    tab.click("Accept Pillows")
    expect tab.has_text(css("body"), "changed since") and m.accepted_by() is :nobody
    tab.click("Accept Pillows")
    expect tab.is_visible("Save $234.00") and m.accepted_by() is :you
  })
}

test "an acceptance is saved whatever the network does" with test_tabs {
  play(() => {
    m = open_market()
    tab = m.ann.open_tab("/loads/{m.pans}")
    tab.set_network(each(:lost_request(1), :lost_reply(1), :repeat(5s)))
    tab.click("Accept Pillows")
    wait(45s)
    expect m.accepted_by() is :you and tab.is_visible("You've accepted. Waiting for Bo.")
  })
}

test "a seller sizes a load from its cartons, and sees what they'd save before posting"
    with test_tabs {
  play(() => {
    _ = open_market()
    tab = joined("Cy").open_tab("/loads/new")
    tab.type("Route", "Shenzhen → Chicago by air, $4.00 per kg")
    tab.click("Work out the size from cartons")
    tab.type("Cartons", "10")
    tab.type("Each weighs (kg)", "5")
    tab.type("Length (cm)", "50")
    tab.type("Width (cm)", "50")
    tab.type("Height (cm)", "40")
    tab.click("Use 50 kg, 1 m³")
    expect tab.value("Weight (kg)") == "50.0" and tab.texts(css(".price")) == ["$668.00"]

    tab.type("First day it can ship", "2027-01-18")
    tab.type("Last day it can ship", "2027-01-28")
    expect tab.texts(css(".forecast")) == ["You could save $234.00, with 1 partner to choose from."]
    tab.type("First day it can ship", "2027-01-19")
    expect tab.has_text(css(".forecast"), "No partner fits yet.")
  })
}

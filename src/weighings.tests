import tasks
import test_tabs { BrowserTab, css }
import server/scenarios { TestClient, wait }
import ../share/freight { Tariff }
import ./loads
import ./main { play }
import ./partners
import ./people
import ./rates { RouteDetails }
import ./shipments { CallOff }
import ./helpers/inbox { told }
import ./helpers/outages { restart }
import ./helpers/samples { air, january, larger_pans, pans, pillows, pillows_of }
import ./helpers/screens { days_on, enter_size }
import ./helpers/shipping {
  approving, charges, confirmed_market, finalizing, new_amounts, record, refusing, statement_of,
  weighed_market, weighing_of,
}
import ./helpers/trading { Market, change_load, change_route, post, progress, withdraw_load }
import ./helpers/users { joined, joined_as, person, rename, signed_in }

with scenarios

const is_final = "Shipment 1001 is final, so it can't be changed."
const is_called_off = "Shipment 1001 has been called off."

// ## Measuring

test "only an agent measures, within the limits for posting, and there's a new bill once both are" {
  play(() => {
    m = confirmed_market()
    confirmed = statement_of(m).quote
    record(m, :heavy, pans)
    expect statement_of(m).stage is :to_weigh and weighing_of(m).new_bill is none

    measuring = Server.weighings.measure(1001, :bulky, Edit.of(none, some(pillows_of(2.9))))
    for seller in [m.ann, m.bo] {
      expect seller.send(measuring) fails e and e.kind is :forbidden
    }

    for (weight, volume) in [("0", "2.9"), ("100000.1", "2.9"), ("80", "0"), ("80", "1000.001")] {
      size =
        `{"weight":"WEIGHT","volume":"VOLUME"}`.replace("WEIGHT", weight).replace("VOLUME", volume)
      body = `{"number":1001,"side":"bulky","change":{"was":null,"now":SIZE}}`.replace("SIZE", size)
      reply = m.agent.post("/_calls/weighings/measure", body)
      expect reply.status() == 400 and reply.contains("Enter a")
    }

    erasing = Server.weighings.measure(1001, :heavy, Edit.of(some(pans), none))
    expect m.agent.send(erasing) fails e and e.kind is :invalid
    expect weighing_of(m).measured == Measurements { heavy: pans }

    _ = m.agent.send(measuring)
    expect new_amounts(m) == (2_338.00, 1_200.40, 1_137.60)
    expect statement_of(m).stage is :ready_to_finalize and statement_of(m).quote == confirmed
  })
}

test "the new bill is at the shipment's own prices, whatever the route has now" {
  play(() => {
    m = confirmed_market()
    change_route(m.agent, m.route, RouteDetails {
      ..air,
      tariff: Tariff { rate: 5, conversion: 200 },
      is_open: false,
    })

    record(m, :bulky, pillows_of(3.6))
    record(m, :heavy, pans)
    expect new_amounts(m) == (2_805.60, 1_200.40, 1_605.20)
    m.bo.send(approving(m))
    m.agent.send(finalizing(m))
    expect charges(m.agent) == [2_805.60]
  })
}

test "an odd cent goes to the load that was confirmed as bulky, even once it's the heavy one" {
  play(() => {
    // Alone these cost $668.67 and $2,000.00, and together they save $468.67.
    m = weighed_market(Cargo { weight: 50, volume: 1.001 }, pans)
    expect new_amounts(m) == (2_200.00, 434.34, 1_765.66)
  })
}

// ## Approving and finalizing

test "a bill that raises no share is finalized without asking, and then can't be measured again" {
  play(() => {
    m = confirmed_market()
    record(m, :heavy, pans)
    expect m.agent.send(finalizing(m)) fails e and e.message.contains("have to be measured")
    record(m, :bulky, pillows_of(2.9))
    for seller in [m.ann, m.bo] {
      expect seller.send(approving(m)) fails e and e.message.contains("only asked if")
      expect seller.send(refusing(m)) fails e and e.message.contains("only asked if")
      expect seller.send(finalizing(m)) fails e and e.kind is :forbidden
    }

    expect charges(m.bo) == [1_204.40]
    m.agent.send(finalizing(m))
    final = statement_of(m)
    if each(false, true) { restart() }
    expect record(m, :bulky, pillows_of(each(2.9, 3))) fails e and e.message == is_final
    expect m.agent.send(finalizing(m)) fails e and e.message == is_final
    expect m.agent.send(Server.weighings.call_off(1001, "Lost.")) fails e and e.message == is_final
    expect final.stage is :final and statement_of(m) == final
    expect charges(m.bo) == [1_137.60] and charges(m.ann) == [1_200.40]
  })
}

test "only the seller whose share rose can approve, and it isn't finalized until they do" {
  play(() => {
    (m, cy) = (weighed_market(pans, pillows_of(3.6)), joined("Cy"))
    expect statement_of(m).stage is :awaiting_approval and weighing_of(m).awaited == [:bulky]
    expect m.ann.send(approving(m)) fails e and e.message.contains("only asked if")
    expect cy.send(approving(m)) fails e and e.kind is :not_found
    expect m.agent.send(approving(m)) fails e and e.kind is :forbidden
    expect m.agent.send(finalizing(m)) fails e and e.message.contains("yet to approve")

    for _ in 0..2 { m.bo.send(approving(m)) }
    expect statement_of(m).stage is :ready_to_finalize and weighing_of(m).approved == [:bulky]
    restart()
    expect charges(m.agent) == [2_404.80]
    m.agent.send(finalizing(m))
    expect statement_of(m).stage is :final and charges(m.agent) == [2_805.60]
  })
}

test "any correction cancels both approvals, and changing it back restores none" {
  play(() => {
    m = weighed_market(larger_pans, pillows_of(3.2))
    expect new_amounts(m) == (2_605.20, 1_273.80, 1_331.40)
    expect weighing_of(m).awaited == [:heavy, :bulky]
    on_old_screen = each(approving(m), refusing(m))
    m.ann.send(approving(m))
    record(m, :heavy, larger_pans)
    record(m, :bulky, pillows_of(3.2))
    expect weighing_of(m).awaited == [:bulky]

    record(m, :bulky, pillows_of(3.3))
    expect new_amounts(m) == (2_672.00, 1_273.80, 1_398.20)
    expect m.bo.send(on_old_screen) fails e and e.code == "changed_elsewhere"
    expect weighing_of(m).awaited == [:heavy, :bulky]
    record(m, :bulky, pillows_of(3.2))
    expect weighing_of(m).awaited == [:heavy, :bulky]

    // This one doesn't even change the bill.
    for seller in [m.ann, m.bo] { seller.send(approving(m)) }
    record(m, :bulky, Cargo { weight: 81, volume: 3.2 })
    expect new_amounts(m) == (2_605.20, 1_273.80, 1_331.40)
    expect weighing_of(m).awaited == [:heavy, :bulky] and weighing_of(m).approved.is_empty()
  })
}

test "finalizing is turned away after a correction, even one that nobody has to approve" {
  play(() => {
    m = weighed_market(pans, pillows_of(2.9))
    on_old_screen = finalizing(m)
    record(m, :bulky, pillows_of(2.95))
    expect new_amounts(m) == (2_371.40, 1_200.40, 1_171.00) and weighing_of(m).awaited.is_empty()
    expect m.agent.send(on_old_screen) fails e and e.code == "changed_elsewhere"
    m.agent.send(finalizing(m))
  })
}

test "two heavy loads save nothing, and are finalized once both sellers approve" {
  play(() => {
    m = weighed_market(pans, Cargo { ..pillows, weight: 600 })
    expect new_amounts(m) == (4_400.00, 2_000.00, 2_400.00)
    expect weighing_of(m).new_bill?.saving() == some(0)
    for seller in [m.ann, m.bo] {
      expect m.agent.send(finalizing(m)) fails e and e.message.contains("yet to approve")
      seller.send(approving(m))
    }

    m.agent.send(finalizing(m))
  })
}

test "a seller who is made an agent still answers for their own share, and for no other" {
  play(() => {
    m = weighed_market(larger_pans, pillows_of(3.2))
    m.agent.send(Server.people.set_role(person(m.agent, "Bo").id, :agent))
    signed_in("Bo").send(approving(m))
    expect weighing_of(m).awaited == [:heavy]
  })
}

test "a disabled seller's shipment waits for them, and their other loads stay withdrawn" {
  play(() => {
    m = weighed_market(pans, pillows_of(3.2))
    (foam, bo_id) = (post(m.bo, m.route, "Foam", pillows), person(m.agent, "Bo").id)
    m.agent.send(Server.people.set_disabled(bo_id, true))
    expect statement_of(m).stage is :awaiting_approval
    expect m.agent.send(finalizing(m)) fails e and e.message.contains("yet to approve")

    m.agent.send(Server.people.set_disabled(bo_id, false))
    bo = signed_in("Bo")
    expect progress(bo, foam) is :withdrawn
    bo.send(approving(m))
    m.agent.send(finalizing(m))
    expect statement_of(m).stage is :final
    expect [m.agent, m.ann, bo].flat_map(charges) == [2_538.40, 1_200.40, 1_338.00]
  })
}

// ## Calling off

test "a refusal calls the shipment off, and its loads stay in it" {
  play(() => {
    (m, cy) = (weighed_market(pans, pillows_of(2.001)), joined("Cy"))
    expect new_amounts(m) == (2_320.00, 1_491.67, 828.33) and weighing_of(m).awaited == [:heavy]
    expect m.bo.send(refusing(m)) fails e and e.message.contains("only asked if")
    expect cy.send(refusing(m)) fails e and e.kind is :not_found
    expect m.agent.send(refusing(m)) fails e and e.kind is :forbidden

    rename(m.ann, "Bo")
    m.ann.send(refusing(m))
    off = statement_of(m)
    expect off.stage is :called_off and off.call_off?.by == some("Ann")
    expect weighing_of(m).awaited.is_empty()
    expect [m.ann, m.bo, m.agent].all(user => charges(user) == [0])

    for (seller, id, cargo) in [(m.ann, m.pans, pillows), (m.bo, m.pillows, pans)] {
      expect progress(seller, id) == :called_off(1001)
      expect change_load(seller, id, load => load.goods = "Other") fails e and e.kind is :invalid
      expect withdraw_load(seller, id) fails e and e.kind is :invalid
      opposite = post(cy, m.route, "Its opposite", cargo, off.quote.days)
      expect seller.send(Server.partners.ranking(id)).count == 0
      expect cy.send(Server.partners.ranking(opposite)).count == 0
    }

    expect m.ann.send(each(approving(m), refusing(m))) fails e and e.message == is_called_off
    expect m.agent.send(each(finalizing(m), Server.weighings.call_off(1001, "Lost."))) fails e
      and e.message == is_called_off
    expect record(m, :bulky, pillows) fails e and e.message == is_called_off
    expect statement_of(m) == off
  })
}

test "a seller who is asked can still refuse after the leaving day" {
  play(() => {
    m = weighed_market(pans, pillows_of(3.2))
    wait(24h * 5)
    expect statement_of(m).departs == january(12)
    m.bo.send(refusing(m))
    expect statement_of(m).stage is :called_off and charges(m.agent) == [0]
  })
}

test "a seller who has approved can't refuse, though an agent can still call it off" {
  play(() => {
    (m, gil) = (weighed_market(pans, pillows_of(3.6)), joined_as("Gil", :agent))
    m.bo.send(approving(m))
    expect m.bo.send(refusing(m)) fails e and e.message.contains("can't be taken back")
    calling_off = Server.weighings.call_off(1001, "The flight is full.")
    expect m.bo.send(calling_off) fails e and e.kind is :forbidden

    gil.send(calling_off)
    rename(gil, "Hal")
    expect statement_of(m).call_off == CallOff { by: "Gil", reason: "The flight is full." }
  })
}

// ## Races and crashes

test "when a correction races an approval and a finalization, nobody pays what they didn't approve" {
  play(() => {
    simulate(only: [], () => {
      (m, gil) = (weighed_market(pans, pillows_of(3.2)), joined_as("Gil", :agent))
      (approval, finalization) = (approving(m), finalizing(m))
      correction = Server.weighings.measure(
        1001,
        :bulky,
        Edit.of(some(pillows_of(3.2)), some(pillows_of(3.6))),
      )
      first = each(0, 1, 2)
      statuses = tasks.map_index(3, i => match (first + i) % 3 {
        0 => m.bo.post_call(approval).status()
        1 => m.agent.post_call(finalization).status()
        else => gil.post_call(correction).status()
      })

      expect statuses.all(status => status < 500)
      after = (statement_of(m).stage, weighing_of(m).approved, new_amounts(m).2, charges(m.bo))
      expect after == (:final, [:bulky], 1_338.00, [1_338.00])
        or after == (:awaiting_approval, [], 1_605.20, [1_204.40])
    })
  })
}

test "of an approval, a refusal and a call-off at once, a shipment ends just one way" {
  play(() => {
    simulate(only: [], () => {
      m = weighed_market(pans, pillows_of(3.6))
      (approval, refusal, heard) = (approving(m), refusing(m), told(m.ann).size)
      first = each(0, 1, 2)
      statuses = tasks.map_index(3, i => match (first + i) % 3 {
        0 => m.bo.post_call(approval).status()
        1 => m.bo.post_call(refusal).status()
        else => m.agent.post_call(Server.weighings.call_off(1001, "Lost.")).status()
      })

      (has_approved, has_refused) =
        (weighing_of(m).approved.has(:bulky), statement_of(m).call_off?.by == some("Bo"))
      expect statuses.all(status => status < 500) and not (has_approved and has_refused)
      expect statuses.count(status => status == 200) == if has_approved { 2 } else { 1 }
      expect statement_of(m).stage is :called_off and told(m.ann).size == heard + 1
    })
  })
}

test "a shipment is finalized once, with its news, even if the server crashes or its disk fails" {
  play(() => {
    m = weighed_market(pans, pillows_of(2.9))
    (finalization, same_call) = (finalizing(m), m.agent.with_header("idempotency-key", "k1"))
    _ = simulate(() => same_call.post_call(finalization))
    same_call.send(finalization)
    expect charges(m.bo) == [1_137.60] and told(m.bo).count(text => text.contains("is final")) == 1
  })
}

// ## Through the page

test "an agent measures each load, and the statement has both sizes and both bills" with test_tabs {
  play(() => {
    m = confirmed_market()
    tab = m.agent.open_tab("/shipments/1001")
    enter_size(tab, "Measure Pans", "500", "0.6")
    expect tab.texts(css(".stage")) == ["To weigh"] and tab.count(css(".new-bill")) == 0
    enter_size(tab, "Measure Pillows", "0", "2.9")
    expect tab.is_visible("Enter a weight from 0.1 to 100,000 kg.")
    tab.type("Weight (kg)", "80")
    tab.click("Save measurement")
    tab.click("Correct Pillows")
    expect (tab.value("Weight (kg)"), tab.value("Volume (m³)")) == ("80.0", "2.900")

    bo = m.bo.open_tab("/shipments/1001")
    expect bo.texts(css(".stage")) == ["Ready to finalize"] and bo.count(css("main button")) == 0
    expect bo.texts(css(".sizes td")) == [
      "Pans", "500 kg, 0.6 m³", "500 kg, 0.6 m³",
      "Pillows", "80 kg, 3 m³", "80 kg, 2.9 m³",
    ]
    expect bo.texts(css(".new-bill td:last-child")) == ["$1,200.40", "$1,137.60", "$2,338.00"]
    expect bo.texts(css(".confirmed-bill td:last-child")) == ["$1,200.40", "$1,204.40", "$2,404.80"]
    expect bo.has_text(css(".new-bill"), "Billed as one: 584.5 kg at $4.00 per kg")
  })
}

test "an agent doesn't overwrite a measurement that they haven't seen" {
  play(() => {
    (m, gil) = (weighed_market(pans, pillows_of(2.9)), joined_as("Gil", :agent))
    late = Server.weighings.measure(1001, :bulky, Edit.of(none, some(pillows)))
    expect gil.send(late) fails e and e.code == "changed_elsewhere"
    expect weighing_of(m).measured.bulky == some(pillows_of(2.9))
  })
}

fn approve_on(tab: BrowserTab) {
  tab.click("Approve")
  tab.click("Yes, approve")
}

test "the statement says whose approval is awaited, and only they can give it" with test_tabs {
  play(() => {
    m = weighed_market(larger_pans, pillows_of(3.2))
    (ann, agent) = (m.ann.open_tab("/shipments/1001"), m.agent.open_tab("/shipments/1001"))
    expect agent.texts(css(".next-step p"))
      == ["Waiting for Ann (Pans) to approve.", "Waiting for Bo (Pillows) to approve."]
    expect not agent.is_visible("Approve") and not agent.is_visible("Finalize…")

    expect ann.is_visible("Your new share is $1,273.80, up from $1,200.40.")
    approve_on(ann)
    expect ann.texts(css(".next-step p"))
      == ["Ann (Pans) has approved.", "Waiting for Bo (Pillows) to approve."]
    expect ann.texts(css(".stage")) == ["Awaiting approval"] and ann.count(css("main button")) == 0

    approve_on(m.bo.open_tab("/shipments/1001"))
    wait(15s)
    agent.click("Finalize…")
    agent.set_network(each(:ok, :lost_reply(1)))
    agent.click("Finalize shipment")
    wait(45s)
    expect agent.texts(css(".stage")) == ["Final"] and agent.count(css("main button")) == 0
  })
}

test "a seller who is made an agent sees the combined charge, and both roles' buttons"
    with test_tabs {
  play(() => {
    m = weighed_market(pans, pillows_of(3.2))
    m.agent.send(Server.people.set_role(person(m.agent, "Bo").id, :agent))
    tab = signed_in("Bo").open_tab("/shipments/1001")
    expect tab.is_visible("Combined charge") and not tab.is_visible("Your share")
    expect tab.texts(css(".price")) == ["$2,404.80"]
    expect tab.is_visible("Your new share is $1,338.00, up from $1,204.40.")
    expect tab.texts(css(".next-step button")) == ["Refuse", "Approve", "Call off…", "Put off…"]
  })
}

test "a seller's list points out a load that needs their approval, until they've given it"
    with test_tabs {
  play(() => {
    m = weighed_market(pans, pillows_of(3.6))
    _ = post(m.bo, m.route, "Foam", pillows)
    expect m.ann.open_tab("/").texts(css(".status")) == ["In shipment 1001"]

    bo = m.bo.open_tab("/")
    expect bo.texts(css(".current .status"))
      == ["A new share needs your approval", "Looking for a partner"]
    bo.click("Pillows")
    expect not bo.is_visible("Edit")
    bo.click("See the new bill")
    approve_on(bo)
    bo.click("My loads")
    expect bo.texts(css(".status")) == ["Looking for a partner", "In shipment 1001"]
  })
}

test "a correction under a seller's open question stops their approval" with test_tabs {
  play(() => {
    m = weighed_market(larger_pans, pillows_of(3.2))
    bo = m.bo.open_tab("/shipments/1001")
    bo.click("Approve")
    expect bo.is_visible("Approve a share of $1,331.40?")
    record(m, :bulky, pillows_of(3.3))
    wait(15s)
    bo.click("Yes, approve")
    expect bo.has_text(css("body"), "changed since") and weighing_of(m).approved.is_empty()
    expect bo.is_visible("Your new share is $1,398.20, up from $1,204.40.")
    approve_on(bo)
    expect weighing_of(m).approved == [:bulky]
  })
}

test "another agent's correction under the Finalize dialog stops it, until it's been seen"
    with test_tabs {
  play(() => {
    (m, gil) = (weighed_market(pans, pillows_of(2.9)), joined_as("Gil", :agent))
    tab = gil.open_tab("/shipments/1001")
    tab.click("Finalize…")
    expect tab.has_text(css("dialog"), "The final bill will be $2,338.00.")

    // The correction either reaches the page first, or overtakes the request.
    is_overtaken = each(false, true)
    if is_overtaken {
      tab.set_network(:late_request(2s))
      tab.click("Finalize shipment")
    }

    record(m, :bulky, pillows_of(2.95))
    wait(15s)
    tab.set_network(:ok)
    if not is_overtaken { tab.click("Finalize shipment") }
    expect statement_of(m).stage is :ready_to_finalize
      and tab.has_text(css("dialog"), "changed since")
    expect tab.has_text(css("dialog"), "80 kg, 2.95 m³")
      and tab.has_text(css("dialog"), "will be $2,371.40.")

    tab.click("Finalize shipment")
    expect statement_of(m).stage is :final and charges(gil) == [2_371.40]
  })
}

test "every amount is from the confirmed bill until the shipment is final, and then from the new one"
    with test_tabs {
  play(() => {
    m = weighed_market(pans, pillows_of(2.001))
    m.ann.send(approving(m))
    tab = m.bo.open_tab("/shipments/1001")
    expect tab.texts(css(".price")) == ["$1,204.40"]
      and tab.has_text(css(".owing"), "the confirmed bill")
    expect tab.texts(css(".title-row .badge")) == ["Not owed yet", "Stands for now"]
    tab.visit("/shipments")
    expect tab.texts(css(".stats dd")) == ["1", "$1,204.40", "$799.60"]
      and tab.texts(css(".stage")) == ["Ready to finalize"]
    tab.visit("/")
    expect tab.texts(css(".amounts > *")) == ["Saved $799.60", "$2,004.00 alone"]
      and tab.count(css(".measured")) == 0

    m.agent.send(finalizing(m))
    wait(15s)
    expect tab.texts(css(".amounts > *")) == ["Saved $508.34", "$1,336.67 alone"]
    expect tab.is_visible("80 kg, 3 m³") and tab.is_visible("Measured at 80 kg, 2.001 m³")
    tab.visit("/loads/{m.pillows}")
    expect tab.texts(css(".price")) == ["$1,336.67"]
    tab.visit("/shipments")
    expect tab.texts(css(".stats dd")) == ["1", "$828.33", "$508.34"]
      and tab.texts(css(".stage")) == ["Final"]
    tab.visit("/shipments/1001")
    expect tab.texts(css(".price")) == ["$828.33"]
      and tab.is_visible("This is final, and is what's owed.")
    expect tab.texts(css(".title-row .badge")) == ["Owed", "Not owed"]

    expect m.ann.open_tab("/").is_visible("Saved $508.33")
    expect m.agent.open_tab("/shipments").texts(css(".stats dd")) == ["1", "$2,320.00", "$1,016.67"]
    expect m.agent.open_tab("/shipments/1001").texts(css(".price")) == ["$2,320.00"]
  })
}

test "a seller refuses from the statement, and everyone's totals are then nothing" with test_tabs {
  play(() => {
    m = weighed_market(pans, pillows_of(2.001))
    ann = m.ann.open_tab("/shipments/1001")
    ann.click("Refuse")
    ann.click("Yes, refuse")
    expect ann.is_visible("Called off by Ann: They refused the new bill, which raised their share.")
    expect ann.texts(css(".price")) == ["$0.00"] and ann.is_visible("Nobody owes anything.")
    expect ann.texts(css(".title-row .badge")) == ["Not owed", "Not owed"]
    expect days_on(ann) == ["Was to leave", "Jan 12, 2027"]

    for user in [m.ann, m.bo, m.agent] {
      tab = user.open_tab("/shipments")
      expect tab.texts(css(".stats dd")) == ["0", "$0.00", "$0.00"]
      expect tab.texts(css(".stage")) == ["Called off"]
    }

    for screen in ["/", "/loads/{m.pans}"] {
      ann.visit(screen)
      expect ann.texts(css(".status")) == ["Called off"]
      expect not ann.screen().contains("$") and not ann.is_visible("Edit")
    }
  })
}

test "an agent needs a reason to call off a shipment, and the statement gives it" with test_tabs {
  play(() => {
    m = confirmed_market()
    record(m, :heavy, Cargo { ..pans, weight: 510 })
    wait(96h)
    tab = m.agent.open_tab("/shipments/1001")
    tab.click("Call off…")
    tab.type("Reason", "  ")
    tab.click("Call it off")
    expect tab.is_visible("Give a reason, in up to 500 characters.")
    blank = m.agent.post("/_calls/weighings/call_off", `{"number":1001,"reason":" "}`)
    expect blank.status() == 400 and statement_of(m).stage is :to_weigh
    expect days_on(tab) == ["Leaves", "Jan 12, 2027", "Expected", "Jan 17, 2027"]

    tab.type("Reason", "The pillows never arrived.")
    tab.click("Call it off")
    expect days_on(tab) == ["Was to leave", "Jan 12, 2027"]
    expect tab.texts(css(".stage")) == ["Called off"] and tab.count(css("main button")) == 0
    expect m.bo.open_tab("/shipments/1001")
      .is_visible("Called off by Admin: The pillows never arrived.")
  })
}

// ## Posting again

fn form_values(tab: BrowserTab) -> List<Text> {
  labels = [
    "Goods",
    "Weight (kg)",
    "Volume (m³)",
    "First day it can ship",
    "Last day it can ship",
    "Pickup details",
  ]
  labels.map(label => tab.value(label))
}

fn newest_load(seller: TestClient) -> Text { seller.send(Server.loads.mine())[0].id }

test "both sellers post again at the measured sizes, and ship under a new number" with test_tabs {
  play(() => {
    m = weighed_market(pans, pillows_of(2.001))
    expect m.bo.send(Server.loads.to_post_again(m.pillows)) fails e and e.kind is :not_found
    m.ann.send(refusing(m))
    expect m.ann.send(Server.loads.to_post_again(m.pillows)) fails e and e.kind is :not_found
    off = statement_of(m)

    (ann, bo) = (m.ann.open_tab("/loads/{m.pans}"), m.bo.open_tab("/"))
    ann.click("Post again")
    bo.click("Post again: Pillows")
    expect form_values(bo) == ["Pillows", "80.0", "2.001", "2027-01-09", "2027-01-18", "Dock 1"]
    for tab in [ann, bo] { tab.click("Post and find partners") }

    again = Market { ..m, pans: newest_load(m.ann), pillows: newest_load(m.bo) }
    expect again.confirm() == 1002
    expect charges(m.agent) == [2_320.00, 0] and statement_of(m) == off
    expect progress(m.bo, m.pillows) == :called_off(1001)

    bo.visit("/loads/new")
    expect form_values(bo).all(value => value.is_empty())
  })
}

test "a load that wasn't measured is posted again as it was, with the usual checks" with test_tabs {
  play(() => {
    m = confirmed_market()
    record(m, :heavy, Cargo { ..pans, weight: 510 })
    m.agent.send(Server.weighings.call_off(1001, "The pillows never arrived."))
    ann = m.ann.open_tab("/loads/{m.pans}/again")
    wait(1m)
    expect form_values(ann)[..3] == ["Pans", "510.0", "0.600"]
    ann.close()  // An open form asks for its forecast every two seconds, and days may pass below.

    is_closed = each(false, true)
    if is_closed {
      change_route(m.agent, m.route, RouteDetails { ..air, is_open: false })
    } else {
      wait(240h)
    }

    bo = m.bo.open_tab("/loads/{m.pillows}/again")
    expect form_values(bo)[..3] == ["Pillows", "80.0", "3.000"]
    bo.click("Post and find partners")
    expect bo.is_visible(
      if is_closed { "That route is closed. Choose another." } else { "That day has passed." }
    )
    expect newest_load(m.bo) == m.pillows
  })
}

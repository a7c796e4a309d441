// An agent puts off a shipment. Each scene starts with 1001, which leaves on January 12.
import calls { Seen }
import tasks
import test_tabs { BrowserTab, css }
import time { Date }
import server/scenarios { TestClient, becomes_true, wait }
import ./desk
import ./main { play }
import ./rates { RouteDetails }
import ./shipments { PutOffDetails, Statement }
import ./weighings
import ./helpers/inbox { told }
import ./helpers/outages { restart }
import ./helpers/samples { air, from_to, january, larger_pans, pans, pillows, pillows_of }
import ./helpers/screens { days_on }
import ./helpers/shipping {
  approving, confirmed_market, finalizing, putting_off, record, refusing, statement_of, weighing_of,
}
import ./helpers/trading { Market, change_route, post }
import ./helpers/users { joined_as }

with scenarios

// Both sellers accepted days up to January 31, which leaves room to put it off.
fn market() -> Market { confirmed_market(from_to(9, 31)) }

fn days_of(m: Market) -> (Date, Date) { (statement_of(m).departs, statement_of(m).arrives) }

// What a refusal has to leave as it was.
fn all_of(m: Market) -> (Statement, List<Text>, List<Text>) {
  (statement_of(m), told(m.ann), told(m.bo))
}

test "both days move, in the statement and in everyone's list, and nothing else does" {
  play(() => {
    m = market()
    before = statement_of(m)
    m.agent.send(putting_off(m, 2, "The flight is full."))
    if each(false, true) { restart() }
    expect statement_of(m) == Statement {
      ..before,
      departs: january(14),
      arrives: january(19),
      put_off: PutOffDetails { first_confirmed: january(12), reason: "The flight is full." },
    }

    expect before.stage is :to_weigh and before.charge == 2_404.80
    for user in [m.ann, m.bo, m.agent] {
      expect user.send(Server.shipments.list()).map(it => it.departs) == [january(14)]
    }
  })
}

test "it can be put off again, and keeps its own time in transit whatever its route has now" {
  play(() => {
    m = market()
    change_route(m.agent, m.route, RouteDetails { ..air, transit_days: 9, is_open: false })
    m.agent.send(putting_off(m, 1, "Fog"))
    m.agent.send(putting_off(m, 14, "A strike"))
    expect days_of(m) == (january(27), Date { year: 2027, month: 2, day: 1 })
    expect statement_of(m).put_off
      == PutOffDetails { first_confirmed: january(12), reason: "A strike" }
  })
}

test "measuring, correcting, approving and ending a shipment all keep its new day" {
  play(() => {
    m = market()
    m.agent.send(putting_off(m, 2))
    record(m, :heavy, larger_pans)
    record(m, :bulky, pillows_of(3.2))
    m.ann.send(approving(m))
    record(m, :bulky, pillows_of(3.3))
    match each(0, 1, 2) {
      0 => m.bo.send(refusing(m))
      1 => m.agent.send(Server.weighings.call_off(1001, "Lost."))
      else => {
        for seller in [m.ann, m.bo] { seller.send(approving(m)) }
        m.agent.send(finalizing(m))
      }
    }

    ended = all_of(m)
    why = if ended.0.stage is :final { "is final" } else { "has been called off" }
    expect m.agent.send(putting_off(m, 1)) fails e and e.message.contains(why)
    expect days_of(m) == (january(14), january(19)) and all_of(m) == ended
  })
}

test "the desk's order and its mark go by the new day" {
  play(() => {
    m = market()
    days = statement_of(m).quote.days
    pair = Market {
      ..m,
      pans: post(m.ann, m.route, "Woks", pans, days),
      pillows: post(m.bo, m.route, "Foam", pillows, days),
    }

    _ = pair.confirm(14)
    wait(96h)
    expect desk_of(m) == [(1001, january(12), true), (1002, january(14), false)]
    m.agent.send(putting_off(m, 3))
    expect desk_of(m) == [(1002, january(14), false), (1001, january(15), false)]
    wait(72h)
    expect desk_of(m) == [(1002, january(14), true), (1001, january(15), true)]
  })
}

fn desk_of(m: Market) -> List<(Int, Date, Bool)> {
  m.agent.send(Server.desk.unfinished())
    .map(it => (it.shipment.number, it.shipment.departs, it.is_overdue))
}

test "it takes an agent, 1 to 14 whole days, a reason and the leaving day as it is" {
  play(() => {
    m = market()
    before = all_of(m)
    for (days, reason, field) in [
      ("0", "Fog", "days"),
      ("15", "Fog", "days"),
      ("1.5", "Fog", "days"),
      ("2", " ", "reason"),
    ] {
      body = `{"number":1001,"seen":"2027-01-12","days":DAYS,"reason":"WHY"}`
        .replace("DAYS", days)
        .replace("WHY", reason)
      reply = m.agent.post("/_calls/weighings/put_off", body)
      expect reply.status() == 400 and reply.contains(field)
    }

    expect m.ann.send(putting_off(m, 2)) fails e and e.kind is :forbidden
    expect m.agent.send(Server.weighings.put_off(1001, Seen.of(january(13)), 2, "Fog")) fails e
      and e.code == "changed_elsewhere"
    expect all_of(m) == before and before.0.departs == january(12) and before.0.put_off is none
  })
}

test "it can be put off to the last day that both sellers accepted, and no further" {
  play(() => {
    m = market()
    m.agent.send(putting_off(m, 14))
    before = all_of(m)
    expect m.agent.send(putting_off(m, 6)) fails e
      and e.message == "The last day that both sellers accepted is January 31."
    expect all_of(m) == before
    m.agent.send(putting_off(m, 5))
    expect statement_of(m).departs == january(31)
  })
}

test "a late shipment can be put off to today, but not to a day that has passed" {
  play(() => {
    m = market()
    wait(144h)
    before = all_of(m)
    expect m.agent.send(putting_off(m, 2)) fails e and e.message == "January 14 has passed."
    expect all_of(m) == before
    m.agent.send(putting_off(m, 3))
    expect desk_of(m) == [(1001, january(15), false)]
  })
}

// ## Races and crashes

fn times_told(seller: TestClient) -> Int { told(seller).count(text => text.contains("is put off")) }

test "when two agents put it off as it's finalized, at most one of them moves it" {
  play(() => {
    simulate(only: [], () => {
      (m, gil) = (market(), joined_as("Gil", :agent))
      record(m, :heavy, pans)
      record(m, :bulky, pillows)
      (by_one, by_two, finalization) = (putting_off(m, 1), putting_off(m, 2), finalizing(m))
      first = each(0, 1, 2)
      replies = tasks.map_index(3, i => match (first + i) % 3 {
        0 => (0, m.agent.post_call(finalization).status())
        1 => (1, m.agent.post_call(by_one).status())
        else => (2, gil.post_call(by_two).status())
      })

      moves = replies.filter(((days, status)) => days > 0 and status == 200).map(it => it.0)
      expect replies.all(it => it.1 < 500) and moves.size <= 1
      expect statement_of(m).stage is :final
        and statement_of(m).departs == january(12 + moves.sum())
      expect times_told(m.ann) == moves.size and times_told(m.bo) == moves.size
    })
  })
}

test "it's put off once, with its news, even if the server crashes or its disk fails" {
  play(() => {
    m = market()
    (request, same_call) = (putting_off(m, 2), m.agent.with_header("idempotency-key", "k1"))
    _ = simulate(() => same_call.post_call(request))
    same_call.send(request)
    expect statement_of(m).departs == january(14)
      and times_told(m.ann) == 1
      and times_told(m.bo) == 1
  })
}

// ## Through the page

fn fill_in(tab: BrowserTab, days: Str, reason: Str) {
  tab.type("Days later", days)
  tab.type("Reason", reason)
}

fn opened(tab: BrowserTab, days: Str, reason: Str = "Fog") -> BrowserTab {
  tab.click("Put off…")
  fill_in(tab, days, reason)
  tab
}

test "the dialog shows the new day, and everyone's statement then has it" with test_tabs {
  play(() => {
    m = market()
    tab = opened(m.agent.open_tab("/shipments/1001"), "2", "The flight is full.")
    expect tab.texts(css("dialog dd")) == ["Jan 12, 2027", "Jan 14, 2027"]
    expect statement_of(m).departs == january(12)
    tab.set_network(each(:ok, :lost_reply(1)))
    tab.click("Put it off")
    wait(45s)
    expect tab.count(css("dialog")) == 0 and tab.texts(css(".price")) == ["$2,404.80"]

    ann = m.ann.open_tab("/shipments/1001")
    for reader in [tab, ann] {
      expect days_on(reader) == [
        "Leaves", "Jan 14, 2027",
        "Expected", "Jan 19, 2027",
        "First confirmed for", "Jan 12, 2027",
      ]
      expect reader.is_visible("Put off: The flight is full.")
      expect reader.texts(css(".stage")) == ["To weigh"]
    }

    expect not ann.is_visible("Put off…")
    ann.visit("/shipments")
    expect ann.is_visible("Jan 14, 2027")
    ann.visit("/updates")
    expect ann.texts(css(".update a")).count(text => text.contains("is put off")) == 1

    // The same agent can go again, from a blank form.
    tab.click("Put off…")
    expect (tab.value("Days later"), tab.value("Reason")) == ("", "")
    fill_in(tab, "1", "Fog")
    tab.click("Put it off")
    expect days_on(tab)[1] == "Jan 15, 2027" and tab.texts(css(".put-off")) == ["Put off: Fog"]
  })
}

test "the dialog says why it's turned away" with test_tabs {
  play(() => {
    m = confirmed_market()
    (before, tab) = (all_of(m), m.agent.open_tab("/shipments/1001"))
    tab.click("Put off…")
    expect tab.has_text(css("dialog"), "They accepted days up to Jan 18, 2027.")
    for (days, reason, why) in [
      ("0", "Fog", "from 1 to 14."),
      ("15", "Fog", "from 1 to 14."),
      ("1.5", "Fog", "whole number"),
      ("2", " ", "Give a reason"),
      ("7", "Fog", "The last day that both sellers accepted is January 18."),
    ] {
      fill_in(tab, days, reason)
      tab.click("Put it off")
      expect tab.has_text(css("dialog .field-error"), why)
    }

    fill_in(tab, each("0", "15", "1.5", ""), "Fog")
    expect tab.texts(css("dialog dd")) == ["Jan 12, 2027"]
    tab.click("Cancel")
    expect days_on(tab) == ["Leaves", "Jan 12, 2027", "Expected", "Jan 17, 2027"]
    expect tab.count(css(".put-off")) == 0 and all_of(m) == before
  })
}

test "an approval stays, and one that's being given goes through" with test_tabs {
  play(() => {
    m = market()
    record(m, :heavy, larger_pans)
    record(m, :bulky, pillows_of(3.2))
    m.ann.send(approving(m))
    (before, bo) = (weighing_of(m), m.bo.open_tab("/shipments/1001"))
    bo.click("Approve")
    tab = opened(m.agent.open_tab("/shipments/1001"), "2")
    tab.click("Put it off")
    wait(15s)
    expect weighing_of(m) == before and before.approved == [:heavy]

    bo.click("Yes, approve")
    wait(15s)
    tab.click("Finalize…")
    tab.click("Finalize shipment")
    expect tab.texts(css(".stage")) == ["Final"] and tab.texts(css(".price")) == ["$2,605.20"]
    expect days_on(tab)[..2] == ["Leaves", "Jan 14, 2027"] and not tab.is_visible("Put off…")
  })
}

test "of two agents who have the dialog open, the second is asked to look again" with test_tabs {
  play(() => {
    (m, gil) = (market(), joined_as("Gil", :agent))
    first = opened(m.agent.open_tab("/shipments/1001"), "2")
    second = opened(gil.open_tab("/shipments/1001"), "1")

    // The first save either reaches the second page, or overtakes its request.
    is_overtaken = each(false, true)
    if is_overtaken {
      second.set_network(:late_request(2s))
      second.click("Put it off")
    }

    first.click("Put it off")
    wait(15s)
    second.set_network(:ok)
    if not is_overtaken { second.click("Put it off") }
    expect second.has_text(css("dialog"), "changed since")
      and statement_of(m).departs == january(14)
    expect second.texts(css("dialog dd")) == ["Jan 14, 2027", "Jan 15, 2027"]

    second.click("Put it off")
    expect statement_of(m).departs == january(15) and second.count(css("dialog")) == 0
  })
}

test "an agent is told if a call-off overtakes their putting off" with test_tabs {
  play(() => {
    (m, gil) = (market(), joined_as("Gil", :agent))
    tab = opened(gil.open_tab("/shipments/1001"), "2")
    tab.set_network(:late_request(2s))
    tab.click("Put it off")
    m.agent.send(Server.weighings.call_off(1001, "Lost."))
    expect becomes_true(15s, () => tab.has_text(css("body"), "Shipment 1001 has been called off."))
    expect statement_of(m).put_off is none
  })
}

test "a shipment that's put off and then called off was to leave on its new day" with test_tabs {
  play(() => {
    m = market()
    m.agent.send(putting_off(m, 2))
    m.agent.send(Server.weighings.call_off(1001, "Lost."))
    tab = m.agent.open_tab("/shipments/1001")
    expect days_on(tab) == ["Was to leave", "Jan 14, 2027", "First confirmed for", "Jan 12, 2027"]
    expect not tab.is_visible("Put off…")
  })
}

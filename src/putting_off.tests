// An agent puts off a shipment. Each scene starts with 1001, which leaves on January 12.
import calls { ExportCall, Seen }
import time { Date }
import server/scenarios { kill, start, wait }
import ./desk { on_desk }
import ./loads { january, pans, pillows, post }
import ./main { play }
import ./partners { Market }
import ./rates { RouteDetails, air, change_route }
import ./records { DaysLater, Reason }
import ./shipments { PutOffDetails, Statement }
import ./updates { told }
import ./weighings {
  approving, confirmed_market, finalizing, larger_pans, pillows_of, record, refusing, statement_of,
}

with scenarios

// The owner's cases start here, with both loads posted for January 9 to 31.
fn market() -> Market { confirmed_market(last_day: 31) }

// This decides on the leaving day as it is now.
pub fn putting_off(m: Market, days: DaysLater, reason: Reason = "Fog") -> ExportCall<()> {
  Server.weighings.put_off(1001, Seen.of(statement_of(m).departs), days, reason)
}

fn days_of(m: Market) -> (Date, Date) { (statement_of(m).departs, statement_of(m).arrives) }

// What a refusal has to leave as it was.
fn all_of(m: Market) -> (Statement, List<Text>, List<Text>) {
  (statement_of(m), told(m.ann), told(m.bo))
}

test "both days move, in the statement and in everyone's list, and nothing else does" {
  play(() => {
    m = market()
    before = statement_of(m)
    m.agent.send(putting_off(m, 2, "The flight is full."))
    if each(false, true) {
      kill()
      start([])
    }

    expect statement_of(m) == Statement {
      ..before,
      departs: january(14),
      arrives: january(19),
      put_off: PutOffDetails { first_confirmed: january(12), reason: "The flight is full." },
    }

    expect before.stage is :to_weigh and before.charge == 2_404.80
    for person in [m.ann, m.bo, m.agent] {
      expect person.send(Server.shipments.list()).map(it => it.departs) == [january(14)]
    }
  })
}

test "it can be put off again, and keeps its own time in transit whatever its route has now" {
  play(() => {
    m = market()
    change_route(m.agent, m.route, RouteDetails { ..air, transit_days: 9, is_open: false })
    m.agent.send(putting_off(m, 1, "Fog"))
    m.agent.send(putting_off(m, 14, "A strike"))
    expect days_of(m) == (january(27), Date { year: 2027, month: 2, day: 1 })
    expect statement_of(m).put_off
      == PutOffDetails { first_confirmed: january(12), reason: "A strike" }
  })
}

test "measuring, correcting, approving and ending a shipment all keep its new day" {
  play(() => {
    m = market()
    m.agent.send(putting_off(m, 2))
    record(m, :heavy, larger_pans)
    record(m, :bulky, pillows_of(3.2))
    m.ann.send(approving(m))
    record(m, :bulky, pillows_of(3.3))
    match each(0, 1, 2) {
      0 => m.bo.send(refusing(m))
      1 => m.agent.send(Server.weighings.call_off(1001, "Lost."))
      else => {
        for seller in [m.ann, m.bo] { seller.send(approving(m)) }
        m.agent.send(finalizing(m))
      }
    }

    ended = all_of(m)
    why = if ended.0.stage is :final { "is final" } else { "has been called off" }
    expect m.agent.send(putting_off(m, 1)) fails e and e.message.contains(why)
    expect days_of(m) == (january(14), january(19)) and all_of(m) == ended
  })
}

test "the desk's order and its mark go by the new day" {
  play(() => {
    m = market()
    days = statement_of(m).quote.days
    pair = Market {
      ..m,
      pans: post(m.ann, m.route, "Woks", pans, days),
      pillows: post(m.bo, m.route, "Foam", pillows, days),
    }

    _ = m.agent.send(Server.desk.confirm(on_desk(pair), january(14), ""))
    wait(96h)
    expect desk_of(m) == [(1001, january(12), true), (1002, january(14), false)]
    m.agent.send(putting_off(m, 3))
    expect desk_of(m) == [(1002, january(14), false), (1001, january(15), false)]
    wait(72h)
    expect desk_of(m) == [(1002, january(14), true), (1001, january(15), true)]
  })
}

fn desk_of(m: Market) -> List<(Int, Date, Bool)> {
  m.agent.send(Server.desk.unfinished())
    .map(it => (it.shipment.number, it.shipment.departs, it.is_overdue))
}

test "it takes an agent, 1 to 14 whole days, a reason and the leaving day as it is" {
  play(() => {
    m = market()
    before = all_of(m)
    for (days, reason, field) in [
      ("0", "Fog", "days"),
      ("15", "Fog", "days"),
      ("1.5", "Fog", "days"),
      ("2", " ", "reason"),
    ] {
      body = `{"number":1001,"seen":"2027-01-12","days":DAYS,"reason":"WHY"}`
        .replace("DAYS", days)
        .replace("WHY", reason)
      reply = m.agent.post("/_calls/weighings/put_off", body)
      expect reply.status() == 400 and reply.contains(field)
    }

    expect m.ann.send(putting_off(m, 2)) fails e and e.kind is :forbidden
    expect m.agent.send(Server.weighings.put_off(1001, Seen.of(january(13)), 2, "Fog")) fails e
      and e.code == "changed_elsewhere"
    expect all_of(m) == before and before.0.departs == january(12) and before.0.put_off is none
  })
}

test "it can be put off to the last day that both sellers accepted, and no further" {
  play(() => {
    m = market()
    m.agent.send(putting_off(m, 14))
    before = all_of(m)
    expect m.agent.send(putting_off(m, 6)) fails e
      and e.message == "The last day that both sellers accepted is January 31."
    expect all_of(m) == before
    m.agent.send(putting_off(m, 5))
    expect statement_of(m).departs == january(31)
  })
}

test "a late shipment can be put off to today, but not to a day that has passed" {
  play(() => {
    m = market()
    wait(144h)
    before = all_of(m)
    expect m.agent.send(putting_off(m, 2)) fails e and e.message == "January 14 has passed."
    expect all_of(m) == before
    m.agent.send(putting_off(m, 3))
    expect desk_of(m) == [(1001, january(15), false)]
  })
}

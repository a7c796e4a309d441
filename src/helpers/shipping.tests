// Shipment 1001, and what people do to it.
import calls { Edit, ExportCall, Seen }
import server/scenarios { TestClient }
import ../../share/calendar { Days }
import ../../share/freight { Cargo, Money, Side }
import ../records { DaysLater, Reason }
import ../shipments { Statement, WeighingDetails }
import ../weighings
import ./samples { usual_days }
import ./trading { Market, open_market }

// It leaves on January 12. Ann pays $1,200.40, and Bo $1,204.40.
pub fn confirmed_market(days: Days = usual_days) -> Market {
  m = open_market(days, days)
  expect m.confirm() == 1001
  m
}

pub fn weighed_market(heavy: Cargo, bulky: Cargo) -> Market {
  m = confirmed_market()
  record(m, :heavy, heavy)
  record(m, :bulky, bulky)
  m
}

pub fn statement_of(m: Market) -> Statement { m.agent.send(Server.shipments.one(1001)) }

pub fn weighing_of(m: Market) -> WeighingDetails { statement_of(m).weighing else never }

// The total, Ann's share and Bo's.
pub fn new_amounts(m: Market) -> (Money, Money, Money) {
  bill = weighing_of(m).new_bill else never
  (bill.total, bill.heavy.pays, bill.bulky.pays)
}

// What each shipment is charged at in this person's list.
pub fn charges(user: TestClient) -> List<Money> {
  user.send(Server.shipments.list()).map(it => it.charge)
}

pub fn record(m: Market, side: Side, cargo: Cargo) {
  change = Edit.of(weighing_of(m).measured.size(side), some(cargo))
  _ = m.agent.send(Server.weighings.measure(1001, side, change))
}

// These decide on the measurements as they are now.
pub fn approving(m: Market) -> ExportCall<()> {
  Server.weighings.approve(1001, Seen.of(weighing_of(m).measured))
}

pub fn refusing(m: Market) -> ExportCall<()> {
  Server.weighings.refuse(1001, Seen.of(weighing_of(m).measured))
}

pub fn finalizing(m: Market) -> ExportCall<()> {
  Server.weighings.finalize(1001, Seen.of(weighing_of(m).measured))
}

// This decides on the leaving day as it is now.
pub fn putting_off(m: Market, days: DaysLater, reason: Reason = "Fog") -> ExportCall<()> {
  Server.weighings.put_off(1001, Seen.of(statement_of(m).departs), days, reason)
}

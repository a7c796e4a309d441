// Confirmed shipments, for their sellers and the agents.
import fields
import time { Date }
import server/backend { User }
import server/members { Members }
import ../share/freight { Bill, Measurements, Money, Share, Side }
import ../share/lane { Lane }
import ../share/quote { Quote }
import ./access { Emails }
import ./account
import ./quotes { quote_for, shows_terms }
import ./records { Names, Shipment, Terms, Weighing, half_for_seller }
import ./roles { Role }
import ./stages {
  Stage, bill_that_counts, is_awaited, leaving_day, new_bill, stage_of, terms_that_count,
}
import ./state { State, database }

// `charge` and `saving` are a seller's own, or else those of the whole shipment. They're from the
// bill that counts.
pub data ListedShipment {
  number: Int,
  stage: Stage,
  departs: Date,
  lane: Lane,
  heavy_goods: Text,
  bulky_goods: Text,
  charge: Money,
  saving: Money,
}

pub ListedShipment is fields.Fields

// The lists have the loads whose sellers have yet to approve the new bill, and those who have.
pub data WeighingDetails {
  measured: Measurements,
  new_bill: Bill?,
  awaited: List<Side>,
  approved: List<Side>,
}

pub data CallOff { by: Text, reason: Text }

// `reason` is the latest.
pub data PutOffDetails { first_confirmed: Date, reason: Text }

// A load's pickup details are blank unless the user may see them, and only agents get `emails`.
// `charge` and `own_share` are from the bill that counts.
pub data Statement {
  stage: Stage,
  quote: Quote,                // as it was confirmed
  weighing: WeighingDetails?,  // This is none if it was saved before loads were weighed.
  call_off: CallOff?,
  put_off: PutOffDetails?,
  departs: Date,
  arrives: Date,
  instructions: Text,
  agent: Text,
  charge: Money,
  own_side: Side?,
  own_share: Share?,
  heavy_pickup: Text,
  bulky_pickup: Text,
  emails: Emails?,
}

export query list(user: User, db: State) -> List<ListedShipment> {
  access.shipments(db, user).map(((number, shipment)) => listed(db, user, number, shipment))
}

pub fn listed(db: State, user: User, number: Int, shipment: Shipment) -> ListedShipment {
  spec counted = terms_that_count(shipment.terms, db.weighings.row(number))
  claim if user.role < Role.agent.rank() and half_for_seller(counted, user.id) is some(half) {
    result.charge == half.pays and result.saving == half.saving()
  }

  claim if user.role >= Role.agent.rank() {
    result.charge == counted.bill.total and result.saving == counted.bill.saving()
  }

  claim result.departs == leaving_day(shipment, db.weighings.row(number))

  (quote, weighing) = (quote_for(db, shipment.terms), db.weighings.get(number))
  bill = bill_that_counts(shipment.terms, weighing)
  share = own_share(shipment.terms, bill, user)
  ListedShipment {
    number,
    stage: stage_of(shipment.terms, weighing),
    departs: leaving_day(shipment, weighing),
    lane: quote.lane,
    heavy_goods: quote.heavy.goods,
    bulky_goods: quote.bulky.goods,
    charge: share?.pays else bill.total,
    saving: share?.saving() else bill.saving(),
  }
}

// This doesn't take `db`, since a query that does can't read email addresses.
export query one(user: User, number: Int) -> Statement {
  statement(database.state(), database.members(), user, number)
}

pub fn statement(db: State, accounts: Members, user: User, number: Int) -> Statement {
  claim if succeeds {
    db.shipments.row(number) is some(shipment)
      and shows_terms(result.quote, shipment.terms, db)
      and result.quote.transit_days == shipment.transit_days
      and Names {
        heavy: result.quote.heavy.seller,
        bulky: result.quote.bulky.seller,
        agent: result.agent,
      } == (shipment.names else account.names_for(db, shipment.terms, shipment.agent_id))
  }

  claim if succeeds and db.shipments.row(number)?.terms is some(confirmed) {
    saved = db.weighings.row(number)
    result.charge == bill_that_counts(confirmed, saved).total
      and result.weighing?.measured == saved?.measured
      and result.weighing?.new_bill == match saved {
        some(Weighing { ending: some(:finalized(final)), .. }) => some(final)
        some(row) => new_bill(confirmed, row.measured)
        none => none
      }
  }

  claim if succeeds and db.shipments.row(number) is some(confirmed) {
    saved = db.weighings.row(number)
    result.departs == leaving_day(confirmed, saved)
      and time.days_between(result.departs, result.arrives) == confirmed.transit_days
      and result.put_off == match saved?.put_off {
        some(latest) =>
          some(PutOffDetails { first_confirmed: confirmed.departs, reason: latest.reason })
        none => none
      }
  }

  claim if succeeds and user.role < Role.agent.rank() {
    db.shipments.row(number) is some(shipment)
      and half_for_seller(terms_that_count(shipment.terms, db.weighings.row(number)), user.id)
        is some(half)
      and result.own_share == half
  }

  shipment = access.shipment(db, user, number)
  Shipment { terms, departs: first_confirmed, transit_days, instructions, agent_id, .. } = shipment
  names = shipment.names else account.names_for(db, terms, agent_id)
  var quote = Quote { ..quote_for(db, terms), transit_days }
  quote.heavy.seller = names.heavy
  quote.bulky.seller = names.bulky
  weighing = db.weighings.get(number)
  (bill, departs) = (bill_that_counts(terms, weighing), leaving_day(shipment, weighing))
  Statement {
    stage: stage_of(terms, weighing),
    quote,
    weighing: weighing.map(it => details_of(terms, it)),
    call_off: call_off_of(weighing, names),
    put_off: (weighing?.put_off).map(it => PutOffDetails { first_confirmed, reason: it.reason }),
    departs,
    arrives: departs.plus_days(transit_days) else panic("a shipment leaves within a year"),
    instructions,
    agent: names.agent,
    charge: bill.total,
    own_side: access.own_side(terms, user.id),
    own_share: own_share(terms, bill, user),
    heavy_pickup: access.pickup(db, user, terms.heavy.load_id) else "",
    bulky_pickup: access.pickup(db, user, terms.bulky.load_id) else "",
    emails: access.emails(accounts, user, terms),
  }
}

fn details_of(terms: Terms, weighing: Weighing) -> WeighingDetails {
  WeighingDetails {
    measured: weighing.measured,
    new_bill: if weighing.ending is some(:finalized(bill)) {
      bill
    } else {
      new_bill(terms, weighing.measured)
    },
    awaited: Side.all.filter(side => is_awaited(terms, weighing, side)),
    approved: Side.all.filter(side => weighing.approved(side) is not none),
  }
}

fn call_off_of(weighing: Weighing?, names: Names) -> CallOff? {
  match weighing?.ending {
    none | some(:finalized(_)) => none
    some(:called_off(agent, reason)) => CallOff { by: agent, reason }
    some(:refused(side)) => CallOff {
      by: if side is :heavy { names.heavy } else { names.bulky },
      reason: "They refused the new bill, which raised their share.",
    }
  }
}

// An agent is shown the whole charge, even if one of the loads is theirs.
fn own_share(terms: Terms, bill: Bill, user: User) -> Share? {
  if access.is_agent(user) { return none }
  bill.share(try access.own_side(terms, user.id))
}

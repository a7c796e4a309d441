// The rules that state.stet lists, which compare the State before a change with the one after.
// Each that `State.rules` calls ends in one of two ways:
// - `guard_rule` checks it as the server runs. A change that breaks it isn't saved.
// - `keeps_rule` does the same, and the `proved require` after it has the prover show that no
//   mutation or job can break it. That line is written out in each, so a failed proof names its
//   rule. Use this unless there's a reason not to, and give the reason.
import time { Date }
import server/saved_state { Tx }
import ../share/calendar { today }
import ../share/freight { Bill, Side }
import ./account
import ./records { Load, PairKey, Pairing, Party, Shipment, Terms, Weighing }
import ./roles { Role }
import ./stages
import ./standing
import ./state { State, max_offers, max_open_loads }

fn is_by_agent(tx: Tx) -> Bool { tx.role >= Role.agent.rank() }

// ## Accounts
// These two are only guarded, which is enough, since no bill or acceptance rests on them.

pub fn own_names(before: State, after: State, edit tx: Tx) {
  is_own = after.names.all_changes(before.names, (id, _, _) => id == tx.user_id)
  tx.guard_rule("only an agent can set someone else's name", is_own or is_by_agent(tx))
}

pub fn own_reading(before: State, after: State, edit tx: Tx) {
  holds = after.last_read.all_changes(before.last_read, (id, _, _) => id == tx.user_id)
  tx.guard_rule("nobody marks someone else's updates as read", holds)
}

// ## Routes

pub fn agents_set_routes(before: State, after: State, edit tx: Tx) {
  holds =
    after.routes.all_changes(before.routes, (_, _, route) => is_by_agent(tx) and route is not none)
  kept = tx.keeps_rule("only an agent can add or edit a route, and none is removed", holds)
  proved require kept
}

pub fn lanes_stay(before: State, after: State, edit tx: Tx) {
  holds = after.routes.all_changes(before.routes, (id, was, route) => {
    was is none or was?.lane == route?.lane or before.loads.count_by(it => it.route, id) == 0
  })

  kept = tx.keeps_rule("a route that has loads keeps its places and its mode", holds)
  proved require kept
}

// ## Loads

pub fn own_loads(before: State, after: State, edit tx: Tx) {
  holds = after.loads.all_changes(
    before.loads,
    (_, was, load) => may_change_load(tx.user_id, is_by_agent(tx), was, load),
  )
  kept = tx.keeps_rule("only its seller posts or edits a load", holds)
  proved require kept
}

// `was` is none for a new load. An agent can only change an open load's status.
fn may_change_load(user_id: Str, is_agent: Bool, was: Load?, changed: Load?) -> Bool {
  load = changed else return false
  previous = was else return load.seller_id == user_id and not is_agent and load.status is :open
  if previous.status is not :open or load.seller_id != previous.seller_id { return false }
  if is_agent {
    load == Load { ..previous, status: load.status }
  } else {
    load.seller_id == user_id
  }
}

pub fn own_pickups(before: State, after: State, edit tx: Tx) {
  holds = after.pickups.all_changes(before.pickups, (id, _, pickup) => {
    pickup?.owner == tx.user_id and after.loads.get(id)?.seller_id == tx.user_id
  })

  kept = tx.keeps_rule("only its seller gives a load's pickup details", holds)
  proved require kept
}

// ## Acceptances

pub fn own_acceptances(before: State, after: State, edit tx: Tx) {
  holds = after.pairings.all_changes(before.pairings, (_, was, changed) => {
    pairing = changed else return true
    accepts_only_for(tx.user_id, was, pairing)
  })

  kept = tx.keeps_rule("only its seller accepts terms for a load", holds)
  proved require kept
}

// Each acceptance is this user's own, or was there already, on the same terms.
fn accepts_only_for(user_id: Str, was: Pairing?, pairing: Pairing) -> Bool {
  terms = pairing.terms
  has_same_terms = was?.terms == terms
  heavy_may = terms.heavy.seller_id == user_id or (has_same_terms and was?.heavy_accepted == true)
  bulky_may = terms.bulky.seller_id == user_id or (has_same_terms and was?.bulky_accepted == true)
  (heavy_may or not pairing.heavy_accepted) and (bulky_may or not pairing.bulky_accepted)
}

pub fn cancels_for_cause(before: State, after: State, edit tx: Tx) {
  day = today(tx.now)
  holds = after.pairings.all_changes(before.pairings, (_, saved, changed) => {
    was = saved else return true
    keeps_acceptances(was, changed)
      or may_cancel(before, after, was, tx.user_id, is_by_agent(tx), day)
  })

  kept = tx.keeps_rule("an acceptance is only canceled for cause", holds)
  proved require kept
}

// Overwriting a row can cancel an acceptance, just as removing it does.
fn keeps_acceptances(was: Pairing, changed: Pairing?) -> Bool {
  pairing = changed else return false
  pairing.terms == was.terms
    and (pairing.heavy_accepted or not was.heavy_accepted)
    and (pairing.bulky_accepted or not was.bulky_accepted)
}

// Either seller can cancel a pair, and an agent can decide on one that both have accepted. Anyone
// else's change has to find it out of date, or a mere offer for a load that has found its partner.
fn may_cancel(
  before: State,
  after: State,
  was: Pairing,
  user_id: Str,
  is_agent: Bool,
  day: Date,
) -> Bool {
  Terms { heavy, bulky, days, .. } = was.terms
  if heavy.seller_id == user_id or bulky.seller_id == user_id { return true }
  if days.last < day or not after.fits(was.terms, day) { return true }
  if has_slowed(before, after, was.terms.route_id) { return true }
  if was.is_agreed() { is_agent } else { is_held(after, heavy) or is_held(after, bulky) }
}

fn is_held(db: State, party: Party) -> Bool {
  claim result == any key: PairKey {
    db.pairings.row(key) is some(row) and row.is_agreed() and row.terms.has_load(party.load_id)
  }

  db.pairings_of(party.load_id).any(it => it.is_agreed())
}

pub fn rightly_billed(before: State, after: State, edit tx: Tx) {
  holds = after.pairings.all_new_values(
    before.pairings,
    it => it.terms,
    terms => terms.bill == terms.tariff.split(terms.heavy.cargo, terms.bulky.cargo),
  )
  kept = tx.keeps_rule("a pair is billed by its sizes and its rate", holds)
  proved require kept
}

// This is only guarded, since it needn't hold if the saved rows were wrong already. `State.rules`
// ends by proving the same of every change to a valid State.
pub fn days_stay_as_accepted(before: State, after: State, edit tx: Tx) {
  holds = figures_are_current(before, after, today(tx.now))
  tx.guard_rule("no acceptance outlives its figures, or a day that's still to come", holds)
}

// A change to a pairing could break this, and so could one to its loads or its route.
pub fn figures_are_current(before: State, after: State, day: Date) -> Bool {
  after.pairings.all_new_values(before.pairings, it => it.terms, terms => after.fits(terms, day))
    and after.loads.all_changes(
      before.loads,
      (id, _, _) => all_fit(after, after.pairings_of(id), day),
    )
    and after.routes.all_changes(
      before.routes,
      (id, _, _) => all_fit(after, after.pairings_on(id), day),
    )
}

fn all_fit(db: State, pairings: [Pairing], day: Date) -> Bool {
  pairings.all(it => db.fits(it.terms, day))
}

// Terms don't name the goods. They needn't, since a load keeps its goods for as long as it's in
// them.
pub fn goods_stay_as_accepted(before: State, after: State, edit tx: Tx) {
  holds = after.loads.all_changes(before.loads, (id, was, load) => {
    was is none or was?.goods == load?.goods or after.pairings_of(id).is_empty()
  })

  kept = tx.keeps_rule("no acceptance outlives a change of goods", holds)
  proved require kept
}

// Nor do they give the time in transit, which can only get shorter while any is on the route.
pub fn transit_stays_as_accepted(before: State, after: State, edit tx: Tx) {
  holds = after.routes.all_changes(before.routes, (id, _, _) => {
    not has_slowed(before, after, id) or after.pairings_on(id).is_empty()
  })

  kept = tx.keeps_rule("no acceptance outlives a slower route", holds)
  proved require kept
}

fn has_slowed(before: State, after: State, route_id: Str) -> Bool {
  was = before.routes.get(route_id) else return false
  after.routes.get(route_id) is some(route) and route.transit_days > was.transit_days
}

// This reads every pairing, so it's for a start and not for each change.
pub fn pairings_are_valid(db: State, day: Date) -> Bool {
  claim if result { standing.is_valid(db, day) }

  db.pairings.all().to_list().all(((key, pairing)) => is_valid_pairing(db, key, pairing, day))
}

fn is_valid_pairing(db: State, key: PairKey, pairing: Pairing, day: Date) -> Bool {
  pairing.terms.key() == key
    and (pairing.heavy_accepted or pairing.bulky_accepted)
    and db.fits(pairing.terms, day)
    and (not pairing.is_agreed() or (has_one_pairing(db, key.0) and has_one_pairing(db, key.1)))
}

fn has_one_pairing(db: State, load_id: Str) -> Bool {
  claim every key: PairKey {
    every other: PairKey {
      if result
          and db.pairings.row(key) is some(a)
          and db.pairings.row(other) is some(b)
          and a.terms.has_load(load_id)
          and b.terms.has_load(load_id) {
        key == other
      }
    }
  }

  db.pairings.all_with_key(it => it.load, load_id).keys().size == 1
}

// ## Limits

// This looks only at what's added, so a seller who is over a limit can still do anything else.
// It's only guarded, since the prover can't follow the counts through a change that edits many
// rows.
pub fn within_limits(before: State, after: State, edit tx: Tx) {
  few_loads = after.loads.all_new_values(
    before.loads,
    load => load.seller_id,
    seller_id => after.open_load_count(seller_id) <= max_open_loads,
  )
  few_offers = after.pairings.all_new_values(
    before.pairings,
    pairing => pairing.offered_by(),
    seller => if seller is some(id) { after.offer_count(id) <= max_offers } else { true },
  )
  tx.guard_rule("no seller adds a load or an offer past their limit", few_loads and few_offers)
}

// ## Shipments

pub fn all_agreed(before: State, after: State, edit tx: Tx) {
  day = today(tx.now)
  holds = after.shipments.all_changes(before.shipments, (_, _, added) => {
    shipment = added else return true
    is_by_agent(tx) and may_ship(before, shipment, day)
  })

  kept = tx.keeps_rule("an agent confirms only what both sellers accepted", holds)
  proved require kept
}

// Both sellers have accepted exactly these terms, they still fit, the time in transit is the
// route's, and the day hasn't passed.
fn may_ship(db: State, shipment: Shipment, day: Date) -> Bool {
  pairing = db.pairings.get(shipment.terms.key()) else return false
  pairing.heavy_accepted
    and pairing.bulky_accepted
    and pairing.terms == shipment.terms
    and db.fits(shipment.terms, day)
    and db.routes.get(shipment.terms.route_id)?.transit_days == shipment.transit_days
    and day <= shipment.departs
}

pub fn names_are_kept(before: State, after: State, edit tx: Tx) {
  holds = after.shipments.all_changes(before.shipments, (_, _, added) => {
    shipment = added else return true
    shipment.names == account.names_for(before, shipment.terms, shipment.agent_id)
  })

  kept = tx.keeps_rule("a shipment has the names that it was confirmed with", holds)
  proved require kept
}

pub fn shipments_stay(before: State, after: State, edit tx: Tx) {
  holds = after.shipments.all_old_rows(before.shipments, _ => false)
    and after.loads.all_old_rows(before.loads, load => load.status is not :shipped(_))
    and after.pickups.all_changes(before.pickups, (id, _, _) => {
      before.loads.get(id)?.status is not some(:shipped(_))
    })

  kept = tx.keeps_rule("a shipment and its loads never change", holds)
  proved require kept
}

// A load has room for one number, and keeps it, so no two shipments can both pass this.
pub fn one_shipment_each(before: State, after: State) -> Bool {
  after.shipments.all_changes(before.shipments, (number, _, added) => {
    terms = added?.terms else return true
    is_shipped_in(after, terms.heavy, number) and is_shipped_in(after, terms.bulky, number)
  })
}

fn is_shipped_in(db: State, party: Party, number: Int) -> Bool {
  db.loads.get(party.load_id)?.status == some(:shipped(number))
}

// A load that was marked as shipped with no shipment would never leave, and could never be changed.
pub fn shipped_loads_have_shipments(before: State, after: State) -> Bool {
  after.loads.all_changes(before.loads, (id, _, load) => {
    some(:shipped(number)) = load?.status else return true
    terms = after.shipments.get(number)?.terms else return false
    terms.heavy.load_id == id or terms.bulky.load_id == id
  })
}

// ## Weighing

// A shipment with no weighing is final, so none may gain one later, or lose the one that it has.
pub fn weighings_begin_with_shipments(before: State, after: State, edit tx: Tx) {
  holds = after.shipments.all_changes(before.shipments, (number, _, _) => {
    after.weighings.get(number) == some(Weighing {})
  })
    and after.weighings.all_changes(before.weighings, (number, was, weighing) => {
      if was is none {
        after.shipments.has(number) and not before.shipments.has(number)
      } else {
        weighing is not none
      }
    })

  kept = tx.keeps_rule("only a new shipment starts to be weighed, and each does", holds)
  proved require kept
}

pub fn endings_stay(before: State, after: State, edit tx: Tx) {
  holds = after.weighings.all_old_rows(before.weighings, was => was.ending is none)
  kept = tx.keeps_rule("a final or called-off shipment never changes", holds)
  proved require kept
}

pub fn agents_measure(before: State, after: State, edit tx: Tx) {
  holds = after.weighings.all_new_values(before.weighings, it => it.measured, _ => is_by_agent(tx))
  kept = tx.keeps_rule("only an agent measures a load", holds)
  proved require kept
}

pub fn own_approvals(before: State, after: State, edit tx: Tx) {
  holds = all_steps(before, after, (shipment, was, weighing) => {
    approves_only_for(tx.user_id, shipment.terms, was, weighing, :heavy)
      and approves_only_for(tx.user_id, shipment.terms, was, weighing, :bulky)
  })

  kept = tx.keeps_rule("a seller's approval lasts just as long as the measurements", holds)
  proved require kept
}

// A correction cancels this load's approval. Otherwise that only changes when its seller is asked,
// and approves the new bill.
fn approves_only_for(
  user_id: Str,
  terms: Terms,
  was: Weighing,
  weighing: Weighing,
  side: Side,
) -> Bool {
  // Whatever the helpers do, nobody changes a load's approval but its own seller or a correction.
  claim if result and side is :heavy and weighing.heavy_approved != was.heavy_approved {
    if weighing.heavy_approved is none {
      weighing.measured != was.measured
    } else {
      terms.heavy.seller_id == user_id
    }
  }

  claim if result and side is :bulky and weighing.bulky_approved != was.bulky_approved {
    if weighing.bulky_approved is none {
      weighing.measured != was.measured
    } else {
      terms.bulky.seller_id == user_id
    }
  }

  approved = weighing.approved(side)
  if weighing.measured != was.measured { return approved is none }
  approved == was.approved(side)
    or (may_answer(user_id, terms, was, side) and approved == stages.new_bill(terms, was.measured))
}

fn may_answer(user_id: Str, terms: Terms, weighing: Weighing, side: Side) -> Bool {
  terms.party(side).seller_id == user_id and stages.is_awaited(terms, weighing, side)
}

pub fn rightly_finalized(before: State, after: State, edit tx: Tx) {
  holds = all_steps(before, after, (shipment, _, weighing) => {
    some(:finalized(bill)) = weighing.ending else return true
    is_by_agent(tx) and may_be_final(shipment.terms, weighing, bill)
  })

  kept = tx.keeps_rule("an agent finalizes only the measured bill, with each rise approved", holds)
  proved require kept
}

// This doesn't use stages.stet, so that a slip there can't overcharge anyone.
fn may_be_final(terms: Terms, weighing: Weighing, bill: Bill) -> Bool {
  heavy = weighing.measured.heavy else return false
  bulky = weighing.measured.bulky else return false
  bill == terms.tariff.split(heavy, bulky)
    and (bill.heavy.pays <= terms.bill.heavy.pays or weighing.heavy_approved == some(bill))
    and (bill.bulky.pays <= terms.bill.bulky.pays or weighing.bulky_approved == some(bill))
}

pub fn rightly_called_off(before: State, after: State, edit tx: Tx) {
  holds = all_steps(before, after, (shipment, was, weighing) => match weighing.ending {
    none | some(:finalized(_)) => true
    some(:refused(side)) => may_answer(tx.user_id, shipment.terms, was, side)
    some(:called_off(agent, _)) => is_by_agent(tx) and agent == account.name_of(before, tx.user_id)
  })

  kept = tx.keeps_rule("an agent or a seller who is asked calls it off, in their own name", holds)
  proved require kept
}

pub fn rightly_put_off(before: State, after: State, edit tx: Tx) {
  holds = all_steps(before, after, (shipment, was, weighing) => {
    if weighing.put_off == was.put_off { return true }
    put_off = weighing.put_off else return false
    days = time.days_between(stages.leaving_day(shipment, was), put_off.departs)
    is_by_agent(tx) and 1 <= days <= 14 and weighing == Weighing { ..was, put_off }
  })

  kept = tx.keeps_rule(
    "only an agent puts off a shipment, by 1 to 14 days, and that changes nothing else",
    holds,
  )
  proved require kept
}

// The sellers aren't asked about a new day, so it has to be one that they've already accepted.
pub fn new_days_suit_sellers(before: State, after: State, edit tx: Tx) {
  day = today(tx.now)
  holds = all_steps(before, after, (shipment, was, weighing) => {
    departs = stages.leaving_day(shipment, weighing)
    departs == stages.leaving_day(shipment, was)
      or (shipment.terms.days.has(departs) and day <= departs)
  })

  kept = tx.keeps_rule("a new leaving day suits both sellers, and hasn't passed", holds)
  proved require kept
}

// Tests each weighing that was edited, with its shipment, as it was and as it is.
fn all_steps(
  before: State,
  after: State,
  is_allowed: fn(Shipment, Weighing, Weighing) -> Bool,
) -> Bool {
  after.weighings.all_changes(before.weighings, (number, saved, changed) => {
    (some(was), some(weighing)) = (saved, changed) else return true
    before.shipments.get(number) is some(shipment) and is_allowed(shipment, was, weighing)
  })
}

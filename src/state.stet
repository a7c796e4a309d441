// The server's tables, and the rules that every change to them has to pass.
import time { Date }
import server/members
import server/private_rows { Private }
import server/saved_state
import server/store
import ../share/calendar { today }
import ./records {
  Load, PairKey, Pairing, Party, Pickup, Route, Shipment, Terms, UnmailedOffer, Update, UserName,
  Weighing,
}
import ./roles { Role }
import ./rules
import ./standing { is_free, is_valid, still_stand }

pub type State {
  // By user id. Show these to others, and not email addresses.
  pub names: store.Table<Text, UserName> = store.Table(),
  pub routes: store.Table<Text, Route> = store.Table(),
  pub loads: store.Table<Text, Load, store.InMemory, LoadIndexes> = store.Table(),
  pub pickups: store.Table<Text, Private<Pickup>> = store.Table(),  // by load id
  pub pairings: store.Table<PairKey, Pairing, store.InMemory, PairingIndexes> = store.Table(),
  // by number
  pub shipments: store.Table<Int, Shipment, store.InMemory, ShipmentIndexes> = store.Table(),

  // By shipment number. One that was saved before loads were weighed has none, and is final.
  pub weighings: store.Table<Int, Weighing, store.InMemory, WeighingIndexes> = store.Table(),

  // By seller and id, which sorts by age. `last_read` has the id of the newest that each has seen.
  pub updates: store.Table<(Text, Text), Private<Update>> = store.Table(),
  pub last_read: store.Table<Text, Text> = store.Table(),
  pub last_mailed: store.Table<Text, Moment> = store.Table(),  // by load id

  // The offers that are still waiting, both for an answer and for their mail.
  pub unmailed: store.Table<PairKey, UnmailedOffer, store.InMemory, UnmailedIndexes> =
    store.Table(),
}

pub State is store.Tables

// Disabling a seller or repricing a route has to undo all of these in one change, and the store
// refuses a change that's too large.
pub const max_open_loads = 1_000
pub const max_offers = 2_000

pub data LoadIndexes {
  seller: store.Index<Text>,
  open_by_seller: store.Index<Text>,
  route: store.Index<Text>,

  // Open loads, by route and last day, so that a search can skip those whose days have passed.
  market: store.Index<(Text, Date)>,
}

pub LoadIndexes is store.Indexes<Text, Load> {
  fn add_keys(edit self, _id: Text, load: Load) {
    @seller.add(load.seller_id)
    @route.add(load.route_id)
    if load.status is :open {
      @open_by_seller.add(load.seller_id)
      @market.add((load.route_id, load.days.last))
    }
  }
}

pub data PairingIndexes {
  load: store.Index<Text>,
  route: store.Index<Text>,
  offered_by: store.Index<Text>,

  // The loads that both sellers have agreed to pair. The store lets each be in just one such row.
  held: store.Index<Text>,

  // The same rows, by their last day.
  agreed: store.Index<Date>,
  expires: store.Due,
}

pub PairingIndexes is store.Indexes<PairKey, Pairing> {
  fn add_keys(edit self, _key: PairKey, pairing: Pairing) {
    Terms { heavy, bulky, route_id, .. } = pairing.terms
    @load.add(heavy.load_id)
    @load.add(bulky.load_id)
    @route.add(route_id)
    @expires.add(pairing.terms.days.end())
    if pairing.offered_by() is some(seller_id) { @offered_by.add(seller_id) }
    if pairing.is_agreed() {
      @held.add_unique(heavy.load_id)
      @held.add_unique(bulky.load_id)
      @agreed.add(pairing.terms.days.last)
    }
  }
}

pub data ShipmentIndexes { seller: store.Index<Text> }

pub ShipmentIndexes is store.Indexes<Int, Shipment> {
  fn add_keys(edit self, _number: Int, shipment: Shipment) {
    @seller.add(shipment.terms.heavy.seller_id)
    @seller.add(shipment.terms.bulky.seller_id)
  }
}

// The shipments that are neither final nor called off, by number.
pub data WeighingIndexes { unfinished: store.Index<Int> }

pub WeighingIndexes is store.Indexes<Int, Weighing> {
  fn add_keys(edit self, number: Int, weighing: Weighing) {
    if weighing.ending is none { @unfinished.add(number) }
  }
}

pub data UnmailedIndexes { load: store.Index<Text>, due: store.Due }

pub UnmailedIndexes is store.Indexes<PairKey, UnmailedOffer> {
  fn add_keys(edit self, _key: PairKey, offer: UnmailedOffer) {
    @load.add(offer.load_id)
    @due.add(offer.due)
  }
}

// A proof starts from any rows at all, so this tests what no change would get wrong.
pub fn State.pairing(self, key: PairKey) -> Pairing? {
  saved = try @pairings.get(key)
  if saved.terms.key() != key { panic("a pairing is saved under its loads' ids") }
  saved
}

pub fn State.pairings_of(self, load_id: Str) -> List<Pairing> {
  claim result.is_empty() == every key: PairKey {
    if @pairings.row(key) is some(saved) { not saved.terms.has_load(load_id) }
  }

  @pairings.all_with_key(it => it.load, load_id).values()
}

pub fn State.pairings_on(self, route_id: Str) -> List<Pairing> {
  claim result.is_empty() == every key: PairKey {
    if @pairings.row(key) is some(saved) { saved.terms.route_id != route_id }
  }

  @pairings.all_with_key(it => it.route, route_id).values()
}

pub fn State.open_load_count(self, seller_id: Str) -> Int {
  @loads.count_by(it => it.open_by_seller, seller_id)
}

pub fn State.offer_count(self, seller_id: Str) -> Int {
  @pairings.count_by(it => it.offered_by, seller_id)
}

// The pairing that holds a load while it waits for the agent.
pub fn State.agreement_for(self, load_id: Str) -> Pairing? {
  claim (result is none) == is_free(self, load_id)

  @pairings.find(it => it.held, load_id).map(((_, pairing)) => pairing)
}

// Whether both loads and their route are still as these terms describe them. A load needn't keep
// the days before `day`.
pub fn State.fits(self, terms: Terms, day: Date) -> Bool {
  // The rules and the code both call this, so only this claim would notice a slip in it.
  claim result == still_stand(self, terms, day)

  route = @routes.get(terms.route_id) else return false
  route.is_open
    and route.tariff == terms.tariff
    and @party_fits(terms.heavy, terms, day)
    and @party_fits(terms.bulky, terms, day)
}

fn State.party_fits(self, party: Party, terms: Terms, day: Date) -> Bool {
  load = @loads.get(party.load_id) else return false
  load.status is :open
    and load.seller_id == party.seller_id
    and load.cargo == party.cargo
    and load.route_id == terms.route_id
    and load.days.covers(terms.days.left_on(day))
}

const end_of_time = Date { year: 9999, month: 12, day: 31 }

pub const database = saved_state.Database<State>.new()

// Users sign in with an email address that they've shown is theirs. Their session is in a cookie.
pub const store_options: saved_state.Options = saved_state.Options {
  members: members.Options {
    token_transport: :cookie,
    names: :confirmed_emails,
    top_role: Role.admin.rank(),  // So that an admin who leaves can be removed by another.
  },
}

pub State is saved_state.Stored {
  keeps_members = true
  keeps_jobs = true
  staff_role = Role.agent.rank()  // The lowest rank for an export that takes `Staff`.

  // This runs after every change, whichever mutation, job or sign-up made it. If a rule is broken,
  // nothing is saved. state.tests breaks each one on purpose.
  fn rules(before: State, after: State, edit tx: saved_state.Tx) {
    // A new table won't compile until it's listed here.
    State {
      names,
      last_read,
      routes: _,
      loads: _,
      pickups: _,
      pairings: _,
      shipments: _,
      weighings: _,
      updates: _,
      last_mailed: _,
      unmailed: _,
    } = after

    (user_id, is_agent, day) = (copy tx.user_id, tx.role >= Role.agent.rank(), today(tx.now))

    own_name = names.all_changes(before.names, (id, _, _) => id == user_id)
    tx.guard_rule("only an agent can set someone else's name", own_name or is_agent)
    own_reading = last_read.all_changes(before.last_read, (id, _, _) => id == user_id)
    tx.guard_rule("nobody marks someone else's updates as read", own_reading)

    within_limits = rules.within_limits(before, after)
    tx.guard_rule("no seller adds a load or an offer past their limit", within_limits)

    agents_set_routes = rules.agents_set_routes(before, after, is_agent)
    kept_agents_set_routes =
      tx.keeps_rule("only an agent can add or edit a route, and none is removed", agents_set_routes)
    proved require kept_agents_set_routes
    lanes_stay = rules.lanes_stay(before, after)
    kept_lanes_stay =
      tx.keeps_rule("a route that has loads keeps its places and its mode", lanes_stay)
    proved require kept_lanes_stay

    own_loads = rules.own_loads(before, after, user_id, is_agent)
    kept_own_loads = tx.keeps_rule("only its seller posts or edits a load", own_loads)
    proved require kept_own_loads
    own_pickups = rules.own_pickups(before, after, user_id)
    kept_own_pickups = tx.keeps_rule("only its seller gives a load's pickup details", own_pickups)
    proved require kept_own_pickups

    own_acceptances = rules.own_acceptances(before, after, user_id)
    kept_own_acceptances =
      tx.keeps_rule("only its seller accepts terms for a load", own_acceptances)
    proved require kept_own_acceptances
    has_cause = rules.cancels_for_cause(before, after, user_id, is_agent, day)
    kept_has_cause = tx.keeps_rule("an acceptance is only canceled for cause", has_cause)
    proved require kept_has_cause
    rightly_billed = rules.rightly_billed(before, after)
    kept_rightly_billed =
      tx.keeps_rule("a pair is billed by its sizes and its rate", rightly_billed)
    proved require kept_rightly_billed
    have_their_days = rules.figures_are_current(before, after, day)
    tx.guard_rule(
      "no acceptance outlives its figures, or a day that's still to come",
      have_their_days,
    )
    goods_stay = rules.goods_stay_as_accepted(before, after)
    kept_goods_stay = tx.keeps_rule("no acceptance outlives a change of goods", goods_stay)
    proved require kept_goods_stay
    transit_stays = rules.transit_stays_as_accepted(before, after)
    kept_transit_stays = tx.keeps_rule("no acceptance outlives a slower route", transit_stays)
    proved require kept_transit_stays

    all_agreed = rules.all_agreed(before, after, is_agent, day)
    kept_all_agreed = tx.keeps_rule("an agent confirms only what both sellers accepted", all_agreed)
    proved require kept_all_agreed
    shipments_stay = rules.shipments_stay(before, after)
    kept_shipments_stay = tx.keeps_rule("a shipment and its loads never change", shipments_stay)
    proved require kept_shipments_stay
    has_names = rules.names_are_kept(before, after)
    kept_has_names = tx.keeps_rule("a shipment has the names that it was confirmed with", has_names)
    proved require kept_has_names

    begins_unweighed = rules.weighings_begin_with_shipments(before, after)
    kept_begins_unweighed =
      tx.keeps_rule("only a new shipment starts to be weighed, and each does", begins_unweighed)
    proved require kept_begins_unweighed
    endings_stay = rules.endings_stay(before, after)
    kept_endings_stay = tx.keeps_rule("a final or called-off shipment never changes", endings_stay)
    proved require kept_endings_stay
    agents_measure = rules.agents_measure(before, after, is_agent)
    kept_agents_measure = tx.keeps_rule("only an agent measures a load", agents_measure)
    proved require kept_agents_measure
    own_approvals = rules.own_approvals(before, after, user_id)
    kept_own_approvals =
      tx.keeps_rule("a seller's approval lasts just as long as the measurements", own_approvals)
    proved require kept_own_approvals
    rightly_finalized = rules.rightly_finalized(before, after, is_agent)
    kept_rightly_finalized = tx.keeps_rule(
      "an agent finalizes only the measured bill, with each rise approved",
      rightly_finalized,
    )
    proved require kept_rightly_finalized
    rightly_called_off = rules.rightly_called_off(before, after, user_id, is_agent)
    kept_rightly_called_off = tx.keeps_rule(
      "an agent or a seller who is asked calls it off, in their own name",
      rightly_called_off,
    )
    proved require kept_rightly_called_off
    rightly_put_off = rules.rightly_put_off(before, after, is_agent)
    kept_rightly_put_off = tx.keeps_rule(
      "only an agent puts off a shipment, by 1 to 14 days, and that changes nothing else",
      rightly_put_off,
    )
    proved require kept_rightly_put_off
    new_days_suit = rules.new_days_suit_sellers(before, after, day)
    kept_new_days_suit =
      tx.keeps_rule("a new leaving day suits both sellers, and hasn't passed", new_days_suit)
    proved require kept_new_days_suit

    // No change leaves an acceptance on old figures, or a held load with a second offer.
    if not tx.skips_proof {
      proved require if is_valid(before, day) { standing.acceptances_are_current(after, day) }
      proved require if is_valid(before, day) { standing.agreements_are_exclusive(after) }
    }
  }

  // This runs after every change too, and on all the rows when a new release starts.
  fn invariants(before: State, after: State, edit checks: saved_state.Checks) {
    // There's no clock here, so a load only has to have the last of its accepted days.
    are_current = rules.figures_are_current(before, after, end_of_time)
    checks.guard_rule("no acceptance outlives the figures that it was made on", are_current)

    // The proofs in `rules` assume a valid state. `before` is empty at a start, so this tests the
    // rows that another release saved.
    are_valid = before.pairings.size() > 0 or rules.pairings_are_valid(after, end_of_time)
    checks.guard_rule("each pairing has an acceptance, and a held load has only one", are_valid)

    one_shipment_each = rules.one_shipment_each(before, after)
    kept_one_shipment_each = checks.keeps_rule("a load joins only one shipment", one_shipment_each)
    proved require kept_one_shipment_each
    none_stranded = rules.shipped_loads_have_shipments(before, after)
    kept_none_stranded = checks.keeps_rule("a shipped load is in its shipment", none_stranded)
    proved require kept_none_stranded
  }
}

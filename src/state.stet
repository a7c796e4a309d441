// The server's tables, and the rules that every change to them has to pass.
import time { Date }
import server/members
import server/private_rows { Private }
import server/saved_state
import server/store
import ../share/calendar { today }
import ./records {
  Load, PairKey, Pairing, Party, Pickup, Route, Shipment, Terms, UnmailedOffer, Update, UserName,
  Weighing,
}
import ./roles { Role }
import ./rules
import ./standing { is_free, is_valid, still_stand }

pub type State {
  // By user id. Show these to others, and not email addresses.
  pub names: store.Table<Text, UserName> = store.Table(),
  pub routes: store.Table<Text, Route> = store.Table(),
  pub loads: store.Table<Text, Load, store.InMemory, LoadIndexes> = store.Table(),
  pub pickups: store.Table<Text, Private<Pickup>> = store.Table(),  // by load id
  pub pairings: store.Table<PairKey, Pairing, store.InMemory, PairingIndexes> = store.Table(),
  // by number
  pub shipments: store.Table<Int, Shipment, store.InMemory, ShipmentIndexes> = store.Table(),

  // By shipment number. One that was saved before loads were weighed has none, and is final.
  pub weighings: store.Table<Int, Weighing, store.InMemory, WeighingIndexes> = store.Table(),

  // By seller and id, which sorts by age. `last_read` has the id of the newest that each has seen.
  pub updates: store.Table<(Text, Text), Private<Update>> = store.Table(),
  pub last_read: store.Table<Text, Text> = store.Table(),
  pub last_mailed: store.Table<Text, Moment> = store.Table(),  // by load id

  // The offers that are still waiting, both for an answer and for their mail.
  pub unmailed: store.Table<PairKey, UnmailedOffer, store.InMemory, UnmailedIndexes> =
    store.Table(),
}

pub State is store.Tables

// Disabling a seller or repricing a route has to undo all of these in one change, and the store
// refuses a change that's too large.
pub const max_open_loads = 1_000
pub const max_offers = 2_000

pub data LoadIndexes {
  seller: store.Index<Text>,
  open_by_seller: store.Index<Text>,
  route: store.Index<Text>,

  // Open loads, by route and last day, so that a search can skip those whose days have passed.
  market: store.Index<(Text, Date)>,
}

pub LoadIndexes is store.Indexes<Text, Load> {
  fn add_keys(edit self, _id: Text, load: Load) {
    @seller.add(load.seller_id)
    @route.add(load.route_id)
    if load.status is :open {
      @open_by_seller.add(load.seller_id)
      @market.add((load.route_id, load.days.last))
    }
  }
}

pub data PairingIndexes {
  load: store.Index<Text>,
  route: store.Index<Text>,
  offered_by: store.Index<Text>,

  // The loads that both sellers have agreed to pair. The store lets each be in just one such row.
  held: store.Index<Text>,

  // The same rows, by their last day.
  agreed: store.Index<Date>,
  expires: store.Due,
}

pub PairingIndexes is store.Indexes<PairKey, Pairing> {
  fn add_keys(edit self, _key: PairKey, pairing: Pairing) {
    Terms { heavy, bulky, route_id, .. } = pairing.terms
    @load.add(heavy.load_id)
    @load.add(bulky.load_id)
    @route.add(route_id)
    @expires.add(pairing.terms.days.end())
    if pairing.offered_by() is some(seller_id) { @offered_by.add(seller_id) }
    if pairing.is_agreed() {
      @held.add_unique(heavy.load_id)
      @held.add_unique(bulky.load_id)
      @agreed.add(pairing.terms.days.last)
    }
  }
}

pub data ShipmentIndexes { seller: store.Index<Text> }

pub ShipmentIndexes is store.Indexes<Int, Shipment> {
  fn add_keys(edit self, _number: Int, shipment: Shipment) {
    @seller.add(shipment.terms.heavy.seller_id)
    @seller.add(shipment.terms.bulky.seller_id)
  }
}

// The shipments that are neither final nor called off, by number.
pub data WeighingIndexes { unfinished: store.Index<Int> }

pub WeighingIndexes is store.Indexes<Int, Weighing> {
  fn add_keys(edit self, number: Int, weighing: Weighing) {
    if weighing.ending is none { @unfinished.add(number) }
  }
}

pub data UnmailedIndexes { load: store.Index<Text>, due: store.Due }

pub UnmailedIndexes is store.Indexes<PairKey, UnmailedOffer> {
  fn add_keys(edit self, _key: PairKey, offer: UnmailedOffer) {
    @load.add(offer.load_id)
    @due.add(offer.due)
  }
}

// A proof starts from any rows at all, so this tests what no change would get wrong.
pub fn State.pairing(self, key: PairKey) -> Pairing? {
  saved = try @pairings.get(key)
  if saved.terms.key() != key { panic("a pairing is saved under its loads' ids") }
  saved
}

pub fn State.pairings_of(self, load_id: Str) -> List<Pairing> {
  claim result.is_empty() == every key: PairKey {
    if @pairings.row(key) is some(saved) { not saved.terms.has_load(load_id) }
  }

  @pairings.all_with_key(it => it.load, load_id).values()
}

pub fn State.pairings_on(self, route_id: Str) -> List<Pairing> {
  claim result.is_empty() == every key: PairKey {
    if @pairings.row(key) is some(saved) { saved.terms.route_id != route_id }
  }

  @pairings.all_with_key(it => it.route, route_id).values()
}

pub fn State.open_load_count(self, seller_id: Str) -> Int {
  @loads.count_by(it => it.open_by_seller, seller_id)
}

pub fn State.offer_count(self, seller_id: Str) -> Int {
  @pairings.count_by(it => it.offered_by, seller_id)
}

// The pairing that holds a load while it waits for the agent.
pub fn State.agreement_for(self, load_id: Str) -> Pairing? {
  claim (result is none) == is_free(self, load_id)

  @pairings.find(it => it.held, load_id).map(((_, pairing)) => pairing)
}

// Whether both loads and their route are still as these terms describe them. A load needn't keep
// the days before `day`.
pub fn State.fits(self, terms: Terms, day: Date) -> Bool {
  // The rules and the code both call this, so only this claim would notice a slip in it.
  claim result == still_stand(self, terms, day)

  route = @routes.get(terms.route_id) else return false
  route.is_open
    and route.tariff == terms.tariff
    and @party_fits(terms.heavy, terms, day)
    and @party_fits(terms.bulky, terms, day)
}

fn State.party_fits(self, party: Party, terms: Terms, day: Date) -> Bool {
  load = @loads.get(party.load_id) else return false
  load.status is :open
    and load.seller_id == party.seller_id
    and load.cargo == party.cargo
    and load.route_id == terms.route_id
    and load.days.covers(terms.days.left_on(day))
}

const end_of_time = Date { year: 9999, month: 12, day: 31 }

pub const database = saved_state.Database<State>.new()

// Users sign in with an email address that they've shown is theirs. Their session is in a cookie.
pub const store_options: saved_state.Options = saved_state.Options {
  members: members.Options {
    token_transport: :cookie,
    names: :confirmed_emails,
    top_role: Role.admin.rank(),  // So that an admin who leaves can be removed by another.
  },
}

pub State is saved_state.Stored {
  keeps_members = true
  keeps_jobs = true
  staff_role = Role.agent.rank()  // The lowest rank for an export that takes `Staff`.

  // This runs after every change, whichever mutation, job or sign-up made it. If a rule is broken,
  // nothing is saved. rules.stet says what each means, and whether it's proved or only guarded.
  // state.tests breaks each one on purpose.
  fn rules(before: State, after: State, edit tx: saved_state.Tx) {
    list_tables(after)

    rules.own_names(before, after, edit tx)
    rules.own_reading(before, after, edit tx)
    rules.within_limits(before, after, edit tx)

    // Routes and loads
    rules.agents_set_routes(before, after, edit tx)
    rules.lanes_stay(before, after, edit tx)
    rules.own_loads(before, after, edit tx)
    rules.own_pickups(before, after, edit tx)

    // Acceptances
    rules.own_acceptances(before, after, edit tx)
    rules.cancels_for_cause(before, after, edit tx)
    rules.rightly_billed(before, after, edit tx)
    rules.days_stay_as_accepted(before, after, edit tx)
    rules.goods_stay_as_accepted(before, after, edit tx)
    rules.transit_stays_as_accepted(before, after, edit tx)

    // Confirming
    rules.all_agreed(before, after, edit tx)
    rules.shipments_stay(before, after, edit tx)
    rules.names_are_kept(before, after, edit tx)

    // Weighing, ending and putting off
    rules.weighings_begin_with_shipments(before, after, edit tx)
    rules.endings_stay(before, after, edit tx)
    rules.agents_measure(before, after, edit tx)
    rules.own_approvals(before, after, edit tx)
    rules.rightly_finalized(before, after, edit tx)
    rules.rightly_called_off(before, after, edit tx)
    rules.rightly_put_off(before, after, edit tx)
    rules.new_days_suit_sellers(before, after, edit tx)

    // No change leaves an acceptance on old figures, or a held load with a second offer.
    day = today(tx.now)
    if not tx.skips_proof {
      proved require if is_valid(before, day) { standing.acceptances_are_current(after, day) }
      proved require if is_valid(before, day) { standing.agreements_are_exclusive(after) }
    }
  }

  // This runs after every change too, and on all the rows when a new release starts. Its rules are
  // written out here, since a function only passes on its helpers' `proved require` lines if it has
  // one of its own, as `rules` does.
  fn invariants(before: State, after: State, edit checks: saved_state.Checks) {
    // These two are only guarded. They test the rows that another release saved, of which a proof
    // knows nothing. There's no clock here, so a load only has to have its last accepted day.
    checks.guard_rule(
      "no acceptance outlives the figures that it was made on",
      rules.figures_are_current(before, after, end_of_time),
    )

    // The proofs in `rules` assume this. `before` is empty at a start.
    checks.guard_rule(
      "each pairing has an acceptance, and a held load has only one",
      before.pairings.size() > 0 or rules.pairings_are_valid(after, end_of_time),
    )

    one_shipment_each =
      checks.keeps_rule("a load joins only one shipment", rules.one_shipment_each(before, after))
    proved require one_shipment_each

    shipped_loads_have_shipments = checks.keeps_rule(
      "a shipped load is in its shipment",
      rules.shipped_loads_have_shipments(before, after),
    )
    proved require shipped_loads_have_shipments
  }
}

// This does nothing, but a new table won't compile until it's listed here. Give it its rules then.
fn list_tables(db: State) {
  State {
    names: _,
    routes: _,
    loads: _,
    pickups: _,
    pairings: _,
    shipments: _,
    weighings: _,
    updates: _,
    last_read: _,
    last_mailed: _,
    unmailed: _,
  } = db
}

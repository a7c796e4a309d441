// The server's tables, and the rules that every change to them has to pass.
import time { Date }
import server/members
import server/private_rows { Private }
import server/saved_state
import server/store
import ../share/calendar { today }
import ./records { Load, PairKey, Pairing, Party, Pickup, Route, Shipment, Terms, Update, UserName }
import ./roles { Role }

pub type State {
  // By user id. Show these to others, and not email addresses.
  pub names: store.Table<Text, UserName> = store.Table(),
  pub routes: store.Table<Text, Route> = store.Table(),
  pub loads: store.Table<Text, Load, store.InMemory, LoadIndexes> = store.Table(),
  pub pickups: store.Table<Text, Private<Pickup>> = store.Table(),  // by load id
  pub pairings: store.Table<PairKey, Pairing, store.InMemory, PairingIndexes> = store.Table(),
  // by number
  pub shipments: store.Table<Int, Shipment, store.InMemory, ShipmentIndexes> = store.Table(),

  // By seller and id, which sorts by age. `last_read` has the id of the newest that each has seen.
  pub updates: store.Table<(Text, Text), Private<Update>> = store.Table(),
  pub last_read: store.Table<Text, Text> = store.Table(),
  pub last_mailed: store.Table<Text, Moment> = store.Table(),  // by load id
}

pub State is store.Tables

pub data LoadIndexes {
  seller: store.Index<Text>,
  route: store.Index<Text>,

  // Open loads, by route and last day, so that a search can skip those whose days have passed.
  market: store.Index<(Text, Date)>,
}

pub LoadIndexes is store.Indexes<Text, Load> {
  fn add_keys(edit self, _id: Text, load: Load) {
    @seller.add(load.seller_id)
    @route.add(load.route_id)
    if load.status is :open { @market.add((load.route_id, load.days.last)) }
  }
}

pub data PairingIndexes {
  load: store.Index<Text>,
  route: store.Index<Text>,

  // The loads that both sellers have agreed to pair. The store lets each be in just one such row.
  held: store.Index<Text>,

  // The same rows, by their last day.
  agreed: store.Index<Date>,
  expires: store.Due,
}

pub PairingIndexes is store.Indexes<PairKey, Pairing> {
  fn add_keys(edit self, _key: PairKey, pairing: Pairing) {
    Terms { heavy, bulky, route_id, .. } = pairing.terms
    @load.add(heavy.load_id)
    @load.add(bulky.load_id)
    @route.add(route_id)
    @expires.add(pairing.terms.days.end())
    if pairing.is_agreed() {
      @held.add_unique(heavy.load_id)
      @held.add_unique(bulky.load_id)
      @agreed.add(pairing.terms.days.last)
    }
  }
}

pub data ShipmentIndexes { seller: store.Index<Text> }

pub ShipmentIndexes is store.Indexes<Int, Shipment> {
  fn add_keys(edit self, _number: Int, shipment: Shipment) {
    @seller.add(shipment.terms.heavy.seller_id)
    @seller.add(shipment.terms.bulky.seller_id)
  }
}

pub fn State.pairings_of(self, load_id: Str) -> List<Pairing> {
  @pairings.all_with_key(it => it.load, load_id).values()
}

pub fn State.pairings_on(self, route_id: Str) -> List<Pairing> {
  @pairings.all_with_key(it => it.route, route_id).values()
}

// The pairing that holds a load while it waits for the agent.
pub fn State.agreement_for(self, load_id: Str) -> Pairing? {
  @pairings.find(it => it.held, load_id).map(((_, pairing)) => pairing)
}

// Whether both loads and their route are still as these terms describe them.
pub fn State.fits(self, terms: Terms) -> Bool {
  route = @routes.get(terms.route_id) else return false
  route.is_open
    and route.tariff == terms.tariff
    and @party_fits(terms.heavy, terms)
    and @party_fits(terms.bulky, terms)
}

fn State.party_fits(self, party: Party, terms: Terms) -> Bool {
  load = @loads.get(party.load_id) else return false
  load.status is :open
    and load.seller_id == party.seller_id
    and load.cargo == party.cargo
    and load.route_id == terms.route_id
    and load.days.covers(terms.days)
}

pub const database = saved_state.Database<State>.new()

// Users sign in with an email address that they've shown is theirs. Their session is in a cookie.
pub const store_options: saved_state.Options = saved_state.Options {
  members: members.Options {
    token_transport: :cookie,
    names: :confirmed_emails,
    top_role: Role.admin.rank(),  // So that an admin who leaves can be removed by another.
  },
}

pub State is saved_state.Stored {
  keeps_members = true
  keeps_jobs = true
  staff_role = Role.agent.rank()  // The lowest rank for an export that takes `Staff`.

  // This runs after every change, whichever mutation, job or sign-up made it. If a rule is broken,
  // nothing is saved. state.tests breaks each one on purpose.
  fn rules(before: State, after: State, edit tx: saved_state.Tx) {
    // A new table won't compile until it's listed here.
    State {
      names,
      routes,
      loads,
      pickups,
      pairings,
      shipments,
      updates: _,
      last_read,
      last_mailed: _,
    } = after

    is_agent = tx.role >= Role.agent.rank()

    only_own_name = names.all_changes(before.names, (member_id, _, _) => member_id == tx.user_id)
    tx.guard_rule("only an agent can set someone else's name", only_own_name or is_agent)

    own_reading = last_read.all_changes(before.last_read, (id, _, _) => id == tx.user_id)
    tx.guard_rule("nobody marks someone else's updates as read", own_reading)

    agents_set_routes =
      routes.all_changes(before.routes, (_, _, route) => { is_agent and route is not none })
    tx.guard_rule("only an agent can add or edit a route, and none is removed", agents_set_routes)

    lanes_stay = routes.all_changes(before.routes, (id, was, route) => {
      was?.lane == route?.lane or before.loads.count_by(it => it.route, id) == 0
    })

    tx.guard_rule("a route that has loads keeps its places and its mode", lanes_stay)

    own_loads = loads.all_changes(before.loads, (_, was, load) => {
      may_change_load(tx.user_id, is_agent, was, load)
    })

    tx.guard_rule("only its seller posts or edits a load", own_loads)

    own_pickups = pickups.all_changes(before.pickups, (id, _, pickup) => {
      pickup?.owner == tx.user_id and loads.get(id)?.seller_id == tx.user_id
    })

    tx.guard_rule("only its seller gives a load's pickup details", own_pickups)

    own_acceptances = pairings.all_changes(before.pairings, (_, was, changed) => {
      pairing = changed else return true
      accepts_only_for(tx.user_id, was, pairing)
    })

    tx.guard_rule("only its seller accepts terms for a load", own_acceptances)

    rightly_billed = pairings.all_new_values(
      before.pairings,
      it => it.terms,
      terms => {
        terms.bill == terms.tariff.split(terms.heavy.cargo, terms.bulky.cargo)
      },
    )
    tx.guard_rule("a pair is billed by its sizes and its rate", rightly_billed)

    all_agreed = shipments.all_changes(before.shipments, (_, _, added) => {
      shipment = added else return true
      is_agent and before.may_ship(shipment, today(tx.now))
    })

    tx.guard_rule("an agent confirms only what both sellers accepted", all_agreed)

    shipments_stay = shipments.all_old_rows(before.shipments, _ => false)
      and loads.all_old_rows(before.loads, load => load.status is not :shipped(_))
    tx.guard_rule("a shipment and its loads never change", shipments_stay)
  }

  // This runs after every change too, and on all the rows when a new release starts.
  fn invariants(before: State, after: State, edit checks: saved_state.Checks) {
    State { routes, loads, pairings, shipments, .. } = after

    // It can be broken by a change to a pairing, to one of its loads or to its route.
    figures_are_current = pairings.all_new_values(
      before.pairings,
      it => it.terms,
      terms => after.fits(terms),
    )
      and loads.all_changes(
        before.loads,
        (id, _, _) => after.pairings_of(id).all(it => after.fits(it.terms)),
      )
      and routes.all_changes(
        before.routes,
        (id, _, _) => after.pairings_on(id).all(it => after.fits(it.terms)),
      )
    checks.guard_rule("no acceptance outlives the figures that it was made on", figures_are_current)

    // A load has room for one number, so no two shipments can both pass this.
    one_shipment_each = shipments.all_changes(before.shipments, (number, _, added) => {
      shipment = added else return true
      after.is_shipped_in(shipment.terms.heavy, number)
        and after.is_shipped_in(shipment.terms.bulky, number)
    })

    checks.guard_rule("a load joins only one shipment", one_shipment_each)
  }
}

// `was` is none for a new load. An agent can only change an open load's status.
fn may_change_load(user_id: Str, is_agent: Bool, was: Load?, changed: Load?) -> Bool {
  load = changed else return false
  previous = was else return load.seller_id == user_id and not is_agent and load.status is :open
  if previous.status is not :open or load.seller_id != previous.seller_id { return false }
  if is_agent {
    load == Load { ..previous, status: load.status }
  } else {
    load.seller_id == user_id
  }
}

// Each acceptance is this user's own, or was there already, on the same terms.
fn accepts_only_for(user_id: Str, was: Pairing?, pairing: Pairing) -> Bool {
  terms = pairing.terms
  has_same_terms = was?.terms == terms
  heavy_may = terms.heavy.seller_id == user_id or (has_same_terms and was?.heavy_accepted == true)
  bulky_may = terms.bulky.seller_id == user_id or (has_same_terms and was?.bulky_accepted == true)
  (heavy_may or not pairing.heavy_accepted) and (bulky_may or not pairing.bulky_accepted)
}

// Both sellers have accepted exactly these terms, they still fit, and the day hasn't passed.
fn State.may_ship(self, shipment: Shipment, day: Date) -> Bool {
  pairing = @pairings.get(shipment.terms.key()) else return false
  pairing.heavy_accepted
    and pairing.bulky_accepted
    and pairing.terms == shipment.terms
    and @fits(shipment.terms)
    and day <= shipment.departs
}

fn State.is_shipped_in(self, party: Party, number: Int) -> Bool {
  @loads.get(party.load_id)?.status == some(:shipped(number))
}

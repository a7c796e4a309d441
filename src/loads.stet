// A seller's own loads.
import calls { Edit, Seen }
import time { Date }
import server/backend { Now, Tx, User }
import server/private_rows { Private }
import ../share/calendar { Days, today }
import ../share/freight { Cargo, Money }
import ./access
import ./matching
import ./pairing
import ./rates { RouteDetails }
import ./records { Goods, Load, Note, PairKey, Pickup, Terms, half_for_load }
import ./stages { bill_that_counts, is_awaited, stage_of, terms_that_count }
import ./standing { is_valid, still_stand }
import ./state { State, max_open_loads }

pub data LoadDetails { goods: Goods, route_id: Text, cargo: Cargo, days: Days, pickup: Note = "" }

// How far a load has got. `has_offer` means that a partner is waiting for this seller to accept,
// and `offered` that this seller is waiting for a partner.
pub type Progress =
  | looking
  | has_offer
  | offered
  | agreed
  | shipped(number: Int)
  | needs_approval(number: Int)
  | called_off(number: Int)
  | route_closed
  | expired
  | withdrawn

// `saving` is the seller's own, in its shipment or else with the best partner. It goes by
// `billed_size`, which is the measured size once a weighed shipment is final, and otherwise the
// posted one.
pub data OwnLoad {
  key id: Text,
  details: LoadDetails,
  route: RouteDetails,
  progress: Progress,
  partner_count: Int,
  billed_size: Cargo,
  saving: Money?,
}

const max_days_ahead = 365

fn details_of(db: State, user: User, id: Str, load: Load) -> LoadDetails {
  Load { goods, route_id, cargo, days, .. } = load
  pickup = access.pickup(db, user, id) else panic("a load is posted with its pickup details")
  LoadDetails { goods, route_id, cargo, days, pickup }
}

fn progress_of(db: State, id: Str, load: Load, day: Date) -> Progress {
  if load.status is :shipped(number) { return progress_in(db, id, number) }
  if load.status is :withdrawn { return :withdrawn }
  if load.days.last < day { return :expired }
  if not access.route(db, load.route_id).is_open { return :route_closed }
  if db.agreement_for(id) is not none { return :agreed }
  pairings = db.pairings_of(id)
  if pairings.is_empty() { return :looking }
  if pairings.all(it => it.is_accepted_for(id)) { :offered } else { :has_offer }
}

fn progress_in(db: State, id: Str, number: Int) -> Progress {
  terms = db.shipments.get(number)?.terms else panic("a shipped load is in its shipment")
  weighing = db.weighings.get(number) else return :shipped(number)
  if is_awaited(terms, weighing, terms.side_of(id)) { return :needs_approval(number) }
  if stage_of(terms, weighing) is :called_off { :called_off(number) } else { :shipped(number) }
}

fn shown(db: State, user: User, id: Str, load: Load, day: Date) -> OwnLoad {
  claim if succeeds
      and load.status is :shipped(number)
      and db.shipments.row(number) is some(shipment)
      and half_for_load(terms_that_count(shipment.terms, db.weighings.row(number)), id)
        is some(half) {
    result.saving == half.saving()
  }

  claim if succeeds
      and load.status is :open
      and matching.options(db, id, load, day).first() is some(best) {
    half_for_load(best, id) is some(half) and result.saving == half.saving()
  }

  options = matching.options(db, id, load, day)
  var own = OwnLoad {
    id,
    details: details_of(db, user, id, load),
    route: RouteDetails(access.route(db, load.route_id)),
    progress: progress_of(db, id, load, day),
    partner_count: options.size,
    billed_size: load.cargo,
    saving: options.first().map(it => it.share_of(id).saving()),
  }

  if load.status is :shipped(number) {
    (terms, weighing) = (access.shipment(db, user, number).terms, db.weighings.get(number))
    side = terms.side_of(id)

    // A shipped load keeps the prices that it was confirmed at.
    own.route.tariff = terms.tariff
    own.saving = bill_that_counts(terms, weighing).share(side).saving()
    if stage_of(terms, weighing) is :final and weighing?.measured.size(side) is some(measured) {
      own.billed_size = measured
    }
  }

  own
}

// Gives the newest first.
export query mine(user: User, db: State, now: Now) -> List<OwnLoad> {
  access.own_loads(db, user).reversed().map(((id, load)) => shown(db, user, id, load, today(now)))
}

export query one(user: User, db: State, now: Now, id: Text) -> OwnLoad {
  shown(db, user, id, access.own_load(db, user, id), today(now))
}

// What the form for a new load starts with, when a called-off load is posted again.
export query to_post_again(user: User, db: State, id: Text) -> LoadDetails {
  load = access.own_load(db, user, id)
  if load.status is :shipped(number) {
    (terms, weighing) = (access.shipment(db, user, number).terms, db.weighings.get(number))
    if stage_of(terms, weighing) is :called_off {
      cargo = weighing?.measured.size(terms.side_of(id)) else load.cargo
      return LoadDetails { ..details_of(db, user, id, load), cargo }
    }
  }

  fail calls.not_found("Only a load whose shipment was called off can be posted again.")
}

export mutation add(user: User, edit db: State, edit tx: Tx, details: LoadDetails) -> Text {
  access.require_seller(user)
  if db.open_load_count(tx.user_id) >= max_open_loads {
    fail calls.invalid(
      "You can have up to {max_open_loads.with_commas()} unshipped loads. Withdraw one, or give an old one new days."
    )
  }

  id = tx.new_id()
  db.loads.insert(id, checked_load(db, tx, details))
  db.pickups.insert(id, Private(tx.user_id, Pickup { details: details.pickup }))
  id
}

export mutation update(
  user: User,
  edit db: State,
  edit tx: Tx,
  id: Text,
  change: Edit<LoadDetails>,
) -> LoadDetails {
  // Whoever made it, no acceptance is left that gives this load any size but its new one.
  claim every key: PairKey {
    if succeeds and db.pairings.row(key) is some(left) {
      (left.terms.heavy.load_id != id or left.terms.heavy.cargo == result.cargo)
        and (left.terms.bulky.load_id != id or left.terms.bulky.cargo == result.cargo)
    }
  }

  // An acceptance is only lost over the goods, the size, the route or a day that's still to come.
  claim every key: PairKey {
    if succeeds
        and is_valid(old db, today(old tx.now))
        and user.id == old tx.user_id
        and (old db).pairings.row(key) is some(was)
        and (old db).loads.row(id) is some(load)
        and is_harmless(load, result, was.terms, today(old tx.now)) {
      db.pairings.row(key) == was
    }
  }

  access.require_seller(user)
  saved = access.own_load(db, user, id)
  require_open(saved)
  details = change.over(details_of(db, user, id, saved))
  edited = checked_load(db, tx, details)
  what = if details.cargo != saved.cargo {
    "size"
  } else if details.route_id != saved.route_id {
    "route"
  } else {
    "shipping days"
  }

  // This comes before the load is saved, since a partner who is dropped only knows the goods' old
  // name, and may have no right to the new one.
  if edited.goods != saved.goods {
    reason = "The seller changed the goods that were listed as “{saved.goods}”."
    pairing.cancel_all_for_load(edit db, edit tx, id, reason)
  }

  db.loads.put(id, edited)
  pairing.cancel_outdated_for_load(
    edit db,
    edit tx,
    id,
    "The seller changed the {what} of “{saved.goods}”.",
  )
  db.pickups.put(id, Private(tx.user_id, Pickup { details: details.pickup }))
  details
}

spec fn is_harmless(was: Load, edited: LoadDetails, terms: Terms, day: Date) -> Bool {
  edited.goods == was.goods
    and edited.cargo == was.cargo
    and edited.route_id == was.route_id
    and day <= terms.days.last
    and every other: Date {
      if day <= other and terms.days.has(other) { edited.days.has(other) }
    }
}

export mutation withdraw(
  user: User,
  edit db: State,
  edit tx: Tx,
  id: Text,
  seen: Seen<LoadDetails>,
) {
  saved = access.own_load(db, user, id)
  require_open(saved)
  seen.check_unchanged(details_of(db, user, id, saved))
  mark_withdrawn(edit db, edit tx, id)
}

// For a seller who is leaving the market, and so can't answer an offer.
pub fn withdraw_all(edit db: State, edit tx: Tx, seller_id: Str) {
  spec day = today(old tx.now)
  claim if is_valid(old db, day) { is_valid(db, day) }

  for id in db.loads.all_with_key(it => it.seller, seller_id).keys() {
    invariant pairing.keeps_what_stands(old db, db, day)
    invariant if is_valid(old db, day) { is_valid(db, day) }

    mark_withdrawn(edit db, edit tx, id)
  }
}

// This leaves a load alone unless it's open.
pub fn mark_withdrawn(edit db: State, edit tx: Tx, id: Str) {
  spec day = today(old tx.now)
  claim pairing.keeps_what_stands(old db, db, day)
  claim if is_valid(old db, day) { is_valid(db, day) }
  claim every terms: Terms {
    if still_stand(db, terms, day) { still_stand(old db, terms, day) }
  }

  load = db.loads.get(id) else return
  if load.status is not :open { return }
  db.loads.put(id, Load { ..load, status: :withdrawn })
  pairing.cancel_outdated_for_load(edit db, edit tx, id, "“{load.goods}” was withdrawn.")
}

pub fn require_open(load: Load) {
  match load.status {
    :open => {}
    :withdrawn => fail calls.invalid("This load has been withdrawn.")
    :shipped(number) => fail calls.invalid(
      "The agent has confirmed this load in shipment {number}, so it can't be changed."
    )
  }
}

fn checked_load(db: State, tx: Tx, details: LoadDetails) -> Load {
  LoadDetails { goods, route_id, cargo, days, .. } = details
  if not access.route(db, route_id).is_open {
    fail calls.invalid("That route is closed. Choose another.", field: "route_id")
  }

  check_days(days, today(tx.now))
  Load { seller_id: tx.user_id, goods, route_id, cargo, days }
}

// The first day may have passed, as it has whenever a load is edited partway through its days.
fn check_days(days: Days, day: Date) {
  if days.last < day {
    fail calls.invalid("That day has passed.", field: "days.last")
  }

  if time.days_between(day, days.last) > max_days_ahead {
    fail calls.invalid("Choose a day within the next year.", field: "days.last")
  }
}

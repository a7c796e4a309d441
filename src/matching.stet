// Which loads can ship together, on what terms, and in what order they're offered.
import time { Date }
import ./access
import ./records { Load, PairKey, Party, Route, Terms }
import ./standing { is_free, is_valid, still_stand }
import ./state { State }

// Returns the terms on which two loads could ship as one, or none if they aren't partners.
fn terms_for(
  heavy_id: Str,
  heavy: Load,
  bulky_id: Str,
  bulky: Load,
  route: Route,
  day: Date,
) -> Terms? {
  claim (result is not none) == (heavy_id != bulky_id and can_pair(heavy, bulky, route, day))

  // Nobody is offered a pair that saves nothing, or days that they didn't give or that are over.
  claim if result is some(terms) {
    terms.bill.saving() > 0 and day <= terms.days.last and every other: Date {
      terms.days.has(other) == (heavy.days.has(other) and bulky.days.has(other))
    }
  }

  tariff = route.tariff
  if not route.is_open or heavy.route_id != bulky.route_id { return none }
  if heavy.status is not :open or bulky.status is not :open { return none }
  if heavy_id == bulky_id or heavy.seller_id == bulky.seller_id { return none }
  if tariff.kind(heavy.cargo) is not :heavy or tariff.kind(bulky.cargo) is not :bulky {
    return none
  }

  days = try heavy.days.shared_with(bulky.days)
  bill = tariff.split(heavy.cargo, bulky.cargo)
  if days.last < day or bill.saving() == 0 { return none }
  Terms {
    heavy: Party { load_id: heavy_id, seller_id: heavy.seller_id, cargo: heavy.cargo },
    bulky: Party { load_id: bulky_id, seller_id: bulky.seller_id, cargo: bulky.cargo },
    route_id: heavy.route_id,
    tariff,
    days,
    bill,
  }
}

// The terms on offer for two loads, in either order. Once a seller has accepted some, those stand,
// even if a load has since gained days.
pub fn terms_between(
  db: State,
  id: Str,
  load: Load,
  other_id: Str,
  other: Load,
  day: Date,
) -> Terms? {
  claim if succeeds and result is some(terms) {
    (terms.key() == (id, other_id) or terms.key() == (other_id, id))
      and is_free(db, id)
      and is_free(db, other_id)
      and match db.pairings.row(terms.key()) {
        some(saved) => saved.terms == terms
        none => terms.bill == terms.tariff.split(terms.heavy.cargo, terms.bulky.cargo)
      }
  }

  claim if succeeds
      and result is some(terms)
      and is_valid(db, day)
      and db.loads.row(id) == load
      and db.loads.row(other_id) == other {
    still_stand(db, terms, day)
  }

  claim if succeeds {
    (result is not none) == is_on_offer(db, id, load, other_id, other, day)
  }

  if db.agreement_for(id) is not none or db.agreement_for(other_id) is not none { return none }
  route = access.route(db, load.route_id)
  fresh = try if route.tariff.kind(load.cargo) is :heavy {
    terms_for(id, load, other_id, other, route, day)
  } else {
    terms_for(other_id, other, id, load, route, day)
  }

  terms = db.pairing(fresh.key())?.terms else fresh
  if terms.days.last < day { none } else { terms }
}

// The terms for each of a load's partners, with the best first. A load that's held has only one.
pub fn options(db: State, id: Str, load: Load, day: Date) -> List<Terms> {
  claim if succeeds {
    every i in 1..result.size { result[i - 1].bill.saving() >= result[i].bill.saving() }
  }

  claim if succeeds {
    every terms in result { terms.has_load(id) }
  }

  // A load that isn't held is offered only partners, and every one that's in the market.
  claim if succeeds and is_free(db, id) {
    every terms in result { is_with_partner(db, id, load, terms, day) }
  }

  claim every (other_id, other) in access.market(db, load.route_id, day) {
    if succeeds and is_on_offer(db, id, load, other_id, other, day) {
      any terms in result { terms.has_load(other_id) }
    }
  }

  if load.status is not :open or load.days.last < day { return [] }
  if db.agreement_for(id) is some(agreed) { return [agreed.terms] }

  // Ids sort in the order that loads were posted, which settles a tie.
  others = access.market(db, load.route_id, day).sorted_by(((other_id, _)) => other_id[..])
  var found = List<Terms>()
  for done, (other_id, other) in others {
    invariant every terms in found {
      terms.has_load(id) and is_with_partner(db, id, load, terms, day)
    }

    invariant every i in 0..done {
      if is_on_offer(db, id, load, others[i].0, others[i].1, day) {
        any terms in found { terms.has_load(others[i].0) }
      }
    }

    if terms_between(db, id, load, other_id, other, day) is some(terms) { found.push(terms) }
  }

  ranked(found)
}

fn ranked(found: List<Terms>) -> List<Terms> {
  claim is_permutation(result, found)
  claim every i in 1..result.size { result[i - 1].bill.saving() >= result[i].bill.saving() }

  found.sorted_by(terms => -terms.bill.saving().units)
}

// ## Who is a partner, as NOTES.md has it, without the helpers that the search uses

spec fn is_with_partner(db: State, id: Str, load: Load, terms: Terms, day: Date) -> Bool {
  other_id = if terms.heavy.load_id == id { terms.bulky.load_id } else { terms.heavy.load_id }
  db.loads.row(other_id) is some(other) and is_on_offer(db, id, load, other_id, other, day)
}

spec fn is_on_offer(db: State, id: Str, load: Load, other_id: Str, other: Load, day: Date) -> Bool {
  route = db.routes.row(load.route_id) else return false
  id != other_id
    and is_free(db, id)
    and is_free(db, other_id)
    and ((can_pair(load, other, route, day) and not is_expiring(db, (id, other_id), day))
      or (can_pair(other, load, route, day) and not is_expiring(db, (other_id, id), day)))
}

spec fn can_pair(heavy: Load, bulky: Load, route: Route, day: Date) -> Bool {
  conversion = route.tariff.conversion
  route.is_open
    and heavy.route_id == bulky.route_id
    and heavy.status == :open
    and bulky.status == :open
    and heavy.seller_id != bulky.seller_id
    and heavy.cargo.weight.units * 100 > heavy.cargo.volume.units * conversion
    and bulky.cargo.weight.units * 100 < bulky.cargo.volume.units * conversion
    and heavy.days.first <= bulky.days.last
    and bulky.days.first <= heavy.days.last
    and day <= heavy.days.last
    and day <= bulky.days.last
    and route.tariff.split(heavy.cargo, bulky.cargo).saving() > 0
}

// An offer whose days are over hides its pair for the moment that the server takes to cancel it.
spec fn is_expiring(db: State, key: PairKey, day: Date) -> Bool {
  db.pairings.row(key) is some(saved) and saved.terms.days.last < day
}

// Which loads can ship together, on what terms, and in what order they're offered.
import time { Date }
import ./access
import ./records { Load, Party, Route, Terms }
import ./standing { is_free, is_valid, still_stand }
import ./state { State }

// Returns the terms on which two loads could ship as one, or none if they aren't partners.
fn terms_for(
  heavy_id: Str,
  heavy: Load,
  bulky_id: Str,
  bulky: Load,
  route: Route,
  day: Date,
) -> Terms? {
  // Nobody is offered a pair that saves nothing, or days that they didn't give or that are over.
  claim if result is some(terms) {
    terms.bill.saving() > 0 and day <= terms.days.last and every other: Date {
      terms.days.has(other) == (heavy.days.has(other) and bulky.days.has(other))
    }
  }

  tariff = route.tariff
  if not route.is_open or heavy.route_id != bulky.route_id { return none }
  if heavy.status is not :open or bulky.status is not :open { return none }
  if heavy_id == bulky_id or heavy.seller_id == bulky.seller_id { return none }
  if tariff.kind(heavy.cargo) is not :heavy or tariff.kind(bulky.cargo) is not :bulky {
    return none
  }

  days = try heavy.days.shared_with(bulky.days)
  bill = tariff.split(heavy.cargo, bulky.cargo)
  if days.last < day or bill.saving() == 0 { return none }
  Terms {
    heavy: Party { load_id: heavy_id, seller_id: heavy.seller_id, cargo: heavy.cargo },
    bulky: Party { load_id: bulky_id, seller_id: bulky.seller_id, cargo: bulky.cargo },
    route_id: heavy.route_id,
    tariff,
    days,
    bill,
  }
}

// The terms on offer for two loads, in either order. Once a seller has accepted some, those stand,
// even if a load has since gained days.
pub fn terms_between(
  db: State,
  id: Str,
  load: Load,
  other_id: Str,
  other: Load,
  day: Date,
) -> Terms? {
  claim if succeeds and result is some(terms) {
    (terms.key() == (id, other_id) or terms.key() == (other_id, id))
      and is_free(db, id)
      and is_free(db, other_id)
      and match db.pairings.row(terms.key()) {
        some(saved) => saved.terms == terms
        none => terms.bill == terms.tariff.split(terms.heavy.cargo, terms.bulky.cargo)
      }
  }

  claim if succeeds
      and result is some(terms)
      and is_valid(db)
      and db.loads.row(id) == load
      and db.loads.row(other_id) == other {
    still_stand(db, terms)
  }

  if db.agreement_for(id) is not none or db.agreement_for(other_id) is not none { return none }
  route = access.route(db, load.route_id)
  fresh = try if route.tariff.kind(load.cargo) is :heavy {
    terms_for(id, load, other_id, other, route, day)
  } else {
    terms_for(other_id, other, id, load, route, day)
  }

  terms = db.pairing(fresh.key())?.terms else fresh
  if terms.days.last < day { none } else { terms }
}

// The terms for each of a load's partners, with the best first. A load that's held has only one.
pub fn options(db: State, id: Str, load: Load, day: Date) -> List<Terms> {
  if load.status is not :open or load.days.last < day { return [] }
  if db.agreement_for(id) is some(agreed) { return [agreed.terms] }

  // Ids sort in the order that loads were posted, which settles a tie.
  others = access.market(db, load.route_id, day).sorted_by(((other_id, _)) => other_id[..])
  ranked(
    others.filter_map(((other_id, other)) => terms_between(db, id, load, other_id, other, day))
  )
}

fn ranked(found: List<Terms>) -> List<Terms> {
  claim is_permutation(result, found)
  claim every i in 1..result.size { result[i - 1].bill.saving() >= result[i].bill.saving() }

  found.sorted_by(terms => -terms.bill.saving().units)
}

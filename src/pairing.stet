// Recording acceptances, and canceling them.
import ./records { Pairing, Terms }
import ./state { State }

// Once both sellers have accepted, their loads are held, so their other offers are closed.
pub fn accept(edit db: State, terms: Terms, load_id: Str) {
  var pairing = db.pairings.get(terms.key()) else Pairing { terms }
  if pairing.is_accepted_for(load_id) { return }
  if load_id == terms.heavy.load_id {
    pairing.heavy_accepted = true
  } else {
    pairing.bulky_accepted = true
  }

  db.pairings.put(terms.key(), pairing)
  if not pairing.is_agreed() { return }

  for rival in db.pairings_of(terms.heavy.load_id) + db.pairings_of(terms.bulky.load_id) {
    if not rival.is_agreed() { cancel(edit db, rival) }
  }
}

pub fn cancel(edit db: State, pairing: Pairing) { db.pairings.remove(pairing.terms.key()) }

// Call this after any change to a load.
pub fn cancel_outdated_for_load(edit db: State, load_id: Str) {
  for pairing in db.pairings_of(load_id) {
    if not db.fits(pairing.terms) { cancel(edit db, pairing) }
  }
}

// Call this after any change to a route.
pub fn cancel_outdated_on_route(edit db: State, route_id: Str) {
  for pairing in db.pairings_on(route_id) {
    if not db.fits(pairing.terms) { cancel(edit db, pairing) }
  }
}

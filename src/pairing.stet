// Recording acceptances, and canceling them. Each `reason` is a sentence for the sellers.
import server/backend { Tx }
import ./news
import ./records { PairKey, Pairing, Terms }
import ./state { State }

pub fn accept(edit db: State, edit tx: Tx, terms: Terms, load_id: Str) {
  var pairing = db.pairings.get(terms.key()) else Pairing { terms }
  if pairing.is_accepted_for(load_id) { return }
  if load_id == terms.heavy.load_id {
    pairing.heavy_accepted = true
  } else {
    pairing.bulky_accepted = true
  }

  db.pairings.put(terms.key(), pairing)
  if pairing.is_agreed() { close_other_offers(edit db, edit tx, terms) }
  news.accepted(edit db, edit tx, pairing, load_id)
}

// Once both sellers have accepted, their loads are held for the agent.
fn close_other_offers(edit db: State, edit tx: Tx, terms: Terms) {
  for other in db.pairings_of(terms.heavy.load_id) + db.pairings_of(terms.bulky.load_id) {
    if not other.is_agreed() {
      cancel(edit db, edit tx, other, "One of them has found another partner.")
    }
  }
}

pub fn cancel(edit db: State, edit tx: Tx, pairing: Pairing, reason: Str) {
  db.pairings.remove(pairing.terms.key())
  news.canceled(edit db, edit tx, pairing, reason)
}

// Call this after any change to a load.
pub fn cancel_outdated_for_load(edit db: State, edit tx: Tx, load_id: Str, reason: Str) {
  for pairing in db.pairings_of(load_id) {
    if not db.fits(pairing.terms) { cancel(edit db, edit tx, pairing, reason) }
  }
}

// Call this after any change to a route.
pub fn cancel_outdated_on_route(edit db: State, edit tx: Tx, route_id: Str, reason: Str) {
  for pairing in db.pairings_on(route_id) {
    if not db.fits(pairing.terms) { cancel(edit db, edit tx, pairing, reason) }
  }
}

// The server runs this when a pairing's last day ends, which frees a load that has days left.
pub fn expire(edit db: State, edit tx: Tx, key: PairKey) {
  pairing = db.pairings.get(key) else panic("a row that's due is there")
  cancel(edit db, edit tx, pairing, "The last day that suited both has passed.")
}

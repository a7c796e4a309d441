// Recording acceptances, and canceling them. Each `reason` is a sentence for the sellers.
import time { Date }
import server/backend { Tx }
import ../share/calendar { today }
import ./access
import ./news
import ./offer_mail
import ./records { PairKey, Pairing, Terms }
import ./standing { is_free, still_stand }
import ./state { State }

// Accepts for the seller who is making this change.
pub fn accept(edit db: State, edit tx: Tx, terms: Terms) {
  proved require is_free(db, terms.heavy.load_id) and is_free(db, terms.bulky.load_id)
  proved require db.pairings.row(terms.key()) is none
    or db.pairings.row(terms.key())?.terms == terms
  spec day = today(old tx.now)
  claim if standing.is_valid(old db, day) { standing.agreements_are_exclusive(db) }
  claim if standing.is_valid(old db, day) and still_stand(old db, terms, day) {
    standing.acceptances_are_current(db, day)
  }

  claim every key: PairKey {
    key == terms.key()
      or db.pairings.row(key) is none
      or db.pairings.row(key) == (old db).pairings.row(key)
  }

  claim if terms.heavy.seller_id == old tx.user_id {
    db.pairings.row(terms.key()) is some(saved) and saved.terms == terms and saved.heavy_accepted
  }

  claim if terms.bulky.seller_id == old tx.user_id {
    db.pairings.row(terms.key()) is some(saved) and saved.terms == terms and saved.bulky_accepted
  }

  var pairing = db.pairing(terms.key()) else Pairing { terms }
  side = access.own_side(pairing.terms, tx.user_id) else return
  before = copy pairing
  pairing.accept(side)
  if pairing == before { return }

  db.pairings.put(terms.key(), pairing)
  if pairing.is_agreed() {
    close_offers(edit db, edit tx, terms.heavy.load_id)
    close_offers(edit db, edit tx, terms.bulky.load_id)
    offer_mail.forget(edit db, terms.key())
  }

  news.accepted(edit db, edit tx, pairing, side)
}

// Once both sellers have accepted, their loads are held for the agent.
fn close_offers(edit db: State, edit tx: Tx, load_id: Str) {
  claim has_only_lost_pairings(old db, db)
  claim every key: PairKey {
    if (old db).pairings.row(key) is some(was) {
      (db.pairings.row(key) is none) == (not was.is_agreed() and was.terms.has_load(load_id))
    }
  }

  keys = db.pairings.all_with_key(it => it.load, load_id).keys()
  for done, key in keys {
    invariant has_only_lost_pairings(old db, db)
    invariant every other: PairKey {
      if (old db).pairings.row(other) is some(was) {
        (db.pairings.row(other) is none) == (not was.is_agreed() and keys[..done].has(other))
      }
    }

    if db.pairing(key) is some(offer) and not offer.is_agreed() {
      cancel(edit db, edit tx, offer, "One of them has found another partner.")
    }
  }
}

pub fn cancel(edit db: State, edit tx: Tx, pairing: Pairing, reason: Str) {
  db.pairings.remove(pairing.terms.key())
  offer_mail.forget(edit db, pairing.terms.key())
  news.canceled(edit db, edit tx, pairing, reason)
}

// Call this before a load is given other goods.
pub fn cancel_all_for_load(edit db: State, edit tx: Tx, load_id: Str, reason: Str) {
  claim every key: PairKey {
    if db.pairings.row(key) is some(left) { not left.terms.has_load(load_id) }
  }

  cancel_all(edit db, edit tx, db.pairings.all_with_key(it => it.load, load_id).keys(), reason)
}

// Call this when a route is made slower.
pub fn cancel_all_on_route(edit db: State, edit tx: Tx, route_id: Str, reason: Str) {
  claim every key: PairKey {
    if db.pairings.row(key) is some(left) { left.terms.route_id != route_id }
  }

  cancel_all(edit db, edit tx, db.pairings.all_with_key(it => it.route, route_id).keys(), reason)
}

fn cancel_all(edit db: State, edit tx: Tx, keys: [PairKey], reason: Str) {
  claim has_only_lost_pairings(old db, db)
  claim every key: PairKey {
    db.pairings.row(key) == if keys.has(key) { none } else { (old db).pairings.row(key) }
  }

  for done, key in keys {
    invariant has_only_lost_pairings(old db, db)
    invariant every other: PairKey {
      db.pairings.row(other)
        == if keys[..done].has(other) { none } else { (old db).pairings.row(other) }
    }

    if db.pairing(key) is some(pairing) { cancel(edit db, edit tx, pairing, reason) }
  }
}

// Call this after any change to a load.
pub fn cancel_outdated_for_load(edit db: State, edit tx: Tx, load_id: Str, reason: Str) {
  // No acceptance is left on figures that this load no longer has.
  claim every key: PairKey {
    if db.pairings.row(key) is some(left)
        and (left.terms.heavy.load_id == load_id or left.terms.bulky.load_id == load_id) {
      db.fits(left.terms, today(old tx.now))
    }
  }

  cancel_outdated(edit db, edit tx, db.pairings.all_with_key(it => it.load, load_id).keys(), reason)
}

// Call this after any other change to a route.
pub fn cancel_outdated_on_route(edit db: State, edit tx: Tx, route_id: Str, reason: Str) {
  claim every key: PairKey {
    if db.pairings.row(key) is some(left) and left.terms.route_id == route_id {
      db.fits(left.terms, today(old tx.now))
    }
  }

  cancel_outdated(
    edit db,
    edit tx,
    db.pairings.all_with_key(it => it.route, route_id).keys(),
    reason,
  )
}

fn cancel_outdated(edit db: State, edit tx: Tx, keys: [PairKey], reason: Str) {
  claim has_only_lost_pairings(old db, db) and keeps_what_stands(old db, db, today(old tx.now))
  claim every key in keys { is_gone_or_fits(db, key, today(old tx.now)) }

  day = today(tx.now)
  for done, key in keys {
    invariant has_only_lost_pairings(old db, db) and keeps_what_stands(old db, db, day)
    invariant every i in 0..done { is_gone_or_fits(db, keys[i], day) }

    if db.pairing(key) is some(pairing) and not db.fits(pairing.terms, day) {
      cancel(edit db, edit tx, pairing, reason)
    }
  }
}

spec fn has_only_lost_pairings(before: State, after: State) -> Bool {
  identical(
    State {
      ..before,
      pairings: after.pairings,
      updates: after.updates,
      last_mailed: after.last_mailed,
      unmailed: after.unmailed,
    },
    after,
  )
    and every key: PairKey {
      after.pairings.row(key) is none or after.pairings.row(key) == before.pairings.row(key)
    }
}

// Every acceptance whose terms still stand is still there, so adding days cancels none.
pub spec fn keeps_what_stands(before: State, after: State, day: Date) -> Bool {
  every key: PairKey {
    if before.pairings.row(key) is some(was) and still_stand(after, was.terms, day) {
      after.pairings.row(key) == was
    }
  }
}

spec fn is_gone_or_fits(db: State, key: PairKey, day: Date) -> Bool {
  if db.pairings.row(key) is some(left) { db.fits(left.terms, day) } else { true }
}

// The server runs this when a pairing's last day ends, which frees a load that has days left.
pub fn expire(edit db: State, edit tx: Tx, key: PairKey) {
  pairing = db.pairing(key) else panic("a row that's due is there")
  if today(tx.now) <= pairing.terms.days.last { panic("a row is due once its last day is over") }
  cancel(edit db, edit tx, pairing, "The last day that suited both has passed.")
}

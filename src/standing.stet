// What's true of all the saved acceptances. state.stet proves that every change keeps it true, and
// tests it when a new release starts. None of this file runs.
import time { Date }
import ./records { PairKey, Party, Terms }
import ./state { State }

pub spec fn is_valid(db: State, day: Date) -> Bool {
  acceptances_are_current(db, day) and agreements_are_exclusive(db)
}

pub proof fn new_state_is_valid(day: Date) { claim is_valid(State {}, day) }

pub proof fn stays_valid_overnight(db: State, day: Date, later: Date) {
  claim if is_valid(db, day) and day <= later { is_valid(db, later) }
}

pub spec fn acceptances_are_current(db: State, day: Date) -> Bool {
  every key: PairKey {
    if db.pairings.row(key) is some(saved) {
      saved.terms.key() == key
        and (saved.heavy_accepted or saved.bulky_accepted)
        and still_stand(db, saved.terms, day)
    }
  }
}

// A load that's held for the agent is in no other pair, and has no other offer.
pub spec fn agreements_are_exclusive(db: State) -> Bool {
  every key: PairKey {
    every other: PairKey {
      if db.pairings.row(key) is some(saved)
          and saved.is_agreed()
          and other != key
          and db.pairings.row(other) is not none {
        other.0 != key.0 and other.0 != key.1 and other.1 != key.0 and other.1 != key.1
      }
    }
  }
}

// No pair that both sellers have accepted has this load.
pub spec fn is_free(db: State, load_id: Str) -> Bool {
  every key: PairKey {
    if db.pairings.row(key) is some(saved) and saved.is_agreed() {
      not saved.terms.has_load(load_id)
    }
  }
}

// What NOTES.md says that an acceptance rests on, without the helpers that `State.fits` uses.
pub spec fn still_stand(db: State, terms: Terms, day: Date) -> Bool {
  db.routes.row(terms.route_id) is some(route)
    and route.is_open
    and route.tariff == terms.tariff
    and is_as_described(db, terms.heavy, terms, day)
    and is_as_described(db, terms.bulky, terms, day)
}

spec fn is_as_described(db: State, party: Party, terms: Terms, day: Date) -> Bool {
  db.loads.row(party.load_id) is some(load)
    and load.status == :open
    and load.seller_id == party.seller_id
    and load.cargo == party.cargo
    and load.route_id == terms.route_id
    and (load.days.first <= terms.days.first or load.days.first <= day)
    and load.days.first <= terms.days.last
    and terms.days.last <= load.days.last
}

// The partners that a seller can choose from for a load, and accepting or declining one.
import calls { Seen }
import time { Date }
import server/backend { Now, Tx, User }
import ../share/calendar { Days, today }
import ../share/freight { Cargo, Money, Share }
import ../share/quote { Quote }
import ../share/ranking { partners_at_a_time }
import ./access
import ./account
import ./loads
import ./matching
import ./pairing
import ./quotes { quote_for, shows }
import ./records { Load, PairKey, Terms, half_for_load }
import ./standing { is_valid }
import ./state { State, max_offers }

// Who has accepted, as the seller who asks sees it.
pub type AcceptedBy = nobody | you | them | both

// `id` is the partner's load, and `share` is what the seller who asks would pay.
pub data Partner { key id: Text, rank: Int, quote: Quote, share: Share, accepted_by: AcceptedBy }

// `count` includes the partners that are too far down to be listed.
pub data Ranking { partners: List<Partner>, count: Int }

// Lists the best `depth` partners. One that's further down is listed only if someone has accepted.
export query ranking(
  user: User,
  db: State,
  now: Now,
  load_id: Text,
  depth: Int = partners_at_a_time,
) -> Ranking {
  claim if succeeds { db.loads.row(load_id)?.seller_id == user.id }
  claim if succeeds {
    every partner in result.partners { has_own_half(partner, load_id) }
  }

  claim if succeeds {
    every i in 1..result.partners.size {
      result.partners[i - 1].quote.bill.saving() >= result.partners[i].quote.bill.saving()
    }
  }

  // Every partner that the search finds is listed, in its place, at a great enough depth.
  claim if succeeds and db.loads.row(load_id) is some(load) {
    found = matching.options(db, load_id, load, today(now))
    result.count == found.size and begins_with(result.partners, found, min(depth, found.size), db)
  }

  // Each is numbered by its place among them all, which is how the page finds those left out.
  claim if succeeds and db.loads.row(load_id) is some(load) {
    are_numbered(result.partners, matching.options(db, load_id, load, today(now)), db)
  }

  options = matching.options(db, load_id, access.own_load(db, user, load_id), today(now))
  var partners = List<Partner>()
  for i, terms in options {
    invariant every partner in partners { has_own_half(partner, load_id) }
    invariant begins_with(partners, options, min(depth, i), db) and partners.size <= i
    invariant are_numbered(partners, options, db)
      and every partner in partners { partner.rank <= i }
    invariant every j in 1..partners.size {
      partners[j - 1].quote.bill.saving() >= partners[j].quote.bill.saving()
    }

    invariant partners.is_empty()
      or (i > 0 and partners[partners.size - 1].quote.bill.saving() >= options[i - 1].bill.saving())

    accepted_by = who_accepted(db, terms, load_id)
    if i >= depth and accepted_by is :nobody { continue }
    partners.push(Partner {
      id: terms.partner_of(load_id).load_id,
      rank: i + 1,
      quote: quote_for(db, terms),
      share: terms.share_of(load_id),
      accepted_by,
    })
  }

  Ranking { partners, count: options.size }
}

spec fn begins_with(partners: [Partner], found: [Terms], count: Int, db: State) -> Bool {
  count <= partners.size and every i in 0..count {
    partners[i].rank == i + 1 and shows(partners[i].quote, found[i], db)
  }
}

spec fn are_numbered(partners: [Partner], found: [Terms], db: State) -> Bool {
  every i in 0..partners.size {
    rank = partners[i].rank
    1 <= rank <= found.size
      and shows(partners[i].quote, found[rank - 1], db)
      and (i == 0 or partners[i - 1].rank < rank)
  }
}

// The share is this load's half of the quote's bill, and the partner is the quote's other load.
spec fn has_own_half(partner: Partner, load_id: Str) -> Bool {
  Quote { heavy, bulky, bill, .. } = partner.quote
  (heavy.id == load_id and partner.share == bill.heavy and partner.id == bulky.id)
    or (bulky.id == load_id and partner.share == bill.bulky and partner.id == heavy.id)
}

fn who_accepted(db: State, terms: Terms, load_id: Str) -> AcceptedBy {
  saved = db.pairings.get(terms.key()) else return :nobody
  if saved.is_agreed() { :both } else if saved.is_accepted_for(load_id) { :you } else { :them }
}

pub data Forecast { partner_count: Int, best_saving: Money? }

// What a load would find if it were posted. It names nobody.
export query forecast(
  user: User,
  db: State,
  now: Now,
  route_id: Text,
  cargo: Cargo,
  days: Days,
) -> Forecast {
  spec draft = Load { seller_id: user.id, goods: "Unposted", route_id, cargo, days }
  claim if succeeds and matching.options(db, "unposted", draft, today(now)).first() is some(best) {
    half_for_load(best, "unposted") is some(half) and result.best_saving == half.saving()
  }

  (id, load) = ("unposted", Load { seller_id: user.id, goods: "Unposted", route_id, cargo, days })
  options = matching.options(db, id, load, today(now))
  Forecast {
    partner_count: options.size,
    best_saving: options.first().map(terms => terms.share_of(id).saving()),
  }
}

const has_changed = "The figures have changed since you saw them. Check the new ones first."

// The terms are worked out afresh. `seen` only says which partner it is, and what was on the
// screen.
export mutation accept(user: User, edit db: State, edit tx: Tx, load_id: Text, seen: Seen<Quote>) {
  spec seen_key = (seen.value.heavy.id, seen.value.bulky.id)
  spec day = today(old tx.now)

  // The seller has now accepted what they were shown. The server library makes the two ids equal.
  claim if succeeds and is_valid(old db, day) and user.id == old tx.user_id {
    db.pairings.row(seen_key) is some(saved)
      and shows(seen.value, saved.terms, old db)
      and ((seen_key.0 == load_id and saved.heavy_accepted)
        or (seen_key.1 == load_id and saved.bulky_accepted))
  }

  // They've accepted nothing else with it.
  claim every key: PairKey {
    key == seen_key
      or db.pairings.row(key) is none
      or db.pairings.row(key) == (old db).pairings.row(key)
  }

  claim if is_valid(old db, day) { is_valid(db, day) }

  access.require_seller(user)
  load = access.own_load(db, user, load_id)
  loads.require_open(load)
  if db.agreement_for(load_id) is some(agreed) {
    if agreed.terms.key() != seen.value.key() {
      fail calls.invalid("You've already agreed on another partner for this load.")
    }

    return seen.check_unchanged(quote_for(db, agreed.terms), message: has_changed)
  }

  terms = offered_terms(db, load_id, load, seen.value, today(tx.now))
    else fail calls.invalid("That partner is no longer available for this load.")
  seen.check_unchanged(quote_for(db, terms), message: has_changed)
  is_new_offer = not db.pairings.has(terms.key())
  if is_new_offer and db.offer_count(tx.user_id) >= max_offers {
    fail calls.invalid(
      "You can have up to {max_offers.with_commas()} offers waiting. Take one back first."
    )
  }

  pairing.accept(edit db, edit tx, terms)
}

// What's on offer now for the pair in `quote`, if this load is one of them.
fn offered_terms(db: State, load_id: Str, load: Load, quote: Quote, day: Date) -> Terms? {
  side = try quote.side_of(load_id)
  partner_id = quote.load(side.other()).id
  matching.terms_between(db, load_id, load, partner_id, try db.loads.get(partner_id), day)
}

// Declines a partner's offer, takes back the seller's own, or backs out after both have accepted.
export mutation decline(user: User, edit db: State, edit tx: Tx, load_id: Text, seen: Seen<Quote>) {
  loads.require_open(access.own_load(db, user, load_id))
  saved = access.own_pairing(db, tx, seen.value.key()) else return
  if not saved.terms.has_load(load_id) { return }
  seen.check_unchanged(quote_for(db, saved.terms), message: has_changed)
  verb = if saved.is_accepted_for(load_id) { "backed out" } else { "declined" }
  pairing.cancel(edit db, edit tx, saved, "{account.name_of(db, user.id)} {verb}.")
}

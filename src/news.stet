// What sellers are told when someone else does something that affects their load.
import time { Date }
import server/backend { Tx }
import server/private_rows { Private }
import ../share/calendar { month_and_day, today }
import ../share/freight { Bill, Money, Side }
import ./news_mail
import ./quotes { quoted }
import ./records {
  Load, News, PairKey, Pairing, Party, PutOff, Terms, UnmailedOffer, Update, half_for_seller,
}
import ./stages { is_asked }
import ./state { State }

const max_updates_kept = 100

// Offers can come and go as fast as someone clicks, so mail about a load's offers is spaced out.
const offer_mail_gap = 1h

// The seller on this side has just accepted.
pub fn accepted(edit db: State, edit tx: Tx, pairing: Pairing, side: Side) {
  claim before tell(_, _, party, news, text, _) {
    news != :offered
      or (half_for_seller(pairing.terms, party.seller_id) is some(half)
        and text.ends_with("You'd save {dollars(half.saving())}."))
  }

  (own, partner) = (pairing.terms.party(side), pairing.terms.party(side.other()))
  if pairing.is_agreed() {
    db.unmailed.remove(pairing.terms.key())
    text = "{quoted(db, own).seller} agreed to ship {both_goods(db, own, partner)}. The agent confirms next."
    tell(edit db, edit tx, partner, :agreed, text)
    news_mail.pair_is_ready(edit tx)
  } else {
    if quiet_until(db, partner.load_id, tx.now) is some(due) {
      offer = UnmailedOffer { id: tx.new_id(), load_id: partner.load_id, due }
      db.unmailed.put(pairing.terms.key(), offer)
    }

    text = offer_text(db, pairing.terms, side.other())
    tell(edit db, edit tx, partner, :offered, text, is_about_offer: true)
  }
}

fn both_goods(db: State, theirs: Party, yours: Party) -> Text {
  "“{quoted(db, theirs).goods}” with your “{quoted(db, yours).goods}”"
}

// What the seller on this side is told of the other's offer.
fn offer_text(db: State, terms: Terms, side: Side) -> Text {
  (to, from) = (terms.party(side), terms.party(side.other()))
  saving = dollars(terms.bill.share(side).saving())
  "{quoted(db, from).seller} wants to ship {both_goods(db, from, to)}. You'd save {saving}."
}

// The server runs this when an unmailed offer's hour is up. One mail does for all of that load's.
pub fn mail_newest_offer(edit db: State, edit tx: Tx, due_key: PairKey) {
  claim mail.calls.size <= 1 and add_update never called

  // It goes to a seller who hasn't answered an offer whose days aren't over, with their own saving.
  claim before mail(_, _, party, _, text) {
    any key: PairKey {
      (old db).pairings.row(key) is some(offer)
        and ((party == offer.terms.heavy and not offer.heavy_accepted)
          or (party == offer.terms.bulky and not offer.bulky_accepted))
        and today(old tx.now) <= offer.terms.days.last
        and half_for_seller(offer.terms, party.seller_id) is some(half)
        and text.ends_with("You'd save {dollars(half.saving())}.")
    }
  }

  load_id = copy db.unmailed.get(due_key)?.load_id else panic("a row that's due is there")
  offers = db.unmailed.all_with_key(it => it.load, load_id).to_list()
  for (key, _) in offers { db.unmailed.remove(key) }
  for (key, _) in reverse offers.sorted_by(((_, offer)) => offer.id[..]) {
    pairing = db.pairing(key) else continue

    // One whose days are over is about to be canceled.
    if pairing.is_accepted_for(load_id) or pairing.terms.days.last < today(tx.now) { continue }
    side = pairing.terms.side_of(load_id)
    text = offer_text(db, pairing.terms, side)
    return mail(edit db, edit tx, pairing.terms.party(side), :offered, text)
  }
}

pub fn canceled(edit db: State, edit tx: Tx, pairing: Pairing, reason: Str) {
  db.unmailed.remove(pairing.terms.key())
  Terms { heavy, bulky, .. } = pairing.terms
  text =
    "The plan to ship “{quoted(db, heavy).goods}” with “{quoted(db, bulky).goods}” is off. {reason}"
  for side in Side.all {
    party = pairing.terms.party(side)
    tell(edit db, edit tx, party, :canceled, text, is_about_offer: not pairing.is_agreed())
  }
}

pub fn confirmed(edit db: State, edit tx: Tx, terms: Terms, number: Int, departs: Date) {
  claim before tell(_, _, party, _, text, _) {
    half_for_seller(terms, party.seller_id) is some(half)
      and text.ends_with("Your share is {dollars(half.pays)}.")
  }

  day = month_and_day(departs)
  for side in Side.all {
    party = terms.party(side)
    (goods, share) = (quoted(db, party).goods, dollars(terms.bill.share(side).pays))
    text = "“{goods}” leaves on {day} in shipment {number}. Your share is {share}."
    tell(edit db, edit tx, party, :confirmed, text)
  }
}

// Both loads have just been measured, or one has been corrected. Either way, nobody has approved.
pub fn weighed(
  edit db: State,
  edit tx: Tx,
  terms: Terms,
  number: Int,
  bill: Bill,
  is_correction: Bool,
) {
  claim before tell(_, _, party, news, text, _) {
    half_for_seller(terms, party.seller_id) is some(was)
      and half_for_seller(Terms { ..terms, bill }, party.seller_id) is some(half)
      and text.ends_with(
        "Your confirmed share is {dollars(was.pays)}, and your new share is {dollars(half.pays)}."
      )
      and (news == :needs_approval) == (half.pays > was.pays)
  }

  what = if is_correction { "has had a measurement corrected" } else { "has been weighed" }
  for side in Side.all {
    (party, was, pays) = (terms.party(side), terms.bill.share(side).pays, bill.share(side).pays)
    (news, request) = if is_asked(terms, bill, side) {
      (News.needs_approval, " Please approve or refuse the new bill.")
    } else {
      (News.weighed, "")
    }

    shares = "Your confirmed share is {dollars(was)}, and your new share is {dollars(pays)}."
    text = "{shipment_with(db, number, party)} {what}.{request} {shares}"
    tell(edit db, edit tx, party, news, text)
  }
}

pub fn finalized(edit db: State, edit tx: Tx, terms: Terms, number: Int, bill: Bill) {
  claim before tell(_, _, party, _, text, _) {
    half_for_seller(terms, party.seller_id) is some(was)
      and half_for_seller(Terms { ..terms, bill }, party.seller_id) is some(half)
      and text.ends_with(
        "Your confirmed share was {dollars(was.pays)}, and you owe {dollars(half.pays)}."
      )
  }

  for side in Side.all {
    (party, was, pays) = (terms.party(side), terms.bill.share(side).pays, bill.share(side).pays)
    shares = "Your confirmed share was {dollars(was)}, and you owe {dollars(pays)}."
    text = "{shipment_with(db, number, party)} is final. {shares}"
    tell(edit db, edit tx, party, :finalized, text)
  }
}

pub fn called_off(edit db: State, edit tx: Tx, terms: Terms, number: Int, reason: Str) {
  for side in Side.all {
    party = terms.party(side)
    text = "{shipment_with(db, number, party)} is called off, and you owe nothing. {reason}"
    tell(edit db, edit tx, party, :called_off, text)
  }
}

pub fn put_off(edit db: State, edit tx: Tx, terms: Terms, number: Int, old_day: Date, new: PutOff) {
  days = "from {month_and_day(old_day)} to {month_and_day(new.departs)}"
  for side in Side.all {
    party = terms.party(side)
    text = "{shipment_with(db, number, party)} is put off {days}. The agent's reason: {new.reason}"
    tell(edit db, edit tx, party, :put_off, text)
  }
}

fn shipment_with(db: State, number: Int, party: Party) -> Text {
  "Shipment {number}, with your “{quoted(db, party).goods}”,"
}

pub fn taken_down(edit db: State, edit tx: Tx, load_id: Str, load: Load, reason: Str) {
  party = Party { load_id, seller_id: load.seller_id, cargo: load.cargo }
  tell(edit db, edit tx, party, :canceled, "The agent took down “{load.goods}”: {reason}")
}

// Nobody is told of what they did themselves.
fn tell(
  edit db: State,
  edit tx: Tx,
  party: Party,
  news: News,
  text: Str,
  is_about_offer: Bool = false,
) {
  // These words go to this party's seller, and to nobody else.
  claim before add_update(_, _, to_id, update) { to_id == party.seller_id and update.text == text }
  claim before news_mail.to_seller(_, to_id, _, _, mailed) {
    to_id == party.seller_id and mailed == text
  }

  // News of a mere offer isn't mailed within an hour of other mail about its load.
  claim before news_mail.to_seller(_, _, load_id, _, _) {
    if is_about_offer and (old db).last_mailed.row(load_id) is some(at) { old tx.now - at >= 1h }
  }

  Party { seller_id, load_id, .. } = party
  if seller_id == tx.user_id { return }
  add_update(edit db, edit tx, seller_id, Update { at: tx.now, load_id, news, text })
  if is_about_offer and quiet_until(db, load_id, tx.now) is not none { return }
  mail(edit db, edit tx, party, news, text)
}

// When a load's offers can next be mailed, or none if that's now. The server may get to an unmailed
// offer late, as after a restart, and other news mustn't take its hour meanwhile.
fn quiet_until(db: State, load_id: Str, now: Moment) -> Moment? {
  end = (try db.last_mailed.get(load_id)) + offer_mail_gap
  if now < end or db.unmailed.count_by(it => it.load, load_id) > 0 { end } else { none }
}

fn mail(edit db: State, edit tx: Tx, party: Party, news: News, text: Str) {
  claim before news_mail.to_seller(_, to_id, _, _, mailed) {
    to_id == party.seller_id and mailed == text
  }

  db.last_mailed.put(party.load_id, tx.now)
  news_mail.to_seller(edit tx, party.seller_id, party.load_id, news, text)
}

fn add_update(edit db: State, edit tx: Tx, seller_id: Str, update: Update) {
  db.updates.insert((seller_id, tx.new_id()), Private(seller_id, update))
  if db.updates.count_under(seller_id) > max_updates_kept {
    for oldest in db.updates.all().under(seller_id).limit(1).keys() { db.updates.remove(oldest) }
  }
}

fn dollars(amount: Money) -> Text {
  "${(amount.units / 100).with_commas()}.{(amount.units % 100).zero_pad(2)}"
}

test dollars {
  0             => "$0.00"
  0.05          => "$0.05"
  999.99        => "$999.99"
  1_200.40      => "$1,200.40"
  4_000_000_000 => "$4,000,000,000.00"
}

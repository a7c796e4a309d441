// What sellers are told when someone else does something that affects their load.
// offer_mail.stet decides when each piece of news is mailed.
import time { Date }
import server/backend { Tx }
import ../share/calendar { month_and_day }
import ../share/freight { Bill, Money, Side }
import ./news_mail { Recipient }
import ./offer_mail { Topic }
import ./quotes { quoted }
import ./records { Load, News, Pairing, Party, PutOff, Terms, Update, half_for_seller }
import ./stages { is_asked }
import ./state { State }
import ./updates

// The seller on this side has just accepted.
pub fn accepted(edit db: State, edit tx: Tx, pairing: Pairing, side: Side) {
  claim before tell(_, _, to, news, text, _) {
    news != :offered
      or (half_for_seller(pairing.terms, to.seller_id) is some(half)
        and text.ends_with("You'd save {dollars(half.saving())}."))
  }

  (own, partner) = (pairing.terms.party(side), pairing.terms.party(side.other()))
  if pairing.is_agreed() {
    text = "{quoted(db, own).seller} agreed to ship {both_goods(db, own, partner)}. The agent confirms next."
    tell(edit db, edit tx, Recipient(partner), :agreed, text)
    news_mail.pair_is_ready(edit tx)
  } else {
    text = offer_text(db, pairing.terms, side.other())
    tell(edit db, edit tx, Recipient(partner), :offered, text, :new_offer(pairing.terms.key()))
  }
}

fn both_goods(db: State, theirs: Party, yours: Party) -> Text {
  "“{quoted(db, theirs).goods}” with your “{quoted(db, yours).goods}”"
}

// What the seller on this side is told of the other's offer.
pub fn offer_text(db: State, terms: Terms, side: Side) -> Text {
  (to, from) = (terms.party(side), terms.party(side.other()))
  saving = dollars(terms.bill.share(side).saving())
  "{quoted(db, from).seller} wants to ship {both_goods(db, from, to)}. You'd save {saving}."
}

pub fn canceled(edit db: State, edit tx: Tx, pairing: Pairing, reason: Str) {
  Terms { heavy, bulky, .. } = pairing.terms
  text =
    "The plan to ship “{quoted(db, heavy).goods}” with “{quoted(db, bulky).goods}” is off. {reason}"
  topic: Topic = if pairing.is_agreed() { :other } else { :ended_offer }
  for side in Side.all {
    tell(edit db, edit tx, Recipient(pairing.terms.party(side)), :canceled, text, topic)
  }
}

pub fn confirmed(edit db: State, edit tx: Tx, terms: Terms, number: Int, departs: Date) {
  claim before tell(_, _, to, _, text, _) {
    half_for_seller(terms, to.seller_id) is some(half)
      and text.ends_with("Your share is {dollars(half.pays)}.")
  }

  day = month_and_day(departs)
  for side in Side.all {
    party = terms.party(side)
    (goods, share) = (quoted(db, party).goods, dollars(terms.bill.share(side).pays))
    text = "“{goods}” leaves on {day} in shipment {number}. Your share is {share}."
    tell(edit db, edit tx, Recipient(party), :confirmed, text)
  }
}

// Both loads have just been measured, or one has been corrected. Either way, nobody has approved.
pub fn weighed(
  edit db: State,
  edit tx: Tx,
  terms: Terms,
  number: Int,
  bill: Bill,
  is_correction: Bool,
) {
  claim before tell(_, _, to, news, text, _) {
    half_for_seller(terms, to.seller_id) is some(was)
      and half_for_seller(Terms { ..terms, bill }, to.seller_id) is some(half)
      and text.ends_with(
        "Your confirmed share is {dollars(was.pays)}, and your new share is {dollars(half.pays)}."
      )
      and (news == :needs_approval) == (half.pays > was.pays)
  }

  what = if is_correction { "has had a measurement corrected" } else { "has been weighed" }
  for side in Side.all {
    (party, was, pays) = (terms.party(side), terms.bill.share(side).pays, bill.share(side).pays)
    (news, request) = if is_asked(terms, bill, side) {
      (News.needs_approval, " Please approve or refuse the new bill.")
    } else {
      (News.weighed, "")
    }

    shares = "Your confirmed share is {dollars(was)}, and your new share is {dollars(pays)}."
    text = "{shipment_with(db, number, party)} {what}.{request} {shares}"
    tell(edit db, edit tx, Recipient(party), news, text)
  }
}

pub fn finalized(edit db: State, edit tx: Tx, terms: Terms, number: Int, bill: Bill) {
  claim before tell(_, _, to, _, text, _) {
    half_for_seller(terms, to.seller_id) is some(was)
      and half_for_seller(Terms { ..terms, bill }, to.seller_id) is some(half)
      and text.ends_with(
        "Your confirmed share was {dollars(was.pays)}, and you owe {dollars(half.pays)}."
      )
  }

  for side in Side.all {
    (party, was, pays) = (terms.party(side), terms.bill.share(side).pays, bill.share(side).pays)
    shares = "Your confirmed share was {dollars(was)}, and you owe {dollars(pays)}."
    text = "{shipment_with(db, number, party)} is final. {shares}"
    tell(edit db, edit tx, Recipient(party), :finalized, text)
  }
}

pub fn called_off(edit db: State, edit tx: Tx, terms: Terms, number: Int, reason: Str) {
  for side in Side.all {
    party = terms.party(side)
    text = "{shipment_with(db, number, party)} is called off, and you owe nothing. {reason}"
    tell(edit db, edit tx, Recipient(party), :called_off, text)
  }
}

pub fn put_off(edit db: State, edit tx: Tx, terms: Terms, number: Int, old_day: Date, new: PutOff) {
  days = "from {month_and_day(old_day)} to {month_and_day(new.departs)}"
  for side in Side.all {
    party = terms.party(side)
    text = "{shipment_with(db, number, party)} is put off {days}. The agent's reason: {new.reason}"
    tell(edit db, edit tx, Recipient(party), :put_off, text)
  }
}

fn shipment_with(db: State, number: Int, party: Party) -> Text {
  "Shipment {number}, with your “{quoted(db, party).goods}”,"
}

pub fn taken_down(edit db: State, edit tx: Tx, load_id: Str, load: Load, reason: Str) {
  to = Recipient { seller_id: load.seller_id, load_id }
  tell(edit db, edit tx, to, :canceled, "The agent took down “{load.goods}”: {reason}")
}

// Nobody is told of what they did themselves.
fn tell(edit db: State, edit tx: Tx, to: Recipient, news: News, text: Str, topic: Topic = :other) {
  // These words go to this seller, and to nobody else.
  claim before updates.add(_, _, to_id, added) { to_id == to.seller_id and added.text == text }
  claim before news_mail.to_seller(_, mailed_to, _, mailed) { mailed_to == to and mailed == text }
  claim before offer_mail.deliver(_, _, _, _, _, about) { about == topic }

  if to.seller_id == tx.user_id { return }
  update = Update { at: tx.now, load_id: to.load_id, news, text }
  updates.add(edit db, edit tx, to.seller_id, update)
  offer_mail.deliver(edit db, edit tx, to, news, text, topic)
}

pub fn dollars(amount: Money) -> Text {
  "${(amount.units / 100).with_commas()}.{(amount.units % 100).zero_pad(2)}"
}

test dollars {
  0             => "$0.00"
  0.05          => "$0.05"
  999.99        => "$999.99"
  1_200.40      => "$1,200.40"
  4_000_000_000 => "$4,000,000,000.00"
}

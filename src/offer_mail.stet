// When a seller's news is mailed. Offers can come and go as fast as someone clicks, so news of one
// isn't mailed within an hour of other mail about its load. Once that hour is up, the newest offer
// that's still waiting is mailed. Only this file uses `last_mailed` and `unmailed`.
import server/backend { Tx }
import ../share/calendar { today }
import ./news { dollars, offer_text }
import ./news_mail { Recipient }
import ./records { News, PairKey, Party, UnmailedOffer, half_for_seller }
import ./state { State }
import ./updates

const quiet_time = 1h

// What a piece of news is about. An offer is a pair that only one seller has accepted.
pub type Topic = new_offer(PairKey) | ended_offer | other

// Mails the news now, keeps it for later or drops it.
pub fn deliver(edit db: State, edit tx: Tx, to: Recipient, news: News, text: Str, topic: Topic) {
  // News of a mere offer isn't mailed within an hour of other mail about its load.
  claim before news_mail.to_seller(_, mailed_to, _, _) {
    if topic != :other and (old db).last_mailed.row(mailed_to.load_id) is some(at) {
      old tx.now - at >= 1h
    }
  }

  if topic is :other { return mail_now(edit db, edit tx, to, news, text) }
  due = quiet_until(db, to.load_id, tx.now) else return mail_now(edit db, edit tx, to, news, text)
  if topic is :new_offer(key) {
    db.unmailed.put(key, UnmailedOffer { id: tx.new_id(), load_id: to.load_id, due })
  }
}

// Call this when a pair stops being an offer, before its sellers are told.
pub fn forget(edit db: State, key: PairKey) { db.unmailed.remove(key) }

// The server runs this when an unmailed offer's hour is up. One mail does for all of that load's.
pub fn mail_newest_offer(edit db: State, edit tx: Tx, due_key: PairKey) {
  claim mail_now.calls.size <= 1 and updates.add never called

  // It goes to a seller who hasn't answered an offer whose days aren't over, with their own saving.
  claim before mail_now(_, _, to, _, text) {
    any key: PairKey {
      (old db).pairings.row(key) is some(offer)
        and ((is_for(to, offer.terms.heavy) and not offer.heavy_accepted)
          or (is_for(to, offer.terms.bulky) and not offer.bulky_accepted))
        and today(old tx.now) <= offer.terms.days.last
        and half_for_seller(offer.terms, to.seller_id) is some(half)
        and text.ends_with("You'd save {dollars(half.saving())}.")
    }
  }

  load_id = copy db.unmailed.get(due_key)?.load_id else panic("a row that's due is there")
  offers = db.unmailed.all_with_key(it => it.load, load_id).to_list()
  for (key, _) in offers { forget(edit db, key) }
  for (key, _) in reverse offers.sorted_by(((_, offer)) => offer.id[..]) {
    pairing = db.pairing(key) else continue

    // One whose days are over is about to be canceled.
    if pairing.is_accepted_for(load_id) or pairing.terms.days.last < today(tx.now) { continue }
    side = pairing.terms.side_of(load_id)
    text = offer_text(db, pairing.terms, side)
    return mail_now(edit db, edit tx, Recipient(pairing.terms.party(side)), :offered, text)
  }
}

spec fn is_for(to: Recipient, party: Party) -> Bool {
  to.seller_id == party.seller_id and to.load_id == party.load_id
}

// When a load's offers can next be mailed, or none if that's now. The server may get to an unmailed
// offer late, as after a restart, and other news mustn't take its hour meanwhile.
fn quiet_until(db: State, load_id: Str, now: Moment) -> Moment? {
  end = (try db.last_mailed.get(load_id)) + quiet_time
  if now < end or db.unmailed.count_by(it => it.load, load_id) > 0 { end } else { none }
}

// Every mail about a load starts a new hour.
fn mail_now(edit db: State, edit tx: Tx, to: Recipient, news: News, text: Str) {
  claim before news_mail.to_seller(_, mailed_to, _, mailed) { mailed_to == to and mailed == text }

  db.last_mailed.put(to.load_id, tx.now)
  news_mail.to_seller(edit tx, to, news, text)
}

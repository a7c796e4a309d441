// The agents' desk, where pairs that both sellers have accepted become shipments.
import calls { Seen }
import time { Date }
import server/backend { Now, Staff, Tx, User }
import ../share/calendar { today }
import ./access { Emails }
import ./account
import ./news
import ./pairing
import ./quotes { Quote, quote_for, shows }
import ./records { Load, Note, Pairing, Party, Reason, Shipment }
import ./state { State, database }

// `earliest` is the first accepted day that hasn't passed.
pub data Request {
  quote: Quote,
  earliest: Date,
  heavy_pickup: Text,
  bulky_pickup: Text,
  emails: Emails?,
}

const first_number = 1001

// This doesn't take `db`, since a query that does can't read email addresses.
export query requests(user: User, now: Now) -> List<Request> {
  (db, accounts, day) = (database.state(), database.members(), today(now))
  access.agreed_pairings(db, user, day).map(agreed => {
    terms = agreed.terms
    Request {
      quote: quote_for(db, terms),
      earliest: if terms.days.first < day { day } else { terms.days.first },
      heavy_pickup: access.pickup(db, user, terms.heavy.load_id) else "",
      bulky_pickup: access.pickup(db, user, terms.bulky.load_id) else "",
      emails: access.emails(accounts, user, terms),
    }
  })
}

// Returns the shipment's number.
export mutation confirm(
  _: Staff,
  edit db: State,
  edit tx: Tx,
  seen: Seen<Quote>,
  departs: Date,
  instructions: Note,
) -> Int {
  // The one shipment that's made has what the agent was shown, and what they entered.
  claim if succeeds {
    db.shipments.differs_only_at(old db.shipments, result)
      and db.shipments.row(result) is some(made)
      and shows(seen.value, made.terms, old db)
      and made.transit_days == seen.value.transit_days
      and made.departs == departs
      and made.instructions == instructions
  }

  terms = agreement(db, seen, today(tx.now)).terms
  if departs < today(tx.now) { fail calls.invalid("That day has passed.", field: "departs") }
  if not terms.days.has(departs) {
    fail calls.invalid("Choose one of the days that both sellers accepted.", field: "departs")
  }

  number = first_number + db.shipments.size()
  transit_days = access.route(db, terms.route_id).transit_days
  db.shipments.insert(number, Shipment {
    terms,
    departs,
    transit_days,
    instructions,
    agent_id: tx.user_id,
    names: account.names_for(db, terms, tx.user_id),
  })

  db.pairings.remove(terms.key())
  mark_shipped(edit db, terms.heavy, number)
  mark_shipped(edit db, terms.bulky, number)
  news.confirmed(edit db, edit tx, terms, number, departs)
  number
}

// Cancels both acceptances, and tells the sellers why. Their loads go back to looking for partners.
export mutation turn_down(
  _: Staff,
  edit db: State,
  edit tx: Tx,
  seen: Seen<Quote>,
  reason: Reason,
) {
  pairing.cancel(
    edit db,
    edit tx,
    agreement(db, seen, today(tx.now)),
    "The agent turned it down: {reason}",
  )
}

// The pairing that the agent saw, if it still stands.
fn agreement(db: State, seen: Seen<Quote>, day: Date) -> Pairing {
  if db.pairing(seen.value.key()) is some(saved)
      and saved.is_agreed()
      and db.fits(saved.terms, day) {
    seen.check_unchanged(
      quote_for(db, saved.terms),
      message: "This pair has changed since you saw it. Check it again first.",
    )
    return saved
  }

  if db.loads.get(seen.value.heavy.id)?.status is some(:shipped(number)) {
    fail calls.invalid("“{seen.value.heavy.goods}” is already in shipment {number}.")
  }

  fail calls.invalid("These sellers no longer both accept this pair.")
}

fn mark_shipped(edit db: State, party: Party, number: Int) {
  load = db.loads.get(party.load_id) else panic("loads are never removed")
  db.loads.put(party.load_id, Load { ..load, status: :shipped(number) })
}

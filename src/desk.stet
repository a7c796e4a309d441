// The agents' desk, where pairs that both sellers have accepted become shipments, and wait to be
// finalized.
import calls { Seen }
import fields
import time { Date }
import server/backend { Now, Staff, Tx, User }
import ../share/calendar { today }
import ../share/quote { Quote }
import ./access { Emails }
import ./account
import ./news
import ./pairing
import ./quotes { quote_for, shows }
import ./records { Load, Note, Pairing, Party, Reason, Shipment, Terms, Weighing }
import ./shipments { ListedShipment }
import ./state { State, database }

// A confirmation sends this back, so that it's refused if any of it has changed since it was shown.
pub data Booking { quote: Quote, heavy_pickup: Text, bulky_pickup: Text }

// `earliest` is the first accepted day that hasn't passed.
pub data Request { booking: Booking, earliest: Date, emails: Emails? }

// `is_overdue` means that the day on which it leaves has passed.
pub data Unfinished { shipment: ListedShipment, is_overdue: Bool }

pub Unfinished is fields.Fields

const first_number = 1001
const has_changed = "This pair has changed since you saw it. Check it again first."

fn booking_for(db: State, user: User, terms: Terms) -> Booking {
  Booking {
    quote: quote_for(db, terms),
    heavy_pickup: access.pickup(db, user, terms.heavy.load_id) else "",
    bulky_pickup: access.pickup(db, user, terms.bulky.load_id) else "",
  }
}

// This doesn't take `db`, since a query that does can't read email addresses.
export query requests(user: User, now: Now) -> List<Request> {
  (db, accounts, day) = (database.state(), database.members(), today(now))
  access.agreed_pairings(db, user, day).map(agreed => {
    terms = agreed.terms
    Request {
      booking: booking_for(db, user, terms),
      earliest: if terms.days.first < day { day } else { terms.days.first },
      emails: access.emails(accounts, user, terms),
    }
  })
}

// Gives the earliest leaving day first.
export query unfinished(user: User, db: State, now: Now) -> List<Unfinished> {
  access.unfinished_shipments(db, user)
    .map(((number, shipment)) => shipments.listed(db, user, number, shipment))
    .sorted_by(shipment => shipment.departs)
    .map(shipment => Unfinished { shipment, is_overdue: shipment.departs < today(now) })
}

// Returns the shipment's number.
export mutation confirm(
  staff: Staff,
  edit db: State,
  edit tx: Tx,
  seen: Seen<Booking>,
  departs: Date,
  instructions: Note,
) -> Int {
  // The one shipment that's made has what the agent was shown, and what they entered.
  claim if succeeds {
    db.shipments.differs_only_at(old db.shipments, result)
      and db.shipments.row(result) is some(made)
      and shows(seen.value.quote, made.terms, old db)
      and made.transit_days == seen.value.quote.transit_days
      and (access.pickup(db, User.of_staff(staff), made.terms.heavy.load_id) else "")
        == seen.value.heavy_pickup
      and (access.pickup(db, User.of_staff(staff), made.terms.bulky.load_id) else "")
        == seen.value.bulky_pickup
      and made.departs == departs
      and made.instructions == instructions
  }

  terms = agreement(db, seen.value.quote, today(tx.now)).terms
  seen.check_unchanged(booking_for(db, User.of_staff(staff), terms), message: has_changed)
  if departs < today(tx.now) { fail calls.invalid("That day has passed.", field: "departs") }
  if not terms.days.has(departs) {
    fail calls.invalid("Choose one of the days that both sellers accepted.", field: "departs")
  }

  number = first_number + db.shipments.size()
  transit_days = access.route(db, terms.route_id).transit_days
  db.shipments.insert(number, Shipment {
    terms,
    departs,
    transit_days,
    instructions,
    agent_id: tx.user_id,
    names: account.names_for(db, terms, tx.user_id),
  })

  db.weighings.insert(number, Weighing {})
  db.pairings.remove(terms.key())
  mark_shipped(edit db, terms.heavy, number)
  mark_shipped(edit db, terms.bulky, number)
  news.confirmed(edit db, edit tx, terms, number, departs)
  number
}

// Cancels both acceptances, and tells the sellers why. Their loads go back to looking for partners.
export mutation turn_down(
  _: Staff,
  edit db: State,
  edit tx: Tx,
  seen: Seen<Quote>,
  reason: Reason,
) {
  agreed = agreement(db, seen.value, today(tx.now))
  seen.check_unchanged(quote_for(db, agreed.terms), message: has_changed)
  pairing.cancel(edit db, edit tx, agreed, "The agent turned it down: {reason}")
}

// The pairing for the loads in this quote, if both sellers still accept one.
fn agreement(db: State, quote: Quote, day: Date) -> Pairing {
  if db.pairing(quote.key()) is some(saved) and saved.is_agreed() and db.fits(saved.terms, day) {
    return saved
  }

  if db.loads.get(quote.heavy.id)?.status is some(:shipped(number)) {
    fail calls.invalid("“{quote.heavy.goods}” is already in shipment {number}.")
  }

  fail calls.invalid("These sellers no longer both accept this pair.")
}

fn mark_shipped(edit db: State, party: Party, number: Int) {
  load = db.loads.get(party.load_id) else panic("loads are never removed")
  db.loads.put(party.load_id, Load { ..load, status: :shipped(number) })
}

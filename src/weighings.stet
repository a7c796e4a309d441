// Weighing a confirmed shipment's loads, deciding on the bill that follows, and putting it off.
import calls { Edit, Seen }
import time { Date }
import server/backend { Staff, Tx, User }
import ../share/calendar { month_and_day, today }
import ../share/freight { Cargo, Measurements, Side }
import ./access
import ./account
import ./news
import ./news_mail
import ./records { DaysLater, PutOff, Reason, Shipment, Terms, Weighing }
import ./stages { is_awaited, leaving_day, new_bill, stage_of }
import ./state { State }

const has_changed = "The measurements have changed since you saw them. Check the new bill first."
const has_moved = "The leaving day has changed since you saw it. Check the new day first."

// Records one load's size, or corrects it.
export mutation measure(
  staff: Staff,
  edit db: State,
  edit tx: Tx,
  number: Int,
  side: Side,
  change: Edit<Cargo?>,
) -> Cargo? {
  // This load has the size that's sent back, and no other measurement changes.
  claim if succeeds {
    db.weighings.differs_only_at(old db.weighings, number)
      and (old db).weighings.row(number) is some(before)
      and db.weighings.row(number)?.measured == match side {
        :heavy => Measurements { ..before.measured, heavy: result }
        :bulky => Measurements { ..before.measured, bulky: result }
      }
  }

  claim before news.weighed(state, _, terms, _, told, _) {
    state.shipments.row(number)?.terms == terms
      and state.weighings.row(number) is some(saved)
      and new_bill(terms, saved.measured) == told
  }

  // Saving the same figures changes nothing, and tells nobody.
  claim if succeeds and (old db).weighings.row(number)?.measured.size(side) == result {
    identical(db, old db) and news.weighed never called
  }

  (shipment, was) = unfinished(db, User.of_staff(staff), number)
  cargo =
    change.over(was.measured.size(side)) else fail calls.invalid("Enter the weight and the volume.")
  var measured = copy was.measured
  if side is :heavy { measured.heavy = cargo } else { measured.bulky = cargo }
  if measured == was.measured { return cargo }

  // A correction leaves both approvals behind.
  db.weighings.put(number, Weighing { ..was, measured, heavy_approved: none, bulky_approved: none })
  if new_bill(shipment.terms, measured) is some(bill) {
    is_correction = was.measured.size(side) is not none
    news.weighed(edit db, edit tx, shipment.terms, number, bill, is_correction)
  }

  cargo
}

export mutation approve(
  user: User,
  edit db: State,
  edit tx: Tx,
  number: Int,
  seen: Seen<Measurements>,
) {
  claim if succeeds { is_as_seen(old db, db, number, seen.value) }

  // The seller has now approved the bill for those measurements.
  claim if succeeds {
    db.shipments.row(number)?.terms is some(terms)
      and db.weighings.row(number) is some(saved)
      and new_bill(terms, seen.value) is some(shown)
      and ((terms.heavy.seller_id == old tx.user_id and saved.heavy_approved == shown)
        or (terms.bulky.seller_id == old tx.user_id and saved.bulky_approved == shown))
  }

  (shipment, was) = unfinished(db, user, number)
  side = answering_side(shipment.terms, tx)
  seen.check_unchanged(was.measured, message: has_changed)
  bill = new_bill(shipment.terms, was.measured)
  if bill is not none and was.approved(side) == bill { return }
  require_awaited(shipment.terms, was, side)

  var weighing = copy was
  if side is :heavy { weighing.heavy_approved = bill } else { weighing.bulky_approved = bill }
  db.weighings.put(number, weighing)
  if stage_of(shipment.terms, weighing) is :ready_to_finalize {
    news_mail.bill_is_approved(edit tx, number)
  }
}

// This calls the shipment off.
export mutation refuse(
  user: User,
  edit db: State,
  edit tx: Tx,
  number: Int,
  seen: Seen<Measurements>,
) {
  claim if succeeds { is_as_seen(old db, db, number, seen.value) }

  (shipment, was) = unfinished(db, user, number)
  side = answering_side(shipment.terms, tx)
  seen.check_unchanged(was.measured, message: has_changed)
  require_awaited(shipment.terms, was, side)
  db.weighings.put(number, Weighing { ..was, ending: :refused(side) })
  news.called_off(edit db, edit tx, shipment.terms, number, "Your partner refused the new bill.")
  news_mail.bill_is_refused(edit tx, number)
}

export mutation finalize(
  staff: Staff,
  edit db: State,
  edit tx: Tx,
  number: Int,
  seen: Seen<Measurements>,
) {
  claim if succeeds { is_as_seen(old db, db, number, seen.value) }
  claim before news.finalized(state, _, terms, _, told) {
    state.shipments.row(number)?.terms == terms
      and state.weighings.row(number)?.ending == some(:finalized(told))
  }

  (shipment, was) = unfinished(db, User.of_staff(staff), number)
  seen.check_unchanged(was.measured, message: has_changed)
  bill = new_bill(shipment.terms, was.measured)
    else fail calls.invalid("Both loads have to be measured first.")
  if stage_of(shipment.terms, was) is not :ready_to_finalize {
    fail calls.invalid("A seller has yet to approve the new bill.")
  }

  db.weighings.put(number, Weighing { ..was, ending: :finalized(bill) })
  news.finalized(edit db, edit tx, shipment.terms, number, bill)
}

export mutation call_off(staff: Staff, edit db: State, edit tx: Tx, number: Int, reason: Reason) {
  (shipment, was) = unfinished(db, User.of_staff(staff), number)
  agent = account.name_of(db, tx.user_id)
  db.weighings.put(number, Weighing { ..was, ending: :called_off(agent, reason) })
  news.called_off(edit db, edit tx, shipment.terms, number, "The agent's reason: {reason}")
}

// `seen` is the leaving day that the agent was shown.
export mutation put_off(
  staff: Staff,
  edit db: State,
  edit tx: Tx,
  number: Int,
  seen: Seen<Date>,
  days: DaysLater,
  reason: Reason,
) {
  // It moves from the day that was shown, by the days that were entered, and no other shipment
  // does.
  claim if succeeds {
    db.weighings.differs_only_at(old db.weighings, number)
      and db.shipments.row(number) is some(confirmed)
      and leaving_day(confirmed, (old db).weighings.row(number)) == seen.value
      and db.weighings.row(number)?.put_off is some(saved)
      and time.days_between(seen.value, saved.departs) == days
      and saved.reason == reason
  }

  // It costs nobody anything, and no seller has to answer again.
  claim if db.shipments.row(number)?.terms is some(terms) {
    (before, after) = ((old db).weighings.row(number), db.weighings.row(number))
    stages.bill_that_counts(terms, after) == stages.bill_that_counts(terms, before)
      and stage_of(terms, after) == stage_of(terms, before)
  }

  claim before news.put_off(state, _, terms, _, told_from, told) {
    state.shipments.row(number)?.terms == terms
      and state.weighings.row(number)?.put_off == told
      and told_from == seen.value
  }

  (shipment, was) = unfinished(db, User.of_staff(staff), number)
  old_day = leaving_day(shipment, was)
  seen.check_unchanged(old_day, message: has_moved)
  departs = old_day.plus_days(days) else panic("a shipment leaves within a year")
  if not shipment.terms.days.has(departs) {
    last = month_and_day(shipment.terms.days.last)
    fail calls.invalid("The last day that both sellers accepted is {last}.", field: "days")
  }

  if departs < today(tx.now) {
    fail calls.invalid("{month_and_day(departs)} has passed.", field: "days")
  }

  new = PutOff { departs, reason }
  db.weighings.put(number, Weighing { ..was, put_off: new })
  news.put_off(edit db, edit tx, shipment.terms, number, old_day, new)
}

// A decision is about this shipment alone, and it has the measurements that were shown.
spec fn is_as_seen(before: State, after: State, number: Int, shown: Measurements) -> Bool {
  after.weighings.differs_only_at(before.weighings, number)
    and before.weighings.row(number)?.measured == shown
    and after.weighings.row(number)?.measured == shown
}

fn answering_side(terms: Terms, tx: Tx) -> Side {
  access.own_side(terms, tx.user_id) else fail calls.forbidden("Nobody can answer for a seller.")
}

fn require_awaited(terms: Terms, weighing: Weighing, side: Side) {
  if is_awaited(terms, weighing, side) { return }
  if weighing.approved(side) is not none {
    fail calls.invalid("You've approved this bill, and an approval can't be taken back.")
  }

  fail calls.invalid("You're only asked if your new share is above your confirmed share.")
}

// A shipment that the user may see, and that's neither final nor called off.
pub fn unfinished(db: State, user: User, number: Int) -> (Shipment, Weighing) {
  shipment = access.shipment(db, user, number)
  is_final = "Shipment {number} is final, so it can't be changed."
  weighing = db.weighings.get(number) else fail calls.invalid(is_final)
  match weighing.ending {
    none => (shipment, weighing)
    some(:finalized(_)) => fail calls.invalid(is_final)
    some(:refused(_) | :called_off(_, _)) =>
      fail calls.invalid("Shipment {number} has been called off.")
  }
}

// How far a shipment has got, when it leaves, and which of its bills counts. A shipment that has no
// weighing was saved before loads were weighed.
import time { Date }
import ../share/freight { Bill, Measurements, Share, Side }
import ./records { Shipment, Terms, Weighing }

pub type Stage = to_weigh | awaiting_approval | ready_to_finalize | final | called_off

// This is none until both loads are measured.
pub fn new_bill(terms: Terms, measured: Measurements) -> Bill? {
  claim result == match (measured.heavy, measured.bulky) {
    (some(heavy), some(bulky)) => some(terms.tariff.split(heavy, bulky))
    else => none
  }

  terms.tariff.split(try measured.heavy, try measured.bulky)
}

pub fn is_asked(terms: Terms, bill: Bill, side: Side) -> Bool {
  bill.share(side).pays > terms.bill.share(side).pays
}

// Whether this load's seller is asked to approve the new bill, and has yet to answer.
pub fn is_awaited(terms: Terms, weighing: Weighing, side: Side) -> Bool {
  // The rules and the code both call this, so only this claim would notice a slip in it.
  claim result
    == (weighing.ending is none and new_bill(terms, weighing.measured) is some(new) and match side {
      :heavy => new.heavy.pays > terms.bill.heavy.pays and weighing.heavy_approved != some(new)
      :bulky => new.bulky.pays > terms.bill.bulky.pays and weighing.bulky_approved != some(new)
    })

  bill = new_bill(terms, weighing.measured) else return false
  weighing.ending is none and is_asked(terms, bill, side) and weighing.approved(side) != some(bill)
}

pub fn stage_of(terms: Terms, saved: Weighing?) -> Stage {
  weighing = saved else return :final
  if weighing.ending is some(:finalized(_)) { return :final }
  if weighing.ending is not none { return :called_off }
  if new_bill(terms, weighing.measured) is none { return :to_weigh }
  if is_awaited(terms, weighing, :heavy) or is_awaited(terms, weighing, :bulky) {
    :awaiting_approval
  } else {
    :ready_to_finalize
  }
}

pub fn leaving_day(shipment: Shipment, weighing: Weighing?) -> Date {
  // The rules and the code both call this, so only this claim would notice a slip in it.
  claim result == match weighing {
    some(Weighing { put_off: some(latest), .. }) => latest.departs
    else => shipment.departs
  }

  weighing?.put_off?.departs else shipment.departs
}

const no_share = Share { alone: 0, pays: 0 }

// The final bill, or the confirmed one until then. A called-off shipment counts for nothing.
pub fn bill_that_counts(terms: Terms, weighing: Weighing?) -> Bill {
  // The claims about amounts call this, so it needs some of its own.
  claim if weighing?.ending is some(:finalized(final)) { result == final }
  claim if stage_of(terms, weighing) is :called_off { result.total == 0 and result.saving() == 0 }
  claim if weighing is none or stage_of(terms, weighing) is not :final | :called_off {
    result == terms.bill
  }

  match weighing?.ending {
    none => terms.bill
    some(:finalized(bill)) => bill
    some(:refused(_) | :called_off(_, _)) => Bill { heavy: no_share, bulky: no_share, total: 0 }
  }
}

// The shipment's terms with that bill, for the claims about whose half is whose.
pub spec fn terms_that_count(terms: Terms, weighing: Weighing?) -> Terms {
  Terms { ..terms, bill: bill_that_counts(terms, weighing) }
}

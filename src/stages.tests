import ../share/freight { Cargo, Tariff }
import ./records { Party }
import ./helpers/samples { from_to, pans, pillows }

// At a cent a kilogram, the pans and pillows cost $5.00 and $5.01 alone, and their shares are $3.01
// each.
const tariff = Tariff { rate: 0.01, conversion: 167 }

const terms = Terms {
  heavy: Party { load_id: "pans", seller_id: "ann", cargo: pans },
  bulky: Party { load_id: "pillows", seller_id: "bo", cargo: pillows },
  route_id: "air",
  tariff,
  days: from_to(1, 9),
  bill: tariff.split(pans, pillows),
}

fn asked(heavy: Cargo, bulky: Cargo) -> List<Side> {
  Side.all.filter(
    side => is_awaited(terms, Weighing { measured: Measurements { heavy, bulky } }, side)
  )
}

test "a seller is asked over a single cent, and not if their share is the same" {
  expect terms.bill.heavy.pays == 3.01 and terms.bill.bulky.pays == 3.01
  expect asked(pans, pillows).is_empty()

  // The first moves a cent from Bo's share to Ann's, and the second adds one to Bo's.
  expect asked(Cargo { ..pans, weight: 502 }, pillows) == [:heavy]
  expect asked(pans, Cargo { ..pillows, volume: 3.005 }) == [:bulky]
}

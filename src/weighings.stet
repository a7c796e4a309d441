// Weighing a confirmed shipment's loads, and deciding on the bill that follows.
import calls { Edit }
import server/backend { Staff, User }
import ../share/freight { Cargo, Side }
import ./access
import ./records { Shipment, Weighing }
import ./state { State }

// Records one load's size, or corrects it.
export mutation measure(
  staff: Staff,
  edit db: State,
  number: Int,
  side: Side,
  change: Edit<Cargo?>,
) -> Cargo? {
  (_, was) = unfinished(db, User.of_staff(staff), number)
  cargo =
    change.over(was.measured.size(side)) else fail calls.invalid("Enter the weight and the volume.")
  var measured = copy was.measured
  if side is :heavy { measured.heavy = cargo } else { measured.bulky = cargo }
  if measured == was.measured { return cargo }

  // A correction leaves both approvals behind.
  db.weighings.put(number, Weighing { measured })
  cargo
}

// A shipment that the user may see, and that's neither final nor called off.
fn unfinished(db: State, user: User, number: Int) -> (Shipment, Weighing) {
  shipment = access.shipment(db, user, number)
  is_final = "Shipment {number} is final, so it can't be changed."
  weighing = db.weighings.get(number) else fail calls.invalid(is_final)
  match weighing.ending {
    none => (shipment, weighing)
    some(:finalized(_)) => fail calls.invalid(is_final)
    some(:refused(_) | :called_off(_, _)) =>
      fail calls.invalid("Shipment {number} has been called off.")
  }
}

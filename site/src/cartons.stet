// Works out a load's size from its cartons, which is how sellers usually know it.
import ../../share/freight { Cargo, CubicMeters, Tenths, Volume, Weight }
import ./figures { size_text }

// The limits keep the products below in range. The result still has to be a valid size.
type Count = Int where 1 <= it <= 100_000, "Enter from 1 to 100,000 cartons."
type Centimeters = Tenths where 0.1 <= it <= 2_000, "Enter from 0.1 to 2,000 cm."
type Hundredths = Decimal(2)
type CartonWeight = Hundredths where 0.01 <= it <= 100_000, "Enter from 0.01 to 100,000 kg."

// Both totals are rounded up, since the agent would bill for any part that was left out.
fn total(
  count: Count,
  length: Centimeters,
  width: Centimeters,
  height: Centimeters,
  weight: CartonWeight,
) -> Cargo? {
  cubic_millimeters = length.units * width.units * height.units * count
  Cargo {
    weight: try Weight.of(Tenths.units((weight.units * count).ceil_div(10))),
    volume: try Volume.of(CubicMeters.units(cubic_millimeters.ceil_div(1_000_000))),
  }
}

expect total(20, 60, 40, 50, 4.25) == Cargo { weight: 85, volume: 2.4 }
expect total(1, 10.5, 10, 10, 0.01) == Cargo { weight: 0.1, volume: 0.002 }
expect total(100_000, 2_000, 2_000, 2_000, 100_000) is none

pub view CartonCalculator(on.apply: Cargo) {
  var count: Count? = none
  var length: Centimeters? = none
  var width: Centimeters? = none
  var height: Centimeters? = none
  var weight: CartonWeight? = none
  live cargo = match (@count, @length, @width, @height, @weight) {
    (some(n), some(l), some(w), some(h), some(kg)) => total(n, l, w, h, kg)
    else => none
  }

  <details class="card cartons">
    <summary>"Work out the size from cartons"</summary>
    <div class="field-pair">
      <label>"Cartons" <input inputmode="numeric" value={edit @count}/></label>
      <label>"Each weighs (kg)" <input inputmode="decimal" value={edit @weight}/></label>
    </div>
    <div class="field-pair three">
      <label>"Length (cm)" <input inputmode="decimal" value={edit @length}/></label>
      <label>"Width (cm)" <input inputmode="decimal" value={edit @width}/></label>
      <label>"Height (cm)" <input inputmode="decimal" value={edit @height}/></label>
    </div>
    if @cargo is some(cargo) {
      <button type="button" on.click={on.apply(cargo)}>"Use {size_text(cargo)}"</button>
    } else {
      <small class="muted">"Fill in all five. A load can be up to 100,000 kg and 1,000 m³."</small>
    }
  </details>
}

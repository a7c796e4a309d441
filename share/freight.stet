// What freight costs, alone and in a pair. The server bills by this, and the page previews with it.

// This has the prover show that every bill meets the `where` lines on Share and Bill.
must not panic

import fields

pub type Money = Decimal(2)
pub type Kilograms = Decimal(3)

pub type Tenths = Decimal(1)
pub type CubicMeters = Decimal(3)

// The limits are far above what one seller ships, and keep a slip of the keys out of the rankings.
pub type Weight = Tenths where 0.1 <= it <= 100_000, "Enter a weight from 0.1 to 100,000 kg."
pub type Volume = CubicMeters where 0.001 <= it <= 1_000, "Enter a volume from 0.001 to 1,000 m³."
pub type Rate = Money where 0.01 <= it <= 1_000, "Enter a rate from $0.01 to $1,000."
pub type Conversion = Int where 1 <= it <= 2_000, "Enter a whole number from 1 to 2,000."

// These have room for two of the largest loads, at the highest conversion and rate.
type BilledWeight = Kilograms where 0 <= it <= 4_000_000
pub type Charge = Money where 0 <= it <= 4_000_000_000

pub data Cargo { weight: Weight, volume: Volume }

pub Cargo is fields.Fields

// `rate` is the price of a kilogram, and `conversion` is how many kilograms a cubic meter counts
// as.
pub data Tariff { rate: Rate, conversion: Conversion }

// A heavy load is billed for its actual weight, and a bulky one for its volume.
pub type Kind = heavy | bulky | balanced

pub fn Cargo.actual_weight(self) -> Kilograms { Kilograms.units(@weight.units * 100) }

// Liters times kilograms per cubic meter is grams, so nothing is rounded here.
pub fn Tariff.volume_weight(self, cargo: Cargo) -> Kilograms {
  Kilograms.units(cargo.volume.units * @conversion)
}

pub fn Tariff.kind(self, cargo: Cargo) -> Kind {
  (actual, by_volume) = (cargo.actual_weight(), @volume_weight(cargo))
  if actual > by_volume { :heavy } else if actual < by_volume { :bulky } else { :balanced }
}

pub fn Tariff.billed_weight(self, cargo: Cargo) -> Kilograms {
  max(cargo.actual_weight(), @volume_weight(cargo))
}

pub fn Tariff.billed_weight_together(self, a: Cargo, b: Cargo) -> Kilograms {
  max(a.actual_weight() + b.actual_weight(), @volume_weight(a) + @volume_weight(b))
}

// Rounding up, unlike rounding to the nearest cent, never makes one bill dearer than two.
fn Tariff.price(self, weight: BilledWeight) -> Charge {
  Money.units((weight.units * @rate.units + 999) / 1_000)
}

pub fn Tariff.charge_alone(self, cargo: Cargo) -> Money {
  claim is_charge_for(result, self, cargo.weight.units, cargo.volume.units)

  @price(@billed_weight(cargo))
}

// One seller's part of a bill.
pub data Share { alone: Charge, pays: Charge } where pays <= alone

pub fn Share.saving(self) -> Money {
  claim @pays.units + result.units == @alone.units

  @alone - @pays
}

// No bill that overcharges a seller, or that doesn't add up, can be made, saved or sent.
pub data Bill { heavy: Share, bulky: Share, total: Charge } where heavy.pays + bulky.pays == total

pub fn Bill.saving(self) -> Money {
  claim result.units == @heavy.saving().units + @bulky.saving().units

  @heavy.alone + @bulky.alone - @total
}

// One of a pair's two loads, by what it was when the pair was priced.
pub type Side = heavy | bulky

pub fn Side.other(self) -> Side {
  if self is :heavy { :bulky } else { :heavy }
}

pub fn Bill.share(self, side: Side) -> Share {
  if side is :heavy { @heavy } else { @bulky }
}

// What the warehouse has found so far.
pub data Measurements { heavy: Cargo? = none, bulky: Cargo? = none }

pub fn Measurements.size(self, side: Side) -> Cargo? {
  if side is :heavy { @heavy } else { @bulky }
}

// Bills two loads as one, and divides the saving equally. An odd cent goes to the bulky load.
pub fn Tariff.split(self, heavy: Cargo, bulky: Cargo) -> Bill {
  claim is_charge_for(result.heavy.alone, self, heavy.weight.units, heavy.volume.units)
  claim is_charge_for(result.bulky.alone, self, bulky.weight.units, bulky.volume.units)
  claim is_charge_for(
    result.total,
    self,
    heavy.weight.units + bulky.weight.units,
    heavy.volume.units + bulky.volume.units,
  )
  claim 0
    <= (result.bulky.alone - result.bulky.pays).units
      - (result.heavy.alone - result.heavy.pays).units
    <= 1

  // However unequal the loads are, neither seller carries the other: each still pays about half.
  claim result.heavy.pays * 2 >= result.heavy.alone
  claim result.bulky.pays * 2 + 0.01 >= result.bulky.alone

  (heavy_alone, bulky_alone) = (@charge_alone(heavy), @charge_alone(bulky))
  total = @price(@billed_weight_together(heavy, bulky))
  saving = heavy_alone + bulky_alone - total
  heavy_pays = heavy_alone - Money.units(saving.units / 2)
  Bill {
    heavy: Share { alone: heavy_alone, pays: heavy_pays },
    bulky: Share { alone: bulky_alone, pays: total - heavy_pays },
    total,
  }
}

// The brief's rule, without the helpers above: the charge is the least number of cents that pays
// for both the actual weight and the volume weight. Costs here are in thousandths of a cent.
spec fn is_charge_for(charge: Money, tariff: Tariff, tenths_of_kg: Int, liters: Int) -> Bool {
  by_weight = tenths_of_kg * 100 * tariff.rate.units
  by_volume = liters * tariff.conversion * tariff.rate.units
  paid = charge.units * 1_000
  paid >= by_weight and paid >= by_volume and (paid - 1_000 < by_weight or paid - 1_000 < by_volume)
}

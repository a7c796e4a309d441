const air = Tariff { rate: 4.00, conversion: 167 }
const pans = Cargo { weight: 500, volume: 0.6 }
const pillows = Cargo { weight: 80, volume: 3 }

test "a load is charged for its weight or its volume, whichever is greater" {
  expect air.kind(pans) is :heavy and air.charge_alone(pans) == 2_000.00
  expect air.kind(pillows) is :bulky and air.charge_alone(pillows) == 2_004.00
  expect air.kind(Cargo { weight: 167, volume: 1 }) is :balanced
}

test "a charge is rounded up to a cent" {
  // A liter counts as 0.167 kg, which costs 66.8 cents, and three liters cost 200.4.
  expect air.charge_alone(Cargo { weight: 0.1, volume: 0.001 }) == 0.67
  expect air.charge_alone(Cargo { weight: 0.1, volume: 0.003 }) == 2.01
}

test "two loads are billed as one, and each seller gets half of the saving" {
  // Together they weigh 580 kg, and their 3.6 m³ count as 601.2 kg.
  bill = air.split(pans, pillows)
  expect bill.total == 2_404.80 and bill.saving() == 1_599.20
  expect bill.heavy.pays == 1_200.40 and bill.bulky.pays == 1_204.40
}

test "an odd cent goes to the bulky load" {
  tariff = Tariff { rate: 0.01, conversion: 1_000 }
  bill = tariff.split(Cargo { weight: 10, volume: 0.001 }, Cargo { weight: 1, volume: 0.004 })
  expect bill.total == 0.11 and bill.heavy.saving() == 0.01 and bill.bulky.saving() == 0.02
}

test "the largest loads can be billed at the highest rate" {
  largest = Cargo { weight: 100_000, volume: 1_000 }
  expect Tariff { rate: 1_000, conversion: 2_000 }.split(largest, largest).total == 4_000_000_000
}

test "two loads that each cost a cent can share one" {
  speck = Cargo { weight: 0.1, volume: 0.001 }
  bill = Tariff { rate: 0.01, conversion: 1 }.split(speck, speck)
  expect bill.total == 0.01 and bill.heavy.pays == 0.01 and bill.bulky.pays == 0
}

test "only a heavy load and a bulky one save weight" (tariff: Tariff, a: Cargo, b: Cargo) {
  apart = tariff.billed_weight(a) + tariff.billed_weight(b)
  are_opposites = (tariff.kind(a), tariff.kind(b)) is (:heavy, :bulky) | (:bulky, :heavy)
  expect (tariff.billed_weight_together(a, b) < apart) == are_opposites
}

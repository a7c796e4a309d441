// The days, sizes and routes that the tests share.
import time { Date }
import ../../share/calendar { Days }
import ../../share/freight { Cargo, Tariff, Volume }
import ../../share/lane { Lane }
import ../rates { RouteDetails }

// Every scene starts on January 9, 2027.
pub fn january(day: Int) -> Date { Date.of(2027, 1, day) else panic("that's a day in January") }

pub fn from_to(first: Int, last: Int) -> Days {
  Days { first: january(first), last: january(last) }
}

pub const usual_days = from_to(9, 18)

// Beside the usual days, these leave January 11 to 18 in common.
pub const later_days = from_to(11, 20)

// These began three days before the scene does.
pub const begun_days = from_to(6, 18)

// By air these cost $2,000.00 and $2,004.00 alone, and $2,404.80 together.
pub const pans = Cargo { weight: 500, volume: 0.6 }

pub const pillows = Cargo { weight: 80, volume: 3 }

// With the pans, these save $468.00 in all.
pub const lampshades = Cargo { weight: 50, volume: 1 }

// With pillows of 3.2 m³, these raise both shares.
pub const larger_pans = Cargo { weight: 520, volume: 0.7 }

pub fn pillows_of(volume: Volume) -> Cargo { Cargo { ..pillows, volume } }

pub const air = RouteDetails {
  lane: Lane { origin: "Shenzhen", destination: "Chicago", mode: :air },
  tariff: Tariff { rate: 4.00, conversion: 167 },
  transit_days: 5,
}

// Only its destination tells this from `air`.
pub const to_denver = RouteDetails { ..air, lane: Lane { ..air.lane, destination: "Denver" } }

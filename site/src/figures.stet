// How amounts and days are written on the page.
import locale
import ../../share/calendar { Days }
import ../../share/freight { Cargo, Kilograms, Money, Volume }

pub fn dollars(amount: Money) -> Text { locale.money(amount, "USD") }

pub fn kilograms(weight: Kilograms) -> Text { "{locale.number(weight)} kg" }

pub fn cubic_meters(volume: Volume) -> Text { "{locale.number(volume)} m³" }

pub fn size_text(cargo: Cargo) -> Text {
  "{kilograms(cargo.actual_weight())}, {cubic_meters(cargo.volume)}"
}

pub fn days_text(days: Days) -> Text {
  Days { first, last } = days
  if first == last { return locale.date(last) }
  start = if first.year == last.year {
    locale.date(first, :month_and_day)
  } else {
    locale.date(first)
  }

  "{start} to {locale.date(last)}"
}

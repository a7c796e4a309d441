// How amounts and days are written on the page.
import locale
import ../../share/calendar { Days }
import ../../share/freight { Cargo, Kilograms, Money }

pub fn dollars(amount: Money) -> Text { locale.money(amount, "USD") }

pub fn kilograms(weight: Kilograms) -> Text { "{locale.number(weight)} kg" }

pub fn size_text(cargo: Cargo) -> Text {
  "{kilograms(cargo.actual_weight())}, {locale.number(cargo.volume)} m³"
}

pub fn days_text(days: Days) -> Text {
  last = locale.date(days.last, :month_and_day)
  if days.first == days.last { last } else { "{locale.date(days.first, :month_and_day)} to {last}" }
}

// How amounts are written on the page.
import locale
import ../../share/freight { Money }

pub fn dollars(amount: Money) -> Text { locale.money(amount, "USD") }

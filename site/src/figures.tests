import messages
import time { Date }

with Intl = messages.English {}

test "different shipping days are never written alike" {
  var dates = List<Date>()
  for year in [2026, 2027] {
    for month in [1, 12] {
      for day in [1, 12] { dates.push(Date.of(year, month, day) else never) }
    }
  }

  var written = Set<Text>()
  for i, first in dates {
    for last in dates[i..] {
      text = days_text(Days { first, last })
      expect not written.has(text)
      written.add(text)
    }
  }
}

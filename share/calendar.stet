// The days on which a load can leave.
import fields
import time { Date }

// Both ends are included.
pub data Days { first: Date, last: Date }
  where first <= last, "The last day can't be before the first."

pub Days is fields.Fields

// A shipping day ends at midnight UTC, for everyone.
pub fn today(now: Moment) -> Date { time.date(now) }

// How the server writes a day, in news and in refusals.
pub fn month_and_day(day: Date) -> Text { "{time.month_names[day.month - 1]} {day.day}" }

pub fn Days.end(self) -> Moment { @last.start_of_day() + 24h }

pub fn Days.has(self, day: Date) -> Bool {
  // The claims about days call this, so it needs one of its own.
  claim result == not (day < @first or @last < day)

  @first <= day and day <= @last
}

pub fn Days.covers(self, other: Days) -> Bool {
  claim result == every day: Date {
    if other.has(day) { @has(day) }
  }

  @has(other.first) and @has(other.last)
}

// Leaves out the days before `day`, but never the last.
pub fn Days.left_on(self, day: Date) -> Days {
  claim every other: Date {
    result.has(other) == (other == @last or (@has(other) and day <= other))
  }

  first = if day < @first { @first } else if day < @last { day } else { @last }
  Days { first, last: @last }
}

pub fn Days.shared_with(self, other: Days) -> Days? {
  claim every day: Date {
    (result is some(shared) and shared.has(day)) == (@has(day) and other.has(day))
  }

  first = if @first < other.first { other.first } else { @first }
  last = if @last < other.last { @last } else { other.last }
  if first <= last { Days { first, last } } else { none }
}

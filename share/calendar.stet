// The days on which a load can leave.
import time { Date }

// Both ends are included.
pub data Days { first: Date, last: Date }
  where first <= last, "The last day can't be before the first."

// A shipping day ends at midnight UTC, for everyone.
pub fn today(now: Moment) -> Date { time.date(now) }

pub fn Days.has(self, day: Date) -> Bool { @first <= day and day <= @last }

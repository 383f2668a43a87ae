// A run of whole days, by the library's calendar.
import json { Json }
import time { Date }
import zone

// Both `first` and `last` are included.
pub data Days { first: Date, last: Date } where first.day_number() <= last.day_number()

pub Days is Json

pub fn Days.between(first: Date, last: Date) -> Days? {
  if first.day_number() <= last.day_number() { Days { first, last } } else { none }
}

pub fn Days.starting(first: Date, count: Int) -> Days? {
  Days.between(first, try first.plus_days(count - 1))
}

pub fn Days.count(self) -> Int { days_from(@first, @last) + 1 }

pub fn Days.has(self, day: Date) -> Bool {
  @first.day_number() <= day.day_number() <= @last.day_number()
}

pub fn Days.overlaps(self, other: Days) -> Bool {
  // It's true just when some day is in both.
  claim every day: Date {
    if @has(day) and other.has(day) { result }
  }

  claim if result { @has(other.first) or other.has(@first) }

  @first.day_number() <= other.last.day_number() and other.first.day_number() <= @last.day_number()
}

// This is negative if `to` is the earlier.
pub fn days_from(from: Date, to: Date) -> Int { Int(to.day_number()) - from.day_number() }

// For the server's mail and messages. The page has the reader's own locale.
pub fn in_words(day: Date) -> Text { zone.format("%B %-d, %Y", day.start_of_day()) }

// Stretches of days, and how long ago still counts as recent.
import json { Json }
import time { Date }

// Both ends are included. A period with no end is still going on.
pub data Period is Json { from: Date, until: Date? = none } where @from <= (@until else @from)

pub fn Period.includes(self, day: Date) -> Bool { @from <= day and day <= (@until else day) }

// The latest of its days that isn't after `cutoff`, or none if it hasn't begun.
pub fn Period.last_day_by(self, cutoff: Date) -> Date? {
  claim if result is some(last) { @includes(last) and last <= cutoff }
  claim every day: Date {
    if @includes(day) and day <= cutoff { result is some(last) and day <= last }
  }

  if cutoff < @from { return none }
  if @until is some(until) and until < cutoff { until } else { cutoff }
}

// The days that are in both periods, or none if there are none.
pub fn Period.overlap(self, other: Period) -> Period? {
  claim every day: Date {
    (result is some(shared) and shared.includes(day)) == (@includes(day) and other.includes(day))
  }

  from = if @from < other.from { other.from } else { @from }
  until = match (@until, other.until) {
    (some(mine), some(theirs)) if theirs < mine => other.until
    (none, _) => other.until
    else => @until
  }

  if from <= (until else from) { Period { from, until } } else { none }
}

// Whether `as_of` is no more than so many calendar months after `day`.
pub fn is_recent(day: Date, months: Int, as_of: Date) -> Bool {
  claim if months >= 0 { result == (as_of <= (day.plus_months(months) else as_of)) }

  elapsed = (Int(as_of.year) - Int(day.year)) * 12 + Int(as_of.month) - Int(day.month)
  elapsed < months or (elapsed == months and as_of.day <= day.day)
}

pub proof fn later_days_are_recent_too(day: Date, later: Date, months: Int, as_of: Date) {
  claim if day <= later and is_recent(day, months, as_of) { is_recent(later, months, as_of) }
}

// For dates that are written in the source, as the sample's and the tests' are.
pub fn date(text: Str) -> Date {
  Date.parse(text) else panic("a date in the source is misspelled")
}

pub fn since(from: Str) -> Period { Period { from: date(from) } }

pub fn between(from: Str, until: Str) -> Period { Period { from: date(from), until: date(until) } }

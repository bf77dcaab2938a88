// The days that a review takes.
import json { Json }
import time { Date }

// Both ends are included.
pub data Days is Json { first: Date, last: Date } where @first <= @last

pub fn one_day(day: Date) -> Days { Days { first: day, last: day } }

pub fn Days.includes(self, day: Date) -> Bool { @first <= day and day <= @last }

pub fn Days.overlaps(self, other: Days) -> Bool { @first <= other.last and other.first <= @last }

// As many days again, from another first day. That's none if the calendar ends too soon.
pub fn Days.moved_to(self, first: Date) -> Days? {
  claim if result is some(moved) { moved.first == first and moved.count() == @count() }

  Days { first, last: try first.plus_days(@count() - 1) }
}

pub fn Days.count(self) -> Int { Int(@last.day_number()) - Int(@first.day_number()) + 1 }

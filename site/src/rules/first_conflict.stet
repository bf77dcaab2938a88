// When a conflict sets in during a review, and why. This looks at one pair, so it needs no search.
import time { Date }
import ./coming_ties { causes_between, is_declared_between, next_conflict }
import ./conflict_rule { any_one_day_makes_a_conflict, are_in_conflict }
import ./days { Days, one_day }
import ./directory { Directory, PersonId }
import ./ties { Cause, Tie, employer_tie }

pub data Conflict { cause: Cause, first_day: Date }

pub fn first_conflict(directory: Directory, a: PersonId, b: PersonId, days: Days) -> Conflict? {
  claim (result is not none) == are_in_conflict(directory, a, b, days)
  claim if result is some(conflict) {
    is_first_conflict(directory, a, b, days, conflict.first_day)
      and is_declared_between(directory, a, b, conflict.cause)
  }

  proof any_one_day_makes_a_conflict(directory, a, b, days)
  if a == b { return none }
  if cause_on(directory, a, b, days.first) is some(cause) {
    return Conflict { cause, first_day: days.first }
  }

  tie = try next_conflict(directory, a, b, days.first)
  if days.last < tie.first_day { return none }
  Conflict { cause: tie.cause, first_day: tie.first_day }
}

pub spec fn is_first_conflict(
  directory: Directory,
  a: PersonId,
  b: PersonId,
  days: Days,
  first: Date,
) -> Bool {
  days.includes(first) and are_in_conflict(directory, a, b, one_day(first)) and every day: Date {
    if days.includes(day) and day < first { not are_in_conflict(directory, a, b, one_day(day)) }
  }
}

fn cause_on(directory: Directory, a: PersonId, b: PersonId, day: Date) -> Cause? {
  proved require a != b
  claim (result is not none) == are_in_conflict(directory, a, b, one_day(day))
  claim if result is some(cause) { is_declared_between(directory, a, b, cause) }

  causes = causes_between(directory, a, b)
  prove every first in directory.jobs {
    every second in directory.jobs {
      if first.person == a and second.person == b { causes.has(:employer(first, second)) }
    }
  }

  prove every work in directory.joint_work {
    if work.members.has(a) and work.members.has(b) { causes.has(:joint_work(work)) }
  }

  prove every pair in directory.mentorships {
    if (pair.mentor, pair.mentee) == (a, b) or (pair.mentor, pair.mentee) == (b, a) {
      causes.has(:mentoring(pair))
    }
  }

  causes.first_where(cause => counts(cause, directory, one_day(day)))
}

fn counts(cause: Cause, directory: Directory, days: Days) -> Bool {
  tie = match cause {
    :employer(first, second) =>
      employer_tie(first, second, directory.takeovers, days) else return false
    :joint_work(work) => Tie { cause, period: work.period }
    :mentoring(pair) => Tie { cause, period: pair.period }
  }

  tie.counts(directory.policy, days)
}

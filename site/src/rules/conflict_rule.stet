// What a conflict is. None of this runs: ties.stet is proved to agree with it.
import time { Date }
import ./days { Days, one_day }
import ./directory { Directory, Job, Months, PersonId }
import ./period { Period }
import ./takeovers { Takeover, owner }

// The rule, said a day at a time. Two people are in conflict during a review if, on some day that
// counts then for that kind of tie, they had one employer, worked together, or one mentored the
// other.
pub spec fn are_in_conflict(directory: Directory, a: PersonId, b: PersonId, days: Days) -> Bool {
  opaque

  shared_an_employer(directory, a, b, days)
    or shared_work(directory, a, b, days)
    or shared_mentoring(directory, a, b, days)
}

pub proof fn conflicts_are_mutual(directory: Directory, days: Days) {
  claim every a: PersonId {
    every b: PersonId {
      are_in_conflict(directory, a, b, days) == are_in_conflict(directory, b, a, days)
    }
  }
}

// So a conflict during a review is a conflict on any one of its days, and nothing else.
pub proof fn any_one_day_makes_a_conflict(
  directory: Directory,
  a: PersonId,
  b: PersonId,
  days: Days,
) {
  claim are_in_conflict(directory, a, b, days) == any day: Date {
    days.includes(day) and are_in_conflict(directory, a, b, one_day(day))
  }
}

pub spec fn shared_an_employer(directory: Directory, a: PersonId, b: PersonId, days: Days) -> Bool {
  a != b and any first in directory.jobs {
    any second in directory.jobs {
      first.person == a
        and second.person == b
        and were_recently_colleagues(
          first, second, directory.takeovers, directory.policy.employer, days,
        )
    }
  }
}

pub spec fn shared_work(directory: Directory, a: PersonId, b: PersonId, days: Days) -> Bool {
  a != b and any work in directory.joint_work {
    work.members.has(a)
      and work.members.has(b)
      and has_recent_day(work.period, directory.policy.joint_work, days)
  }
}

pub spec fn shared_mentoring(directory: Directory, a: PersonId, b: PersonId, days: Days) -> Bool {
  a != b and any pair in directory.mentorships {
    ((pair.mentor == a and pair.mentee == b) or (pair.mentor == b and pair.mentee == a))
      and has_recent_day(pair.period, directory.policy.mentoring, days)
  }
}

pub spec fn were_recently_colleagues(
  first: Job,
  second: Job,
  takeovers: [Takeover],
  months: Months,
  days: Days,
) -> Bool {
  any day: Date {
    still_counts(day, months, days)
      and first.period.includes(day)
      and second.period.includes(day)
      and owner(takeovers, first.employer, day) == owner(takeovers, second.employer, day)
  }
}

spec fn has_recent_day(period: Period, months: Months, days: Days) -> Bool {
  any day: Date { still_counts(day, months, days) and period.includes(day) }
}

// A day counts from when it comes, through the same date so many months later, or the end of that
// month if it's too short. This goes by the calendar, and mustn't call the code's `is_recent`.
pub spec fn still_counts(day: Date, months: Months, days: Days) -> Bool {
  day <= days.last and days.first <= (day.plus_months(months) else days.first)
}

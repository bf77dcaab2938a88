// What a conflict is. None of this runs: ties.stet is proved to agree with it.
import time { Date }
import ./directory { Directory, Job, Months, PersonId }
import ./period { Period }
import ./takeovers { Takeover, owner }

// The rule, said a day at a time. Two people are in conflict if, on some day that's recent enough
// for that kind of tie, they had one employer, or worked together, or one mentored the other.
pub spec fn are_in_conflict(directory: Directory, a: PersonId, b: PersonId, today: Date) -> Bool {
  opaque

  shared_an_employer(directory, a, b, today)
    or shared_work(directory, a, b, today)
    or shared_mentoring(directory, a, b, today)
}

pub proof fn conflicts_are_mutual(directory: Directory, today: Date) {
  claim every a: PersonId {
    every b: PersonId {
      are_in_conflict(directory, a, b, today) == are_in_conflict(directory, b, a, today)
    }
  }
}

pub spec fn shared_an_employer(
  directory: Directory,
  a: PersonId,
  b: PersonId,
  today: Date,
) -> Bool {
  a != b and any first in directory.jobs {
    any second in directory.jobs {
      first.person == a
        and second.person == b
        and were_recently_colleagues(
          first, second, directory.takeovers, directory.policy.employer, today,
        )
    }
  }
}

pub spec fn shared_work(directory: Directory, a: PersonId, b: PersonId, today: Date) -> Bool {
  a != b and any work in directory.joint_work {
    work.members.has(a)
      and work.members.has(b)
      and has_recent_day(work.period, directory.policy.joint_work, today)
  }
}

pub spec fn shared_mentoring(directory: Directory, a: PersonId, b: PersonId, today: Date) -> Bool {
  a != b and any pair in directory.mentorships {
    ((pair.mentor == a and pair.mentee == b) or (pair.mentor == b and pair.mentee == a))
      and has_recent_day(pair.period, directory.policy.mentoring, today)
  }
}

pub spec fn were_recently_colleagues(
  first: Job,
  second: Job,
  takeovers: [Takeover],
  months: Months,
  today: Date,
) -> Bool {
  any day: Date {
    still_counts(day, months, today)
      and first.period.includes(day)
      and second.period.includes(day)
      and owner(takeovers, first.employer, day) == owner(takeovers, second.employer, day)
  }
}

spec fn has_recent_day(period: Period, months: Months, today: Date) -> Bool {
  any day: Date { still_counts(day, months, today) and period.includes(day) }
}

// A day counts from when it comes, through the same date so many months later, or the end of that
// month if it's too short. This goes by the calendar, and mustn't call the code's `is_recent`.
pub spec fn still_counts(day: Date, months: Months, today: Date) -> Bool {
  day <= today and today <= (day.plus_months(months) else today)
}

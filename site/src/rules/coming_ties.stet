// Ties that the records say will begin after a review's last day. They're mentioned, and exclude
// nobody.
import time { Date }
import ./conflict_rule { are_in_conflict, shared_an_employer, shared_mentoring, shared_work }
import ./days { Days, one_day }
import ./declarations { is_recorded, nothing_names }
import ./directory { Directory, PersonId }
import ./review { Review }
import ./takeovers { Takeover, first_day_joined, owner }
import ./ties { Cause }

pub data ComingTie { cause: Cause, first_day: Date }

// There's none for two people who are in conflict during the review.
pub fn coming_tie(review: Review, a: PersonId, b: PersonId) -> ComingTie? {
  claim (result is not none) == will_come_into_conflict(review.directory, a, b, review.days)
  claim if result is some(tie) {
    is_first_day_of_conflict(review.directory, a, b, review.days.last, tie.first_day)
      and is_declared_between(review.directory, a, b, tie.cause)
      and holds_on(tie.cause, review.directory.takeovers, tie.first_day)
  }

  if a == b or review.tied.has((a, b)) { return none }
  next_conflict(review.directory, a, b, review.days.last)
}

// The first conflict after today, for two people who have none today.
pub fn next_conflict(directory: Directory, a: PersonId, b: PersonId, today: Date) -> ComingTie? {
  proved require a != b and not are_in_conflict(directory, a, b, one_day(today))
  claim (result is not none) == will_come_into_conflict(directory, a, b, one_day(today))
  claim if result is some(tie) {
    is_first_day_of_conflict(directory, a, b, today, tie.first_day)
      and is_declared_between(directory, a, b, tie.cause)
      and holds_on(tie.cause, directory.takeovers, tie.first_day)
  }

  found = causes_between(directory, a, b).filter_map(cause => ComingTie {
    cause,
    first_day: try first_day_from(today, cause, directory.takeovers),
  })

  // Each day that's found is a day of conflict.
  prove every tie in found {
    is_declared_between(directory, a, b, tie.cause)
      and holds_on(tie.cause, directory.takeovers, tie.first_day)
      and today <= tie.first_day
  }

  prove every tie in found { are_in_conflict(directory, a, b, one_day(tie.first_day)) } by {
    a_cause_makes_a_conflict(directory, a, b, tie.cause, tie.first_day)
  }

  // And no day of conflict comes before them all.
  prove every cause: Cause {
    every day: Date {
      if is_declared_between(directory, a, b, cause)
          and today <= day
          and holds_on(cause, directory.takeovers, day) {
        any tie in found { tie.first_day <= day }
      }
    }
  }

  prove every day: Date {
    if today <= day and are_in_conflict(directory, a, b, one_day(day)) {
      any tie in found { tie.first_day <= day }
    }
  } by {
    a_new_conflict_has_a_new_cause(directory, a, b, today, day)
  }

  found.min_by(tie => tie.first_day)
}

pub spec fn will_come_into_conflict(
  directory: Directory,
  a: PersonId,
  b: PersonId,
  days: Days,
) -> Bool {
  not are_in_conflict(directory, a, b, days) and any day: Date {
    days.last < day and are_in_conflict(directory, a, b, one_day(day))
  }
}

spec fn is_first_day_of_conflict(
  directory: Directory,
  a: PersonId,
  b: PersonId,
  today: Date,
  first: Date,
) -> Bool {
  today < first and are_in_conflict(directory, a, b, one_day(first)) and every day: Date {
    if today <= day and day < first { not are_in_conflict(directory, a, b, one_day(day)) }
  }
}

pub spec fn is_declared_between(
  directory: Directory,
  a: PersonId,
  b: PersonId,
  cause: Cause,
) -> Bool {
  match cause {
    :employer(first, second) => directory.jobs.has(first)
      and directory.jobs.has(second)
      and first.person == a
      and second.person == b
    :joint_work(work) =>
      directory.joint_work.has(work) and work.members.has(a) and work.members.has(b)
    :mentoring(pair) => directory.mentorships.has(pair)
      and ((pair.mentor, pair.mentee) == (a, b) or (pair.mentor, pair.mentee) == (b, a))
  }
}

// Whether it brings the two together on that very day.
spec fn holds_on(cause: Cause, takeovers: [Takeover], day: Date) -> Bool {
  match cause {
    :employer(first, second) => first.period.includes(day)
      and second.period.includes(day)
      and owner(takeovers, first.employer, day) == owner(takeovers, second.employer, day)
    :joint_work(work) => work.period.includes(day)
    :mentoring(pair) => pair.period.includes(day)
  }
}

// Any two jobs could be a cause, since a takeover may join their companies.
pub fn causes_between(directory: Directory, a: PersonId, b: PersonId) -> List<Cause> {
  claim every cause: Cause {
    result.has(cause) == is_declared_between(directory, a, b, cause)
  }

  (own, theirs) =
    (directory.jobs.filter(job => job.person == a), directory.jobs.filter(job => job.person == b))
  shared_work = directory.joint_work.filter(work => work.members.has(a) and work.members.has(b))
  mentoring = directory.mentorships.filter(
    pair => (pair.mentor == a and pair.mentee == b) or (pair.mentor == b and pair.mentee == a)
  )

  job_pairs = own.flat_map(first => theirs.map(second => Cause.employer(first, second)))
  prove every cause in job_pairs { is_declared_between(directory, a, b, cause) }
  prove every first in own {
    every second in theirs { job_pairs.has(:employer(first, second)) }
  }

  job_pairs
    + shared_work.map(work => Cause.joint_work(work))
    + mentoring.map(pair => Cause.mentoring(pair))
}

fn first_day_from(today: Date, cause: Cause, takeovers: [Takeover]) -> Date? {
  claim if result is some(first) { today <= first and holds_on(cause, takeovers, first) }
  claim every day: Date {
    if today <= day and holds_on(cause, takeovers, day) { result is some(first) and first <= day }
  }

  period = match cause {
    :employer(first, second) => try first.period.overlap(second.period)
    :joint_work(work) => work.period
    :mentoring(pair) => pair.period
  }

  start = max(today, period.from)
  if not period.includes(start) { return none }
  :employer(first, second) = cause else return start
  joined = try first_day_joined(takeovers, first.employer, second.employer, start)
  if period.includes(joined) { joined } else { none }
}

proof fn a_cause_makes_a_conflict(
  directory: Directory,
  a: PersonId,
  b: PersonId,
  cause: Cause,
  day: Date,
) {
  require a != b
    and is_declared_between(directory, a, b, cause)
    and holds_on(cause, directory.takeovers, day)
  claim are_in_conflict(directory, a, b, one_day(day))

  match cause {
    :employer(_, _) => prove shared_an_employer(directory, a, b, one_day(day))
    :joint_work(_) => prove shared_work(directory, a, b, one_day(day))
    :mentoring(_) => prove shared_mentoring(directory, a, b, one_day(day))
  }
}

spec fn meet_between(
  directory: Directory,
  a: PersonId,
  b: PersonId,
  from: Date,
  until: Date,
) -> Bool {
  any cause: Cause {
    any day: Date {
      from <= day
        and day <= until
        and is_declared_between(directory, a, b, cause)
        and holds_on(cause, directory.takeovers, day)
    }
  }
}

// A day in the past that will count later counts today as well.
proof fn a_new_conflict_has_a_new_cause(
  directory: Directory,
  a: PersonId,
  b: PersonId,
  today: Date,
  later: Date,
) {
  claim if today <= later
      and not are_in_conflict(directory, a, b, one_day(today))
      and are_in_conflict(directory, a, b, one_day(later)) {
    meet_between(directory, a, b, today, later)
  }

  if today <= later and not are_in_conflict(directory, a, b, one_day(today)) {
    prove if shared_an_employer(directory, a, b, one_day(later)) {
      meet_between(directory, a, b, today, later)
    } by {
      prove every first in directory.jobs {
        every second in directory.jobs {
          if first.person == a and second.person == b {
            is_declared_between(directory, a, b, :employer(first, second))
          }
        }
      }
    }

    prove if shared_work(directory, a, b, one_day(later)) {
      meet_between(directory, a, b, today, later)
    } by {
      prove every work in directory.joint_work {
        if work.members.has(a) and work.members.has(b) {
          is_declared_between(directory, a, b, :joint_work(work))
        }
      }
    }

    prove if shared_mentoring(directory, a, b, one_day(later)) {
      meet_between(directory, a, b, today, later)
    } by {
      prove every pair in directory.mentorships {
        if (pair.mentor, pair.mentee) == (a, b) or (pair.mentor, pair.mentee) == (b, a) {
          is_declared_between(directory, a, b, :mentoring(pair))
        }
      }
    }
  }
}

// So nobody who has declared nothing has a tie to come.
pub proof fn a_cause_names_both(directory: Directory, a: PersonId, b: PersonId, cause: Cause) {
  require is_declared_between(directory, a, b, cause)
  claim not nothing_names(directory, a) and not nothing_names(directory, b)

  match cause {
    :employer(first, second) => {
      prove is_recorded(directory, :employer(first))
      prove is_recorded(directory, :employer(second))
    }
    :joint_work(work) => prove is_recorded(directory, :joint_work(work))
    :mentoring(pair) => prove is_recorded(directory, :mentoring(pair))
  }
}

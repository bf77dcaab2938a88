// When two people first have a conflict, and why. This looks at one pair, and not at any panel.
import time { Date }
import ./conflict_rule {
  any_one_day_makes_a_conflict, are_in_conflict, shared_an_employer, shared_mentoring, shared_work,
}
import ./days { Days, one_day }
import ./directory { Directory, PersonId }
import ./takeovers { Takeover, first_day_joined, owner }
import ./ties { Cause, Tie, employer_tie }

pub data Conflict { cause: Cause, first_day: Date }

// The first on any of these days. One that began earlier is dated from the first of them.
pub fn first_conflict(directory: Directory, a: PersonId, b: PersonId, days: Days) -> Conflict? {
  claim (result is not none) == are_in_conflict(directory, a, b, days)
  claim if result is some(conflict) {
    is_first_conflict(directory, a, b, days, conflict.first_day)
      and is_declared_between(directory, a, b, conflict.cause)
  }

  proof any_one_day_makes_a_conflict(directory, a, b, days)
  if a == b { return none }
  if cause_on(directory, a, b, days.first) is some(cause) {
    return Conflict { cause, first_day: days.first }
  }

  conflict = try first_conflict_after(directory, a, b, days.first)
  if conflict.first_day <= days.last { conflict } else { none }
}

// The first conflict after a day on which two people have none, however far off it is.
pub fn first_conflict_after(
  directory: Directory,
  a: PersonId,
  b: PersonId,
  clear_day: Date,
) -> Conflict? {
  proved require a != b and not are_in_conflict(directory, a, b, one_day(clear_day))
  claim (result is not none) == any day: Date {
    clear_day < day and are_in_conflict(directory, a, b, one_day(day))
  }

  claim if result is some(conflict) {
    is_first_conflict_after(directory, a, b, clear_day, conflict.first_day)
      and is_declared_between(directory, a, b, conflict.cause)
      and holds_on(conflict.cause, directory.takeovers, conflict.first_day)
  }

  found = causes_between(directory, a, b).filter_map(cause => Conflict {
    cause,
    first_day: try first_day_from(clear_day, cause, directory.takeovers),
  })

  // Each day that's found is a day of conflict.
  prove every conflict in found {
    is_declared_between(directory, a, b, conflict.cause)
      and holds_on(conflict.cause, directory.takeovers, conflict.first_day)
      and clear_day <= conflict.first_day
  }

  prove every conflict in found {
    are_in_conflict(directory, a, b, one_day(conflict.first_day))
  } by {
    a_cause_makes_a_conflict(directory, a, b, conflict.cause, conflict.first_day)
  }

  // And no day of conflict comes before them all.
  prove every cause: Cause {
    every day: Date {
      if is_declared_between(directory, a, b, cause)
          and clear_day <= day
          and holds_on(cause, directory.takeovers, day) {
        any conflict in found { conflict.first_day <= day }
      }
    }
  }

  prove every day: Date {
    if clear_day <= day and are_in_conflict(directory, a, b, one_day(day)) {
      any conflict in found { conflict.first_day <= day }
    }
  } by {
    a_new_conflict_has_a_new_cause(directory, a, b, clear_day, day)
  }

  found.min_by(conflict => conflict.first_day)
}

pub spec fn is_first_conflict(
  directory: Directory,
  a: PersonId,
  b: PersonId,
  days: Days,
  first: Date,
) -> Bool {
  days.includes(first) and are_in_conflict(directory, a, b, one_day(first)) and every day: Date {
    if days.includes(day) and day < first { not are_in_conflict(directory, a, b, one_day(day)) }
  }
}

pub spec fn is_first_conflict_after(
  directory: Directory,
  a: PersonId,
  b: PersonId,
  clear_day: Date,
  first: Date,
) -> Bool {
  clear_day < first and are_in_conflict(directory, a, b, one_day(first)) and every day: Date {
    if clear_day <= day and day < first { not are_in_conflict(directory, a, b, one_day(day)) }
  }
}

pub spec fn is_declared_between(
  directory: Directory,
  a: PersonId,
  b: PersonId,
  cause: Cause,
) -> Bool {
  match cause {
    :employer(first, second) => directory.jobs.has(first)
      and directory.jobs.has(second)
      and first.person == a
      and second.person == b
    :joint_work(work) =>
      directory.joint_work.has(work) and work.members.has(a) and work.members.has(b)
    :mentoring(pair) => directory.mentorships.has(pair)
      and ((pair.mentor, pair.mentee) == (a, b) or (pair.mentor, pair.mentee) == (b, a))
  }
}

// Whether it brings the two together on that very day.
pub spec fn holds_on(cause: Cause, takeovers: [Takeover], day: Date) -> Bool {
  match cause {
    :employer(first, second) => first.period.includes(day)
      and second.period.includes(day)
      and owner(takeovers, first.employer, day) == owner(takeovers, second.employer, day)
    :joint_work(work) => work.period.includes(day)
    :mentoring(pair) => pair.period.includes(day)
  }
}

fn cause_on(directory: Directory, a: PersonId, b: PersonId, day: Date) -> Cause? {
  proved require a != b
  claim (result is not none) == are_in_conflict(directory, a, b, one_day(day))
  claim if result is some(cause) { is_declared_between(directory, a, b, cause) }

  causes = causes_between(directory, a, b)
  prove every first in directory.jobs {
    every second in directory.jobs {
      if first.person == a and second.person == b { causes.has(:employer(first, second)) }
    }
  }

  prove every work in directory.joint_work {
    if work.members.has(a) and work.members.has(b) { causes.has(:joint_work(work)) }
  }

  prove every pair in directory.mentorships {
    if (pair.mentor, pair.mentee) == (a, b) or (pair.mentor, pair.mentee) == (b, a) {
      causes.has(:mentoring(pair))
    }
  }

  causes.first_where(cause => counts(cause, directory, one_day(day)))
}

fn counts(cause: Cause, directory: Directory, days: Days) -> Bool {
  tie = match cause {
    :employer(first, second) =>
      employer_tie(first, second, directory.takeovers, days) else return false
    :joint_work(work) => Tie { cause, period: work.period }
    :mentoring(pair) => Tie { cause, period: pair.period }
  }

  tie.counts(directory.policy, days)
}

// Any two jobs could be a cause, since a takeover may join their companies.
fn causes_between(directory: Directory, a: PersonId, b: PersonId) -> List<Cause> {
  claim every cause: Cause {
    result.has(cause) == is_declared_between(directory, a, b, cause)
  }

  (own, theirs) =
    (directory.jobs.filter(job => job.person == a), directory.jobs.filter(job => job.person == b))
  shared_work = directory.joint_work.filter(work => work.members.has(a) and work.members.has(b))
  mentoring = directory.mentorships.filter(
    pair => (pair.mentor == a and pair.mentee == b) or (pair.mentor == b and pair.mentee == a)
  )

  job_pairs = own.flat_map(first => theirs.map(second => Cause.employer(first, second)))
  prove every cause in job_pairs { is_declared_between(directory, a, b, cause) }
  prove every first in own {
    every second in theirs { job_pairs.has(:employer(first, second)) }
  }

  job_pairs
    + shared_work.map(work => Cause.joint_work(work))
    + mentoring.map(pair => Cause.mentoring(pair))
}

// The first day, from `earliest` on, when it brings the two together.
fn first_day_from(earliest: Date, cause: Cause, takeovers: [Takeover]) -> Date? {
  claim if result is some(first) { earliest <= first and holds_on(cause, takeovers, first) }
  claim every day: Date {
    if earliest <= day and holds_on(cause, takeovers, day) {
      result is some(first) and first <= day
    }
  }

  period = match cause {
    :employer(first, second) => try first.period.overlap(second.period)
    :joint_work(work) => work.period
    :mentoring(pair) => pair.period
  }

  start = max(earliest, period.from)
  if not period.includes(start) { return none }
  :employer(first, second) = cause else return start
  joined = try first_day_joined(takeovers, first.employer, second.employer, start)
  if period.includes(joined) { joined } else { none }
}

proof fn a_cause_makes_a_conflict(
  directory: Directory,
  a: PersonId,
  b: PersonId,
  cause: Cause,
  day: Date,
) {
  require a != b
    and is_declared_between(directory, a, b, cause)
    and holds_on(cause, directory.takeovers, day)
  claim are_in_conflict(directory, a, b, one_day(day))

  match cause {
    :employer(_, _) => prove shared_an_employer(directory, a, b, one_day(day))
    :joint_work(_) => prove shared_work(directory, a, b, one_day(day))
    :mentoring(_) => prove shared_mentoring(directory, a, b, one_day(day))
  }
}

spec fn meet_between(
  directory: Directory,
  a: PersonId,
  b: PersonId,
  from: Date,
  until: Date,
) -> Bool {
  any cause: Cause {
    any day: Date {
      from <= day
        and day <= until
        and is_declared_between(directory, a, b, cause)
        and holds_on(cause, directory.takeovers, day)
    }
  }
}

// An earlier day that counts later would count on the clear day too.
proof fn a_new_conflict_has_a_new_cause(
  directory: Directory,
  a: PersonId,
  b: PersonId,
  clear_day: Date,
  later: Date,
) {
  claim if clear_day <= later
      and not are_in_conflict(directory, a, b, one_day(clear_day))
      and are_in_conflict(directory, a, b, one_day(later)) {
    meet_between(directory, a, b, clear_day, later)
  }

  if clear_day <= later and not are_in_conflict(directory, a, b, one_day(clear_day)) {
    prove if shared_an_employer(directory, a, b, one_day(later)) {
      meet_between(directory, a, b, clear_day, later)
    } by {
      prove every first in directory.jobs {
        every second in directory.jobs {
          if first.person == a and second.person == b {
            is_declared_between(directory, a, b, :employer(first, second))
          }
        }
      }
    }

    prove if shared_work(directory, a, b, one_day(later)) {
      meet_between(directory, a, b, clear_day, later)
    } by {
      prove every work in directory.joint_work {
        if work.members.has(a) and work.members.has(b) {
          is_declared_between(directory, a, b, :joint_work(work))
        }
      }
    }

    prove if shared_mentoring(directory, a, b, one_day(later)) {
      meet_between(directory, a, b, clear_day, later)
    } by {
      prove every pair in directory.mentorships {
        if (pair.mentor, pair.mentee) == (a, b) or (pair.mentor, pair.mentee) == (b, a) {
          is_declared_between(directory, a, b, :mentoring(pair))
        }
      }
    }
  }
}

// Finds the ties between people, and says which of them still count.
import time { Date }
import ./conflict_rule {
  are_in_conflict, shared_an_employer, shared_mentoring, shared_work, were_recently_colleagues,
}
import ./days { Days, one_day }
import ./directory { Directory, Job, JointWork, Mentorship, Months, PersonId, Policy }
import ./period { Period, is_recent }
import ./takeovers { Takeover, groups_only_grow, owner_on }

pub table Kind | label: Str {
  employer     | "Employer"
  joint_work   | "Joint work"
  mentoring    | "Mentoring"
}

pub fn Kind.months(self, policy: Policy) -> Months {
  match self {
    :employer => policy.employer
    :joint_work => policy.joint_work
    :mentoring => policy.mentoring
  }
}

pub type Cause = employer(Job, Job) | joint_work(JointWork) | mentoring(Mentorship)

// A tie that has begun. It may have lapsed since. For two jobs, `period` is their overlap.
pub data Tie { cause: Cause, period: Period }

pub fn Tie.kind(self) -> Kind {
  match @cause {
    :employer(_, _) => :employer
    :joint_work(_) => :joint_work
    :mentoring(_) => :mentoring
  }
}

// Each of these is tied to each of the others.
pub fn Tie.people(self) -> List<PersonId> {
  match @cause {
    :employer(first, second) => [first.person, second.person]
    :joint_work(work) => work.members
    :mentoring(mentorship) => [mentorship.mentor, mentorship.mentee]
  }
}

pub fn Tie.joins(self, a: PersonId, b: PersonId) -> Bool {
  people = @people()
  a != b and people.has(a) and people.has(b)
}

// Whether it counts on any of these days.
pub fn Tie.counts(self, policy: Policy, days: Days) -> Bool {
  @period.last_day_by(days.last) is some(last)
    and is_recent(last, @kind().months(policy), days.first)
}

// The last day on which it counts, or none if no end is in sight.
pub fn Tie.counts_through(self, policy: Policy) -> Date? {
  // The day that's shown to the secretary is the one that the search goes by.
  claim every days: Days {
    @counts(policy, days) == (@period.from <= days.last and days.first <= (result else days.first))
  }

  (try @period.until).plus_months(@kind().months(policy))
}

// This goes by today, and not by a review, which may begin after a lapse that's still ahead.
pub fn Tie.has_lapsed(self, policy: Policy, today: Date) -> Bool {
  claim if result {
    every day: Date { day < today or not @counts(policy, one_day(day)) }
  }

  claim result or today < @period.from or @counts(policy, one_day(today))

  @counts_through(policy) is some(last) and last < today
}

// Companies never part once they're joined, so it's enough to look at the last day of the overlap.
pub fn employer_tie(first: Job, second: Job, takeovers: [Takeover], days: Days) -> Tie? {
  claim if result is some(tie) {
    tie.cause == :employer(first, second) and first.period.overlap(second.period) == tie.period
  }

  claim every policy: Policy {
    (result is some(tie) and tie.counts(policy, days))
      == were_recently_colleagues(first, second, takeovers, policy.employer, days)
  }

  shared = try first.period.overlap(second.period)
  last = try shared.last_day_by(days.last)
  proof groups_only_grow(takeovers, first.employer, second.employer, last)
  if owner_on(takeovers, first.employer, last) != owner_on(takeovers, second.employer, last) {
    return none
  }

  Tie { cause: :employer(first, second), period: shared }
}

pub fn any_counts(ties: [Tie], a: PersonId, b: PersonId, policy: Policy, days: Days) -> Bool {
  ties.any(tie => tie.joins(a, b) and tie.counts(policy, days))
}

// Whether all that a tie cites has been declared, with these dates.
pub spec fn is_declared(directory: Directory, tie: Tie) -> Bool {
  match tie.cause {
    :employer(first, second) => directory.jobs.has(first)
      and directory.jobs.has(second)
      and first.period.overlap(second.period) == tie.period
    :joint_work(work) => directory.joint_work.has(work) and work.period == tie.period
    :mentoring(pair) => directory.mentorships.has(pair) and pair.period == tie.period
  }
}

// Every tie that had begun by the last of these days, whether or not it still counts.
pub fn find_ties(directory: Directory, days: Days) -> List<Tie> {
  claim every tie in result { is_declared(directory, tie) }
  claim every a: PersonId {
    every b: PersonId {
      any_counts(result, a, b, directory.policy, days) == are_in_conflict(directory, a, b, days)
    }
  }

  employer_ties(directory, days) + work_ties(directory, days) + mentoring_ties(directory, days)
}

fn employer_ties(directory: Directory, days: Days) -> List<Tie> {
  claim every tie in result { is_declared(directory, tie) }
  claim every a: PersonId {
    every b: PersonId {
      any_counts(result, a, b, directory.policy, days) == shared_an_employer(directory, a, b, days)
    }
  }

  var ties = List<Tie>()
  for at, job in directory.jobs {
    invariant every a: PersonId {
      every b: PersonId {
        any_counts(ties, a, b, directory.policy, days) == any first in directory.jobs[..at] {
          any second in directory.jobs { jobs_join(first, second, a, b, directory, days) }
        }
      }
    }

    ties.append(ties_of_job(job, directory, days))
  }

  ties
}

// So that a tie is found just once, it belongs to the job of the person whose id is lower.
fn ties_of_job(first: Job, directory: Directory, days: Days) -> List<Tie> {
  claim if directory.jobs.has(first) {
    every tie in result { is_declared(directory, tie) }
  }

  claim every a: PersonId {
    every b: PersonId {
      any_counts(result, a, b, directory.policy, days)
        == any second in directory.jobs { jobs_join(first, second, a, b, directory, days) }
    }
  }

  others = directory.jobs.filter(second => first.person < second.person)
  others.filter_map(second => employer_tie(first, second, directory.takeovers, days))
}

spec fn jobs_join(
  first: Job,
  second: Job,
  a: PersonId,
  b: PersonId,
  directory: Directory,
  days: Days,
) -> Bool {
  a != b
    and first.person == min(a, b)
    and second.person == max(a, b)
    and were_recently_colleagues(
      first, second, directory.takeovers, directory.policy.employer, days,
    )
}

fn work_ties(directory: Directory, days: Days) -> List<Tie> {
  claim every tie in result { is_declared(directory, tie) }
  claim every a: PersonId {
    every b: PersonId {
      any_counts(result, a, b, directory.policy, days) == shared_work(directory, a, b, days)
    }
  }

  begun = directory.joint_work.filter(work => work.period.from <= days.last)
  begun.map(work => Tie { cause: :joint_work(work), period: work.period })
}

fn mentoring_ties(directory: Directory, days: Days) -> List<Tie> {
  claim every tie in result { is_declared(directory, tie) }
  claim every a: PersonId {
    every b: PersonId {
      any_counts(result, a, b, directory.policy, days) == shared_mentoring(directory, a, b, days)
    }
  }

  begun = directory.mentorships.filter(pair => pair.period.from <= days.last)
  begun.map(pair => Tie { cause: :mentoring(pair), period: pair.period })
}

// Each pair is there in both orders.
pub type TiedPairs = Set<(PersonId, PersonId)>

// The pairs of people that one of these ties still joins.
pub fn tied_pairs(ties: [Tie], policy: Policy, days: Days) -> TiedPairs {
  claim every a: PersonId {
    every b: PersonId { result.has((a, b)) == any_counts(ties, a, b, policy, days) }
  }

  var found: TiedPairs = Set()
  for at, tie in ties {
    invariant every a: PersonId {
      every b: PersonId {
        found.has((a, b)) == any_counts(ties[..at], a, b, policy, days)
      }
    }

    if tie.counts(policy, days) { add_pairs(edit found, tie.people()) }
  }

  found
}

fn add_pairs(edit pairs: TiedPairs, people: [PersonId]) {
  claim every a: PersonId {
    every b: PersonId {
      pairs.has((a, b)) == ((old pairs).has((a, b)) or (a != b and people.has(a) and people.has(b)))
    }
  }

  for at, first in people {
    invariant every a: PersonId {
      every b: PersonId {
        pairs.has((a, b))
          == ((old pairs).has((a, b)) or (a != b and people[..at].has(a) and people.has(b)))
      }
    }

    spec before = pairs
    for done, second in people {
      invariant every a: PersonId {
        every b: PersonId {
          pairs.has((a, b))
            == (before.has((a, b)) or (a != b and a == first and people[..done].has(b)))
        }
      }

      if first != second { pairs.add((first, second)) }
    }
  }
}

// No policy, however lenient, clears two people on a day when they work for one company.
pub proof fn present_colleagues_conflict(directory: Directory, first: Job, second: Job, day: Date) {
  require directory.jobs.has(first) and directory.jobs.has(second)
  require first.person != second.person and first.employer == second.employer
  require first.period.includes(day) and second.period.includes(day)
  claim are_in_conflict(directory, first.person, second.person, one_day(day))
}

// And no takeover makes a tie out of two jobs when one ended before the other began.
pub proof fn jobs_that_never_met_are_no_tie(
  first: Job,
  second: Job,
  takeovers: [Takeover],
  days: Days,
) {
  require first.period.until is some(left) and left < second.period.from
  claim employer_tie(first, second, takeovers, days) is none
  claim employer_tie(second, first, takeovers, days) is none
}

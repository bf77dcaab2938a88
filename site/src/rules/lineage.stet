// Traces how two companies came to be one employer, so that a tie can show its evidence.
import time { Date }
import ./takeovers { Takeover, owner_on }
import ./ties { Tie }

fn are_joined(takeovers: [Takeover], a: Str, b: Str, day: Date) -> Bool {
  owner_on(takeovers, a, day) == owner_on(takeovers, b, day)
}

// The takeovers that first joined two companies, oldest first. The companies have to be joined.
pub fn joining_takeovers(takeovers: [Takeover], a: Str, b: Str) -> List<Takeover> {
  if a == b { return [] }
  var chain = takeovers.sorted_by(takeover => takeover.date)
  last_day = chain.last()?.date else return []
  for at in reverse 0..takeovers.size {
    without = chain[..at] + chain[at + 1..]
    if are_joined(without, a, b, last_day) { chain = without }
  }

  chain
}

// Whether its first day is after today. This needn't trace the takeovers, which is slow.
pub fn is_to_come(tie: Tie, takeovers: [Takeover], today: Date) -> Bool {
  today < tie.period.from
    or (tie.cause is :employer(first, second)
      and not are_joined(takeovers, first.employer, second.employer, today))
}

// A tie between two companies' staff begins no earlier than the takeover that joined them.
pub fn first_day(tie: Tie, takeovers: [Takeover]) -> Date {
  :employer(first, second) = tie.cause else return tie.period.from
  chain = joining_takeovers(takeovers, first.employer, second.employer)
  if chain.last() is some(last) and tie.period.from < last.date {
    last.date
  } else {
    tie.period.from
  }
}

// Traces how two companies came to be one employer, so that a tie can show its evidence.
import time { Date }
import ./takeovers { Takeover, are_joined }
import ./ties { Tie }

// The takeovers that first joined two companies, oldest first. The companies have to be joined.
pub fn joining_takeovers(takeovers: [Takeover], a: Str, b: Str) -> List<Takeover> {
  if a == b { return [] }
  var chain = takeovers.sorted_by(takeover => takeover.date)
  last_day = chain.last()?.date else return []
  for at in reverse 0..takeovers.size {
    without = chain[..at] + chain[at + 1..]
    if are_joined(without, a, b, last_day) { chain = without }
  }

  chain
}

// A tie's first day, and any takeovers that it rests on.
pub data Origin { first_day: Date, takeovers: List<Takeover> = [] }

// A tie between two companies' staff begins no earlier than the takeover that joined them.
pub fn origin(tie: Tie, takeovers: [Takeover]) -> Origin {
  from = tie.period.from
  :employer(first, second) = tie.cause else return Origin { first_day: from }
  chain = joining_takeovers(takeovers, first.employer, second.employer)
  Origin { first_day: max(from, chain.last()?.date else from), takeovers: chain }
}

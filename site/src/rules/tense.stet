// Whether something is still to come, going on or over. This goes by today, and never by a review's
// days. wording.stet takes every tense from here.
import time { Date }
import ./period { Period }
import ./takeovers { Takeover, are_joined, owner_on }
import ./ties { Tie }

pub type Tense =
  | to_come
  // It has begun, and has no last day.
  | ongoing
  // It has begun, and its last day is after today.
  | ending_later
  | past

pub fn of_day(day: Date, today: Date) -> Tense {
  if today < day { :to_come } else { :past }
}

pub fn of_period(period: Period, today: Date) -> Tense {
  if today < period.from { return :to_come }
  last = period.until else return :ongoing
  if today < last { :ending_later } else { :past }
}

// A tie between two companies' staff waits for the takeover that joins them. This needn't trace
// which one that is, as `lineage.origin` does, which is slow.
pub fn of_tie(tie: Tie, takeovers: [Takeover], today: Date) -> Tense {
  tense = of_period(tie.period, today)
  if tense != :to_come
      and tie.cause is :employer(first, second)
      and not are_joined(takeovers, first.employer, second.employer, today) {
    return :to_come
  }

  tense
}

// For the owner that a company has on some day from today on.
pub fn of_owner(takeovers: [Takeover], company: Str, owner: Str, today: Date) -> Tense {
  if owner_on(takeovers, company, today) == owner { :ongoing } else { :to_come }
}

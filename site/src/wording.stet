// Puts dates, lists and ties into words.
import time { Date }
import ./rules/coming_ties { ComingTie }
import ./rules/declarations { Declaration }
import ./rules/directory { Directory, Job, PersonId, Policy, Subject }
import ./rules/lineage
import ./rules/near_misses { NearMiss }
import ./rules/takeovers { Takeover }
import ./rules/ties { Tie }
import ./rules/days { Days }
import ./rules/late_conflicts { LateConflict }

const month_names: List<Text> = [
  "Jan", "Feb", "Mar", "Apr", "May", "Jun", "Jul", "Aug", "Sep", "Oct", "Nov", "Dec",
]

pub fn day(date: Date) -> Text { "{date.day} {month_names[date.month - 1]} {date.year}" }

fn from_to(first: Date, last: Date) -> Text { "from {day(first)} to {day(last)}" }

pub fn span(from: Date, until: Date?, today: Date) -> Text {
  if until is some(last) { return from_to(from, last) }
  if today < from { "from {day(from)}" } else { "since {day(from)}" }
}

pub fn when(days: Days) -> Text {
  if days.count() == 1 { "on {day(days.first)}" } else { from_to(days.first, days.last) }
}

// The days on which ties are judged.
pub fn judged(days: Days) -> Text {
  if days.count() == 1 { "as of {day(days.first)}" } else { from_to(days.first, days.last) }
}

pub fn list(items: [Text]) -> Text {
  if items.size <= 1 { return items.join("") }
  "{items[..items.size - 1].join(", ")} and {items[items.size - 1]}"
}

pub fn names(directory: Directory, people: [PersonId]) -> Text {
  list(people.map(id => directory.name(id)))
}

pub fn subjects(wanted: [Subject]) -> Text {
  list(wanted.map(subject => subject.label.lower_ascii()))
}

pub fn takeover(sale: Takeover, is_to_come: Bool = false) -> Text {
  verb = if is_to_come { "will buy" } else { "bought" }
  "{sale.buyer} {verb} {sale.bought} on {day(sale.date)}"
}

// What the tie is, with its dates.
pub fn evidence(directory: Directory, tie: Tie, today: Date) -> Text {
  first_day = lineage.first_day(tie, directory.takeovers)
  (dates, is_to_come) = (span(first_day, tie.period.until, today), today < first_day)
  match tie.cause {
    :employer(first, second) if first.employer == second.employer => {
      lead = if is_to_come { "Both will be" } else { "Both" }
      "{lead} at {first.employer} {dates}."
    }
    :employer(first, second) => {
      chain = lineage.joining_takeovers(directory.takeovers, first.employer, second.employer)
      sales = chain.map(sale => takeover(sale, is_to_come: today < sale.date))
      lead = if is_to_come { "Will be colleagues" } else { "Colleagues" }
      "{lead} at {first.employer} and {second.employer} {dates}: {list(sales)}."
    }
    :joint_work(work) => {
      lead = if is_to_come { "Will work together" } else { "Together" }
      "{lead} on “{work.title}” {dates}."
    }
    :mentoring(pair) => {
      verb = mentoring_verb(is_to_come, pair.period.until is none)
      "{directory.name(pair.mentor)} {verb} {directory.name(pair.mentee)} {dates}."
    }
  }
}

table mentoring_verb(is_to_come: Bool, has_no_end: Bool) -> Str {
  true  | _     => "will mentor"
  false | true  => "has mentored"
  false | false => "mentored"
}

// Whether the tie has begun, whether it counts during the review, and for how long.
pub fn outlook(directory: Directory, tie: Tie, days: Days, today: Date) -> Text {
  is_to_come = lineage.is_to_come(tie, directory.takeovers, today)
  last = tie.counts_through(directory.policy) else {
    return if is_to_come { "Still to come" } else { "Ongoing" }
  }

  "{lapse_verb(is_to_come, tie.counts(directory.policy, days))} {day(last)}"
}

table lapse_verb(is_to_come: Bool, counts: Bool) -> Str {
  false | true  => "Counts through"
  false | false => "Lapsed after"
  true  | true  => "Will count through"
  true  | false => "Will lapse after"
}

// Two companies, and what made them one employer.
fn joined(directory: Directory, first: Job, second: Job) -> Text {
  chain = lineage.joining_takeovers(directory.takeovers, first.employer, second.employer)
  sales = chain.map(sale => "the takeover of {sale.bought} by {sale.buyer} on {day(sale.date)}")
  "{first.employer} and {second.employer}, through {list(sales)}"
}

pub fn late_conflict(directory: Directory, late: LateConflict) -> Text {
  cause = match late.conflict.cause {
    :employer(first, second) if first.employer == second.employer => "jobs at {first.employer}"
    :employer(first, second) => "jobs at {joined(directory, first, second)}"
    :joint_work(work) => "work on “{work.title}”"
    :mentoring(pair) => "{directory.name(pair.mentor)}’s mentoring of {directory.name(pair.mentee)}"
  }

  "{names(directory, [late.reviewer, late.other])} are tied from {day(late.conflict.first_day)}, by {cause}."
}

pub fn coming_tie(directory: Directory, tie: ComingTie) -> Text {
  cause = match tie.cause {
    :employer(first, second) if first.employer == second.employer =>
      "they will both be at {first.employer}"
    :employer(first, second) => "they will be colleagues at {joined(directory, first, second)}"
    :joint_work(work) => "they will work together on “{work.title}”"
    :mentoring(pair) => "{directory.name(pair.mentor)} will mentor {directory.name(pair.mentee)}"
  }

  "A tie begins on {day(tie.first_day)}: {cause}."
}

pub fn near_miss(miss: NearMiss) -> Text {
  (own, other) = (miss.own.employer, miss.other.employer)
  if own == other {
    return "Both have worked at {own}, but never at the same time."
  }

  "{own} and {other} are one employer now, but never were while both worked there."
}

pub fn lapse_periods(policy: Policy) -> Text {
  "Ties count for {policy.employer.with_noun("month", "months")} after a shared employer, "
    + "{policy.joint_work.with_commas()} after joint work and {policy.mentoring.with_commas()} after mentoring."
}

// A declaration's title, in the dossier of one of the people that it names.
pub fn declaration(directory: Directory, declared: Declaration, id: PersonId) -> Text {
  others = names(directory, declared.people().filter(other => other != id))
  match declared {
    :employer(job) => job.employer
    :joint_work(work) => "“{work.title}” with {others}"
    :mentoring(pair) => if pair.mentor == id {
      "Mentor to {others}"
    } else {
      "Mentored by {others}"
    }
  }
}

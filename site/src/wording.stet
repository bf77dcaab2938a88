// Puts dates, lists and ties into words.
import time { Date }
import ./rules/days { Days }
import ./rules/declarations { Declaration }
import ./rules/directory { Directory, Job, PersonId, Policy, Subject }
import ./rules/first_conflict { Conflict }
import ./rules/late_conflicts { LateConflict }
import ./rules/lineage
import ./rules/near_misses { NearMiss }
import ./rules/takeovers { Takeover, first_day_joined }
import ./rules/ties { Tie }

const month_names: List<Text> = [
  "Jan", "Feb", "Mar", "Apr", "May", "Jun", "Jul", "Aug", "Sep", "Oct", "Nov", "Dec",
]

pub fn day(date: Date) -> Text { "{date.day} {month_names[date.month - 1]} {date.year}" }

fn from_to(first: Date, last: Date) -> Text { "from {day(first)} to {day(last)}" }

pub fn span(from: Date, until: Date?, today: Date) -> Text {
  if until is some(last) { return from_to(from, last) }
  if today < from { "from {day(from)}" } else { "since {day(from)}" }
}

pub fn when(days: Days) -> Text {
  if days.count() == 1 { "on {day(days.first)}" } else { from_to(days.first, days.last) }
}

// The days on which ties are judged.
pub fn judged(days: Days) -> Text {
  if days.count() == 1 { "as of {day(days.first)}" } else { from_to(days.first, days.last) }
}

pub fn list(items: [Text]) -> Text {
  if items.size <= 1 { return items.join("") }
  "{items[..items.size - 1].join(", ")} and {items[items.size - 1]}"
}

pub fn names(directory: Directory, people: [PersonId]) -> Text {
  list(people.map(id => directory.name(id)))
}

pub fn subjects(wanted: [Subject]) -> Text {
  list(wanted.map(subject => subject.label.lower_ascii()))
}

pub fn buying_verb(sale: Takeover, today: Date) -> Str {
  if today < sale.date { "will buy" } else { "bought" }
}

pub fn takeover(sale: Takeover, today: Date) -> Text {
  "{sale.buyer} {buying_verb(sale, today)} {sale.bought} on {day(sale.date)}"
}

// What the tie is, with its dates.
pub fn evidence(directory: Directory, tie: Tie, today: Date) -> Text {
  first_day = lineage.first_day(tie, directory.takeovers)
  (dates, is_to_come) = (span(first_day, tie.period.until, today), today < first_day)
  match tie.cause {
    :employer(first, second) if first.employer == second.employer => {
      lead = if is_to_come { "Both will be" } else { "Both" }
      "{lead} at {first.employer} {dates}."
    }
    :employer(first, second) => {
      chain = lineage.joining_takeovers(directory.takeovers, first.employer, second.employer)
      sales = chain.map(sale => takeover(sale, today))
      lead = if is_to_come { "Will be colleagues" } else { "Colleagues" }
      "{lead} at {first.employer} and {second.employer} {dates}: {list(sales)}."
    }
    :joint_work(work) => {
      lead = if is_to_come { "Will work together" } else { "Together" }
      "{lead} on “{work.title}” {dates}."
    }
    :mentoring(pair) => {
      verb = mentoring_verb(is_to_come, pair.period.until is none, pair.period.ends_after(today))
      "{directory.name(pair.mentor)} {verb} {directory.name(pair.mentee)} {dates}."
    }
  }
}

table mentoring_verb(is_to_come: Bool, has_no_end: Bool, ends_later: Bool) -> Str {
  true  | _     | _     => "will mentor"
  false | true  | _     => "has mentored"
  false | false | true  => "is mentoring"
  false | false | false => "mentored"
}

// Whether the tie has begun, whether it counts during the review, and for how long.
pub fn outlook(directory: Directory, tie: Tie, days: Days, today: Date) -> Text {
  is_to_come = lineage.is_to_come(tie, directory.takeovers, today)
  last = tie.counts_through(directory.policy) else {
    return if is_to_come { "Still to come" } else { "Ongoing" }
  }

  if tie.has_lapsed(directory.policy, today) { return "Lapsed after {day(last)}" }
  "{lapse_verb(is_to_come, tie.counts(directory.policy, days))} {day(last)}"
}

table lapse_verb(is_to_come: Bool, counts: Bool) -> Str {
  false | true  => "Counts through"
  true  | true  => "Will count through"
  _     | false => "Will lapse after"
}

// Two companies, and what made them one employer.
fn joined(directory: Directory, first: Job, second: Job) -> Text {
  chain = lineage.joining_takeovers(directory.takeovers, first.employer, second.employer)
  sales = chain.map(sale => "the takeover of {sale.bought} by {sale.buyer} on {day(sale.date)}")
  "{first.employer} and {second.employer}, through {list(sales)}"
}

pub fn late_conflict(directory: Directory, late: LateConflict) -> Text {
  cause = match late.conflict.cause {
    :employer(first, second) if first.employer == second.employer => "jobs at {first.employer}"
    :employer(first, second) => "jobs at {joined(directory, first, second)}"
    :joint_work(work) => "work on “{work.title}”"
    :mentoring(pair) => "{directory.name(pair.mentor)}’s mentoring of {directory.name(pair.mentee)}"
  }

  "{names(directory, [late.reviewer, late.other])} are tied from {day(late.conflict.first_day)}, by {cause}."
}

pub fn coming_tie(directory: Directory, tie: Conflict) -> Text {
  cause = match tie.cause {
    :employer(first, second) if first.employer == second.employer =>
      "they will both be at {first.employer}"
    :employer(first, second) => "they will be colleagues at {joined(directory, first, second)}"
    :joint_work(work) => "they will work together on “{work.title}”"
    :mentoring(pair) => "{directory.name(pair.mentor)} will mentor {directory.name(pair.mentee)}"
  }

  "A tie begins on {day(tie.first_day)}: {cause}."
}

pub fn near_miss(directory: Directory, miss: NearMiss, today: Date) -> Text {
  ahead = [miss.own, miss.other].filter(job => today < job.period.from)
  starts =
    ahead.map(job => " {directory.name(job.person)}’s job will begin on {day(job.period.from)}.")
  why_no_tie(directory, miss, today, have_begun: ahead.is_empty()) + starts.join("")
}

fn why_no_tie(directory: Directory, miss: NearMiss, today: Date, have_begun: Bool) -> Text {
  (own, other) = (miss.own.employer, miss.other.employer)
  if own == other {
    if not have_begun {
      return "Their jobs at {own} won’t overlap before or during the review."
    }

    return "Both have worked at {own}, but never at the same time."
  }

  if first_day_joined(directory.takeovers, own, other, today) is some(first) and today < first {
    return "{own} and {other} will be one employer from {day(first)}, but their jobs won’t overlap from then through the review."
  }

  if not have_begun {
    return "{own} and {other} are one employer now, but their jobs won’t overlap before or during the review."
  }

  "{own} and {other} are one employer now, but never were while both worked there."
}

pub fn lapse_periods(policy: Policy) -> Text {
  "Ties count for {policy.employer.with_noun("month", "months")} after a shared employer, "
    + "{policy.joint_work.with_commas()} after joint work and {policy.mentoring.with_commas()} after mentoring."
}

// A declaration's title, in the dossier of one of the people that it names.
pub fn declaration(directory: Directory, declared: Declaration, id: PersonId, today: Date) -> Text {
  others = names(directory, declared.people().filter(other => other != id))
  match declared {
    :employer(job) => job.employer
    :joint_work(work) => "“{work.title}” with {others}"
    :mentoring(pair) if pair.mentor == id => "Mentor to {others}"
    :mentoring(pair) if today < pair.period.from => "Will be mentored by {others}"
    :mentoring(pair) if pair.period.ends_after(today) => "Being mentored by {others}"
    :mentoring(_) => "Mentored by {others}"
  }
}

// Puts dates, lists and ties into words.
import time { Date }
import ./rules/days { Days }
import ./rules/declarations { Declaration }
import ./rules/directory { Directory, Job, PersonId, Policy, Subject }
import ./rules/first_conflict { Conflict }
import ./rules/late_conflicts { LateConflict }
import ./rules/lineage
import ./rules/near_misses { NearMiss }
import ./rules/period { Period }
import ./rules/takeovers { Takeover, first_day_joined, owner_on }
import ./rules/tense { Tense }
import ./rules/ties { Tie }

const month_names: List<Text> = [
  "Jan", "Feb", "Mar", "Apr", "May", "Jun", "Jul", "Aug", "Sep", "Oct", "Nov", "Dec",
]

pub fn day(date: Date) -> Text { "{date.day} {month_names[date.month - 1]} {date.year}" }

fn from_to(first: Date, last: Date) -> Text { "from {day(first)} to {day(last)}" }

pub fn span(period: Period, today: Date) -> Text {
  span_in(tense.of_period(period, today), period.from, period.until)
}

fn span_in(its_tense: Tense, from: Date, until: Date?) -> Text {
  if until is some(last) { return from_to(from, last) }
  if its_tense == :to_come { "from {day(from)}" } else { "since {day(from)}" }
}

pub fn when(days: Days) -> Text {
  if days.count() == 1 { "on {day(days.first)}" } else { from_to(days.first, days.last) }
}

// The days on which ties are judged.
pub fn judged(days: Days) -> Text {
  if days.count() == 1 { "as of {day(days.first)}" } else { from_to(days.first, days.last) }
}

pub fn list(items: [Text]) -> Text {
  if items.size <= 1 { return items.join("") }
  "{items[..items.size - 1].join(", ")} and {items[items.size - 1]}"
}

pub fn names(directory: Directory, people: [PersonId]) -> Text {
  list(people.map(id => directory.name(id)))
}

pub fn subjects(wanted: [Subject]) -> Text {
  list(wanted.map(subject => subject.label.lower_ascii()))
}

pub fn buying_verb(sale: Takeover, today: Date) -> Str {
  if tense.of_day(sale.date, today) == :to_come { "will buy" } else { "bought" }
}

pub fn takeover(sale: Takeover, today: Date) -> Text {
  "{sale.buyer} {buying_verb(sale, today)} {sale.bought} on {day(sale.date)}"
}

// For a company whose buyer is itself part of `owner` on the review's first day.
pub fn part_of(takeovers: [Takeover], company: Str, owner: Str, today: Date) -> Text {
  is_to_come = tense.of_owner(takeovers, company, owner, today) == :to_come
  if is_to_come { "Will be part of {owner}" } else { "Now part of {owner}" }
}

// Where someone works on the review's first day.
pub fn employers(directory: Directory, id: PersonId, days: Days, today: Date) -> Text {
  jobs = directory.jobs.filter(job => job.person == id and job.period.includes(days.first))
  if not jobs.is_empty() {
    return list(jobs.map(job => employer(directory.takeovers, job, days, today)))
  }

  if tense.of_day(days.first, today) == :to_come { "None on that day" } else { "None at present" }
}

fn employer(takeovers: [Takeover], job: Job, days: Days, today: Date) -> Text {
  var text = copy job.employer
  owner = owner_on(takeovers, job.employer, days.first)
  if owner != job.employer {
    is_to_come = tense.of_owner(takeovers, job.employer, owner, today) == :to_come
    text += if is_to_come { " (will be part of {owner})" } else { " (part of {owner})" }
  }

  if tense.of_period(job.period, today) == :to_come { text += " from {day(job.period.from)}" }
  text
}

// What the tie is, with its dates.
pub fn evidence(directory: Directory, tie: Tie, today: Date) -> Text {
  its_tense = tense.of_tie(tie, directory.takeovers, today)
  is_to_come = its_tense == :to_come
  origin = lineage.origin(tie, directory.takeovers)
  dates = span_in(its_tense, origin.first_day, tie.period.until)
  match tie.cause {
    :employer(first, second) if first.employer == second.employer => {
      lead = if is_to_come { "Both will be" } else { "Both" }
      "{lead} at {first.employer} {dates}."
    }
    :employer(first, second) => {
      sales = origin.takeovers.map(sale => takeover(sale, today))
      lead = if is_to_come { "Will be colleagues" } else { "Colleagues" }
      "{lead} at {first.employer} and {second.employer} {dates}: {list(sales)}."
    }
    :joint_work(work) => {
      lead = if is_to_come { "Will work together" } else { "Together" }
      "{lead} on “{work.title}” {dates}."
    }
    :mentoring(pair) => {
      verb = mentoring_verb(its_tense)
      "{directory.name(pair.mentor)} {verb} {directory.name(pair.mentee)} {dates}."
    }
  }
}

table mentoring_verb(its_tense: Tense) -> Str {
  :to_come      => "will mentor"
  :ongoing      => "has mentored"
  :ending_later => "is mentoring"
  :past         => "mentored"
}

// Whether the tie has begun, whether it counts during the review, and for how long.
pub fn outlook(directory: Directory, tie: Tie, days: Days, today: Date) -> Text {
  is_to_come = tense.of_tie(tie, directory.takeovers, today) == :to_come
  last = tie.counts_through(directory.policy) else {
    return if is_to_come { "Still to come" } else { "Ongoing" }
  }

  if tie.has_lapsed(directory.policy, today) { return "Lapsed after {day(last)}" }
  if not tie.counts(directory.policy, days) { return "Will lapse after {day(last)}" }
  if is_to_come { "Will count through {day(last)}" } else { "Counts through {day(last)}" }
}

// Two companies, and what made them one employer.
fn joined(directory: Directory, first: Job, second: Job) -> Text {
  chain = lineage.joining_takeovers(directory.takeovers, first.employer, second.employer)
  sales = chain.map(sale => "the takeover of {sale.bought} by {sale.buyer} on {day(sale.date)}")
  "{first.employer} and {second.employer}, through {list(sales)}"
}

pub fn late_conflict(directory: Directory, late: LateConflict) -> Text {
  cause = match late.conflict.cause {
    :employer(first, second) if first.employer == second.employer => "jobs at {first.employer}"
    :employer(first, second) => "jobs at {joined(directory, first, second)}"
    :joint_work(work) => "work on “{work.title}”"
    :mentoring(pair) => "{directory.name(pair.mentor)}’s mentoring of {directory.name(pair.mentee)}"
  }

  "{names(directory, [late.reviewer, late.other])} are tied from {day(late.conflict.first_day)}, by {cause}."
}

pub fn coming_tie(directory: Directory, tie: Conflict) -> Text {
  cause = match tie.cause {
    :employer(first, second) if first.employer == second.employer =>
      "they will both be at {first.employer}"
    :employer(first, second) => "they will be colleagues at {joined(directory, first, second)}"
    :joint_work(work) => "they will work together on “{work.title}”"
    :mentoring(pair) => "{directory.name(pair.mentor)} will mentor {directory.name(pair.mentee)}"
  }

  "A tie begins on {day(tie.first_day)}: {cause}."
}

pub fn near_miss(directory: Directory, miss: NearMiss, today: Date) -> Text {
  ahead = [miss.own, miss.other].filter(job => tense.of_period(job.period, today) == :to_come)
  starts =
    ahead.map(job => " {directory.name(job.person)}’s job will begin on {day(job.period.from)}.")
  why_no_tie(directory, miss, today, have_begun: ahead.is_empty()) + starts.join("")
}

fn why_no_tie(directory: Directory, miss: NearMiss, today: Date, have_begun: Bool) -> Text {
  (own, other) = (miss.own.employer, miss.other.employer)
  if own == other {
    if not have_begun {
      return "Their jobs at {own} won’t overlap before or during the review."
    }

    return "Both have worked at {own}, but never at the same time."
  }

  if first_day_joined(directory.takeovers, own, other, today) is some(first)
      and tense.of_day(first, today) == :to_come {
    return "{own} and {other} will be one employer from {day(first)}, but their jobs won’t overlap from then through the review."
  }

  if not have_begun {
    return "{own} and {other} are one employer now, but their jobs won’t overlap before or during the review."
  }

  "{own} and {other} are one employer now, but never were while both worked there."
}

pub fn lapse_periods(policy: Policy) -> Text {
  "Ties count for {policy.employer.with_noun("month", "months")} after a shared employer, "
    + "{policy.joint_work.with_commas()} after joint work and {policy.mentoring.with_commas()} after mentoring."
}

// A declaration's title, in the dossier of one of the people that it names.
pub fn declaration(directory: Directory, declared: Declaration, id: PersonId, today: Date) -> Text {
  others = names(directory, declared.people().filter(other => other != id))
  match declared {
    :employer(job) => job.employer
    :joint_work(work) => "“{work.title}” with {others}"
    :mentoring(pair) if pair.mentor == id => "Mentor to {others}"
    :mentoring(pair) => "{mentored_by(tense.of_period(pair.period, today))} {others}"
  }
}

table mentored_by(its_tense: Tense) -> Str {
  :to_come          => "Will be mentored by"
  :ending_later     => "Being mentored by"
  :ongoing or :past => "Mentored by"
}

// What goes with a declaration that's withdrawn from this person's dossier.
pub fn withdrawal(directory: Directory, declared: Declaration, id: PersonId) -> Text {
  usual = "Any tie that rests on it goes at once. If it has only ended, give it a last day instead."
  :joint_work(work) = declared else return usual
  whole = "“{work.title}” goes for everyone on it: {names(directory, work.members)}. {usual}"
  if not work.can_spare_one() { return whole }
  "{whole} Or cancel, and take just {directory.name(id)} off it."
}

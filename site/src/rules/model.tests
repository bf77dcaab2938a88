// Compares the rules with a slow, plain model of the brief, on random directories. The model goes
// through the calendar a day at a time, and shares no logic with the rules.
import random
import time { Date }
import ./coming_ties { coming_tie }
import ./days { Days, one_day }
import ./dead_ends
import ./declarations
import ./directory { Directory, Job, JointWork, Mentorship, Person, Policy, Subject }
import ./first_conflict { first_conflict }
import ./helpers { appointment }
import ./lineage
import ./near_misses { near_misses }
import ./panels { Brief }
import ./period { Period, is_recent }
import ./register { Appointment, Register }
import ./review { Review }
import ./takeovers { Takeover }
import ./tense
import ./waiting
import ./workload { in_the_way }

pub const people = 10
pub const months = 24
pub const subjects: List<Subject> = [:parsers, :privacy, :protocols]

fn month_length(year: Int, month: Int) -> Int {
  is_leap = year % 4 == 0 and (year % 100 != 0 or year % 400 == 0)
  [31, if is_leap { 29 } else { 28 }, 31, 30, 31, 30, 31, 31, 30, 31, 30, 31][month - 1]
}

// Months count from January 2027, so the second February is a leap one. A day that the month is too
// short for becomes its last.
fn day_in(month: Int, day: Int) -> Date {
  (year, within) = (2027 + month / 12, month % 12 + 1)
  Date.of(year, within, min(day, month_length(year, within))) else panic("the month has that day")
}

fn day_after(day: Date) -> Date { day.plus_days(1) else panic("the calendar goes on") }

// It runs on until every period that ends has ended and lapsed.
const calendar: List<Date> = day_in(0, 1).through(day_in(months + 14, 31))

// Most are at a month's ends, where they meet each other and where months differ.
pub fn random_day(edit rng: random.Rng, month: Int) -> Date {
  day_in(month, [1, 2, 28, 29, 30, 31, 1 + rng.below(31)][rng.below(7)])
}

// A third take one day, and the rest up to two months.
pub fn random_days(edit rng: random.Rng) -> Days {
  month = rng.below(months)
  first = random_day(edit rng, month)
  length = rng.below(2)
  last = max(first, random_day(edit rng, month + length))
  Days { first, last: if rng.below(3) > 0 { last } else { first } }
}

fn random_period(edit rng: random.Rng) -> Period {
  month = rng.below(months)
  from = random_day(edit rng, month)
  length = rng.below(9)
  until = max(from, random_day(edit rng, month + length))
  Period { from, until: if rng.below(3) > 0 { until } else { none } }
}

pub fn random_directory(edit rng: random.Rng) -> Directory {
  var made = Directory {
    policy: Policy { employer: rng.below(6), joint_work: rng.below(6), mentoring: rng.below(6) },
  }

  for id in 0..people {
    made.people[id] = Person {
      name: "P{id}",
      subjects: subjects.filter(_ => rng.below(5) < 2),
      is_available: rng.below(12) > 0,
    }
  }

  for _ in 0..16 {
    made.jobs.push(Job {
      person: rng.below(people),
      employer: "C{rng.below(6)}",
      period: random_period(edit rng),
    })
  }

  for _ in 0..3 {
    members = List.filled_by(3, _ => rng.below(people))
    made.joint_work.push(JointWork { title: "a paper", members, period: random_period(edit rng) })
    made.mentorships.push(Mentorship {
      mentor: rng.below(people),
      mentee: rng.below(people),
      period: random_period(edit rng),
    })

    month = rng.below(months)
    made.takeovers.push(Takeover {
      bought: "C{rng.below(6)}",
      buyer: "C{rng.below(6)}",
      date: random_day(edit rng, month),
    })
  }

  made
}

// The appointments lie round these days, so that they often meet them and each other.
pub fn random_register(edit rng: random.Rng, near: Days) -> Register {
  var made = Register { limit: 1 + rng.below(3) }
  for id in 100..100 + rng.below(6) {
    var everyone = List.filled_by(people, it => it)
    rng.shuffle(edit everyone)
    first =
      near.first.plus_days(rng.below(near.count() + 12) - 6) else panic("it's in the calendar")
    last = first.plus_days(rng.below(12)) else panic("it's in the calendar")
    made.appointments.push(Appointment {
      ..appointment(everyone[..3], "{first}", "{last}", id: id),
      withdrawn_on: if rng.below(5) == 0 { first } else { none },
    })
  }

  made
}

// The titles of the panels that someone has on the days when they're at the limit.
pub fn model_in_the_way(register: Register, id: Int, days: Days) -> List<Text> {
  var titles = Set<Text>()
  for day in days.first.through(days.last) {
    own = register.appointments.filter(
      it => it.withdrawn_on is none
        and it.reviewers.has(id)
        and it.days.first <= day
        and day <= it.days.last
    )
    if own.size < register.limit { continue }
    for it in own { titles.add(it.title) }
  }

  register.appointments.map(it => it.title).filter(title => titles.has(title))
}

pub fn group_of(directory: Directory, company: Str, day: Date) -> Set<Text> {
  var group = Set<Text>()
  group.add(company)
  for _ in directory.takeovers {
    for sale in directory.takeovers {
      if sale.date <= day and (group.has(sale.bought) or group.has(sale.buyer)) {
        group.add(sale.bought)
        group.add(sale.buyer)
      }
    }
  }

  group
}

fn is_on(period: Period, day: Date) -> Bool {
  not (day < period.from or (period.until is some(end) and end < day))
}

pub fn last_counting_day(day: Date, lapse: Int) -> Date {
  day_in((Int(day.year) - 2027) * 12 + day.month - 1 + lapse, day.day)
}

// Those that count on any day of the review.
fn counting_days(lapse: Int, days: Days) -> List<Date> {
  review = days.first.through(days.last)
  calendar.filter(day => {
    last = last_counting_day(day, lapse)
    review.any(judged => day <= judged and judged <= last)
  })
}

// Whether each person is tied to each other on some day of the review, as `tied[a][b]`.
pub fn model_tied(directory: Directory, days: Days) -> List<List<Bool>> {
  var groups = Set<List<Int>>()
  for day in counting_days(directory.policy.employer, days) {
    jobs = directory.jobs.filter(job => is_on(job.period, day))
    for job in jobs {
      companies = group_of(directory, job.employer, day)
      groups.add(jobs.filter(it => companies.has(it.employer)).map(it => it.person))
    }
  }

  for day in counting_days(directory.policy.joint_work, days) {
    for work in directory.joint_work.filter(it => is_on(it.period, day)) {
      groups.add(work.members)
    }
  }

  for day in counting_days(directory.policy.mentoring, days) {
    for pair in directory.mentorships.filter(it => is_on(it.period, day)) {
      groups.add([pair.mentor, pair.mentee])
    }
  }

  var tied = List.filled(people, List.filled(people, false))
  for group in groups {
    for a in group {
      for b in group { tied[a][b] = a != b }
    }
  }

  tied
}

// The first day of conflict for each pair who have none in the review, as `coming[a][b]`. With no
// time to lapse, the model ties people on just the days when they're together.
pub fn model_coming(directory: Directory, days: Days) -> List<List<Date?>> {
  tied_already = model_tied(directory, days)
  instant = Directory { ..directory, policy: Policy { employer: 0, joint_work: 0, mentoring: 0 } }
  var coming = List<List<Date?>>.filled(people, List<Date?>.filled(people, none))
  for day in calendar.filter(it => days.last < it) {
    tied = model_tied(instant, one_day(day))
    for a in 0..people {
      for b in 0..people {
        if tied[a][b] and not tied_already[a][b] and coming[a][b] is none { coming[a][b] = day }
      }
    }
  }

  coming
}

pub fn model_panels(
  directory: Directory,
  register: Register,
  brief: Brief,
  days: Days,
) -> List<List<Int>> {
  tied = model_tied(directory, days)
  busy = directory.people.keys().filter(id => not model_in_the_way(register, id, days).is_empty())
  var trios = List<List<Int>>()
  for a in 0..people {
    for b in a + 1..people {
      for c in b + 1..people { trios.push([a, b, c]) }
    }
  }

  trios.filter(trio => {
    members = trio.filter_map(id => directory.people.get(id))
    trio.all(a => not brief.authors.has(a) and (trio + brief.authors).all(b => not tied[a][b]))
      and not trio.any(id => brief.declined.has(id) or busy.has(id))
      and members.all(
        it => it.is_available and (brief.allows_generalists or not it.subjects.is_empty())
      )
      and subjects.all(subject => members.any(it => it.subjects.has(subject)))
  })
}

fn expect_true_explanation(review: Review, id: Int) {
  match dead_ends.explain(review, id) {
    :last_seat(missing) => expect not missing.is_empty()
    :no_expert_left(_, blocked) => expect blocked.all(other => review.tied.has((id, other)))
    :too_few_partners(partners) => expect review.seated.size + 1 + partners.size < 3
    :too_much_to_cover(missing, seats) => expect missing.size > seats
    :partners_are_tied(first, second) => expect review.tied.has((first, second))
  }
}

test "the offers agree with the model after every pick" (seed: u32) {
  var rng = random.new(seed)
  directory = random_directory(edit rng)
  brief = Brief {
    authors: [0, rng.below(2)],
    subjects,
    allows_generalists: rng.below(2) == 0,
    declined: [rng.below(2 * people)],
  }

  days = random_days(edit rng)
  register = random_register(edit rng, days)
  var review = Review(directory, register, brief, days)
  var panels = model_panels(directory, register, brief, days)
  everyone = directory.people.keys()
  loop {
    offered = everyone.filter(id => not review.seated.has(id) and panels.any(it => it.has(id)))
    expect review.panels.map(panel => panel.members()) == panels
    expect everyone.filter(id => review.standing(id) == :offered) == offered
    for id in everyone {
      if review.standing(id) == :excluded(:dead_end) { expect_true_explanation(review, id) }
    }

    if offered.is_empty() { break }
    pick = offered[rng.below(offered.size)]
    expect review.seat(pick)
    panels.retain(panel => panel.has(pick))
  }
}

test "the ties agree with the model on the day that one lapses, and the day after" (seed: u32) {
  var rng = random.new(seed)
  directory = random_directory(edit rng)
  ends = Review(directory, Register {}, Brief {}, one_day(day_in(months, 1))).ties
    .filter_map(tie => {
      last_counting_day(try tie.period.until, tie.kind().months(directory.policy))
    })

  if ends.is_empty() { return }
  last = ends[rng.below(ends.size)]
  for day in [last, day_after(last)] {
    review = Review(directory, Register {}, Brief {}, one_day(day))
    found = List.filled_by(people, a => List.filled_by(people, b => review.tied.has((a, b))))
    expect found == model_tied(directory, one_day(day))
  }
}

test "each day stays recent through the model's last day, and no longer" {
  lapse = each(0, 1, 11, 12, 13, 24, 1200)
  for day in calendar {
    last = last_counting_day(day, lapse)
    expect is_recent(day, lapse, last)
    expect not is_recent(day, lapse, day_after(last))
  }
}

fn are_colleagues_on(directory: Directory, first: Job, second: Job, day: Date) -> Bool {
  is_on(first.period, day)
    and is_on(second.period, day)
    and group_of(directory, first.employer, day).has(second.employer)
}

test "a tie between colleagues is dated from their first day as such, and cites takeovers that join them" (
  seed: u32,
) {
  var rng = random.new(seed)
  directory = random_directory(edit rng)
  for tie in Review(directory, Register {}, Brief {}, one_day(day_in(months, 1))).ties {
    :employer(first, second) = tie.cause else continue
    origin = lineage.origin(tie, directory.takeovers)
    (start, cited) = (origin.first_day, origin.takeovers)
    expect calendar.first_where(day => are_colleagues_on(directory, first, second, day)) == start
    expect calendar.first_where(day => tense.of_tie(tie, directory.takeovers, day) != :to_come)
      == start

    expect cited.all(sale => directory.takeovers.has(sale))
    expect are_colleagues_on(Directory { takeovers: cited }, first, second, start)
    for sale in cited {
      others = Directory { takeovers: cited.filter(it => it != sale) }
      expect not are_colleagues_on(others, first, second, start)
    }
  }
}

test "those who are called close, but not a tie, have never been colleagues" (seed: u32) {
  var rng = random.new(seed)
  directory = random_directory(edit rng)
  judged = day_in(rng.below(months), 15)
  for miss in near_misses(Review(directory, Register {}, Brief {}, one_day(judged)), 0) {
    expect group_of(directory, miss.own.employer, judged).has(miss.other.employer)
    expect not calendar.any(
      day => day <= judged and are_colleagues_on(directory, miss.own, miss.other, day)
    )
  }
}

test "when no tie is still to begin, the day to wait for is the first that has a panel" (
  seed: u32,
) {
  var rng = random.new(seed)
  directory = random_directory(edit rng)
  brief = Brief { authors: [0], subjects, allows_generalists: true }
  review = Review(directory, Register {}, brief, one_day(day_in(months, 1)))
  if not review.panels.is_empty() { return }

  // From here on ties only lapse, so a day that has a panel is never followed by one that hasn't.
  ahead = calendar.filter(day => review.days.first < day).map(one_day)
  first =
    ahead.partition_point(days => model_panels(directory, review.register, brief, days).is_empty())
  expect waiting.next_opening(review) == ahead.get(first)
}

fn same_length(days: Days, first: Date) -> Days {
  var last = first
  for _ in days.first.through(days.last)[1..] { last = day_after(last) }

  Days { first, last }
}

test "from any review date, the day to wait for is the first that has a panel" (seed: u32) {
  var rng = random.new(seed)
  var directory = random_directory(edit rng)

  // With few people and many ties, one that begins during the wait is likely to be in the way.
  for id in 0..people {
    directory.people[id] = Person { name: "P{id}", subjects, is_available: id < 5 }
  }

  for _ in 0..10 {
    members = List.filled_by(2, _ => rng.below(5))
    period = random_period(edit rng)
    if period.until is none { continue }
    directory.joint_work.push(JointWork { title: "a paper", members, period })
  }

  brief = Brief { authors: [0], subjects }
  wanted = random_days(edit rng)
  review = Review(directory, random_register(edit rng, wanted), brief, wanted)
  if not review.panels.is_empty() { return }

  // A panel can only appear on the day after something has stopped counting.
  lapses = declarations.all(directory).filter_map(it => {
    day_after(last_counting_day(try it.period().until, it.kind().months(directory.policy)))
  })

  endings = review.register.appointments.map(it => day_after(it.days.last))
  first = (lapses + endings).sorted()
    .map(day => same_length(review.days, day))
    .first_where(
      days => review.days.first < days.first
        and not model_panels(directory, review.register, brief, days).is_empty()
    )
  expect waiting.next_opening(review) == first
}

test "a coming tie is found for just those whom the model ties later, with its first day" (
  seed: u32,
) {
  var rng = random.new(seed)
  directory = random_directory(edit rng)
  review = Review(directory, Register {}, Brief {}, random_days(edit rng))
  found =
    List.filled_by(people, a => List.filled_by(people, b => coming_tie(review, a, b)?.first_day))
  expect found == model_coming(directory, review.days)
}

test "a conflict is dated from the review's first day on which the model has it" (seed: u32) {
  var rng = random.new(seed)
  directory = random_directory(edit rng)
  days = random_days(edit rng)
  by_day = days.first.through(days.last).map(day => (day, model_tied(directory, one_day(day))))
  for a in 0..people {
    for b in 0..people {
      expect first_conflict(directory, a, b, days)?.first_day
        == by_day.first_where(it => it.1[a][b]).map(it => it.0)
    }
  }
}

test "the changes in someone's way are those that the model finds" (seed: u32) {
  var rng = random.new(seed)
  days = random_days(edit rng)
  register = random_register(edit rng, days)
  for id in 0..people {
    expect in_the_way(register, id, days).map(it => it.title)
      == model_in_the_way(register, id, days)
  }
}

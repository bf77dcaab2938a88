// Compares the rules with a slow, plain model of the brief, on random directories. The model counts
// in whole months, so every date here is the first of one. It shares no logic with the rules.
import random
import time { Date }
import ./dead_ends
import ./directory { Directory, Job, JointWork, Mentorship, Person, Policy, Subject }
import ./panels { Brief }
import ./period { Period }
import ./review { Review }
import ./takeovers { Takeover }

const people = 10
const months = 24
const subjects: List<Subject> = [:parsers, :privacy, :protocols]

fn first_of(month: Int) -> Date {
  Date.of(2025 + month / 12, month % 12 + 1, 1) else panic("every month has a first day")
}

fn random_period(edit rng: random.Rng) -> Period {
  from = rng.below(months)
  Period {
    from: first_of(from),
    until: if rng.below(3) > 0 { first_of(from + rng.below(9)) } else { none },
  }
}

fn random_directory(edit rng: random.Rng) -> Directory {
  var made = Directory {
    policy: Policy { employer: rng.below(6), joint_work: rng.below(6), mentoring: rng.below(6) },
  }

  for id in 0..people {
    made.people[id] = Person {
      name: "P{id}",
      subjects: subjects.filter(_ => rng.below(5) < 2),
      is_available: rng.below(12) > 0,
    }
  }

  for _ in 0..16 {
    made.jobs.push(Job {
      person: rng.below(people),
      employer: "C{rng.below(6)}",
      period: random_period(edit rng),
    })
  }

  for _ in 0..3 {
    members = List.filled_by(3, _ => rng.below(people))
    made.joint_work.push(JointWork { title: "a paper", members, period: random_period(edit rng) })
    made.mentorships.push(Mentorship {
      mentor: rng.below(people),
      mentee: rng.below(people),
      period: random_period(edit rng),
    })

    made.takeovers.push(Takeover {
      bought: "C{rng.below(6)}",
      buyer: "C{rng.below(6)}",
      date: first_of(rng.below(months)),
    })
  }

  made
}

fn group_of(directory: Directory, company: Str, day: Date) -> Set<Text> {
  var group = Set<Text>()
  group.add(company)
  for _ in directory.takeovers {
    for sale in directory.takeovers {
      if sale.date <= day and (group.has(sale.bought) or group.has(sale.buyer)) {
        group.add(sale.bought)
        group.add(sale.buyer)
      }
    }
  }

  group
}

fn is_on(period: Period, day: Date) -> Bool {
  not (day < period.from or (period.until is some(end) and end < day))
}

fn model_tied(directory: Directory, a: Int, b: Int, now: Int) -> Bool {
  for month in 0..=now {
    (day, age) = (first_of(month), now - month)
    jobs = directory.jobs.filter(job => is_on(job.period, day))
    were_colleagues = jobs.any(
      x => x.person == a
        and jobs.any(y => y.person == b and group_of(directory, x.employer, day).has(y.employer))
    )
    were_partners = directory.joint_work.any(
      it => is_on(it.period, day) and it.members.has(a) and it.members.has(b)
    )
    mentored = directory.mentorships.any(
      it => is_on(it.period, day) and [(a, b), (b, a)].has((it.mentor, it.mentee))
    )
    if were_colleagues and age <= directory.policy.employer { return true }
    if were_partners and age <= directory.policy.joint_work { return true }
    if mentored and age <= directory.policy.mentoring { return true }
  }

  false
}

fn model_panels(directory: Directory, brief: Brief, now: Int) -> List<List<Int>> {
  tied = List.filled_by(
    people,
    a => List.filled_by(people, b => a != b and model_tied(directory, a, b, now)),
  )
  var trios = List<List<Int>>()
  for a in 0..people {
    for b in a + 1..people {
      for c in b + 1..people { trios.push([a, b, c]) }
    }
  }

  trios.filter(trio => {
    members = trio.filter_map(id => directory.people.get(id))
    trio.all(a => not brief.authors.has(a) and (trio + brief.authors).all(b => not tied[a][b]))
      and members.all(
        it => it.is_available and (brief.allows_generalists or not it.subjects.is_empty())
      )
      and subjects.all(subject => members.any(it => it.subjects.has(subject)))
  })
}

fn expect_true_explanation(review: Review, id: Int) {
  match dead_ends.explain(review, id) {
    :last_seat(missing) => expect not missing.is_empty()
    :no_expert_left(_, blocked) => expect blocked.all(other => review.tied.has((id, other)))
    :too_few_partners(partners) => expect review.seated.size + 1 + partners.size < 3
    :too_much_to_cover(missing, seats) => expect missing.size > seats
    :partners_are_tied(first, second) => expect review.tied.has((first, second))
  }
}

test "the offers agree with the model after every pick" (seed: u32) {
  var rng = random.new(seed)
  directory = random_directory(edit rng)
  brief = Brief { authors: [0, rng.below(2)], subjects, allows_generalists: rng.below(2) == 0 }
  now = rng.below(months)
  var review = Review(directory, brief, first_of(now))
  var panels = model_panels(directory, brief, now)
  everyone = directory.people.keys()
  loop {
    offered = everyone.filter(id => not review.seated.has(id) and panels.any(it => it.has(id)))
    expect review.panels.map(panel => panel.members()) == panels
    expect everyone.filter(id => review.standing(id) == :offered) == offered
    for id in everyone {
      if review.standing(id) == :excluded(:dead_end) { expect_true_explanation(review, id) }
    }

    if offered.is_empty() { break }
    pick = offered[rng.below(offered.size)]
    expect review.seat(pick)
    panels.retain(panel => panel.has(pick))
  }
}

// Whether a change that has no panel would get one by waiting for ties to lapse, or panels to end.
import time { Date }
import ./days { Days }
import ./directory { Directory, Months, PersonId }
import ./panels { Panel, is_panel }
import ./period { Period }
import ./register { Register }
import ./review { Review }
import ./workload { in_the_way }

// The first days on which a review of this length has a panel. A real review decides, since a tie
// may begin during the wait.
pub fn next_opening(review: Review) -> Days? {
  claim if result is some(days) {
    days.count() == review.days.count() and any panel: Panel {
      is_panel(review.directory, review.register, review.brief, days, panel)
    }
  }

  later = Review(
    review.directory,
    review.register,
    review.brief,
    try review.days.moved_to(try earliest_hope(review)),
  )
  if later.panels.is_empty() { return next_opening(later) }

  // Naming the panel saves the prover a long search.
  prove later.panels.has(later.panels[0])
    and is_panel(review.directory, review.register, review.brief, later.days, later.panels[0])
  later.days
}

// The first day by which some trio's present ties will all have lapsed, and each of them has had
// room for the review. No panel can form sooner.
fn earliest_hope(review: Review) -> Date? {
  free_from = lapse_days(review)
  room_from = Map.of(review.directory.people.keys(), id => (id, first_room(review, id)))
  trios = Review(lasting(review.directory), Register {}, review.brief, review.days).panels
  trios
    .filter_map(trio => {
      room =
        max(try room_from[trio.first], max(try room_from[trio.second], try room_from[trio.third]))
      max(room, day_when_free(review, trio.members(), free_from))
    })
    .min()
}

// The first day on which someone could begin a review of this length without being busy.
fn first_room(review: Review, id: PersonId) -> Date? {
  if not review.busy.has(id) { return review.days.first }
  own = review.register.appointments.filter(it => it.counts_for(id))
  starts = own.filter_map(it => it.days.last.plus_days(1)).filter(day => review.days.first < day)
  starts.sorted().first_where(
    day => review.days.moved_to(day) is some(days)
      and in_the_way(review.register, id, days).is_empty()
  )
}

// Keeps only the declarations whose ties will never lapse.
fn lasting(directory: Directory) -> Directory {
  policy = directory.policy
  Directory {
    ..directory,
    jobs: directory.jobs.filter(it => lapse_day(it.period, policy.employer) is none),
    joint_work: directory.joint_work.filter(it => lapse_day(it.period, policy.joint_work) is none),
    mentorships: directory.mentorships.filter(it => lapse_day(it.period, policy.mentoring) is none),
  }
}

// The first day on which it no longer counts. That's none if it has no end, or the calendar ends
// first.
fn lapse_day(period: Period, months: Months) -> Date? {
  last = try (try period.until).plus_months(months)
  last.plus_days(1)
}

type LapseDays = Map<(PersonId, PersonId), Date>

fn lapse_days(review: Review) -> LapseDays {
  var days: LapseDays = Map()
  for tie in review.ties {
    free = lapse_day(tie.period, tie.kind().months(review.directory.policy)) else continue
    people = tie.people()
    for pair in people.flat_map(a => people.filter(b => b != a).map(b => (a, b))) {
      days[pair] = max(free, days.get(pair) else free)
    }
  }

  days
}

fn day_when_free(review: Review, members: [PersonId], free_from: LapseDays) -> Date {
  var latest = review.days.first
  for other in review.brief.authors + members {
    for id in members { latest = max(latest, free_from.get((id, other)) else latest) }
  }

  latest
}

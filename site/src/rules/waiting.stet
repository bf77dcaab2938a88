// Whether a change that has no panel would get one by waiting for ties to lapse.
import time { Date }
import ./directory { Directory, PersonId }
import ./panels { Panel, is_panel }
import ./review { Review }

// Each try is a whole search. One fails only if a tie that's yet to begin gets in the way.
const most_tries = 8

// Proposes the days on which some trio's ties will all have lapsed, and lets a real review decide.
pub fn next_opening(review: Review) -> Date? {
  claim if result is some(day) {
    any panel: Panel { is_panel(review.directory, review.brief, day, panel) }
  }

  free_from = lapse_days(review)
  var days = Set<Date>()
  for panel in Review(open_ended(review.directory), review.brief, review.today).panels {
    days.add(day_when_free(review, panel.members(), free_from))
  }

  soonest = days.keys().sorted()[..min(days.size, most_tries)]
  soonest.first_where(day => has_panel_on(review, day))
}

fn has_panel_on(review: Review, day: Date) -> Bool {
  claim if result {
    any panel: Panel { is_panel(review.directory, review.brief, day, panel) }
  }

  panels = Review(review.directory, review.brief, day).panels

  // Naming the panel saves the prover a long search.
  prove panels.is_empty()
    or (panels.has(panels[0]) and is_panel(review.directory, review.brief, day, panels[0]))
  not panels.is_empty()
}

// Keeps only the declarations whose ties will never lapse.
fn open_ended(directory: Directory) -> Directory {
  Directory {
    ..directory,
    jobs: directory.jobs.filter(job => job.period.until is none),
    joint_work: directory.joint_work.filter(work => work.period.until is none),
    mentorships: directory.mentorships.filter(pair => pair.period.until is none),
  }
}

type LapseDays = Map<(PersonId, PersonId), Date>

fn lapse_days(review: Review) -> LapseDays {
  var days: LapseDays = Map()
  for tie in review.ties {
    last = tie.counts_through(review.directory.policy) else continue
    free = last.plus_days(1) else continue
    people = tie.people()
    for pair in people.flat_map(a => people.filter(b => b != a).map(b => (a, b))) {
      days[pair] = max(free, days.get(pair) else free)
    }
  }

  days
}

fn day_when_free(review: Review, members: [PersonId], free_from: LapseDays) -> Date {
  var latest = review.today
  for other in review.brief.authors + members {
    for id in members { latest = max(latest, free_from.get((id, other)) else latest) }
  }

  latest
}

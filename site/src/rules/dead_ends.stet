// Explains why no panel can be built round someone who has no conflict of their own. This only
// explains: review.stet has already decided.
import ./directory { PersonId, Subject }
import ./panels { bar, panel_size }
import ./review { Review }

pub type DeadEnd =
  // They would take the last seat, and these would be left uncovered.
  | last_seat(missing: List<Subject>)
  // Nobody who could sit with them knows this. `blocked` do, but are tied to them.
  | no_expert_left(subject: Subject, blocked: List<PersonId>)
  | too_few_partners(partners: List<PersonId>)
  // Each of these has an expert left, but it would take more than the seats that remain.
  | too_much_to_cover(missing: List<Subject>, seats: Int)
  // Every pair who would cover the rest is tied, as these two are.
  | partners_are_tied(first: PersonId, second: PersonId)

// The change's subjects that none of these people knows.
pub fn uncovered(review: Review, people: [PersonId]) -> List<Subject> {
  review.brief.subjects.filter(subject => not people.any(id => review.directory.knows(id, subject)))
}

// Those who could review the change, and aren't in this group or tied to it.
pub fn partners_for(review: Review, group: [PersonId]) -> List<PersonId> {
  review.directory.people.keys().filter(id => {
    is_eligible = bar(review.directory, review.brief, review.tied, id) is none
    is_eligible and not group.has(id) and not review.is_tied_to_any(id, group)
  })
}

pub fn explain(review: Review, id: PersonId) -> DeadEnd {
  group = review.seated + [id]
  seats = panel_size - group.size
  missing = uncovered(review, group)
  if seats == 0 { return :last_seat(missing) }

  partners = partners_for(review, group)
  for subject in missing {
    if partners.any(other => review.directory.knows(other, subject)) { continue }
    experts = partners_for(review, review.seated).filter(it => review.directory.knows(it, subject))
    return :no_expert_left(subject, experts)
  }

  if partners.size < seats { return :too_few_partners(partners) }
  if seats == 2 and covering_pair(review, group, partners) is some((first, second)) {
    return :partners_are_tied(first, second)
  }

  :too_much_to_cover(missing, seats)
}

fn covering_pair(review: Review, group: [PersonId], partners: [PersonId]) -> (PersonId, PersonId)? {
  for at, first in partners {
    missing = uncovered(review, copy group + [first])
    for second in partners[at + 1..] {
      if missing.all(subject => review.directory.knows(second, subject)) { return (first, second) }
    }
  }

  none
}

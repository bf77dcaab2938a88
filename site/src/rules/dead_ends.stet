// Explains why no panel can be built round someone who has no conflict of their own. This only
// explains: review.stet has already decided.
import ./conflict_rule { are_in_conflict, conflicts_are_mutual }
import ./directory { PersonId, Subject }
import ./panels { Panel, bar, has_subject, is_panel, may_review, panel_size }
import ./review { Review, the_seated_are_independent }

pub type DeadEnd =
  // They would take the last seat, and these would be left uncovered.
  | last_seat(missing: List<Subject>)
  // Nobody who could sit with them knows this. `blocked` do, but are tied to them.
  | no_expert_left(subject: Subject, blocked: List<PersonId>)
  | too_few_partners(partners: List<PersonId>)
  // Each of these has an expert left, but it would take more than the seats that remain.
  | too_much_to_cover(missing: List<Subject>, seats: Int)
  // Every pair who would cover the rest is tied, as these two are.
  | partners_are_tied(first: PersonId, second: PersonId)

spec fn is_dead_end(review: Review, id: PersonId) -> Bool {
  review.brief.is_ready(review.directory) and review.standing(id) == :excluded(:dead_end)
}

spec fn is_missing(review: Review, people: [PersonId], subject: Subject) -> Bool {
  review.brief.subjects.has(subject)
    and every id in people { not has_subject(review.directory, id, subject) }
}

spec fn lists_missing(review: Review, people: [PersonId], missing: [Subject]) -> Bool {
  every subject: Subject { missing.has(subject) == is_missing(review, people, subject) }
}

spec fn could_join(review: Review, group: [PersonId], id: PersonId) -> Bool {
  may_review(review.directory, review.register, review.brief, review.days, id)
    and every other in group {
      id != other and not are_in_conflict(review.directory, id, other, review.days)
    }
}

// Whether these two know all that the group doesn't. They may be the same person.
spec fn finish(review: Review, group: [PersonId], a: PersonId, b: PersonId) -> Bool {
  every subject in review.brief.subjects {
    has_subject(review.directory, a, subject)
      or has_subject(review.directory, b, subject)
      or not is_missing(review, group, subject)
  }
}

spec fn finishing_pairs_are_tied(review: Review, group: [PersonId]) -> Bool {
  every a: PersonId {
    every b: PersonId {
      if could_join(review, group, a)
          and could_join(review, group, b)
          and a != b
          and finish(review, group, a, b) {
        are_in_conflict(review.directory, a, b, review.days)
      }
    }
  }
}

// What each explanation tells the secretary. `group` is this person and those who are seated.
spec fn is_true(review: Review, id: PersonId, group: [PersonId], cause: DeadEnd) -> Bool {
  match cause {
    :last_seat(missing) =>
      group.size == 3 and not missing.is_empty() and lists_missing(review, group, missing)
    :no_expert_left(subject, blocked) => is_missing(review, group, subject)
      and (every other: PersonId {
        blocked.has(other)
          == (could_join(review, review.seated, other)
            and has_subject(review.directory, other, subject))
      })
      and every other in blocked { are_in_conflict(review.directory, other, id, review.days) }
    :too_few_partners(partners) => group.size + partners.size < 3
      and every other: PersonId { partners.has(other) == could_join(review, group, other) }
    :too_much_to_cover(missing, seats) => group.size + seats == 3
      and lists_missing(review, group, missing)
      and every a: PersonId {
        every b: PersonId {
          if could_join(review, group, a)
              and could_join(review, group, b)
              and (a != b) == (seats == 2) {
            not finish(review, group, a, b)
          }
        }
      }
    :partners_are_tied(a, b) => could_join(review, group, a)
      and could_join(review, group, b)
      and a != b
      and finish(review, group, a, b)
      and finishing_pairs_are_tied(review, group)
  }
}

// The change's subjects that none of these people knows.
pub fn uncovered(review: Review, people: [PersonId]) -> List<Subject> {
  claim lists_missing(review, people, result)

  review.brief.subjects.filter(subject => not people.any(id => review.directory.knows(id, subject)))
}

// Those who could review the change, and aren't in this group or tied to it.
pub fn partners_for(review: Review, group: [PersonId]) -> List<PersonId> {
  claim if review.brief.is_ready(review.directory) {
    every id: PersonId { result.has(id) == could_join(review, group, id) }
  }

  claim result.all_distinct(id => id)

  review.directory.people.keys().filter(id => is_partner(review, group, id))
}

fn is_partner(review: Review, group: [PersonId], id: PersonId) -> Bool {
  claim if review.brief.is_ready(review.directory) { result == could_join(review, group, id) }

  is_eligible = bar(review.directory, review.brief, review.tied, review.busy, id) is none
  is_eligible and not group.has(id) and not review.is_tied_to_any(id, group)
}

pub fn explain(review: Review, id: PersonId) -> DeadEnd {
  claim if is_dead_end(review, id) { is_true(review, id, review.seated + [id], result) }

  proof the_last_seat_leaves_a_subject(review, id)
  proof no_one_partner_finishes(review, id)
  proof only_tied_pairs_finish(review, id)
  group = review.seated + [id]
  seats = panel_size - group.size
  missing = uncovered(review, group)
  if seats == 0 { return :last_seat(missing) }

  partners = partners_for(review, group)
  for subject in missing {
    if partners.any(other => review.directory.knows(other, subject)) { continue }
    experts = partners_for(review, review.seated).filter(it => review.directory.knows(it, subject))
    return :no_expert_left(subject, experts)
  }

  if partners.size < seats { return :too_few_partners(partners) }
  if seats == 2 and covering_pair(review, group, partners) is some((first, second)) {
    return :partners_are_tied(first, second)
  }

  :too_much_to_cover(missing, seats)
}

fn covering_pair(review: Review, group: [PersonId], partners: [PersonId]) -> (PersonId, PersonId)? {
  claim if result is some((a, b)) {
    partners.has(a)
      and partners.has(b)
      and finish(review, group, a, b)
      and (a != b or not partners.all_distinct(id => id))
  }

  claim if result is none {
    every a in partners {
      every b in partners { a == b or not finish(review, group, a, b) }
    }
  }

  for at, first in partners {
    invariant every i in 0..at {
      every j in i + 1..partners.size { not finish(review, group, partners[i], partners[j]) }
    }

    missing = uncovered(review, copy group + [first])
    for done, second in partners[at + 1..] {
      invariant every j in at + 1..at + 1 + done { not finish(review, group, first, partners[j]) }

      prove finish(review, group, first, second)
        == every subject in missing { has_subject(review.directory, second, subject) }
      if missing.all(subject => review.directory.knows(second, subject)) { return (first, second) }
    }
  }

  none
}

proof fn the_last_seat_leaves_a_subject(review: Review, id: PersonId) {
  claim if is_dead_end(review, id) and review.seated.size == 2 {
    any subject in review.brief.subjects { is_missing(review, review.seated + [id], subject) }
  }

  if is_dead_end(review, id) and review.seated is [a, b] {
    the_seated_are_independent(review)
    conflicts_are_mutual(review.directory, review.days)
    the_trio_misses_a_subject(review, id, a, b)
  }
}

proof fn no_one_partner_finishes(review: Review, id: PersonId) {
  claim every other: PersonId {
    if is_dead_end(review, id)
        and review.seated.size == 1
        and could_join(review, review.seated + [id], other) {
      not finish(review, review.seated + [id], other, other)
    }
  } by {
    the_seated_are_independent(review)
    conflicts_are_mutual(review.directory, review.days)
    the_trio_misses_a_subject(review, id, review.seated[0], other)
  }
}

proof fn only_tied_pairs_finish(review: Review, id: PersonId) {
  claim if is_dead_end(review, id) and review.seated.is_empty() {
    finishing_pairs_are_tied(review, review.seated + [id])
  }

  prove every a: PersonId {
    every b: PersonId {
      if is_dead_end(review, id)
          and review.seated.is_empty()
          and could_join(review, [id], a)
          and could_join(review, [id, a], b) {
        not finish(review, [id], a, b)
      }
    }
  } by {
    the_trio_misses_a_subject(review, id, a, b)
  }
}

// If these three covered every subject they'd be a panel, and it would be no dead end.
proof fn the_trio_misses_a_subject(review: Review, id: PersonId, a: PersonId, b: PersonId) {
  require is_dead_end(review, id) and could_join(review, [id], a) and could_join(review, [id, a], b)
  require every other in review.seated { other == a or other == b }
  claim not finish(review, [id], a, b)

  conflicts_are_mutual(review.directory, review.days)
  prove not is_panel(review.directory, review.register, review.brief, review.days, Panel {
    first: id,
    second: a,
    third: b,
  })
}

// Says why someone is, or isn't, offered.
import ./rules/conflict_rule { are_in_conflict }
import ./rules/dead_ends
import ./rules/directory { PersonId }
import ./rules/first_conflict { first_conflict }
import ./rules/panels { Reason, panel_size }
import ./rules/review { Review, a_conflict_always_excludes }
import ./rules/sitting { Sitting }
import ./rules/ties { Tie, is_declared }
import ./rules/workload { in_the_way }
import ./wording

pub table heading(reason: Reason) -> Str {
  :tied_to_reviewer => "Tied to someone you picked"
  :dead_end         => "Can’t complete a panel"
  :panel_is_full    => "No seat left"
  :tied_to_author   => "Tied to an author"
  :author           => "Authors"
  :unavailable      => "Not available"
  :declined         => "Declined"
  :busy             => "Busy"
  :not_an_expert    => "Expert in other subjects"
}

// The authors, and then the picked reviewers, with whom this person has a conflict.
fn blockers(review: Review, id: PersonId) -> List<PersonId> {
  claim every other: PersonId {
    result.has(other)
      == ((review.brief.authors.has(other) or review.seated.has(other))
        and are_in_conflict(review.directory, id, other, review.days))
  }

  (review.brief.authors + review.seated).filter(other => review.tied.has((id, other)))
}

// The ties that rule this person out. An author is out whatever their ties are.
pub fn blocking_ties(review: Review, id: PersonId) -> List<Tie> {
  // Someone who's out for a tie is shown evidence, and nobody else is.
  claim result.is_empty()
    == (review.standing(id) is not :excluded(:tied_to_author | :tied_to_reviewer))
  claim every tie in result { is_evidence_against(review, id, tie) }

  if review.brief.authors.has(id) { return [] }
  others = blockers(review, id)
  found = others.flat_map(other => review.ties_between(id, other))
  prove every tie in found { is_evidence_against(review, id, tie) }
  if others.first() is some(other) {
    proof a_conflict_always_excludes(review, id, other)
  }

  var ties = List<Tie>()
  for at, tie in found {
    invariant ties.is_empty() == (at == 0)
    invariant every kept in ties { is_evidence_against(review, id, kept) }

    if not ties.has(tie) { ties.push(tie) }
  }

  ties
}

spec fn is_evidence_against(review: Review, id: PersonId, tie: Tie) -> Bool {
  is_declared(review.directory, tie)
    and tie.counts(review.directory.policy, review.days)
    and any other in review.brief.authors + review.seated { tie.joins(id, other) }
}

pub fn verdict(review: Review, id: PersonId) -> Text {
  if not review.brief.is_ready(review.directory) {
    return "The change needs its authors and subjects first."
  }

  match review.standing(id) {
    :seated => "On the panel."
    :offered => "In {review.panels_with(id).with_commas()} of {review.panels.size.with_noun("panel", "panels")}."
    :excluded(:author) => "Wrote this change."
    :excluded(:tied_to_author | :tied_to_reviewer) => "{tied_to(review, id, blockers(review, id))}."
    :excluded(:unavailable) => "Isn’t taking reviews at present."
    :excluded(:declined) => "Has declined this change."
    :excluded(:busy) => {
      titles = in_the_way(review.register, id, review.days).map(it => "“{it.title}”")
      "Busy with {wording.list(titles)}."
    }
    :excluded(:not_an_expert) => "Knows none of this change’s subjects."
    :excluded(:panel_is_full) => "Has no conflict, but all three seats are taken."
    :excluded(:dead_end) => dead_end(review, id)
  }
}

// As `verdict`, for a change whose panel may have been appointed.
pub fn verdict_in(sitting: Sitting, id: PersonId) -> Text {
  review = sitting.review
  if sitting.appointment is none { return verdict(review, id) }
  match sitting.standing(id) {
    :seated => "On the appointed panel."
    :excluded(:author) => "Wrote this change."
    :excluded(:tied_to_author | :tied_to_reviewer) => {
      others = (review.brief.authors + sitting.seated()).filter(it => review.tied.has((id, it)))
      "{tied_to(review, id, others)}."
    }
    else => "Its panel has been appointed."
  }
}

// Empty, unless their conflict begins in mid-review.
fn onset(review: Review, a: PersonId, b: PersonId) -> Text {
  if review.days.count() == 1 { return "" }
  match first_conflict(review.directory, a, b, review.days) {
    some(it) if review.days.first < it.first_day => " from {wording.day(it.first_day)}"
    else => ""
  }
}

fn tied_to(review: Review, id: PersonId, others: [PersonId]) -> Text {
  onsets = others.map(other => (other, onset(review, id, other)))
  from_the_start = onsets.filter(it => it.1.is_empty()).map(it => it.0)
  var parts = onsets.filter(it => not it.1.is_empty()).map(it => review.directory.name(it.0) + it.1)
  if not from_the_start.is_empty() {
    parts.insert(0, wording.names(review.directory, from_the_start))
  }

  "Tied to {parts.join(", and to ")}"
}

fn dead_end(review: Review, id: PersonId) -> Text {
  directory = review.directory
  match dead_ends.explain(review, id) {
    :last_seat(missing) =>
      "Would take the last seat and leave {wording.subjects(missing)} uncovered."
    :no_expert_left(subject, []) =>
      "Nobody who could join them knows {wording.subjects([subject])}."
    :no_expert_left(subject, blocked) => "{tied_to(review, id, blocked)}, and nobody else who’s left knows {wording.subjects([subject])}."
    :too_few_partners([]) => "Nobody who’s left could sit with them."
    :too_few_partners(partners) =>
      "Only {wording.names(directory, partners)} could sit with them, and a panel needs three."
    :too_much_to_cover(missing, 1) => "Would leave one seat for {wording.subjects(missing)}, and nobody who could take it knows that much."
    :too_much_to_cover(missing, _) =>
      "No two people who could join them cover {wording.subjects(missing)}."
    :partners_are_tied(first, second) => "Every pair who could finish the panel is tied, as {wording.names(directory, [first, second])} are{onset(review, first, second)}."
  }
}

// Why a change has no panel at all.
pub fn impasse(review: Review) -> Text {
  eligible = dead_ends.partners_for(review, [])
  missing = dead_ends.uncovered(review, eligible)
  if not missing.is_empty() {
    some_would = review.directory.people.keys().any(
      id => review.standing(id) is :excluded(:declined | :busy)
        and missing.any(subject => review.directory.knows(id, subject))
    )
    others = if some_would { ", apart from those who have declined or are busy" } else { "" }
    return "Nobody who’s available and independent of the authors covers {wording.subjects(missing)}{others}."
  }

  if eligible.size < panel_size {
    return "Only {wording.names(review.directory, eligible)} could review it, and a panel needs three."
  }

  "{eligible.size} people could review it, but any three of them have a tie or miss a subject."
}

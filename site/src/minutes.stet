// The record of a complete panel: who covers what, and what was found between each pair.
import time { Date }
import ./rules/coming_ties { a_cause_names_both, coming_tie, will_come_into_conflict }
import ./rules/declarations { nothing_names }
import ./rules/directory { PersonId }
import ./rules/near_misses { near_misses }
import ./rules/register { Appointment }
import ./rules/review { Review }
import ./rules/sitting { ClearedPanel }
import ./wording

pub table Finding | words: Str {
  clear           | "no conflict"
  coming          | "no conflict yet"
  unchecked       | "not checked"
}

// The notes are on what was found between two people, and why it doesn't count. If there are none,
// the page says "No tie found".
pub data Clearance { key pair: Text, finding: Finding, notes: List<Text> }

pub fn clearances(panel: ClearedPanel) -> List<Clearance> {
  panel.pairs().map(((a, b)) => clearance_of(panel.review, a, b, panel.today))
}

fn clearance_of(review: Review, a: PersonId, b: PersonId, today: Date) -> Clearance {
  claim (result.finding == :unchecked)
    == (nothing_names(review.directory, a) or nothing_names(review.directory, b))
  claim (result.finding == :coming) == will_come_into_conflict(review.directory, a, b, review.days)
  claim result.finding == :clear or not result.notes.is_empty()

  directory = review.directory
  pair = wording.names(directory, [a, b])
  if coming_tie(review, a, b) is some(tie) {
    proof a_cause_names_both(directory, a, b, tie.cause)
    return Clearance {
      pair,
      finding: :coming,
      notes: [wording.coming_tie(directory, tie)] + notes(review, a, b, today),
    }
  }

  undeclared = [a, b].filter(id => nothing_names(directory, id))
  if not undeclared.is_empty() {
    note = "Nothing has been declared for {wording.names(directory, undeclared)}."
    return Clearance { pair, finding: :unchecked, notes: [note] }
  }

  Clearance { pair, finding: :clear, notes: notes(review, a, b, today) }
}

fn notes(review: Review, a: PersonId, b: PersonId, today: Date) -> List<Text> {
  directory = review.directory
  ties = review.ties.filter(tie => tie.joins(a, b)).map(tie => {
    outlook = wording.outlook(directory, tie, review.days, today)
    "{wording.evidence(directory, tie, today)} {outlook}."
  })

  misses = near_misses(review, a).filter(miss => miss.other.person == b)
  ties + misses.map(miss => wording.near_miss(directory, miss, today))
}

pub fn duty(review: Review, id: PersonId) -> Text {
  known = review.brief.subjects.filter(subject => review.directory.knows(id, subject))
  if known.is_empty() { "sits as a generalist" } else { "covers {wording.subjects(known)}" }
}

// What the council has to know before it relies on the panel.
pub fn cautions(panel: ClearedPanel) -> List<Text> {
  var found = panel.unchecked().map(
    id => "{panel.review.directory.name(id)} has declared nothing, so their ties couldn’t be checked."
  )
  if panel.not_before is some(day) {
    found.push("The review mustn’t begin before {wording.day(day)}.")
  }

  found
}

pub fn as_text(panel: ClearedPanel, appointed_on: Date? = none) -> Text {
  review = panel.review
  directory = review.directory
  var text = "Review panel for “{panel.title}”\n"
  text += "Written by {wording.names(directory, review.brief.authors)}\n"
  if appointed_on is some(day) {
    text += "Appointed on {wording.day(day)}, for a review {wording.when(review.days)}\n"
  }

  text += "\nReviewers\n"
  for id in review.seated { text += "- {directory.name(id)} {duty(review, id)}\n" }

  for caution in cautions(panel) { text += "\n{caution}\n" }

  text += "\nDeclared ties, {wording.judged(review.days)}\n"
  for clearance in clearances(panel) {
    text += "- {clearance.pair}: {clearance.finding.words}.\n"
    for note in clearance.notes { text += "  {note}\n" }
  }

  "{text}\n{wording.lapse_periods(directory.policy)}\n"
}

// The record as it was kept, which ends with a line break, and then a line for each extension.
pub fn with_extensions(appointment: Appointment) -> Text {
  lines = appointment.extensions.map(
    it => "Extended on {wording.day(it.made_on)}: the last day is now {wording.day(it.last_day)}.\n"
  )
  appointment.record + lines.join("")
}

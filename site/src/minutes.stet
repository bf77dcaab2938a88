// The record of a complete panel: who covers what, and what was found between each pair.
import ./rules/directory { PersonId }
import ./rules/near_misses { near_misses }
import ./rules/review { Review }
import ./rules/sitting { ClearedPanel }
import ./wording

// The notes are on what was found between two people, and why it doesn't count.
pub data Clearance { key pair: Text, notes: List<Text> }

pub fn clearances(panel: ClearedPanel) -> List<Clearance> {
  panel.pairs().map(((a, b)) => Clearance {
    pair: wording.names(panel.review.directory, [a, b]),
    notes: notes(panel.review, a, b),
  })
}

fn notes(review: Review, a: PersonId, b: PersonId) -> List<Text> {
  directory = review.directory
  ties = review.ties.filter(tie => tie.joins(a, b)).map(tie => {
    "{wording.evidence(directory, tie)} {wording.outlook(tie, directory.policy, review.today)}."
  })

  ties + near_misses(review, a).filter(miss => miss.other.person == b).map(wording.near_miss)
}

pub fn duty(review: Review, id: PersonId) -> Text {
  known = review.brief.subjects.filter(subject => review.directory.knows(id, subject))
  if known.is_empty() { "sits as a generalist" } else { "covers {wording.subjects(known)}" }
}

// What the council has to know before it relies on the panel.
pub fn cautions(panel: ClearedPanel) -> List<Text> {
  day = panel.not_before else return []
  ["The review mustn’t begin before {wording.day(day)}."]
}

pub fn as_text(panel: ClearedPanel) -> Text {
  review = panel.review
  directory = review.directory
  var text = "Review panel for “{panel.title}”\n"
  text += "Written by {wording.names(directory, review.brief.authors)}\n\nReviewers\n"
  for id in review.seated { text += "- {directory.name(id)} {duty(review, id)}\n" }

  for caution in cautions(panel) { text += "\n{caution}\n" }

  text += "\nDeclared ties, as of {wording.day(review.today)}\n"
  for clearance in clearances(panel) {
    text += "- {clearance.pair}: no conflict.\n"
    for note in clearance.notes { text += "  {note}\n" }
  }

  "{text}\n{wording.lapse_periods(directory.policy)}\n"
}

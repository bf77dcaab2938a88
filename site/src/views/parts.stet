// Small pieces that several screens use.
import ../desk
import ../rules/directory { PersonId }
import ../rules/ties { Tie }
import ../spotlight
import ../wording

// A name that opens its dossier.
pub view Name(id: PersonId) {
  <button class="plain name" on.click={spotlight.open(id)}>{desk.directory.name(id)}</button>
}

pub view DeclineButton(id: PersonId) {
  // The card goes without hearing that the pointer has left it.
  fn decline() {
    spotlight.point_at(none)
    desk.decline(id)
  }

  <button
    class="link decline"
    aria-label="Mark declined: {desk.directory.name(id)}"
    on.click={decline()}
  >
    "Mark declined"
  </button>
}

// What someone knows, with the open change's subjects first and marked.
pub view Expertise(id: PersonId) {
  wanted = desk.change.brief.subjects
  person = desk.directory.people.get(id) else return

  <span class="tags">
    for subject in person.subjects.sorted_by(it => not wanted.has(it)) {
      <span class="tag" class.wanted={wanted.has(subject)}>{subject.label}</span>
    }
  </span>
}

// A tie that doesn't count during the review is muted, whether it has lapsed or is yet to.
pub view Evidence(tie: Tie) {
  policy = desk.directory.policy

  <p class="evidence tie-{tie.kind().name}" class.uncounted={not tie.counts(policy, desk.days)}>
    "{wording.evidence(desk.directory, tie, desk.today)} "
    <b>{wording.outlook(desk.directory, tie, desk.days, desk.today)}</b>
  </p>
}

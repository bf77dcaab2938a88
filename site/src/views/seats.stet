import avatar { Avatar }
import icons { Icon }
import ../desk
import ../rules/directory { PersonId }
import ../rules/panels { panel_size }
import ../wording
import ./parts { DeclineButton, Name }

pub view Seats() {
  <header>
    <h2>"The panel"</h2>
    <p
      id="summary"
      class.conflicted={desk.sitting.has_late_conflict()}
      role="status"
      class.idle={desk.review.panels.is_empty() and desk.sitting.appointment is none}
    >
      {desk.sitting.summary()}
    </p>
    if not desk.review.seated.is_empty() {
      <button class="link" on.click={desk.keep_picks([])}>"Start over"</button>
    }
  </header>
  <ol class="seats" tabindex="-1">
    for id in desk.sitting.seated() { <Seat id={id}/> }
    for taken in desk.sitting.seated().size..panel_size {
      <li class="seat vacant">"Seat {taken + 1}"</li>
    }
  </ol>
  <Coverage/>
}

view Seat(id: PersonId) {
  name = desk.directory.name(id)

  <li class="seat taken">
    // A reviewer can leave the directory once their panel is over.
    if desk.directory.people.has(id) { <Avatar name={name}/><Name id={id}/> } else { {name} }
    if desk.sitting.appointment is none {
      <DeclineButton id={id}/>
      <button class="ghost icon small leave" aria-label="Unseat {name}" on.click={desk.unpick(id)}>
        <Icon name={icons.x}/>
      </button>
    }
  </li>
}

view Coverage() {
  <ul class="tags coverage" aria-label="Coverage">
    for subject in desk.change.brief.subjects {
      experts = desk.sitting.seated().filter(id => desk.directory.knows(id, subject))
      by = if experts.is_empty() { "nobody yet" } else { wording.names(desk.directory, experts) }
      <li class="tag" class.covered={not experts.is_empty()}>
        <Icon name={if experts.is_empty() { icons.circle_dashed } else { icons.check }}/>
        {subject.label}
        <span class="sr-only">" ({by})"</span>
      </li>
    }
  </ul>
}

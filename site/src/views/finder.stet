import ../desk
import ../reasons
import ./appointed { Appointed }
import ./candidates { Offered, RuledOut }
import ./change_form { ChangeForm }
import ./impasse { Impasse }
import ./record { Record }
import ./seats { Seats }
import ./tie_map { TieMap }

pub view Finder() {
  <div class="finder">
    <ChangeForm/>
    <aside class="paper" aria-label="The panel">
      <div class="paper part"><Seats/></div>
      <div class="paper part ring"><TieMap/></div>
    </aside>
    <div class="people" tabindex="-1">
      if desk.sitting.appointment is some(appointment) {
        <Appointed appointment={appointment}/>
      } else if desk.is_ready {
        <SetAside/>
        if desk.review.panels.is_empty() { <Impasse/> }
        if desk.sitting.cleared_panel() is some(panel) { <Record panel={panel}/> }
        <Offered/>
        <RuledOut/>
      } else {
        brief = desk.change.brief
        <p class="empty">{prompt(not brief.authors.is_empty(), not brief.subjects.is_empty())}</p>
      }
    </div>
  </div>
}

table prompt(has_authors: Bool, has_subjects: Bool) -> Str {
  false | false => "Enter the change’s authors and subjects to see who could review it."
  false | true  => "Enter the change’s authors, so that their ties can be checked."
  true  | false => "Choose at least one subject that the panel has to cover."
  true  | true  => "One of the authors isn’t in the directory, so their ties can’t be checked."
}

// Picks that were sound when they were made, until the change, the date or the directory changed.
view SetAside() {
  live dropped = desk.change.picks.filter(id => not desk.review.seated.has(id))

  if not @dropped.is_empty() {
    <div class="notice set-aside" role="alert">
      for id in @dropped {
        <p>
          <b>"{desk.directory.name(id)} has been unseated. "</b>{reasons.verdict(desk.review, id)}
        </p>
      }
      <button class="small" on.click={desk.keep_picks(desk.review.seated)}>"Dismiss"</button>
    </div>
  }
}

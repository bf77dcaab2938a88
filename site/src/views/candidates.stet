// Everyone who isn't seated is in just one of these two lists.
import avatar { Avatar }
import ../desk
import ../reasons
import ../rules/coming_ties { coming_tie }
import ../rules/declarations { nothing_names }
import ../rules/directory { PersonId }
import ../rules/panels { Reason }
import ../spotlight
import ../wording
import ./parts { DeclineButton, Evidence, Expertise, Name }

table seat_name(taken: Int) -> Str {
  0    => "first"
  1    => "second"
  else => "last"
}

pub view Offered() {
  // Those who have served least come first, and then those who leave the most choice.
  live offered = desk.everyone
    .filter(id => desk.review.is_offered(id))
    .sorted_by(id => (desk.register.times_appointed(id), -desk.review.panels_with(id)))

  if not @offered.is_empty() {
    <section aria-labelledby="offered">
      <hgroup class="section-title">
        <h2 id="offered">
          "{@offered.size} on offer for the {seat_name(desk.review.seated.size)} seat"
        </h2>
        <p>"Whoever you pick, the panel can be completed."</p>
      </hgroup>
      <ul class="offers">
        for id in @offered { <Offer id={id}/> }
      </ul>
    </section>
  }
}

// The card goes without hearing that the pointer has left it.
fn pick(id: PersonId) {
  spotlight.point_at(none)
  desk.pick(id)
}

view Offer(id: PersonId) {
  name = desk.directory.name(id)
  share = 100 * desk.review.panels_with(id) / max(desk.review.panels.size, 1)

  <li
    class="offer"
    on.pointerenter={spotlight.point_at(id)}
    on.pointerleave={spotlight.point_at(none)}
    on.focusin={spotlight.point_at(id)}
    on.focusout={spotlight.point_at(none)}
  >
    <header><Avatar name={name}/><Name id={id}/></header>
    <Expertise id={id}/>
    if nothing_names(desk.directory, id) { <p class="notice caution">"Nothing declared"</p> }
    for other in desk.review.brief.authors + desk.review.seated {
      <ComingTie id={id} other={other}/>
    }
    <footer>
      <div>
        <small class="verdict">{reasons.verdict(desk.review, id)}</small>
        <div class="share"><div style.width="{share}%"></div></div>
      </div>
      <button class="small pick" aria-label="Pick {name}" on.click={pick(id)}>"Pick"</button>
    </footer>
    <div class="remarks">
      <small class="served">{desk.register.times_appointed(id).with_noun("appointment")}</small>
      <DeclineButton id={id}/>
    </div>
  </li>
}

view ComingTie(id: PersonId, other: PersonId) {
  // This isn't worked out again for a pick or a new title, as it would be from `desk.review`.
  live found = coming_tie(desk.before_picks, id, other)

  tie = @found else return

  <p class="notice caution">
    "A tie with {desk.directory.name(other)} begins on {wording.day(tie.first_day)}."
  </p>
}

pub view RuledOut() {
  live standings = desk.everyone.map(id => (id, desk.review.standing(id)))

  <section aria-labelledby="ruled-out">
    <hgroup class="section-title">
      <h2 id="ruled-out">"{@standings.count(it => it.1 is :excluded(_))} ruled out"</h2>
      <p>"Expertise never outweighs a conflict."</p>
    </hgroup>
    for reason in Reason.all {
      group = @standings.filter(it => it.1 == :excluded(reason)).map(it => it.0)
      if group.is_empty() { continue }
      <section class="group paper {reason.name}">
        <h3>"{reasons.heading(reason)} " <span class="badge">{group.size}</span></h3>
        <ul>
          for id in group { <Exclusion id={id}/> }
        </ul>
      </section>
    }
  </section>
}

view Exclusion(id: PersonId) {
  fn undo_decline() {
    spotlight.point_at(none)
    desk.undo_decline(id)
  }

  name = desk.directory.name(id)

  <li
    class="exclusion"
    on.pointerenter={spotlight.point_at(id)}
    on.pointerleave={spotlight.point_at(none)}
    on.focusin={spotlight.point_at(id)}
    on.focusout={spotlight.point_at(none)}
  >
    <Avatar name={name}/>
    <div class="who"><Name id={id}/><Expertise id={id}/></div>
    <div class="why">
      <p class="verdict">{reasons.verdict(desk.review, id)}</p>
      for at, tie in reasons.blocking_ties(desk.review, id) key at { <Evidence tie={tie}/> }
      // Another reason may have come first since they declined.
      if desk.change.brief.declined.has(id) {
        <button class="small" aria-label="Undo decline: {name}" on.click={undo_decline()}>
          "Undo decline"
        </button>
      }
    </div>
  </li>
}

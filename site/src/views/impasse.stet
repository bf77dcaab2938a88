import ../desk
import ../reasons
import ../rules/panels { Brief }
import ../rules/review { Review }
import ../rules/waiting
import ../wording

// Says why there's no panel, and offers the ways out that don't excuse a conflict.
pub view Impasse() {
  live opening = waiting.next_opening(desk.before_picks)
  live relaxed = Brief { ..desk.change.brief, allows_generalists: true }
  live relaxed_count = Review(desk.directory, desk.register, @relaxed, desk.days).panels.size

  <section class="paper impasse" aria-labelledby="impasse">
    <h2 id="impasse">"No panel is possible"</h2>
    <p>{reasons.impasse(desk.before_picks)}</p>
    if @opening is some(days) {
      <div class="way-out">
        relief = if desk.review.busy.is_empty() {
          "ties will have lapsed"
        } else {
          "people will be free"
        }
        <p>"By {wording.day(days.first)}, enough {relief} for a panel to form."</p>
        <button on.click={desk.revise(desk.change.moved_to(days, desk.today))}>
          "Move the review to that day"
        </button>
      </div>
    }
    if @relaxed_count > 0 {
      <div class="way-out">
        <p>
          "Filling spare seats from other fields would allow {@relaxed_count.with_noun("panel", "panels")}."
        </p>
        <button on.click={desk.set_brief(@relaxed)}>"Allow that"</button>
      </div>
    }
    if @opening is none and @relaxed_count == 0 {
      <p class="muted">"The council could recruit another volunteer, or split the change."</p>
    }
  </section>
}

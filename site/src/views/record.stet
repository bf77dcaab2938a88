import browser
import icons { Icon }
import widgets/toasts
import ../desk
import ../minutes
import ../wording

live text = minutes.as_text(desk.review, desk.change.name())

action copy_text() {
  skip if running

  if await Clipboard.write(@text) {
    toasts.show("Copied for the minutes.", kind: :success)
  } else {
    toasts.show("This browser wouldn’t copy it. Try Download.", kind: :error)
  }
}

pub view Record() {
  live clearances = minutes.clearances(desk.review)

  <section class="paper record" aria-labelledby="record">
    <header class="row">
      <h2 id="record">"An independent panel"</h2>
      <button class="ghost end" on.click={Files.download(File([@text], "review-panel.txt"))}>
        "Download"
      </button>
      <button class="primary" on.click={copy_text()}>"Copy for the minutes"</button>
    </header>
    <ul class="duties">
      for id in desk.review.seated {
        <li><b>{desk.directory.name(id)}</b>" {minutes.duty(desk.review, id)}"</li>
      }
    </ul>
    <h3>"{@clearances.size} pairs cleared, as of {wording.day(desk.review_day)}"</h3>
    <dl>
      for clearance in @clearances {
        <div>
          <dt><Icon name={icons.check}/>{clearance.pair}</dt>
          <dd>
            if clearance.notes.is_empty() { "No tie found." } else { {clearance.notes.join(" ")} }
          </dd>
        </div>
      }
    </dl>
    <small class="muted">{wording.lapse_periods(desk.directory.policy)}</small>
  </section>
}

import browser
import icons { Icon }
import widgets/toasts
import ../desk
import ../minutes
import ../rules/sitting { ClearedPanel }
import ../wording

// The day may have gone by since the record was drawn. If the panel has too, the page says why.
fn current_text() -> Text? {
  desk.check_the_calendar()
  minutes.as_text(try desk.sitting.cleared_panel())
}

fn download() {
  if current_text() is some(text) { Files.download(File([text], "review-panel.txt")) }
}

action copy_text() {
  skip if running

  text = current_text() else return
  if await Clipboard.write(text) {
    toasts.show("Copied for the minutes.", kind: :success)
  } else {
    toasts.show("This browser wouldn’t copy it. Try Download.", kind: :error)
  }
}

pub view Record(panel: ClearedPanel) {
  live clearances = minutes.clearances(panel)

  review = panel.review
  cleared = @clearances.count(it => it.finding != :unchecked)
  share = if cleared < @clearances.size { "{cleared} of {@clearances.size}" } else { "{cleared}" }

  <section class="paper record" aria-labelledby="record">
    <header class="row">
      <h2 id="record">"An independent panel"</h2>
      <button class="ghost end" on.click={download()}>"Download"</button>
      <button class="primary" on.click={copy_text()}>"Copy for the minutes"</button>
    </header>
    <ul class="duties">
      for id in review.seated {
        <li><b>{review.directory.name(id)}</b>" {minutes.duty(review, id)}"</li>
      }
    </ul>
    for caution in minutes.cautions(panel) { <p class="notice">{caution}</p> }
    <h3>"{share} pairs cleared, {wording.judged(review.days)}"</h3>
    <dl>
      for clearance in @clearances {
        <div class.uncertain={clearance.finding != :clear}>
          <dt>
            <Icon
              name={if clearance.finding == :clear { icons.check } else { icons.triangle_alert }}
            />
            {clearance.pair}
          </dt>
          <dd>
            if clearance.notes.is_empty() { "No tie found." } else { {clearance.notes.join(" ")} }
          </dd>
        </div>
      }
    </dl>
    <small class="muted">{wording.lapse_periods(review.directory.policy)}</small>
  </section>
}

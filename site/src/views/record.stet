import browser
import icons { Icon }
import widgets/dialog
import widgets/toasts
import ../desk
import ../minutes
import ../refusals
import ../rules/register { Appointment }
import ../rules/sitting { ClearedPanel }
import ../wording
import ./typed_author

// The day may have gone by since the record was drawn. If the panel has too, the page says why.
fn current_text() -> Text? {
  if typed_author.is_unchosen() {
    typed_author.warn()
    return none
  }

  desk.check_the_calendar()
  minutes.as_text(try desk.sitting.cleared_panel())
}

fn download(record: Text?) {
  if record is some(text) { Files.download(File([text], "review-panel.txt")) }
}

action copy_text(record: Text?) {
  skip if running

  text = record else return
  if await Clipboard.write(text) {
    toasts.show("Copied for the minutes.", kind: :success)
  } else {
    toasts.show("This browser wouldn’t copy it. Try Download.", kind: :error)
  }
}

action ask_to_appoint() {
  skip if running

  if typed_author.is_unchosen() {
    typed_author.warn()
    return
  }

  desk.check_the_calendar()
  shown = copy (desk.proposal else return)
  names = wording.names(desk.directory, shown.reviewers.map(it => it.id))
  detail = "{names} will review “{shown.change.name()}” {wording.when(shown.days)}. "
    + "The change can’t be edited after that, and the register keeps its record."
  if not await dialog.confirm("Appoint this panel?", detail: detail, accept: "Appoint") { return }
  if desk.appoint(shown, typed_author.text) is some(refusal) {
    toasts.show(refusals.not_appointed(refusal), kind: :error)
  }
}

// The words of an appointment, which are never worked out again.
pub view KeptRecord(appointment: Appointment) {
  text = minutes.with_extensions(appointment)

  <header class="row">
    <h3>"The record, as kept on {wording.day(appointment.appointed_on)}"</h3>
    <button class="ghost end" on.click={download(text)}>"Download"</button>
    <button class="primary" on.click={copy_text(text)}>"Copy for the minutes"</button>
  </header>
  <div class="kept">{text}</div>
}

pub view Record(panel: ClearedPanel) {
  live clearances = minutes.clearances(panel)

  review = panel.review
  cleared = @clearances.count(it => it.finding != :unchecked)
  share = if cleared < @clearances.size { "{cleared} of {@clearances.size}" } else { "{cleared}" }

  <section class="paper record" aria-labelledby="record">
    <header class="row">
      <h2 id="record">"An independent panel"</h2>
      <button class="ghost end" on.click={download(current_text())}>"Download"</button>
      <button class="primary" on.click={copy_text(current_text())}>"Copy for the minutes"</button>
    </header>
    <ul class="duties">
      for id in review.seated {
        <li><b>{review.directory.name(id)}</b>" {minutes.duty(review, id)}"</li>
      }
    </ul>
    for caution in minutes.cautions(panel) { <p class="notice">{caution}</p> }
    <div class="row">
      <button disabled={desk.proposal is none} on.click={ask_to_appoint()}>
        "Appoint this panel"
      </button>
      if desk.proposal is none {
        <small class="muted">"To be appointed, it needs a last day, on or after the first."</small>
      }
    </div>
    <h3>"{share} pairs cleared, {wording.judged(review.days)}"</h3>
    <dl>
      for clearance in @clearances {
        <div class.uncertain={clearance.finding != :clear}>
          <dt>
            <Icon
              name={if clearance.finding == :clear { icons.check } else { icons.triangle_alert }}
            />
            {clearance.pair}
          </dt>
          <dd>
            if clearance.notes.is_empty() { "No tie found." } else { {clearance.notes.join(" ")} }
          </dd>
        </div>
      }
    </dl>
    <small class="muted">{wording.lapse_periods(review.directory.policy)}</small>
  </section>
}

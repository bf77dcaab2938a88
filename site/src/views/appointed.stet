import widgets/dialog
import widgets/toasts
import ../desk
import ../refusals
import ../rules/register { Appointment, Status }
import ../wording
import ./extension_form { ExtendButton }
import ./record { KeptRecord }

table tone(status: Status) -> Literal {
  :coming    => "primary"
  :sitting   => "success"
  :over      => "muted"
  :withdrawn => "warning"
}

pub view StatusBadge(appointment: Appointment) {
  status = appointment.status(desk.today)

  <span class="badge {tone(status)}">
    {status.label}
    if appointment.withdrawn_on is some(day) { " on {wording.day(day)}" }
  </span>
}

action ask_to_withdraw(shown: Appointment) {
  skip if running

  if not await dialog.confirm(
    "Withdraw the appointment for “{shown.title}”?",
    detail: "The register keeps it and its record, but it no longer counts for anyone.",
    accept: "Withdraw",
    is_destructive: true,
  ) {
    return
  }

  if not desk.withdraw(shown) { toasts.show(refusals.not_withdrawn, kind: :error) }
}

pub view WithdrawButton(appointment: Appointment) {
  if appointment.is_in_force(desk.today) {
    <button
      class="small"
      aria-label="Withdraw the appointment for {appointment.title}"
      on.click={ask_to_withdraw(appointment)}
    >
      "Withdraw"
    </button>
  }
}

// This takes the place of the lists, once the open change has its panel.
pub view Appointed(appointment: Appointment) {
  <section class="paper stack appointed" aria-labelledby="appointed">
    <header class="row">
      <h2 id="appointed">"The appointed panel"</h2>
      <StatusBadge appointment={appointment}/>
      <span class="row end">
        <ExtendButton appointment={appointment}/>
        <WithdrawButton appointment={appointment}/>
      </span>
    </header>
    <KeptRecord appointment={appointment}/>
  </section>
}

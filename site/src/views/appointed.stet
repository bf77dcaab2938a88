import ../desk
import ../rules/register { Appointment, Status }
import ../wording
import ./record { KeptRecord }

table tone(status: Status) -> Literal {
  :coming    => "primary"
  :sitting   => "success"
  :over      => "muted"
  :withdrawn => "warning"
}

pub view StatusBadge(appointment: Appointment) {
  status = appointment.status(desk.today)

  <span class="badge standing {tone(status)}">
    {status.label}
    if appointment.withdrawn_on is some(day) { " on {wording.day(day)}" }
  </span>
}

// This takes the place of the lists, once the open change has its panel.
pub view Appointed(appointment: Appointment) {
  <section class="paper stack appointed" aria-labelledby="appointed">
    <header class="row">
      <h2 id="appointed">"The appointed panel"</h2>
      <StatusBadge appointment={appointment}/>
    </header>
    <KeptRecord appointment={appointment}/>
  </section>
}

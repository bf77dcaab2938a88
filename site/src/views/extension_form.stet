import time { Date }
import ../desk
import ../refusals
import ../rules/register { Appointment, Listing }
import ../wording
import ./fields { FormDialog }

// The question outlasts its button, which goes if the appointment ends or another tab withdraws it.
var asking: Listing? = none

fn ask(appointment: Appointment) {
  @asking =
    desk.register.appointments.find(appointment).map(position => Listing { position, appointment })
}

pub view ExtendButton(appointment: Appointment) {
  if appointment.is_in_force(desk.today) {
    <button
      class="small"
      aria-label="Extend the appointment for {appointment.title}"
      on.click={ask(appointment)}
    >
      "Extend"
    </button>
  }
}

pub view ExtensionQuestion() {
  if @asking is some(shown) { <ExtensionForm shown={shown} on.close={@asking = none}/> }
}

view ExtensionForm(shown: Listing, on.close) {
  var last_day: Date? = none
  var problem: Text? = none

  fn extend() {
    @problem = desk.extend(shown, @last_day).map(it => refusals.not_extended(desk.directory, it))
    if @problem is none { on.close() }
  }

  appointment = shown.appointment

  <FormDialog
    title="Extend this review?"
    problem={@problem}
    accept="Extend"
    on.save={extend()}
    on.close={on.close()}
  >
    <p>
      "{appointment.reviewer_names} are appointed to “{appointment.title}” {wording.when(appointment.days)}. "
      "The register keeps the extension, and it can’t be undone."
    </p>
    <label>"New last day" <input type="date" value={edit @last_day}/></label>
  </FormDialog>
}

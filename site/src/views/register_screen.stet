import fields
import extra/data_table { DataTable }
import widgets/dialog
import ../desk
import ../rules/register { Appointment, Listing }
import ../wording
import ./appointed { StatusBadge, WithdrawButton }
import ./extension_form { ExtendButton }
import ./record { KeptRecord }

data Entry { position: Int, title: Text, reviewers: Text, days: Text, appointed_on: Text }

pub Entry is fields.Fields

fn entry_for(position: Int, appointment: Appointment) -> Entry {
  Entry {
    position,
    title: appointment.title,
    reviewers: appointment.reviewer_names,
    days: wording.when(appointment.days),
    appointed_on: wording.day(appointment.appointed_on),
  }
}

pub view RegisterScreen() {
  var reading: Listing? = none
  live appointments = desk.register.appointments
  live entries =
    List.filled_by(@appointments.size, at => entry_for(at, @appointments[at])).reversed()
  live columns = [
    data_table.column("title", "Change", sortable: false),
    data_table.column("status", "Status", sortable: false, has_data: false),
    data_table.column("reviewers", "Reviewers", sortable: false),
    data_table.column("days", "Review", sortable: false),
    data_table.column("appointed_on", "Appointed", sortable: false),
    data_table.actions_column("Record, extension and withdrawal", width: 270),
  ]
  live table = data_table.table(@entries, entry => "{entry.position}", @columns)

  <section class="paper">
    <hgroup class="section-title">
      <h2>{@entries.size.with_noun("appointment")}</h2>
      <p>"The newest is first. Each keeps its record as it was on the day."</p>
    </hgroup>
    <DataTable table={@table} label="Appointments" empty="No panel has been appointed yet.">
      view cell(entry, field) {
        appointment = @appointments.get(entry.position) else return
        match field {
          "status" => <StatusBadge appointment={appointment}/>
          "actions" => <span class="row">
            <button
              class="small"
              aria-label="Read the record for {entry.title}"
              on.click={@reading = Listing { position: entry.position, appointment }}
            >
              "Record"
            </button>
            <ExtendButton appointment={appointment}/>
            <WithdrawButton appointment={appointment}/>
          </span>
          else => "{@table.cell_text(entry, field)}"
        }
      }
    </DataTable>
  </section>
  if @reading is some(shown) {
    // Another tab may extend it while it's being read.
    appointment = desk.register.latest(shown) else shown.appointment
    <dialog.Dialog class="reading" aria-label="The kept record" on.close={@reading = none}>
      <div class="stack">
        <KeptRecord appointment={appointment}/>
        <button class="close" on.click={@reading = none}>"Close"</button>
      </div>
    </dialog.Dialog>
  }
}

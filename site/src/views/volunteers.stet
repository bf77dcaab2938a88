import avatar { Avatar }
import fields
import extra/data_table { DataTable }
import ../desk
import ../rules/directory { Person, PersonId }
import ../wording
import ./parts { Expertise, Name }
import ./person_form { PersonForm }

data Entry {
  id: PersonId,
  name: Text,
  subjects: Text,
  employer: Text,
  tied_to: Int,
  is_available: Bool,
}

pub Entry is fields.Fields

fn entry_for(id: PersonId, person: Person) -> Entry {
  Entry {
    id,
    name: person.name,
    subjects: person.subjects.map(subject => subject.label).join(", "),
    employer: wording.employers(desk.directory, id, desk.days, desk.today),
    tied_to: desk.everyone.count(other => desk.review.tied.has((id, other))),
    is_available: person.is_available,
  }
}

pub view Volunteers() {
  var is_adding = false
  live entries = desk.directory.people.map((id, person) => entry_for(id, person))
  live columns = [
    data_table.column("name", "Name"),
    data_table.column("subjects", "Expert in", sortable: false),
    data_table.column("employer", "Employer"),
    data_table.column("tied_to", "People tied to", numeric: true, searchable: false),
  ]
  live table = data_table.table(@entries, entry => "{entry.id}", @columns, default_sort: "name")

  <section class="paper">
    <hgroup class="section-title">
      <h2>{@entries.size.with_noun("volunteer", "volunteers")}</h2>
      <p>
        "As of {wording.day(desk.days.first)}. "
        if desk.days.count() > 1 {
          "Ties that begin by {wording.day(desk.days.last)} count too. "
        }
        "Choose a name to see or change what they’ve declared."
      </p>
    </hgroup>
    if not desk.change.brief.subjects.is_empty() {
      <p class="muted highlights">
        <span class="tag wanted">"Highlighted"</span>
        " subjects are those of the open change, “{desk.change.name()}”."
      </p>
    }
    <DataTable table={@table} label="Directory" empty="Nobody has volunteered yet.">
      view cell(entry, field) {
        match field {
          "name" => <span class="row">
            <Avatar name={entry.name}/>
            <Name id={entry.id}/>
            if not entry.is_available { <span class="badge">"Not available"</span> }
          </span>
          "subjects" => <Expertise id={entry.id}/>
          else => "{@table.cell_text(entry, field)}"
        }
      }
      view buttons() {
        <button class="primary" on.click={@is_adding = true}>"Add a volunteer"</button>
      }
    </DataTable>
  </section>
  if @is_adding {
    <PersonForm id={none} initial={Person { name: "" }} on.close={@is_adding = false}/>
  }
}

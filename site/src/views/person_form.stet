import widgets/dialog
import ../desk
import ../refusals
import ../rules/directory { Person, PersonId }
import ../rules/edits { Refusal }
import ../rules/spelling
import ../spotlight
import ./fields { FormDialog, SubjectsField }

// With no id, this adds a volunteer, and then opens their dossier for their declarations.
pub view PersonForm(id: PersonId?, initial: Person, on.close) {
  // `initial` follows another tab's edits, which the form doesn't show.
  var shown = initial
  var draft = initial
  var refusal: Refusal? = none

  fn save() {
    person = Person { ..@draft, name: spelling.tidy(@draft.name) }
    @refusal = desk.amend(
      if id is some(known) { :update_person(known, @shown, person) } else { :add_person(person) }
    )
    if @refusal is not none { return }
    spotlight.open(desk.everyone.first_where(it => desk.directory.name(it) == person.name))
    on.close()
  }

  action remove() {
    skip if running

    known = id else return
    detail = "Their jobs and mentoring go too, and they’re taken off any joint work or panel."
    if await dialog.confirm(
      "Remove {@shown.name}?",
      detail: detail,
      accept: "Remove",
      is_destructive: true,
    ) {
      @refusal = desk.amend(:remove_person(known, @shown))
      if @refusal is none { spotlight.open(none) }
    }
  }

  <FormDialog
    title={if id is none { "New volunteer" } else { "Volunteer’s details" }}
    problem={@refusal.map(refusals.not_saved)}
    removal={if id is none { none } else { "Remove volunteer" }}
    on.save={save()}
    on.remove={remove()}
    on.close={on.close()}
  >
    <label>"Full name" <input autocomplete="off" value={edit @draft.name}/></label>
    <SubjectsField label="Expert in" chosen={@draft.subjects} on.change={@draft.subjects = value}/>
    <label><input type="checkbox" checked={edit @draft.is_available}/>"Available to review"</label>
  </FormDialog>
}

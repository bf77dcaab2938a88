// Fields that several forms use.
import text_search
import widgets/combobox { MultiSelect, Option }
import ../desk
import ../rules/directory { PersonId, Subject }

fn option_for(id: PersonId) -> Option { Option { value: "{id}", label: desk.directory.name(id) } }

pub view PeopleField(id: HtmlName, label: Str, chosen: List<PersonId>, on.change: List<PersonId>) {
  var typed = ""
  live matches = desk.everyone.filter(it => text_search.contains(desk.directory.name(it), @typed))

  <div class="field">
    <label for={id}>{label}</label>
    <MultiSelect
      id={id}
      placeholder="Type a name"
      no_options="Nobody by that name. Add them under Volunteers first."
      chosen={chosen.map(it => option_for(it))}
      options={@matches.map(it => option_for(it))}
      on.search={@typed = value}
      on.change={on.change(value.filter_map(option => option.value.to_int()))}
    />
  </div>
}

pub view SubjectsField(label: Str, chosen: List<Subject>, on.change: List<Subject>) {
  <div class="field" role="group" aria-label={label}>
    <span class="caption">{label}</span>
    <div class="pills">
      for subject in Subject.all {
        <button
          type="button"
          aria-pressed={chosen.has(subject)}
          on.click={on.change(Subject.all.filter(it => chosen.has(it) != (it == subject)))}
        >
          {subject.label}
        </button>
      }
    </div>
  </div>
}

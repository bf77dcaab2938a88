// Fields that several forms use.
import text_search
import widgets/combobox { Combobox, MultiSelect, Option }
import widgets/dialog
import ../desk
import ../rules/directory { PersonId, Subject }
import ../rules/spelling

fn option_for(id: PersonId) -> Option { Option { value: "{id}", label: desk.directory.name(id) } }

// A name counts only once it's chosen, so a form mustn't be saved while `typed` still has one.
pub view PeopleField(
  id: HtmlName,
  label: Str,
  chosen: List<PersonId>,
  typed: Str,
  except: PersonId? = none,
  on.type: Text,
  on.change: List<PersonId>,
) {
  live named = spelling.people_named(desk.directory, typed)

  // Enter adds the first option, so if a whole name can't be added, nobody else is listed.
  live hindrance: Text? = match @named {
    [] => none
    [only] if only == except => "This form is their own, so they’re already on it."
    [only] => if chosen.has(only) { "They’re already chosen." } else { none }
    else => "Several names look like that. Type part of it, and choose one."
  }

  live partly_named = desk.everyone.filter(
    it => it != except
      and not @named.has(it)
      and text_search.contains(desk.directory.name(it), typed)
  )
  live matches = if @hindrance is none { @named + @partly_named } else { [] }

  <div class="field">
    <div class="heading">
      <label for={id}>{label}</label>
      if not spelling.looks_empty(typed) {
        <small class="warning">"Not added yet. Choose from the list."</small>
      }
    </div>
    <MultiSelect
      id={id}
      placeholder={if chosen.is_empty() { "Type a name" } else { "Add…" }}
      no_options={@hindrance else "Nobody by that name. Add them under Volunteers first."}
      chosen={chosen.map(it => option_for(it))}
      options={@matches.map(it => option_for(it))}
      on.search={on.type(value)}
      on.change={on.change(value.filter_map(option => option.value.to_int()))}
    />
  </div>
}

pub view SubjectsField(label: Str, chosen: List<Subject>, on.change: List<Subject>) {
  <div class="field" role="group" aria-label={label}>
    <span>{label}</span>
    <div class="pills">
      for subject in Subject.all {
        <button
          type="button"
          aria-pressed={chosen.has(subject)}
          on.click={on.change(Subject.all.filter(it => chosen.has(it) != (it == subject)))}
        >
          {subject.label}
        </button>
      }
    </div>
  </div>
}

// A form in a dialog. A stray click outside doesn't close it, so nothing that's typed is lost.
pub view FormDialog(
  title: Str,
  problem: Str?,
  accept: Str = "Save",
  removal: Str? = none,
  children: view(),
  on.save,
  on.remove,
  on.close,
) {
  <dialog.AlertDialog class="form-dialog" aria-label={title} on.close={on.close()}>
    <form on.submit={on.save()}>
      <h2>{title}</h2>
      children()
      if problem is some(message) { <p class="alert danger" role="alert">{message}</p> }
      <footer>
        if removal is some(label) {
          <button type="button" class="ghost removal" on.click={on.remove()}>{label}</button>
        }
        <button type="button" on.click={on.close()}>"Cancel"</button>
        <button class="primary">{accept}</button>
      </footer>
    </form>
  </dialog.AlertDialog>
}

// A misspelled company would hide its ties, so this suggests the known ones and flags any other.
pub view CompanyField(id: HtmlName, label: Str, edit name: Text) {
  live known = spelling.companies(desk.directory)
  live is_new = not @name.is_blank() and not @known.has(spelling.company(desk.directory, @name))

  <div class="field">
    <div class="heading">
      <label for={id}>{label}</label>
      if @is_new {
        <small class="warning">"New here. Check the spelling."</small>
      }
    </div>
    <Combobox
      id={id}
      text={@name}
      options={@known.filter(it => text_search.contains(it, @name))}
      no_options=""
      on.input={@name = value}
      on.pick={@name = value}
    >
      view row(company) { {company} }
    </Combobox>
  </div>
}

import widgets/dialog
import widgets/tabs
import widgets/toasts
import ./desk
import ./rules/appointing
import ./rules/edits
import ./rules/extending
import ./rules/register { Register }
import ./rules/workspace { Workspace }
import ./spotlight
import ./views/dossier { Dossier }
import ./views/extension_form { ExtensionQuestion }
import ./views/finder { Finder }
import ./views/late_warning { LateWarning }
import ./views/policy { PolicyScreen }
import ./views/register_screen { RegisterScreen }
import ./views/volunteers { Volunteers }

// Nothing that a tie could rest on is removed, no change is deleted, no panel is appointed or
// withdrawn and no records are replaced, without a yes.
claim before desk.amend(wanted) {
  if wanted is :withdraw(_) | :take_off(_, _) | :remove_person(_, _) | :remove_takeover(_) {
    dialog.confirm returned true
  }
}

claim before desk.remove_change(_) { dialog.confirm returned true }
claim before desk.appoint(_, _) { dialog.confirm returned true }
claim before desk.withdraw(_) { dialog.confirm returned true }
claim before desk.replace_workspace(_) { dialog.confirm returned true }

// Nor can a handler reach those rules by another way.
claim never uses edits.apply except [desk.amend]
claim never uses Workspace.remove_change except [desk.remove_change]
claim never uses appointing.appoint except [desk.appoint]
claim never uses extending.extend except [desk.extend]
claim never uses Register.withdraw except [desk.withdraw]
claim never uses Workspace.replace except [desk.replace_workspace]

table Screen | label: Str {
  finder     | "Find a panel"
  volunteers | "Volunteers"
  register   | "Register"
  policy     | "Rules and records"
}

var screen = Screen.finder

view Page() {
  <header class="masthead">
    <svg class="mark" viewBox="0 0 40 40" aria-hidden="true">
      <polygon points="20,8 33,30 7,30"/>
      <circle cx="20" cy="8" r="5"/>
      <circle cx="33" cy="30" r="5"/>
      <circle cx="7" cy="30" r="5"/>
    </svg>
    <hgroup>
      <h1>"Independent Reviewer Finder"</h1>
      <p>"Three experts, with no recent ties to the authors or to each other."</p>
    </hgroup>
    <tabs.Tabs
      id="screens"
      aria-label="Screens"
      items={Screen.all}
      selected={@screen}
      on.select={@screen = value}
    >
      view label(item) { {item.label} }
    </tabs.Tabs>
  </header>
  <main>
    if desk.is_unreadable {
      <p class="notice" role="alert">
        <b>"Your saved records couldn’t be read, so this is the sample."</b>
        " You can download them under Rules and records."
      </p>
    }
    <LateWarning/>
    <tabs.Panel id="screens">
      match @screen {
        :finder => <Finder/>
        :volunteers => <Volunteers/>
        :register => <RegisterScreen/>
        :policy => <PolicyScreen/>
      }
    </tabs.Panel>
  </main>
  if spotlight.opened is some(id) and desk.directory.people.has(id) { <Dossier key={id} id={id}/> }
  <ExtensionQuestion/>
  <dialog.ConfirmDialog/>
  <toasts.ToastList/>
}

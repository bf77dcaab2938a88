import ../desk
import ../rules/directory { PersonId }
import ../rules/late_conflicts { late_conflicts }
import ../wording

live found = desk.register.appointments.flat_map(
  it => late_conflicts(desk.directory, it, desk.today).map(late => (copy it.title, late))
)

// A dossier hides the screen behind it, so it has the warnings that name its own person.
pub view LateWarning(about: PersonId? = none) {
  shown =
    @found.filter(((_, late)) => about is none or about == late.reviewer or about == late.other)

  if shown.is_empty() { return }

  <div class="late" role="alert">
    for at, (title, late) in shown key at {
      <p>
        <b>"The panel for “{title}” has a conflict. "</b>
        {wording.late_conflict(desk.directory, late)}
      </p>
    }
  </div>
}

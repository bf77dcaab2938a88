// Taking one person off a piece of work, which saves nothing else from their form.
import widgets/dialog
import ../desk
import ../rules/directory { JointWork }
import ../rules/edits { Refusal }
import ../rules/workspace { Choice }
import ../wording

pub view TakeOffButton(work: JointWork, who: Choice, on.outcome: Refusal?) {
  live name = desk.directory.name(who.id)

  action take_off() {
    skip if running

    others = wording.names(desk.directory, work.members.filter(it => it != who.id))
    if await dialog.confirm(
      "Take {@name} off “{work.title}”?",
      detail: "Their ties through it go at once. It keeps its title and dates, and {others} stay on it.",
      accept: "Take off",
      is_destructive: true,
    ) {
      await on.outcome(desk.amend(:take_off(work, who)))
    }
  }

  <button type="button" class="take-off" on.click={take_off()}>"Take just {@name} off it"</button>
}

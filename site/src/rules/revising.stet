// The only way to edit a change, or its picks.
import ./changes { Change }
import ./problems
import ./register { is_appointed }
import ./soundness { changes_make_sense, is_sound }
import ./workspace { Workspace }

// Returns false if another tab has altered the change, or removed someone whom it would name.
// Saving it then would undo that tab's work, or leave records that can't be read back. It also
// returns false for a change whose panel has been appointed.
pub fn revise(edit workspace: Workspace, was: Change, now: Change) -> Bool {
  claim result or identical(workspace, old workspace)
  claim if result { (old workspace).changes.has(was) and is_sound(workspace) }
  claim if is_appointed((old workspace).register, was.id) { not result }
  claim if result and is_sound(old workspace) {
    workspace.changes == (old workspace).changes.map(it => if it == was { now } else { it })
  }

  claim identical(workspace, Workspace { ..old workspace, changes: workspace.changes })
  claim if is_sound(old workspace) and (old workspace).changes.has(was) and now.id == was.id {
    result
      == (changes_make_sense([now], workspace.directory)
        and not is_appointed(workspace.register, was.id))
  }

  if workspace.register.appointment_for(was.id) is not none { return false }
  at = workspace.changes.find(was) else return false
  var draft = copy workspace
  draft.changes[at] = now
  if problems.find(draft) is not none { return false }
  workspace = draft
  true
}

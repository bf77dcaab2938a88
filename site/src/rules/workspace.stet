// All that the page saves.
import json { Json }
import ./changes { Change }
import ./directory { Directory }

pub data Workspace is Json { directory: Directory, changes: List<Change>, open_id: Int = 0 }

pub fn Workspace.open_change(self) -> Change? {
  if @changes.first_where(change => change.id == @open_id) is some(open) { return open }
  @changes.first()
}

pub fn Workspace.replace_change(edit self, revised: Change) {
  for edit change in @changes {
    if change.id == revised.id { change = revised }
  }
}

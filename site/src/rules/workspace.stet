// All that the page saves.
import json { Json }
import ./changes { Change }
import ./directory { Directory }

pub data Workspace is Json { directory: Directory, changes: List<Change>, open_id: Int = 0 }

pub fn Workspace.open_change(self) -> Change? {
  claim (result is none) == @changes.is_empty()
  claim if result is some(open) {
    @changes.has(open)
      and (open.id == @open_id or every change in @changes { change.id != @open_id })
  }

  if @changes.first_where(change => change.id == @open_id) is some(open) { return open }
  @changes.first()
}

pub fn Workspace.replace_change(edit self, revised: Change) {
  for edit change in @changes {
    if change.id == revised.id { change = revised }
  }
}

pub fn Workspace.start_change(edit self) {
  id = (@changes.map(change => change.id).max() else 0) + 1
  @changes.push(Change { id })
  @open_id = id
}

// There's always a change to work on, so the last one gives way to a blank one.
pub fn Workspace.remove_change(edit self, id: Int) {
  @changes.retain(change => change.id != id)
  if @changes.is_empty() { @start_change() }
}

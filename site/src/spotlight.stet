// Whom the secretary is looking at. None of this is saved.
import ./rules/directory { PersonId }

pub var pointed_at: PersonId? = none

pub fn point_at(id: PersonId?) { @pointed_at = id }

// The person whose dossier is showing.
pub var opened: PersonId? = none

pub fn open(id: PersonId?) {
  @opened = id
  @pointed_at = none
}

// All that the page saves.
import json { Json }
import time { Date }
import ./changes { Change }
import ./directory { Directory, PersonId }
import ./register { Register }
import ./soundness { is_sound }

must only panic explicitly

pub data Workspace is Json {
  directory: Directory,
  changes: List<Change>,
  open_id: Int = 0,
  // An id for each time that someone has left the directory. Another tab may still be showing them.
  departed: List<PersonId> = [],
  register: Register = Register {},
}

// Someone as the secretary chose them. An id alone won't do, since a backup can give it to another.
pub data Choice { id: PersonId, departures: Int }

// A choice holds for as long as choosing that id again gives an equal one.
pub fn Workspace.choose(self, id: PersonId) -> Choice {
  claim result.id == id and result.departures == @departed.count(it => it == id)

  Choice { id, departures: @departed.count(it => it == id) }
}

// Whoever isn't in the replacement, with the same id and name, has left. Its own departures are
// from another time or another browser, so they're dropped.
pub fn Workspace.replace(edit self, replacement: Workspace) {
  claim identical(self, Workspace { ..replacement, departed: @departed })
  claim every id: PersonId {
    has_left = (old @directory).people.get(id) is some(person)
      and @directory.people.get(id)?.name != person.name
    (before, after) = ((old self).choose(id).departures, @choose(id).departures)
    if has_left { after > before } else { after == before }
  }

  (was, now) = (@directory.people, replacement.directory.people)
  gone = was.keys().filter(id => was.get(id)?.name != now.get(id)?.name)
  self = Workspace { ..replacement, departed: @departed + gone }
}

pub fn Workspace.open_change(self) -> Change? {
  claim (result is none) == @changes.is_empty()
  claim if result is some(open) {
    @changes.has(open)
      and (open.id == @open_id or every change in @changes { change.id != @open_id })
  }

  if @changes.first_where(change => change.id == @open_id) is some(open) { return open }
  @changes.first()
}

pub fn Workspace.start_change(edit self) {
  claim identical(@directory, old @directory)
    and @changes == old @changes + [Change { id: @open_id }]
  claim every change in old @changes { change.id != @open_id }
  claim @departed == old @departed and @register == old @register

  // It doesn't inherit the appointment of a change that has been deleted.
  claim every it in @register.appointments { it.change_id != @open_id }
  claim if is_sound(old self) { is_sound(self) }

  var id = 0
  while @changes.any(change => change.id == id)
      or @register.appointments.any(it => it.change_id == id) {
    id += 1
  }

  @changes.push(Change { id })
  @open_id = id
}

// There's always a change to work on, so the last one gives way to a blank one.
// Returns false if another tab has altered or deleted it, or its panel is coming or sitting.
pub fn Workspace.remove_change(edit self, shown: Change, today: Date) -> Bool {
  spec others = (old @changes).filter(change => change != shown)
  spec is_held = any it in (old @register).appointments {
    it.change_id == shown.id and it.withdrawn_on is none and today <= it.days.last
  }

  claim result == ((old @changes).has(shown) and not is_held)
  claim @register == old @register
  claim result or identical(self, old self)
  claim identical(@directory, old @directory) and @departed == old @departed
  claim if result {
    @changes == if others.is_empty() { [Change { id: @open_id }] } else { others }
  }

  claim if is_sound(old self) { is_sound(self) }

  if not @changes.has(shown) or @register.holds_change(shown.id, today) { return false }
  @changes.retain(change => change != shown)
  if @changes.is_empty() { @start_change() }
  true
}

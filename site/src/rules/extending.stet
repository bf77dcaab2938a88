// The only way to move an appointment's last day.
import time { Date }
import ./changes { Change }
import ./days { Days }
import ./directory { PersonId }
import ./late_conflicts { LateConflict, late_conflicts }
import ./register { Appointment, Extension, Listing }
import ./workload { in_the_way }
import ./workspace { Workspace }

pub type Refusal =
  | replaced
  | withdrawn
  | extended(last_day: Date)
  | ended(last_day: Date)
  | no_day
  | not_later(last_day: Date)
  | in_conflict(List<LateConflict>)
  | busy(reviewers: List<PersonId>, others: List<Appointment>)

// Returns the reason if it's refused.
pub fn extend(edit workspace: Workspace, shown: Listing, wanted: Date?, today: Date) -> Refusal? {
  found = workspace.register.latest(shown) else return :replaced
  if found.withdrawn_on is not none { return :withdrawn }
  if shown.appointment.days.last < found.days.last { return :extended(found.days.last) }
  if found != shown.appointment { return :replaced }
  if found.days.last < today { return :ended(found.days.last) }
  last = wanted else return :no_day
  if last <= found.days.last { return :not_later(found.days.last) }

  first = found.days.last.plus_days(1) else panic("a later day is in the calendar")
  if obstacle(workspace, found, Days { first, last }, today) is some(refusal) { return refusal }

  workspace.register.appointments[shown.position] = Appointment {
    ..found,
    days: Days { ..found.days, last },
    extensions: found.extensions + [Extension { made_on: today, last_day: last }],
  }

  workspace.changes = workspace.changes.map(it => if it.id == found.change_id {
    Change { ..it, last_day: last }
  } else {
    it
  })

  none
}

// Nobody is appointed for a day on which they have a conflict or are at the limit, and an extension
// appoints the panel for the days that it adds.
fn obstacle(workspace: Workspace, appointment: Appointment, added: Days, today: Date) -> Refusal? {
  conflicts = late_conflicts(workspace.directory, Appointment { ..appointment, days: added }, today)
  if not conflicts.is_empty() { return :in_conflict(conflicts) }

  register = workspace.register
  busy = appointment.reviewers.filter(id => not in_the_way(register, id, added).is_empty())
  if busy.is_empty() { return none }
  others = busy.flat_map(id => in_the_way(register, id, added))
  :busy(busy, register.appointments.filter(it => others.has(it)))
}

// The only way to move an appointment's last day.
import time { Date }
import ./changes { Change }
import ./conflict_rule { are_in_conflict }
import ./days { Days, one_day }
import ./directory { PersonId }
import ./late_conflicts { LateConflict, late_conflicts }
import ./register { Appointment, Extension, Listing }
import ./soundness { is_sound }
import ./workload { in_the_way, load, sits_on }
import ./workspace { Workspace }

pub type Refusal =
  | replaced
  | withdrawn
  | extended(last_day: Date)
  | ended(last_day: Date)
  | no_day
  | not_later(last_day: Date)
  | in_conflict(List<LateConflict>)
  | busy(reviewers: List<PersonId>, others: List<Appointment>)

// Returns the reason if it's refused.
pub fn extend(edit workspace: Workspace, shown: Listing, wanted: Date?, today: Date) -> Refusal? {
  claim (result is none) == (wanted is some(day) and is_fair(old workspace, shown, day, today))
  claim result is none or identical(workspace, old workspace)
  claim if result is none {
    wanted is some(day)
      and is_entered(old workspace, shown, day, today, workspace)
      and does_no_harm(old workspace, workspace)
  }

  claim if is_sound(old workspace) { is_sound(workspace) }

  found = workspace.register.latest(shown) else return :replaced
  if found.withdrawn_on is not none { return :withdrawn }
  if shown.appointment.days.last < found.days.last { return :extended(found.days.last) }
  if found != shown.appointment { return :replaced }
  if found.days.last < today { return :ended(found.days.last) }
  last = wanted else return :no_day
  if last <= found.days.last { return :not_later(found.days.last) }

  first = found.days.last.plus_days(1) else panic("a later day is in the calendar")
  if obstacle(workspace, found, Days { first, last }, today) is some(refusal) { return refusal }

  workspace.register.appointments[shown.position] = Appointment {
    ..found,
    days: Days { ..found.days, last },
    extensions: found.extensions + [Extension { made_on: today, last_day: last }],
  }

  workspace.changes = workspace.changes.map(it => if it.id == found.change_id {
    Change { ..it, last_day: last }
  } else {
    it
  })

  none
}

// Nobody is appointed for a day on which they have a conflict or are at the limit, and an extension
// appoints the panel for the days that it adds.
fn obstacle(workspace: Workspace, appointment: Appointment, added: Days, today: Date) -> Refusal? {
  proved require appointment.withdrawn_on is none and today <= added.first
  claim (result is none) == every day: Date {
    if added.includes(day) { may_sit(workspace, appointment, day) }
  }

  conflicts = late_conflicts(workspace.directory, Appointment { ..appointment, days: added }, today)
  if not conflicts.is_empty() { return :in_conflict(conflicts) }

  register = workspace.register
  busy = appointment.reviewers.filter(id => not in_the_way(register, id, added).is_empty())
  if busy.is_empty() { return none }
  others = busy.flat_map(id => in_the_way(register, id, added))
  :busy(busy, register.appointments.filter(it => others.has(it)))
}

// It's still as it was shown, it's coming or sitting, and its panel may sit on each added day.
spec fn is_fair(was: Workspace, shown: Listing, last: Date, today: Date) -> Bool {
  appointment = shown.appointment
  was.register.appointments.get(shown.position) == appointment
    and appointment.withdrawn_on is none
    and today <= appointment.days.last
    and appointment.days.last < last
    and every day: Date {
      if appointment.days.last < day and day <= last { may_sit(was, appointment, day) }
    }
}

spec fn may_sit(was: Workspace, appointment: Appointment, day: Date) -> Bool {
  every id in appointment.reviewers {
    load(was.register, id, day) < was.register.limit
      and every other in appointment.authors + appointment.reviewers {
        not are_in_conflict(was.directory, id, other, one_day(day))
      }
  }
}

// One appointment and its change get the last day, the extension is added after any others, and
// nothing else changes.
spec fn is_entered(
  was: Workspace,
  shown: Listing,
  last: Date,
  today: Date,
  now: Workspace,
) -> Bool {
  now.register.appointments.size == was.register.appointments.size
    and (every at, before in was.register.appointments {
      after = now.register.appointments[at]
      if at == shown.position {
        after.days.first == before.days.first
          and after.days.last == last
          and after.extensions == before.extensions + [Extension { made_on: today, last_day: last }]
          and after == Appointment { ..before, days: after.days, extensions: after.extensions }
      } else {
        after == before
      }
    })
    and now.register.limit == was.register.limit
    and now.changes.size == was.changes.size
    and (every at, change in was.changes {
      now.changes[at]
        == if change.id == shown.appointment.change_id {
          Change { ..change, last_day: last }
        } else {
          change
        }
    })
    and identical(now, Workspace { ..was, changes: now.changes, register: now.register })
}

// No review loses a day, and nobody gains one on which they're over the limit or have a conflict.
spec fn does_no_harm(was: Workspace, now: Workspace) -> Bool {
  every at, after in now.register.appointments {
    every id: PersonId {
      every day: Date {
        if sits_on(was.register.appointments[at], id, day) {
          sits_on(after, id, day)
        } else if sits_on(after, id, day) {
          load(now.register, id, day) <= now.register.limit
            and every other in after.authors + after.reviewers {
              not are_in_conflict(now.directory, id, other, one_day(day))
            }
        }
      }
    }
  }
}

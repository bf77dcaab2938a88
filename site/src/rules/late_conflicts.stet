// Conflicts that an appointed panel has come to have. They're warned of, and unseat nobody.
import time { Date }
import ./conflict_rule { any_one_day_makes_a_conflict, are_in_conflict, conflicts_are_mutual }
import ./days { Days, one_day }
import ./directory { Directory, PersonId }
import ./first_conflict { Conflict, first_conflict, is_declared_between, is_first_conflict }
import ./panels { Panel }
import ./register { Appointment }

pub data LateConflict { reviewer: PersonId, other: PersonId, conflict: Conflict }

pub fn late_conflicts(
  directory: Directory,
  appointment: Appointment,
  today: Date,
) -> List<LateConflict> {
  claim every it in result { is_true(it, directory, appointment, today) }

  // No conflict on a remaining day goes without a warning.
  claim every id in appointment.reviewers {
    every other in appointment.authors + appointment.reviewers {
      every day: Date {
        if appointment.withdrawn_on is none
            and today <= day
            and appointment.days.includes(day)
            and are_in_conflict(directory, id, other, one_day(day)) {
          any it in result {
            (it.reviewer, it.other) == (id, other) or (it.reviewer, it.other) == (other, id)
          }
        }
      }
    }
  }

  if not appointment.is_in_force(today) { return [] }
  remaining = Days { first: max(today, appointment.days.first), last: appointment.days.last }
  [first, second, third] = appointment.reviewers else panic("an appointment has three reviewers")
  pairs = Panel { first, second, third }.pairs(appointment.authors)
  found = pairs.filter_map(((reviewer, other)) => LateConflict {
    reviewer,
    other,
    conflict: try first_conflict(directory, reviewer, other, remaining),
  })

  prove every pair in pairs {
    if are_in_conflict(directory, pair.0, pair.1, remaining) {
      any it in found { it.reviewer == pair.0 and it.other == pair.1 }
    }
  }

  prove every id: PersonId {
    every other: PersonId {
      every day: Date {
        if remaining.includes(day) and are_in_conflict(directory, id, other, one_day(day)) {
          id != other
            and are_in_conflict(directory, id, other, remaining)
            and are_in_conflict(directory, other, id, remaining)
        }
      }
    }
  } by {
    any_one_day_makes_a_conflict(directory, id, other, remaining)
    conflicts_are_mutual(directory, remaining)
  }

  found
}

spec fn is_true(
  late: LateConflict,
  directory: Directory,
  appointment: Appointment,
  today: Date,
) -> Bool {
  appointment.withdrawn_on is none
    and today <= appointment.days.last
    and appointment.reviewers.has(late.reviewer)
    and (appointment.authors.has(late.other) or appointment.reviewers.has(late.other))
    and is_declared_between(directory, late.reviewer, late.other, late.conflict.cause)
    and is_first_conflict(
      directory,
      late.reviewer,
      late.other,
      Days { ..appointment.days, first: max(today, appointment.days.first) },
      late.conflict.first_day,
    )
}

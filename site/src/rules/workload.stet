// Who has too many panels to take on another.
import time { Date }
import ./days { Days }
import ./directory { PersonId }
import ./register { Appointment, Register }

// The rule, said a day at a time. These three never run, and share nothing with the code below.
pub spec fn sits_on(appointment: Appointment, id: PersonId, day: Date) -> Bool {
  appointment.withdrawn_on is none
    and appointment.reviewers.has(id)
    and appointment.days.first <= day
    and day <= appointment.days.last
}

pub spec fn load(register: Register, id: PersonId, day: Date) -> Int {
  register.appointments.count(it => sits_on(it, id, day))
}

pub spec fn is_busy(register: Register, id: PersonId, days: Days) -> Bool {
  opaque

  any day: Date {
    days.first <= day and day <= days.last and load(register, id, day) >= register.limit
  }
}

// The appointments that put someone at the limit on some day of a review.
pub fn in_the_way(register: Register, id: PersonId, days: Days) -> List<Appointment> {
  claim result.is_empty() == not is_busy(register, id, days)
  claim every it in result {
    register.appointments.has(it) and any day: Date {
      days.includes(day) and sits_on(it, id, day) and load(register, id, day) >= register.limit
    }
  }

  // A load only rises on the first day of an appointment, so no other day needs looking at.
  own = register.appointments.filter(it => it.counts_for(id) and it.days.overlaps(days))
  full_days = own
    .map(it => max(it.days.first, days.first))
    .filter(day => own.count(it => it.days.includes(day)) >= register.limit)
  prove every day: Date {
    if days.includes(day) {
      own.count(it => it.days.includes(day)) == load(register, id, day)
    }
  } by {
    only_these_make_the_load(register.appointments, id, days, day)
  }

  prove every day in full_days {
    days.includes(day) and load(register, id, day) >= register.limit
  }

  prove every day: Date {
    if days.includes(day) and load(register, id, day) >= register.limit {
      any it in own {
        full_days.has(max(it.days.first, days.first))
          and it.days.includes(max(it.days.first, days.first))
      }
    }
  } by {
    the_latest_start_is_as_full(own, days, day)
  }

  own.filter(it => full_days.any(day => it.days.includes(day)))
}

proof fn only_these_make_the_load(all: [Appointment], id: PersonId, days: Days, day: Date) {
  require days.includes(day)
  claim all
      .filter(it => it.counts_for(id) and it.days.overlaps(days))
      .count(it => it.days.includes(day))
    == all.count(it => sits_on(it, id, day))

  if all.size > 0 { only_these_make_the_load(all[..all.size - 1], id, days, day) }
}

// All who sit on a day were already sitting when the last of them began.
proof fn the_latest_start_is_as_full(own: [Appointment], days: Days, day: Date) {
  require days.includes(day) and own.count(it => it.days.includes(day)) > 0
  claim any latest in own {
    latest.days.includes(day)
      and own.count(it => it.days.includes(max(latest.days.first, days.first)))
        >= own.count(it => it.days.includes(day))
  }

  if own.filter(it => it.days.includes(day)).max_by(it => it.days.first) is some(latest) {
    prove own.has(latest) and latest.days.includes(day)
  }
}

pub type Busy = Set<PersonId>

pub spec fn lists_busy(busy: Busy, register: Register, days: Days) -> Bool {
  every id: PersonId { busy.has(id) == is_busy(register, id, days) }
}

pub fn find_busy(register: Register, days: Days) -> Busy {
  claim lists_busy(result, register, days)

  serving = register.appointments.filter(it => it.days.overlaps(days)).flat_map(it => it.reviewers)
  prove every id: PersonId {
    if is_busy(register, id, days) { serving.has(id) }
  } by {
    prove every day: Date {
      if days.includes(day) and load(register, id, day) > 0 { serving.has(id) }
    }
  }

  Set.of(serving.filter(id => not in_the_way(register, id, days).is_empty()))
}

// Every panel that has been appointed, and how many one person may sit on at once.
import json { Json }
import time { Date }
import ./days { Days }
import ./directory { PersonId }

pub type Limit = Int where 1 <= it <= 9

pub data Extension is Json { made_on: Date, last_day: Date }

// This has its own words for all that it shows, since the change and the people may go later.
pub data Appointment is Json {
  change_id: Int,
  title: Text,
  authors: List<PersonId>,
  reviewers: List<PersonId>,
  reviewer_names: Text,
  // The last of them is the latest extension's, if there is one.
  days: Days,
  appointed_on: Date,
  record: Text,
  withdrawn_on: Date? = none,
  // The oldest is first.
  extensions: List<Extension> = [],
} where @reviewers is [a, b, c] and a != b and a != c and b != c

pub table Status | label: Str {
  coming         | "Coming"
  sitting        | "Sitting"
  over           | "Over"
  withdrawn      | "Withdrawn"
}

pub fn Appointment.status(self, today: Date) -> Status {
  claim (result == :withdrawn) == (@withdrawn_on is not none)
  claim (result is :coming | :sitting) == @is_in_force(today)
  claim (result == :sitting) == (@withdrawn_on is none and @days.includes(today))

  if @withdrawn_on is not none { return :withdrawn }
  if today < @days.first { :coming } else if today <= @days.last { :sitting } else { :over }
}

// Whether it's coming or sitting.
pub fn Appointment.is_in_force(self, today: Date) -> Bool {
  @withdrawn_on is none and today <= @days.last
}

pub fn Appointment.counts_for(self, id: PersonId) -> Bool {
  @withdrawn_on is none and @reviewers.has(id)
}

// The appointments are in the order in which they were made.
pub data Register is Json { appointments: List<Appointment> = [], limit: Limit = 2 }

// An appointment as it was shown. Its position tells it from one that was made again after a
// withdrawal, which can have the very same words.
pub data Listing { position: Int, appointment: Appointment }

// That appointment as it is now, or none if the records have been replaced by ones without it.
pub fn Register.latest(self, shown: Listing) -> Appointment? {
  found = try @appointments.get(shown.position)
  if found.record == shown.appointment.record { found } else { none }
}

pub fn Register.times_appointed(self, id: PersonId) -> Int {
  @appointments.count(it => it.counts_for(id))
}

// Returns false if it's over, or is no longer there as it was shown.
pub fn Register.withdraw(edit self, shown: Appointment, today: Date) -> Bool {
  claim result
    == ((old @appointments).has(shown) and shown.withdrawn_on is none and today <= shown.days.last)
  claim result or identical(self, old self)
  claim @limit == old @limit
  claim if result {
    @appointments.size == (old @appointments).size and every at, was in old @appointments {
      @appointments[at]
        == if was == shown { Appointment { ..was, withdrawn_on: today } } else { was }
    }
  }

  if not @appointments.has(shown) or not shown.is_in_force(today) { return false }
  @appointments = @appointments.map(it => if it == shown {
    Appointment { ..it, withdrawn_on: today }
  } else {
    it
  })

  true
}

// A change that has one is locked, even when it's over.
pub fn Register.appointment_for(self, change_id: Int) -> Appointment? {
  claim (result is not none) == is_appointed(self, change_id)
  claim if result is some(it) {
    @appointments.has(it) and it.change_id == change_id and it.withdrawn_on is none
  }

  @appointments.first_where(it => it.change_id == change_id and it.withdrawn_on is none)
}

pub spec fn is_appointed(register: Register, change_id: Int) -> Bool {
  any it in register.appointments { it.change_id == change_id and it.withdrawn_on is none }
}

// Whether the change has a panel that's coming or sitting.
pub fn Register.holds_change(self, change_id: Int, today: Date) -> Bool {
  @appointments.any(it => it.change_id == change_id and it.is_in_force(today))
}

// The ids of the changes whose appointments are over.
pub fn Register.finished_changes(self, today: Date) -> Set<Int> {
  Set.of(@appointments.filter(it => it.status(today) == :over).map(it => it.change_id))
}

// Whether they're on a panel that's coming or sitting.
pub fn Register.holds_person(self, id: PersonId, today: Date) -> Bool {
  @appointments.any(it => it.reviewers.has(id) and it.is_in_force(today))
}

pub fn Register.names(self, id: PersonId) -> Bool {
  @appointments.any(it => it.reviewers.has(id) or it.authors.has(id))
}

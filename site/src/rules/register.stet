// Every panel that has been appointed, and how many one person may sit on at once.
import json { Json }
import time { Date }
import ./days { Days }
import ./directory { PersonId }

pub type Limit = Int where 1 <= it <= 9

// This has its own words for all that it shows, since the change and the people may go later.
pub data Appointment is Json {
  change_id: Int,
  title: Text,
  authors: List<PersonId>,
  reviewers: List<PersonId>,
  reviewer_names: Text,
  days: Days,
  appointed_on: Date,
  record: Text,
  withdrawn_on: Date? = none,
}

pub fn Appointment.counts_for(self, id: PersonId) -> Bool {
  @withdrawn_on is none and @reviewers.has(id)
}

// The appointments are in the order in which they were made.
pub data Register is Json { appointments: List<Appointment> = [], limit: Limit = 2 }

pub fn Register.times_appointed(self, id: PersonId) -> Int {
  @appointments.count(it => it.counts_for(id))
}

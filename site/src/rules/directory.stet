// The volunteers, what they have declared, and the council's policy on it.
import json { Json }
import ./period { Period }
import ./takeovers { Takeover }

pub table Subject | label: Str {
  cryptography    | "Cryptography"
  protocols       | "Protocols"
  authentication  | "Authentication"
  memory_safety   | "Memory safety"
  parsers         | "Parsers"
  sandboxing      | "Sandboxing"
  supply_chain    | "Supply chain"
  privacy         | "Privacy"
}

pub Subject is Json

pub type PersonId = Int

// Someone who isn't available can still be an author, so their ties still matter.
pub data Person is Json { name: Text, subjects: List<Subject> = [], is_available: Bool = true }

pub data Job is Json { person: PersonId, employer: Text, period: Period }
pub data JointWork is Json { title: Text, members: List<PersonId>, period: Period }
pub data Mentorship is Json { mentor: PersonId, mentee: PersonId, period: Period }

// Whether it would still have two people if one were taken off.
pub fn JointWork.can_spare_one(self) -> Bool { @members.size >= 3 }

pub type Months = Int where 0 <= it <= 1200, "Enter a whole number of months from 0 to 1200."

// How long each kind of tie goes on counting after it has ended.
pub data Policy is Json { employer: Months = 24, joint_work: Months = 36, mentoring: Months = 60 }

pub data Directory is Json {
  people: Map<PersonId, Person> = Map(),
  jobs: List<Job> = [],
  joint_work: List<JointWork> = [],
  mentorships: List<Mentorship> = [],
  takeovers: List<Takeover> = [],
  policy: Policy = Policy {},
}

pub fn Directory.knows(self, id: PersonId, subject: Subject) -> Bool {
  @people.get(id) is some(person) and person.subjects.has(subject)
}

pub fn Directory.name(self, id: PersonId) -> Text {
  @people.get(id)?.name else "Someone who has left the directory"
}

// What the rules' tests share.
import ../sample { Cast }
import ./days { Days, one_day }
import ./declarations { Declaration }
import ./directory { Directory, Job, JointWork, Person, PersonId, Subject }
import ./edits { Edit }
import ./period { Period, date, since }
import ./register { Appointment }
import ./takeovers { Takeover }
import ./workspace { Choice, Workspace }

pub const review_day = date("2027-01-08")
pub const review_days = one_day(review_day)

// Noor, Farid and Hana, who are a panel for the sample's first change.
pub const handshake_trio: List<PersonId> = [Cast.noor.id(), Cast.farid.id(), Cast.hana.id()]

pub const ongoing = since("2026-01-01")

pub fn job(person: PersonId, employer: Str, period: Period = ongoing) -> Job {
  Job { person, employer, period }
}

pub fn work(
  members: List<PersonId>,
  period: Period = ongoing,
  title: Str = "a paper",
) -> JointWork {
  JointWork { title, members, period }
}

pub fn sale(bought: Str, buyer: Str, day: Str = "2026-01-01") -> Takeover {
  Takeover { bought, buyer, date: date(day) }
}

// A small directory, whose people are numbered from 0.
pub fn directory_of(subjects: List<List<Subject>>, tied: [(PersonId, PersonId)]) -> Directory {
  var directory = Directory {}
  for id, known in subjects {
    directory.people[id] = Person { name: "P{id}", subjects: known }
  }

  for (a, b) in tied { directory.joint_work.push(work([a, b])) }

  directory
}

// All whom it names, as they'd be chosen from these records.
pub fn chosen_in(workspace: Workspace, declared: Declaration) -> List<Choice> {
  declared.people().map(id => workspace.choose(id))
}

pub fn declaring(workspace: Workspace, declared: Declaration) -> Edit {
  :declare(declared, chosen_in(workspace, declared))
}

// For a change that has since been deleted.
pub fn appointment(reviewers: List<PersonId>, first: Str, last: Str, id: Int = 100) -> Appointment {
  Appointment {
    change_id: id,
    title: "Change {id}",
    authors: [],
    reviewers,
    reviewer_names: "",
    days: Days { first: date(first), last: date(last) },
    appointed_on: date(first),
    record: "",
  }
}

// Small directories for the rules' tests. People are numbered from 0.
import ./days { Days, one_day }
import ./declarations { Declaration }
import ./directory { Directory, JointWork, Person, PersonId, Subject }
import ./edits { Edit }
import ./period { date, since }
import ./register { Appointment }
import ./workspace { Choice, Workspace }

pub const review_day = date("2027-01-08")
pub const review_days = one_day(review_day)

pub fn directory_of(subjects: List<List<Subject>>, tied: [(PersonId, PersonId)]) -> Directory {
  var directory = Directory {}
  for id, known in subjects {
    directory.people[id] = Person { name: "P{id}", subjects: known }
  }

  for (a, b) in tied {
    directory.joint_work.push(JointWork {
      title: "a paper",
      members: [a, b],
      period: since("2026-01-01"),
    })
  }

  directory
}

// All whom it names, as they'd be chosen from these records.
pub fn chosen_in(workspace: Workspace, declared: Declaration) -> List<Choice> {
  declared.people().map(id => workspace.choose(id))
}

pub fn declaring(workspace: Workspace, declared: Declaration) -> Edit {
  :declare(declared, chosen_in(workspace, declared))
}

// For a change that has since been deleted.
pub fn appointment(reviewers: List<PersonId>, first: Str, last: Str, id: Int = 100) -> Appointment {
  Appointment {
    change_id: id,
    title: "Change {id}",
    authors: [],
    reviewers,
    reviewer_names: "",
    days: Days { first: date(first), last: date(last) },
    appointed_on: date(first),
    record: "",
  }
}

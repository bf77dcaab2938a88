// The three things that a volunteer declares, for code that treats them alike.
import ./directory { Directory, Job, JointWork, Mentorship, PersonId }
import ./period { Period }
import ./ties { Kind }

pub type Declaration = employer(Job) | joint_work(JointWork) | mentoring(Mentorship)

pub fn Declaration.kind(self) -> Kind {
  match self {
    :employer(_) => :employer
    :joint_work(_) => :joint_work
    :mentoring(_) => :mentoring
  }
}

pub fn Declaration.period(self) -> Period {
  match self {
    :employer(job) => job.period
    :joint_work(work) => work.period
    :mentoring(pair) => pair.period
  }
}

pub fn Declaration.people(self) -> List<PersonId> {
  match self {
    :employer(job) => [job.person]
    :joint_work(work) => work.members
    :mentoring(pair) => [pair.mentor, pair.mentee]
  }
}

pub spec fn is_recorded(directory: Directory, declared: Declaration) -> Bool {
  match declared {
    :employer(job) => directory.jobs.has(job)
    :joint_work(work) => directory.joint_work.has(work)
    :mentoring(pair) => directory.mentorships.has(pair)
  }
}

pub fn all(directory: Directory) -> List<Declaration> {
  claim every declared: Declaration { result.has(declared) == is_recorded(directory, declared) }

  directory.jobs.map(job => Declaration.employer(job))
    + directory.joint_work.map(work => Declaration.joint_work(work))
    + directory.mentorships.map(pair => Declaration.mentoring(pair))
}

// All that names this person, whoever declared it, with the newest of each kind first.
pub fn naming(directory: Directory, id: PersonId) -> List<Declaration> {
  found = all(directory).filter(it => it.people().has(id))
  found.sorted_by(it => (Int(it.kind()), -Int(it.period().from.day_number())))
}

// Such a person has no ties on record, which doesn't mean that they have none.
pub fn nothing_names(directory: Directory, id: PersonId) -> Bool {
  claim result == every declared: Declaration {
    not (is_recorded(directory, declared) and declared.people().has(id))
  }

  not all(directory).any(it => it.people().has(id))
}

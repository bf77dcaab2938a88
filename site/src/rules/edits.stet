// The ways to edit the directory. Each is tried on a copy, which is kept only if it has no problem.
import ./declarations { Declaration }
import ./directory { Directory, Job, Person, PersonId, Policy }
import ./problems { Problem }
import ./spelling
import ./takeovers { Takeover }
import ./workspace { Workspace }

pub type Edit =
  | add_person(Person)
  | update_person(PersonId, Person)
  | remove_person(PersonId)
  | declare(Declaration)
  | correct(was: Declaration, now: Declaration)
  | withdraw(Declaration)
  | add_takeover(Takeover)
  | remove_takeover(Takeover)
  | set_policy(Policy)

// Returns the reason if the edit is refused.
pub fn apply(edit workspace: Workspace, wanted: Edit) -> Problem? {
  claim result is none or identical(workspace, old workspace)

  if is_stale(workspace.directory, wanted) { return :changed_elsewhere }
  var draft = copy workspace
  make(edit draft, wanted)
  if problems.find(draft) is some(problem) { return problem }
  workspace = draft
  none
}

fn is_stale(directory: Directory, wanted: Edit) -> Bool {
  match wanted {
    :update_person(id, _) => not directory.people.has(id)
    :correct(was, _) | :withdraw(was) => not declarations.all(directory).has(was)
    else => false
  }
}

fn make(edit workspace: Workspace, wanted: Edit) {
  edit directory = workspace.directory
  match wanted {
    :add_person(person) => directory.people[unused_id(directory)] = person
    :update_person(id, person) => directory.people[id] = person
    :remove_person(id) => {
      forget(edit directory, id)
      for edit change in workspace.changes { change.picks.retain(pick => pick != id) }
    }
    :declare(declared) => declare(edit directory, declared)
    :correct(was, now) => {
      withdraw(edit directory, was)
      declare(edit directory, now)
    }
    :withdraw(declared) => withdraw(edit directory, declared)
    :add_takeover(sale) => {
      (bought, buyer) =
        (spelling.company(directory, sale.bought), spelling.company(directory, sale.buyer))
      directory.takeovers.push(Takeover { bought, buyer, date: sale.date })
    }
    :remove_takeover(sale) => directory.takeovers.retain(it => it != sale)
    :set_policy(policy) => directory.policy = policy
  }
}

// An id can be used again, since nothing that names a person outlasts them.
fn unused_id(directory: Directory) -> PersonId {
  var id = 0
  while directory.people.has(id) { id += 1 }

  id
}

// The others on a piece of joint work stay tied to each other.
fn forget(edit directory: Directory, id: PersonId) {
  directory.people.retain((other, _) => other != id)
  directory.jobs.retain(job => job.person != id)
  directory.mentorships.retain(pair => pair.mentor != id and pair.mentee != id)
  for edit work in directory.joint_work { work.members.retain(member => member != id) }
  directory.joint_work.retain(work => work.members.size >= 2)
}

// Declaring the same thing twice records it once.
fn declare(edit directory: Directory, declared: Declaration) {
  match declared {
    :employer(typed) => {
      job = Job { ..typed, employer: spelling.company(directory, typed.employer) }
      if not directory.jobs.has(job) { directory.jobs.push(job) }
    }
    :joint_work(work) => if not directory.joint_work.has(work) { directory.joint_work.push(work) }
    :mentoring(pair) => if not directory.mentorships.has(pair) { directory.mentorships.push(pair) }
  }
}

fn withdraw(edit directory: Directory, declared: Declaration) {
  match declared {
    :employer(job) => directory.jobs.retain(it => it != job)
    :joint_work(work) => directory.joint_work.retain(it => it != work)
    :mentoring(pair) => directory.mentorships.retain(it => it != pair)
  }
}

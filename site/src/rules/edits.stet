// The ways to edit the directory and the limit on panels. Each is tried on a copy, which is kept
// only if it has no problem.
import time { Date }
import ./declarations { Declaration, is_recorded }
import ./directory { Directory, Job, JointWork, Months, Person, PersonId }
import ./edit_rule {
  is_as_typed, is_carried_out, is_forgotten, is_left_without, is_replaced, is_without,
  keeps_those_who_serve, loses_only_what_was_shown, names_only_the_chosen, others_stay,
}
import ./kept_ties { edits_keep_other_conflicts, keeps_other_conflicts }
import ./problems { Problem }
import ./register { Limit, Register }
import ./removals { must_be_accepted, removals_keep_it_sound }
import ./soundness { is_sound }
import ./spelling { key_of, look_of, tidy }
import ./takeovers { Takeover, first_day_joined }
import ./ties { Kind }
import ./workspace { Choice, Workspace }

// An edit names all of a record that it replaces or removes, since another tab may have altered it.
pub type Edit =
  | add_person(Person)
  | update_person(id: PersonId, was: Person, now: Person)
  | remove_person(id: PersonId, was: Person)
  | declare(declared: Declaration, chosen: List<Choice>)
  | correct(was: Declaration, now: Declaration, chosen: List<Choice>)
  | withdraw(Declaration)
  | take_off(work: JointWork, who: Choice)
  | add_takeover(Takeover)
  | remove_takeover(Takeover)
  | set_months(Kind, Months)
  | set_limit(Limit)

pub type Refusal =
  | changed_elsewhere
  | chosen_person_left
  | still_appointed
  | author_appointed
  | author_of_finished
  | one_employer_to_be
  | due_to_be_bought
  // What would be wrong with the records.
  | problem(Problem)

// Returns the reason if the edit is refused.
pub fn apply(edit workspace: Workspace, wanted: Edit, today: Date) -> Refusal? {
  claim result is none or identical(workspace, old workspace)
  claim if result is none {
    is_carried_out(old workspace, wanted, workspace) and is_sound(workspace)
  }

  claim if result is none { loses_only_what_was_shown((old workspace).directory, wanted) }
  claim if result is none { names_only_the_chosen(old workspace, wanted) }
  claim keeps_those_who_serve(old workspace, workspace, today)
  claim keeps_other_conflicts((old workspace).directory, wanted, workspace.directory)
  claim if is_sound(old workspace) and must_be_accepted(old workspace, wanted, today) {
    result is none
  }

  if objection(workspace, wanted, today) is some(refusal) { return refusal }

  var draft = copy workspace
  make(edit draft, wanted)
  proof removals_keep_it_sound(workspace, wanted, draft, today)
  if problems.find(draft) is some(problem) { return :problem(problem) }
  proof edits_keep_other_conflicts(workspace, wanted, draft)
  workspace = draft
  none
}

// What stands in an edit's way before it's tried.
fn objection(workspace: Workspace, wanted: Edit, today: Date) -> Refusal? {
  if is_stale(workspace.directory, wanted) { return :changed_elsewhere }
  if names_someone_who_left(workspace, wanted) { return :chosen_person_left }
  if adds_a_namesake(workspace.directory, wanted) { return :problem(:name_taken) }
  match wanted {
    :remove_person(id, _) => against_removal(workspace, id, today)
    :add_takeover(typed) => against_takeover(workspace.directory, typed, today)
    else => none
  }
}

fn is_stale(directory: Directory, wanted: Edit) -> Bool {
  match wanted {
    :update_person(id, was, _) | :remove_person(id, was) => directory.people.get(id) != was
    :correct(was, _, _) | :withdraw(was) => not declarations.all(directory).has(was)
    :take_off(work, _) => not directory.joint_work.has(work)
    else => false
  }
}

fn names_someone_who_left(workspace: Workspace, wanted: Edit) -> Bool {
  match wanted {
    :declare(declared, chosen) | :correct(_, declared, chosen) =>
      declared.people().any(id => not chosen.has(workspace.choose(id)))
    :take_off(_, who) => who != workspace.choose(who.id)
    else => false
  }
}

// Saved records may have two names that only look alike, but no edit adds another.
fn adds_a_namesake(directory: Directory, wanted: Edit) -> Bool {
  match wanted {
    :add_person(person) => is_taken(directory, person.name)
    :update_person(_, was, now) =>
      look_of(now.name) != look_of(was.name) and is_taken(directory, now.name)
    else => false
  }
}

fn is_taken(directory: Directory, name: Str) -> Bool {
  directory.people.any((_, person) => look_of(person.name) == look_of(name))
}

// What an appointment has to do with someone, if that keeps them in the directory.
fn against_removal(workspace: Workspace, id: PersonId, today: Date) -> Refusal? {
  register = workspace.register
  if register.holds_person(id, today) { return :still_appointed }
  written = workspace.changes.filter(change => change.brief.authors.has(id))
  if written.any(change => register.holds_change(change.id, today)) { return :author_appointed }
  finished = register.finished_changes(today)
  if written.any(change => finished.has(change.id)) { :author_of_finished } else { none }
}

// Every reason to refuse a takeover. This isn't left to the check on the records, which lets
// look-alike names open, and has no calendar to tell a sale that's made from one that's to come.
fn against_takeover(directory: Directory, typed: Takeover, today: Date) -> Refusal? {
  (sale, recorded) = (respelled_sale(directory, typed), directory.takeovers)

  // Its two names may both be new, and look like each other.
  if look_of(typed.bought) == look_of(typed.buyer)
      and tidy(typed.bought) != tidy(typed.buyer)
      and not spelling.companies(directory).has(sale.bought) {
    return :problem(:company_spelled_twice)
  }

  if key_of(sale.bought).is_empty() or key_of(sale.buyer).is_empty() {
    return :problem(:nameless_company)
  }

  if first_day_joined(recorded, sale.bought, sale.buyer, today) is some(joined) {
    return if today < joined { :one_employer_to_be } else { :problem(:already_one_employer) }
  }

  earlier = try recorded.first_where(it => it.bought == sale.bought)
  if today < earlier.date { :due_to_be_bought } else { :problem(:bought_twice) }
}

fn make(edit workspace: Workspace, wanted: Edit) {
  claim is_carried_out(old workspace, wanted, workspace)

  edit directory = workspace.directory
  match wanted {
    :add_person(person) =>
      directory.people[unused_id(directory, workspace.departed, workspace.register)] = person
    :update_person(id, _, person) => directory.people[id] = person
    :remove_person(id, _) => {
      forget(edit directory, id)
      workspace.departed.push(id)
      for edit change in workspace.changes {
        change.picks.retain(pick => pick != id)
        change.brief.declined.retain(other => other != id)
      }
    }
    :declare(declared, _) => declare(edit directory, declared)
    :correct(was, now, _) => {
      withdraw(edit directory, was)
      declare(edit directory, now)
    }
    :withdraw(declared) => withdraw(edit directory, declared)
    :take_off(work, who) => {
      withdraw(edit directory, :joint_work(work))
      declare(edit directory, :joint_work(without(work, who.id)))
    }
    :add_takeover(typed) => directory.takeovers.push(respelled_sale(directory, typed))
    :remove_takeover(sale) => directory.takeovers.retain(it => it != sale)
    :set_months(:employer, months) => directory.policy.employer = months
    :set_months(:joint_work, months) => directory.policy.joint_work = months
    :set_months(:mentoring, months) => directory.policy.mentoring = months
    :set_limit(limit) => workspace.register.limit = limit
  }
}

// A backup's register can name people whose departure this browser never saw.
fn unused_id(directory: Directory, departed: [PersonId], register: Register) -> PersonId {
  claim not directory.people.has(result) and not departed.has(result) and not register.names(result)

  var id = 0
  while directory.people.has(id) or departed.has(id) or register.names(id) { id += 1 }

  id
}

// The others on a piece of joint work stay tied to each other.
fn forget(edit directory: Directory, id: PersonId) {
  claim is_forgotten(old directory, id, directory)
  claim not directory.people.has(id) and others_stay(old directory, id, directory)
  claim directory.takeovers == old directory.takeovers and directory.policy == old directory.policy

  directory.people.retain((other, _) => other != id)
  directory.jobs.retain(job => job.person != id)
  directory.mentorships.retain(pair => pair.mentor != id and pair.mentee != id)
  directory.joint_work = work_without(directory.joint_work, id)
}

fn without(work: JointWork, id: PersonId) -> JointWork {
  JointWork { ..work, members: work.members.filter(it => it != id) }
}

fn work_without(joint_work: [JointWork], id: PersonId) -> List<JointWork> {
  claim is_left_without(joint_work, id, result)

  rest = joint_work.map(work => without(work, id))
  prove every at, work in joint_work { is_without(work, id, rest[at]) }
  rest.filter(work => work.members.size >= 2)
}

// Declaring the same thing twice records it once.
fn declare(edit directory: Directory, typed: Declaration) {
  claim is_replaced(old directory, none, typed, directory)
  claim differ_only_in_declarations(old directory, directory)

  declared = respelled(directory, typed)
  match declared {
    :employer(job) => if not directory.jobs.has(job) { directory.jobs.push(job) }
    :joint_work(work) => if not directory.joint_work.has(work) { directory.joint_work.push(work) }
    :mentoring(pair) => if not directory.mentorships.has(pair) { directory.mentorships.push(pair) }
  }
}

fn respelled(directory: Directory, typed: Declaration) -> Declaration {
  claim is_as_typed(result, typed)

  :employer(job) = typed else return typed
  :employer(Job { ..job, employer: spelling.company(directory, job.employer) })
}

fn respelled_sale(directory: Directory, typed: Takeover) -> Takeover {
  Takeover {
    ..typed,
    bought: spelling.company(directory, typed.bought),
    buyer: spelling.company(directory, typed.buyer),
  }
}

fn withdraw(edit directory: Directory, declared: Declaration) {
  claim every it: Declaration {
    is_recorded(directory, it) == (is_recorded(old directory, it) and it != declared)
  }

  claim differ_only_in_declarations(old directory, directory)

  match declared {
    :employer(job) => directory.jobs.retain(it => it != job)
    :joint_work(work) => directory.joint_work.retain(it => it != work)
    :mentoring(pair) => directory.mentorships.retain(it => it != pair)
  }
}

spec fn differ_only_in_declarations(was: Directory, now: Directory) -> Bool {
  identical(now.people, was.people) and now.takeovers == was.takeovers and now.policy == was.policy
}

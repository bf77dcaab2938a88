// What a workspace has to satisfy. Edits, opened files and saved data all go through this check.
import json
import ./declarations { Declaration }
import ./directory { Directory, Subject }
import ./soundness {
  changes_make_sense, companies_have_one_spelling, declarations_make_sense,
  each_sale_joins_two_groups, is_sound, makes_sense, people_have_own_names,
  subjects_are_listed_once,
}
import ./spelling
import ./takeovers { Takeover, owner_on }
import ./workspace { Workspace }

pub type Problem =
  | nameless_person
  | name_taken
  | subject_listed_twice
  | nameless_company
  | company_spelled_twice
  | untitled_work
  | needs_another_person
  | unknown_person
  | author_missing
  | already_one_employer
  | bought_twice
  | muddled_changes

pub fn find(workspace: Workspace) -> Problem? {
  claim (result is none) == is_sound(workspace)

  directory = workspace.directory
  if in_people(directory) is some(problem) { return problem }
  if in_subjects(directory) is some(problem) { return problem }
  if in_companies(directory) is some(problem) { return problem }
  if in_takeovers(directory.takeovers) is some(problem) { return problem }
  if in_declarations(directory) is some(problem) { return problem }
  in_changes(workspace)
}

// This is strict, since a misspelled field that was skipped would take its ties with it.
pub fn read_workspace(text: Str) -> Workspace? {
  claim if result is some(workspace) { is_sound(workspace) }

  var workspace = json.decode_strict<Workspace>(text) catch _ { return none }

  // A subject that's repeated says nothing new, so it's no reason to refuse the records.
  for _, edit person in workspace.directory.people { person.subjects = once_each(person.subjects) }

  if find(workspace) is none { workspace } else { none }
}

fn once_each(subjects: [Subject]) -> List<Subject> {
  var kept = List<Subject>()
  for subject in subjects {
    if not kept.has(subject) { kept.push(subject) }
  }

  kept
}

fn in_people(directory: Directory) -> Problem? {
  claim (result is none) == people_have_own_names(directory)

  people = directory.people.values().map(person => spelling.key_of(person.name))
  if people.any(name => name.is_empty()) { return :nameless_person }
  if Set.of(people).size < people.size { :name_taken } else { none }
}

fn in_subjects(directory: Directory) -> Problem? {
  claim (result is none) == subjects_are_listed_once(directory)

  is_repeated = directory.people.any((_, person) => repeats(person.subjects.map(it => Int(it))))
  if is_repeated { :subject_listed_twice } else { none }
}

fn in_companies(directory: Directory) -> Problem? {
  claim (result is none) == companies_have_one_spelling(directory)

  companies = spelling.companies(directory).map(name => spelling.key_of(name))
  if companies.any(name => name.is_empty()) { return :nameless_company }
  if Set.of(companies).size < companies.size { :company_spelled_twice } else { none }
}

fn in_takeovers(takeovers: [Takeover]) -> Problem? {
  claim (result is none) == each_sale_joins_two_groups(takeovers)

  last_day = try takeovers.map(it => it.date).max()
  for at, sale in takeovers {
    earlier = takeovers[..at]
    if owner_on(earlier, sale.bought, last_day) == owner_on(earlier, sale.buyer, last_day) {
      return :already_one_employer
    }

    if earlier.any(it => it.bought == sale.bought) { return :bought_twice }
  }

  none
}

fn in_declarations(directory: Directory) -> Problem? {
  claim (result is none) == declarations_make_sense(directory)

  for declared in declarations.all(directory) {
    if in_declaration(directory, declared) is some(problem) { return problem }
  }

  none
}

fn in_declaration(directory: Directory, declared: Declaration) -> Problem? {
  claim (result is none) == makes_sense(declared, directory)

  people = declared.people()
  if declared is :joint_work(work) and work.title.is_blank() { return :untitled_work }
  if declared.kind() != :employer and (people.size < 2 or repeats(people)) {
    return :needs_another_person
  }

  if people.all(id => directory.people.has(id)) { none } else { :unknown_person }
}

fn in_changes(workspace: Workspace) -> Problem? {
  claim (result is none) == changes_make_sense(workspace.changes, workspace.directory)

  (changes, people) = (workspace.changes, workspace.directory.people)
  if changes.is_empty() or repeats(changes.map(change => change.id)) { return :muddled_changes }
  for change in changes {
    subjects = change.brief.subjects.map(subject => Int(subject))
    if repeats(change.brief.authors) or repeats(subjects) or repeats(change.picks) {
      return :muddled_changes
    }

    if repeats(change.brief.declined) { return :muddled_changes }
    if not change.brief.authors.all(id => people.has(id)) { return :author_missing }
    if not change.picks.all(id => people.has(id)) { return :unknown_person }
    if not change.brief.declined.all(id => people.has(id)) { return :unknown_person }
  }

  none
}

fn repeats(numbers: [Int]) -> Bool {
  claim result == not numbers.all_distinct(it => it)

  Set.of(numbers).size < numbers.size
}

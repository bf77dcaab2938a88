// What records have to satisfy to be kept. None of this runs: problems.stet is proved to agree with
// it. Of the code, it shares only `key_of`, which says when two names are the same.
import ./changes { Change }
import ./declarations { Declaration, is_recorded }
import ./directory { Directory, PersonId }
import ./spelling { key_of, names_company }
import ./takeovers { Takeover, owner }
import ./workspace { Workspace }

pub spec fn is_sound(workspace: Workspace) -> Bool {
  directory = workspace.directory
  people_have_own_names(directory)
    and subjects_are_listed_once(directory)
    and companies_have_one_spelling(directory)
    and each_sale_joins_two_groups(directory.takeovers)
    and declarations_make_sense(directory)
    and changes_make_sense(workspace.changes, directory)
}

pub spec fn people_have_own_names(directory: Directory) -> Bool {
  every id, person in directory.people {
    not key_of(person.name).is_empty() and every other_id, other in directory.people {
      id == other_id or key_of(person.name) != key_of(other.name)
    }
  }
}

pub spec fn subjects_are_listed_once(directory: Directory) -> Bool {
  every _, person in directory.people { person.subjects.all_distinct(subject => subject) }
}

// Two spellings of one company would hide the ties between its staff.
pub spec fn companies_have_one_spelling(directory: Directory) -> Bool {
  every name: Text {
    if names_company(directory, name) {
      not key_of(name).is_empty() and every other: Text {
        if names_company(directory, other) and key_of(other) == key_of(name) { other == name }
      }
    }
  }
}

// No company is bought twice, or by one that it's already joined to.
pub spec fn each_sale_joins_two_groups(takeovers: [Takeover]) -> Bool {
  last_day = takeovers.map(sale => sale.date).max() else return true
  every at, sale in takeovers {
    earlier = takeovers[..at]
    owner(earlier, sale.bought, last_day) != owner(earlier, sale.buyer, last_day)
      and every other in earlier { other.bought != sale.bought }
  }
}

pub spec fn declarations_make_sense(directory: Directory) -> Bool {
  every declared: Declaration {
    if is_recorded(directory, declared) { makes_sense(declared, directory) }
  }
}

pub spec fn makes_sense(declared: Declaration, directory: Directory) -> Bool {
  match declared {
    :employer(job) => directory.people.has(job.person)
    :joint_work(work) => not work.title.is_blank()
      and work.members.size >= 2
      and are_listed_once(work.members, directory)
    :mentoring(pair) => pair.mentor != pair.mentee
      and directory.people.has(pair.mentor)
      and directory.people.has(pair.mentee)
  }
}

pub spec fn changes_make_sense(changes: [Change], directory: Directory) -> Bool {
  not changes.is_empty() and changes.all_distinct(change => change.id) and every change in changes {
    are_listed_once(change.brief.authors, directory)
      and are_listed_once(change.picks, directory)
      and are_listed_once(change.brief.declined, directory)
      and change.brief.subjects.all_distinct(subject => subject)
  }
}

pub spec fn are_listed_once(people: [PersonId], directory: Directory) -> Bool {
  people.all_distinct(id => id) and every id in people { directory.people.has(id) }
}

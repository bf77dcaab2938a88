import ../sample { Cast, sample_workspace }
import ./directory { Mentorship, Subject }
import ./helpers { job, ongoing, sale, work }

const stranger = 99

fn mentoring(mentor: Int, mentee: Int) -> Mentorship {
  Mentorship { mentor, mentee, period: ongoing }
}

// Says what's wrong with the sample once it's damaged, and expects its backup to be refused.
fn problem_after(damage: fn(edit Workspace)) -> Problem? {
  var workspace = copy sample_workspace
  damage(edit workspace)
  expect read_workspace(json.encode(workspace)) is none
  find(workspace)
}

test "a sound backup reads back as it was" {
  expect read_workspace(json.encode(sample_workspace)) == sample_workspace
}

test "records that were saved before departures were noted still open" {
  older = json.encode(sample_workspace).replace(`,"departed":[]`, "")
  expect not older.contains("departed") and read_workspace(older) == sample_workspace
}

test "a backup opens however often it lists someone's subjects, and keeps the first of each" (
  listed: List<Subject>,
  who: Cast,
) {
  var written = copy sample_workspace, expected = copy sample_workspace
  written.directory.people[who.id()].subjects = listed
  expected.directory.people[who.id()].subjects =
    Subject.all.filter(it => listed.has(it)).sorted_by(it => listed.find(it) else 0)
  expect read_workspace(json.encode(written)) == expected
}

test "a backup is refused if anyone that it names isn't in the directory" {
  for members in [[stranger, 1, 2], [1, stranger, 2], [1, 2, stranger]] {
    expect problem_after((edit it) => it.directory.joint_work.push(work(members)))
      == :unknown_person
  }

  for pair in [mentoring(1, stranger), mentoring(stranger, 1)] {
    expect problem_after((edit it) => it.directory.mentorships.push(pair)) == :unknown_person
  }

  expect problem_after((edit it) => it.directory.jobs.push(job(stranger, "Ash"))) == :unknown_person
  expect problem_after((edit it) => it.changes[2].picks = [1, stranger]) == :unknown_person
  expect problem_after((edit it) => it.changes[2].brief.declined = [stranger]) == :unknown_person
  expect problem_after((edit it) => it.changes[2].brief.authors.push(stranger)) == :author_missing
}

test "a backup is refused if a declaration or a takeover makes no sense" {
  for (declared, problem) in [
    (work([1]), Problem.needs_another_person),
    (work([1, 2, 1]), Problem.needs_another_person),
    (work([1, 2], title: " "), Problem.untitled_work),
  ] {
    expect problem_after((edit it) => it.directory.joint_work.push(declared)) == problem
  }

  for (recorded, problem) in [
    (sale("Ash", "PINEWRIGHT"), Problem.company_spelled_twice),
    (sale("Halcyon Cloud", "Brightkey"), Problem.already_one_employer),
    (sale("Brightkey", "Ash"), Problem.bought_twice),
  ] {
    expect problem_after((edit it) => it.directory.takeovers.push(recorded)) == problem
  }

  expect problem_after((edit it) => it.directory.jobs.push(job(1, "Kestrel  Bank")))
    == :company_spelled_twice
}

test "a backup is refused if its changes are muddled" {
  expect problem_after((edit it) => it.changes.clear()) == :muddled_changes
  expect problem_after((edit it) => it.changes[2].id = 0) == :muddled_changes
  expect problem_after((edit it) => it.changes[2].picks = [5, 5]) == :muddled_changes
  expect problem_after((edit it) => it.changes[2].brief.declined = [5, 5]) == :muddled_changes
  expect problem_after((edit it) => it.changes[2].brief.authors = [5, 5]) == :muddled_changes
  expect problem_after((edit it) => it.changes[2].brief.subjects.push(:privacy)) == :muddled_changes
}

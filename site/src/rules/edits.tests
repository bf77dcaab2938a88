import json
import random
import ../refusals
import ../sample { Cast, sample_workspace }
import ./directory { Mentorship }
import ./helpers { chosen_in, declaring, job, review_day, review_days, sale }
import ./panels { Brief }
import ./period { between, date, since }
import ./register { Register }
import ./review { Review }

fn outcome(wanted: Edit) -> Refusal? {
  var workspace = copy sample_workspace
  apply(edit workspace, wanted, review_day)
}

fn removal(who: Cast) -> Edit {
  :remove_person(who.id(), sample_workspace.directory.people[who.id()])
}

fn correcting(workspace: Workspace, was: Declaration, now: Declaration) -> Edit {
  :correct(was, now, chosen_in(workspace, now))
}

fn job_at(employer: Str) -> Declaration { :employer(job(Cast.uma.id(), employer)) }

test "a company is recognized however it's typed, and a repeated job is kept once" {
  var workspace = copy sample_workspace
  for typed in [" halcyon  CLOUD ", "Halcyon\u{a0}Cloud"] {
    expect apply(edit workspace, declaring(workspace, job_at(typed)), review_day) is none
  }

  added = workspace.directory.jobs[sample_workspace.directory.jobs.size..]
  expect added.map(job => job.employer) == ["Halcyon Cloud"]
}

test "takeovers can't loop, or sell a company twice" {
  expect outcome(:add_takeover(sale("Pinewright", "Cobalt Rail"))) is none
  expect outcome(:add_takeover(sale("Pinewright", "pinewright"))) == :problem(:already_one_employer)
  expect outcome(:add_takeover(sale("Halcyon Cloud", "Brightkey")))
    == :problem(:already_one_employer)
  expect outcome(:add_takeover(sale("Brightkey", "Pinewright"))) == :problem(:bought_twice)
  expect outcome(:add_takeover(sale(" ", "Pinewright"))) == :problem(:nameless_company)
}

test "a takeover is refused before it's tried whenever the records couldn't hold it" {
  names = spelling.companies(sample_workspace.directory) + ["Ash", "ASH", "Elm", " "]
  for bought in names {
    for buyer in names {
      typed = sale(bought, buyer)
      var draft = copy sample_workspace
      make(edit draft, :add_takeover(typed))

      // By then, each of the sample's takeovers has been made.
      expect against_takeover(sample_workspace.directory, typed, date("2027-10-01"))
        == problems.find(draft).map(problem => Refusal.problem(problem))
    }
  }
}

test "people and declarations that make no sense are refused" {
  expect outcome(:add_person(Person { name: "amara okafor" })) == :problem(:name_taken)
  expect outcome(:add_person(Person { name: " " })) == :problem(:nameless_person)
  expect outcome(:update_person(99, Person { name: "Ada" }, Person { name: "Ida" }))
    == :changed_elsewhere
  expect outcome(correcting(sample_workspace, job_at("Ash"), job_at("Elm"))) == :changed_elsewhere

  own_mentor = Mentorship { mentor: 1, mentee: 1, period: since("2026-01-01") }
  expect outcome(declaring(sample_workspace, :mentoring(own_mentor)))
    == :problem(:needs_another_person)
}

test "an author can't be removed, since their conflicts would go with them" {
  expect outcome(removal(:amara)) == :problem(:author_missing)
}

test "someone who is removed leaves nothing behind, but their partners stay tied" {
  var workspace = copy sample_workspace
  workspace.changes[0].picks = [Cast.hana.id()]
  expect apply(edit workspace, removal(:hana), review_day) is none
  expect declarations.naming(workspace.directory, Cast.hana.id()).is_empty()
  expect workspace.changes[0].picks.is_empty()
  expect workspace.directory.joint_work[1].members == [Cast.dmitri.id(), Cast.uma.id()]
}

// The sample's directory after these edits, each of which has to be accepted.
fn after(wanted: [Edit]) -> Directory {
  var workspace = copy sample_workspace
  for each_edit in wanted { expect apply(edit workspace, each_edit, review_day) is none }
  workspace.directory
}

test "withdrawing a declaration leaves those that resemble it" {
  (amara, priya, uma) = (Cast.amara.id(), Cast.priya.id(), Cast.uma.id())
  period = between("2010-01-01", "2011-12-31")
  sample = sample_workspace.directory
  lookalikes: List<Declaration> = [
    :employer(Job { person: amara, employer: "Halcyon Cloud", period }),
    :employer(Job { ..sample.jobs[1], person: uma }),
    :employer(Job { ..sample.jobs[1], employer: "Pinewright" }),
    :joint_work(JointWork { ..sample.joint_work[0], period }),
    :joint_work(JointWork { ..sample.joint_work[0], members: [amara, uma] }),
    :joint_work(JointWork { ..sample.joint_work[0], title: "Another rollout" }),
    :mentoring(Mentorship { mentor: priya, mentee: amara, period }),
    :mentoring(Mentorship { ..sample.mentorships[0], mentee: uma }),
    :mentoring(Mentorship { ..sample.mentorships[0], mentor: uma }),
  ]
  for declared in lookalikes {
    expect declarations.all(after([declaring(sample_workspace, declared)])).has(declared)
    expect after([declaring(sample_workspace, declared), :withdraw(declared)]) == sample
  }
}

test "removing a takeover leaves the buyer's others" {
  second = Takeover { bought: "Pinewright", buyer: "Halcyon Cloud", date: date("2025-06-02") }
  expect after([:add_takeover(second), :remove_takeover(second)]) == sample_workspace.directory
}

test "a mentor can be removed, and so can a mentee" {
  (gone, mentors_left) = each((Cast.priya, 4), (Cast.saoirse, 5))
  directory = after([removal(gone)])
  expect directory.mentorships.size == mentors_left and directory.people.size == 23
}

test "a newcomer takes nobody's place, and inherits nothing from someone who has left" {
  directory = after([removal(:noor), :add_person(Person { name: "Ada" })])
  expect directory.people.size == 24 and directory.name(24) == "Ada"
  expect not directory.people.has(Cast.noor.id()) and declarations.naming(directory, 24).is_empty()
}

fn one_of<T: Copy>(edit rng: random.Rng, choices: [T]) -> T { choices[rng.below(choices.size)] }

// None of these has anything wrong with it. The sample always has some of each thing left to
// remove.
fn fair_edit(edit rng: random.Rng, workspace: Workspace, step: Int) -> Edit {
  directory = workspace.directory
  authors = workspace.changes.flat_map(change => change.brief.authors)
  id = one_of(edit rng, directory.people.keys().filter(it => not authors.has(it)))
  person = directory.people[id]
  author = one_of(edit rng, authors)
  company = one_of(edit rng, spelling.companies(directory)).upper_ascii()
  period = since("2026-01-01")
  declared: Declaration = match rng.below(3) {
    0 => :employer(Job { person: id, employer: " {company}", period })
    1 => :joint_work(JointWork { title: "“Audit” \\ {step}", members: [id, author], period })
    else => :mentoring(Mentorship { mentor: id, mentee: author, period })
  }

  recorded = one_of(edit rng, declarations.all(directory))
  match rng.below(10) {
    0 => :add_person(Person { name: "Zoë {step}", subjects: [:privacy] })
    1 => :update_person(id, person, Person { ..person, is_available: false })
    2 => :remove_person(id, person)
    3 => declaring(workspace, declared)
    4 => correcting(workspace, recorded, declared)
    5 => :withdraw(recorded)
    6 if not directory.takeovers.is_empty() =>
      :remove_takeover(one_of(edit rng, directory.takeovers))
    7 => :set_months(Kind.all[step % 3], rng.below(1201))
    8 => :set_limit(1 + rng.below(9))
    else => :add_takeover(sale("Startup {step}", company))
  }
}

test "fair edits are accepted in any order, and what they leave can be read back" (seed: u32) {
  var rng = random.new(seed), workspace = copy sample_workspace
  for step in 0..12 {
    wanted = fair_edit(edit rng, workspace, step)
    expect apply(edit workspace, wanted, review_day) is none
  }

  expect problems.read_workspace(json.encode(workspace)) == workspace
}

test "whoever buys a company again, the owner's sale is only advised for a whole group" {
  directory = sample_workspace.directory
  for first in directory.takeovers {
    for buyer in spelling.companies(directory) + ["Fernhill"] {
      refusal =
        outcome(:add_takeover(sale(first.bought, buyer))) else panic("a second sale was accepted")
      is_joined: Refusal = if review_day < first.date and buyer != first.bought {
        :one_employer_to_be
      } else {
        :problem(:already_one_employer)
      }

      message = refusals.not_saved(refusal)
      expect refusal == is_joined
        or (message.contains("only if the whole group was sold")
          and message.contains("end its staff’s jobs and enter new ones at the buyer"))
    }
  }
}

test "moving the staff of a company that's sold on ties them to the buyer's, and ties nobody else" {
  sample = sample_workspace.directory
  job = sample.jobs.first_where(it => it.person == Cast.mateo.id()) else panic("Mateo has a job")
  moved = after([
    correcting(
      sample_workspace,
      :employer(job),
      :employer(Job { ..job, period: between("2020-01-13", "2026-11-30") }),
    ),
    declaring(sample_workspace, :employer(Job {
      ..job,
      employer: "Kestrel Bank",
      period: since("2026-12-01"),
    })),
  ])
  (was, now) = (
    Review(sample, Register {}, Brief {}, review_days),
    Review(moved, Register {}, Brief {}, review_days),
  )
  new_ties = Cast.all
    .flat_map(a => Cast.all.map(b => (a, b)))
    .filter(
      ((a, b)) => a.id() < b.id()
        and now.tied.has((a.id(), b.id())) != was.tied.has((a.id(), b.id()))
    )
  expect new_ties == [(Cast.mateo, Cast.yuki), (Cast.mateo, Cast.dmitri)]
}

test "a correction can't name someone who has left either, even if a backup has their id" {
  (hana, uma) = (Cast.hana.id(), Cast.uma.id())
  was = sample_workspace.directory.mentorships[1]
  wanted =
    correcting(sample_workspace, :mentoring(was), :mentoring(Mentorship { ..was, mentor: uma }))
  expect was.mentee == hana and outcome(wanted) is none

  var workspace = copy sample_workspace, backup = copy sample_workspace
  backup.directory.people[uma].name = "Ada Nowak"
  workspace.replace(backup)
  expect apply(edit workspace, wanted, review_day) == :chosen_person_left
}

test "nobody is taken off work for two, or in the place of someone who has left" {
  works = sample_workspace.directory.joint_work
  expect outcome(:take_off(works[0], sample_workspace.choose(Cast.amara.id())))
    == :problem(:needs_another_person)

  wanted: Edit = :take_off(works[1], sample_workspace.choose(Cast.uma.id()))
  expect outcome(wanted) is none
  var workspace = copy sample_workspace, backup = copy sample_workspace
  backup.directory.people[Cast.uma.id()].name = "Ada Nowak"
  workspace.replace(backup)
  expect apply(edit workspace, wanted, review_day) == :chosen_person_left
}

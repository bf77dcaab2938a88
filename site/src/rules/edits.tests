import ../sample { Cast, sample_workspace }
import ./directory { Mentorship }
import ./period { date, since }

fn outcome(wanted: Edit) -> Problem? {
  var workspace = copy sample_workspace
  apply(edit workspace, wanted)
}

fn sale(bought: Str, buyer: Str) -> Edit {
  :add_takeover(Takeover { bought, buyer, date: date("2026-01-01") })
}

fn job_at(employer: Str) -> Declaration {
  :employer(Job { person: Cast.uma.id(), employer, period: since("2026-01-01") })
}

test "a company is recognized however it's typed, and a repeated job is kept once" {
  var workspace = copy sample_workspace
  for typed in [" halcyon  CLOUD ", "Halcyon\u{a0}Cloud"] {
    expect apply(edit workspace, :declare(job_at(typed))) is none
  }

  added = workspace.directory.jobs[sample_workspace.directory.jobs.size..]
  expect added.map(job => job.employer) == ["Halcyon Cloud"]
}

test "takeovers can't loop, or sell a company twice" {
  expect outcome(sale("Pinewright", "Cobalt Rail")) is none
  expect outcome(sale("Pinewright", "pinewright")) == :already_one_employer
  expect outcome(sale("Halcyon Cloud", "Brightkey")) == :already_one_employer
  expect outcome(sale("Brightkey", "Pinewright")) == :bought_twice
  expect outcome(sale(" ", "Pinewright")) == :nameless_company
}

test "people and declarations that make no sense are refused" {
  expect outcome(:add_person(Person { name: "amara okafor" })) == :name_taken
  expect outcome(:add_person(Person { name: " " })) == :nameless_person
  expect outcome(:update_person(99, Person { name: "Ada" })) == :changed_elsewhere
  expect outcome(:correct(job_at("Ash"), job_at("Elm"))) == :changed_elsewhere

  own_mentor = Mentorship { mentor: 1, mentee: 1, period: since("2026-01-01") }
  expect outcome(:declare(:mentoring(own_mentor))) == :needs_another_person
}

test "an author can't be removed, since their conflicts would go with them" {
  expect outcome(:remove_person(Cast.amara.id())) == :author_missing
}

test "someone who is removed leaves nothing behind, but their partners stay tied" {
  var workspace = copy sample_workspace
  workspace.changes[0].picks = [Cast.hana.id()]
  expect apply(edit workspace, :remove_person(Cast.hana.id())) is none
  expect declarations.naming(workspace.directory, Cast.hana.id()).is_empty()
  expect workspace.changes[0].picks.is_empty()
  expect workspace.directory.joint_work[1].members == [Cast.dmitri.id(), Cast.uma.id()]
}

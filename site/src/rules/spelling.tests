import json
import ../sample { Cast, sample_workspace }
import ./directory { Job, Person }
import ./edits { apply }
import ./helpers { declaring, review_day }
import ./period { date, since }
import ./problems
import ./takeovers { Takeover }

// The first and last characters of each of Unicode's ranges that have this property.
fn samples(property: Str) -> List<Text> {
  ends = unicode.property_ranges(property) else panic("Unicode has that property")
  ends.filter_map(code => Char.of(u32(code))).map(char => "{char}")
}

// The ways to write two words that nobody could tell from the plain one.
fn disguises(first: Str, second: Str) -> List<Text> {
  samples("White_Space").map(space => "{first}{space}{second}")
    + samples("Default_Ignorable_Code_Point").flat_map(hidden => [
      "{hidden}{first} {second}",
      "{first[..2]}{hidden}{first[2..]} {second}",
      "{first} {hidden} {second}",
      "{first} {second}{hidden}",
    ])
}

test "a company is recognized in every disguise, wherever it's entered" {
  for typed in disguises("Cobalt", "Rail") {
    var workspace = copy sample_workspace
    job = Job { person: Cast.uma.id(), employer: typed, period: since("2026-01-01") }
    day = date("2026-01-01")
    expect apply(edit workspace, declaring(workspace, :employer(job)), review_day) is none
    for (bought, buyer) in [("Pinewright", typed[..]), (typed[..], "Kestrel Bank")] {
      expect apply(edit workspace, :add_takeover(Takeover { bought, buyer, date: day }), review_day)
        is none
    }

    expect companies(workspace.directory) == companies(sample_workspace.directory)
  }
}

test "nobody can be entered again in disguise, and so leave their ties behind" {
  uma = sample_workspace.directory.people[Cast.uma.id()]
  for name in disguises("Amara", "Okafor") {
    var workspace = copy sample_workspace
    expect apply(edit workspace, :add_person(Person { name }), review_day) == :name_taken
    expect apply(edit workspace, :update_person(Cast.uma.id(), uma, Person { name }), review_day)
      == :name_taken
  }
}

test "apostrophes, dashes and ligatures are matched by their look, but letters aren't" {
  expect look_of("O’Shea–Oﬃce") == look_of("o'shea-office")
  expect look_of("Kovač") != look_of("Kovac") and look_of("Ash Elm") != look_of("AshElm")
}

test "saved records that have two names which look alike can still be read and edited" {
  var workspace = copy sample_workspace
  twin = Person { name: "Amara\u{202f}Okafor" }
  workspace.directory.people[99] = twin
  workspace.directory.jobs[0].employer = "Cobalt\u{202f}Rail"
  expect problems.read_workspace(json.encode(workspace)) == workspace
  expect apply(
    edit workspace,
    :update_person(99, twin, Person { ..twin, is_available: false }),
    review_day,
  ) is none
  for name in ["Cobalt\u{202f}Rail", "Cobalt Rail"] {
    expect company(workspace.directory, name) == name
  }
}

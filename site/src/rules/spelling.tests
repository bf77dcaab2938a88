import json
import ../sample { Cast, sample_workspace }
import ./directory { Job, Person }
import ./edits { apply }
import ./helpers { declaring, review_day }
import ./period { date, since }
import ./problems
import ./takeovers { Takeover }

// The first and last characters of each of Unicode's ranges that have this property.
fn samples(property: Str) -> List<Text> {
  ends = unicode.property_ranges(property) else panic("Unicode has that property")
  ends.filter_map(code => Char.of(u32(code))).map(char => "{char}")
}

// The ways to write two words that nobody could tell from the plain one.
fn disguises(first: Str, second: Str) -> List<Text> {
  samples("White_Space").map(space => "{first}{space}{second}")
    + samples("Default_Ignorable_Code_Point").flat_map(hidden => [
      "{hidden}{first} {second}",
      "{first[..2]}{hidden}{first[2..]} {second}",
      "{first} {hidden} {second}",
      "{first} {second}{hidden}",
    ])
}

test "a company is recognized in every disguise, wherever it's entered" {
  for typed in disguises("Cobalt", "Rail") {
    var workspace = copy sample_workspace
    job = Job { person: Cast.uma.id(), employer: typed, period: since("2026-01-01") }
    day = date("2026-01-01")
    expect apply(edit workspace, declaring(workspace, :employer(job)), review_day) is none
    for (bought, buyer) in [("Pinewright", typed[..]), (typed[..], "Kestrel Bank")] {
      expect apply(edit workspace, :add_takeover(Takeover { bought, buyer, date: day }), review_day)
        is none
    }

    expect companies(workspace.directory) == companies(sample_workspace.directory)
  }
}

test "nobody can be entered again in disguise, and so leave their ties behind" {
  uma = sample_workspace.directory.people[Cast.uma.id()]
  for name in disguises("Amara", "Okafor") {
    var workspace = copy sample_workspace
    expect apply(edit workspace, :add_person(Person { name }), review_day) == :problem(:name_taken)
    expect apply(edit workspace, :update_person(Cast.uma.id(), uma, Person { name }), review_day)
      == :problem(:name_taken)
  }
}

test "apostrophes, dashes and ligatures are matched by their look, but letters aren't" {
  expect look_of("O’Shea–Oﬃce") == look_of("o'shea-office")
  expect look_of("Kovač") != look_of("Kovac") and look_of("Ash Elm") != look_of("AshElm")
}

test "saved records that have two names which look alike can still be read and edited" {
  var workspace = copy sample_workspace
  twin = Person { name: "Amara\u{202f}Okafor" }
  workspace.directory.people[99] = twin
  workspace.directory.jobs[0].employer = "Cobalt\u{202f}Rail"
  expect problems.read_workspace(json.encode(workspace)) == workspace
  expect apply(
    edit workspace,
    :update_person(99, twin, Person { ..twin, is_available: false }),
    review_day,
  ) is none
  for name in ["Cobalt\u{202f}Rail", "Cobalt Rail"] {
    expect company(workspace.directory, name) == name
  }
}

// Each has the ways to write one character. Some are in two parts, or are another's wide form.
const lookalikes: List<List<Text>> = [
  ["i", "I", "ı", "İ", "I\u{307}", "i\u{307}", "ｉ"],
  ["'", "‘", "’", "\u{2bc}", "\u{b4}", "\u{1ffd}", "`", "\u{ff40}", "\u{ff07}"],
  ["-", "\u{2010}", "\u{2011}", "\u{2012}", "–", "—", "\u{2212}", "\u{207b}", "\u{ff0d}"],
  ["í", "Í", "i\u{301}", "ı\u{301}", "İ\u{301}"],
  ["ï", "Ï"],
  ["u", "U"],
  ["ü", "Ü", "u\u{308}"],
  ["ż", "Ż", "z\u{307}"],
  ["z", "Z"],
]

test "two names are one just when they differ only in how a character is written" {
  marks = lookalikes.flat_map(ways => ways.map(way => (copy way, copy ways[0])))
  for (first, first_means) in marks {
    for (second, second_means) in marks {
      for (before, after) in [("Ash", "Elm"), ("", "Elm"), ("Ash ", "")] {
        is_same = look_of("{before}{first}{after}") == look_of("{before}{second}{after}")
        expect (first, second, is_same) == (first, second, first_means == second_means)
      }
    }
  }
}

test "no letter's capital or small form makes another name" {
  for code in unicode.case_pairs() {
    letter = "{Char.of(u32(code)) else panic("it's a character")}"
    expect look_of(unicode.upper(letter)) == look_of(letter)
    expect look_of(unicode.lower(letter)) == look_of(letter)
  }
}

test "one takeover can't bring in a company under two spellings" {
  ways = lookalikes[each(0..3)]
  for way in ways {
    var workspace = copy sample_workspace
    sale = Takeover { bought: "Ash{ways[0]}Elm", buyer: "Ash{way}Elm", date: date("2030-01-01") }
    expect apply(edit workspace, :add_takeover(sale), review_day) is not none
  }
}

// No claim says what a view draws, or what the page passes to the rules. So this saves random
// records, and compares the screen with the model after every pick.
import random
import test_tabs { BrowserTab, css, in_row }
import time { Date }
import ../rules/changes { Change }
import ../rules/days { Days }
import ../rules/directory { Directory }
import ../rules/model {
  model_coming, model_in_the_way, model_panels, model_tied, random_days, random_register,
}
import ../rules/panels { Brief }
import ../rules/period { date }
import ../rules/register { Register }
import ../wording
import ./visits { offered, ruled_out, seated, sound_workspace, store_records, summary, visit }

with test_tabs

const today = "2027-10-31"

// What the model makes of the open change.
data Expected {
  directory: Directory,
  register: Register,
  brief: Brief,
  days: Days,
  tied: List<List<Bool>>,
  coming: List<List<Date?>>,
  panels: List<List<Int>>,
  seated: List<Int> = [],
}

fn Expected.pick(edit self, id: Int) {
  if @place(id) != "offered" { return }
  @seated.push(id)
  @panels.retain(panel => panel.has(id))
}

fn Expected.place(self, id: Int) -> Str {
  person = @directory.people[id]
  if @seated.has(id) { return "seated" }
  if @panels.any(panel => panel.has(id)) { return "offered" }
  if @brief.authors.has(id) { return "author" }
  if @brief.authors.any(author => @tied[id][author]) { return "tied_to_author" }
  if @seated.any(other => @tied[id][other]) { return "tied_to_reviewer" }
  if not person.is_available { return "unavailable" }
  if @brief.declined.has(id) { return "declined" }
  if not model_in_the_way(@register, id, @days).is_empty() { return "busy" }
  if person.subjects.is_empty() and not @brief.allows_generalists { return "not_an_expert" }
  if @seated.size == 3 { "panel_is_full" } else { "dead_end" }
}

fn Expected.all_in(self, place: Str) -> List<Int> {
  @directory.people.keys().filter(id => @place(id) == place)
}

fn Expected.served(self, id: Int) -> Int {
  @register.appointments.count(it => it.withdrawn_on is none and it.reviewers.has(id))
}

fn Expected.has_declared(self, id: Int) -> Bool {
  @directory.jobs.any(job => job.person == id)
    or @directory.joint_work.any(work => work.members.has(id))
    or @directory.mentorships.any(pair => pair.mentor == id or pair.mentee == id)
}

fn expect_cautions(tab: BrowserTab, expected: Expected) {
  others = expected.brief.authors + expected.seated
  for id in expected.all_in("offered") {
    coming = others.filter_map(
      other => "A tie with P{other} begins on {wording.day(try expected.coming[id][other])}."
    )
    expect tab.texts(in_row("P{id}", css(".caution")))
      == if expected.has_declared(id) { coming } else { ["Nothing declared"] }
  }
}

fn expect_record(tab: BrowserTab, expected: Expected) {
  everyone = expected.seated + expected.brief.authors
  expect tab.texts(css(".record .notice")).filter(it => it.contains("couldn’t be checked"))
    == everyone
      .filter(id => not expected.has_declared(id))
      .map(id => "P{id} has declared nothing, so their ties couldn’t be checked.")

  (pairs, notes) = (tab.texts(css(".record dt")), tab.texts(css(".record dd")))
  for at, a in expected.seated {
    for b in everyone[at + 1..] {
      note = notes[pairs.find("P{a} and P{b}") else panic("the record has each pair")]
      expect note.starts_with("Nothing has been declared")
        == not (expected.has_declared(a) and expected.has_declared(b))
      if expected.coming[a][b] is some(day) {
        expect note.starts_with("A tie begins on {wording.day(day)}: ")
      } else {
        expect not note.contains("A tie begins")
      }
    }
  }
}

fn names(people: [Int]) -> List<Text> { people.map(id => "P{id}") }

fn expect_screen(tab: BrowserTab, expected: Expected) {
  expect seated(tab) == names(expected.seated)
  in_order = expected.all_in("offered")
    .sorted_by(id => (expected.served(id), -expected.panels.count(panel => panel.has(id))))
  expect offered(tab) == names(in_order)
  expect tab.texts(css(".served"))
    == in_order.map(id => expected.served(id).with_noun("appointment"))
  for reason in [
    "author", "tied_to_author", "tied_to_reviewer", "unavailable", "not_an_expert", "panel_is_full",
    "dead_end", "declined", "busy",
  ] {
    expect ruled_out(tab, reason) == names(expected.all_in(reason))
  }

  is_complete = expected.seated.size == 3
  count = expected.panels.size.with_noun("possible panel", "possible panels")
  expect summary(tab) == if is_complete { "Complete, with no conflicts" } else { count }
  expect tab.texts(css(".record .duties b"))
    == if is_complete { names(expected.seated) } else { [] }
  expect tab.is_visible("No panel is possible") == expected.panels.is_empty()
  expect_cautions(tab, expected)
  if is_complete { expect_record(tab, expected) }
}

test "the screen agrees with the model, whatever was saved and whoever is picked" (seed: u32) {
  set_time_limit(120s)
  var rng = random.new(seed)
  var workspace = sound_workspace(edit rng), picks = workspace.directory.people.keys()
  rng.shuffle(edit picks)
  entered = random_days(edit rng)
  change = Change {
    id: 7,
    brief: Brief {
      authors: if rng.below(2) == 0 { [0] } else { [0, 1] },
      subjects: model.subjects,
      allows_generalists: rng.below(2) == 0,
      declined: picks.filter(_ => rng.below(12) == 0),
    },
    review_date: if rng.below(2) == 0 { entered.first } else { none },
    last_day: if rng.below(3) > 0 { entered.last } else { none },
    picks: picks[..rng.below(5)],
  }

  workspace.changes.push(change)
  workspace.open_id = change.id
  (directory, brief) = (workspace.directory, change.brief)
  first = max(change.review_date else date(today), date(today))
  judged = Days { first, last: max(change.last_day else first, first) }
  (tied, coming) = (model_tied(directory, judged), model_coming(directory, judged))
  workspace.register = random_register(edit rng, judged)
  var expected = Expected {
    directory,
    register: workspace.register,
    brief,
    days: judged,
    tied,
    coming,
    panels: model_panels(directory, workspace.register, brief, judged),
  }

  for id in change.picks { expected.pick(id) }

  tab = visit(day: today)
  store_records(tab, workspace)
  expect tab.count(css(".set-aside p")) == change.picks.size - expected.seated.size
  loop {
    expect_screen(tab, expected)
    choices = expected.all_in("offered")
    if choices.is_empty() { break }
    id = choices[rng.below(choices.size)]
    tab.click("Pick P{id}")
    expected.pick(id)
  }
}

// Whom Enter adds under Authors and With.
import test_tabs { BrowserTab, css, in_row, role }
import unicode
import ../rules/directory { Person }
import ../sample { Cast }
import ./visits {
  add_job, add_volunteer, begin_joint_work, edit_records, january_clock, open_dossier,
  saved_records, visit,
}

with test_tabs, Clock = january_clock()

test "a whole name under Authors adds that person, and then nobody" {
  set_time_limit(120s)
  tab = visit(day: "2027-01-09")
  add_volunteer(tab, "Riya Raman", subjects: ["Protocols"])
  add_job(tab, "Riya Raman", "Oxbow Security", "2025-01-06")
  tab.click("Find a panel")

  for typed in ["riya raman", "Riya Raman"] {
    tab.type("Authors", typed)
    tab.press("enter")
    records = saved_records(tab)
    expect records.changes[0].brief.authors.map(id => records.directory.name(id))
      == ["Amara Okafor", "Tomas Lindqvist", "Riya Raman"]
    expect tab.texts(in_row("Noor Siddiqui", css(".verdict"))) == ["Tied to Riya Raman."]
  }
}

test "a whole name under With adds that person, unless the form is their own" {
  set_time_limit(120s)
  tab = visit(day: "2027-01-09")
  add_volunteer(tab, "Riya Raman", subjects: ["Protocols"])
  begin_joint_work(tab, "Amara Okafor", "Parser audit", "2026-01-05")
  tab.type("With", "Riya Raman")
  tab.press("enter")
  for control in ["Save", "Close", "Find a panel"] { tab.click(control) }
  expect saved_records(tab).directory.joint_work.last()?.members == [Cast.amara.id(), 24]
  expect tab.texts(in_row("Riya Raman", css(".verdict"))) == ["Tied to Amara Okafor."]

  open_dossier(tab, "Riya Raman")
  tab.click("Add joint work")
  tab.type("With", "Riya Raman")
  tab.press("enter")
  for (field, typed) in [("With", ""), ("The work", "Key audit"), ("First day", "2026-01-05")] {
    tab.type(field, typed)
  }

  tab.click("Save")
  expect tab.is_visible("Choose who else was involved.")
}

// A search for any of the shorter ones finds others too, before and after it. The last two only
// look alike, as older records may have them.
const close_names: List<Text> = [
  "Ana Costa", "Adriana Costa", "Ána Costa", "Ana Costa-Lima", "Ana", "Ann O’Neill",
  "Joann O'Neill", "Bo Li-Wu", "Bo Li–Wu",
]

fn visit_with_close_names() -> BrowserTab {
  tab = visit()
  edit_records(tab, (edit it) => {
    for at, name in close_names { it.directory.people[100 + at] = Person { name } }
    it.changes[0].brief.authors = []
  })

  tab
}

fn authors(tab: BrowserTab) -> List<Text> {
  records = saved_records(tab)
  records.changes[0].brief.authors.map(id => records.directory.name(id))
}

fn authors_after_entering(tab: BrowserTab, typed: Str) -> List<Text> {
  tab.type("Authors", typed)
  tab.press("enter")
  authors(tab)
}

test "however a whole name is typed, and whoever else it matches, Enter adds its owner alone" {
  set_time_limit(120s)
  name = close_names[each(0..close_names.size)]
  tab = visit_with_close_names()
  var spellings: List<Text> = [name, unicode.upper(name), " {name.replace(" ", "  ")} "]
  if not name.starts_with("Bo") { spellings.push("\u{200b}{name.replace("’", "'")}") }
  for typed in spellings {
    expect authors_after_entering(tab, typed) == [name]
    expect authors_after_entering(tab, typed) == [name]
    tab.type("Authors", "")
    tab.press("backspace")
    expect authors(tab).is_empty()
  }
}

test "Enter doesn't guess between two people whose names both look like what's typed" {
  set_time_limit(120s)
  tab = visit_with_close_names()
  tab.type("Authors", "Bo Li—Wu")
  expect tab.is_visible("Several names look like that. Type part of it, and choose one.")
  tab.press("enter")
  expect authors(tab).is_empty()
  tab.type("Authors", "Bo Li")
  expect tab.texts(role(:option)).sorted() == ["Bo Li-Wu", "Bo Li–Wu"]
}

test "part of a name adds the first match, and a whole one lists the others after its owner" {
  set_time_limit(120s)
  tab = visit_with_close_names()
  tab.type("Authors", "Ana Costa")
  expect tab.texts(role(:option)) == ["Ana Costa", "Adriana Costa", "Ána Costa", "Ana Costa-Lima"]

  expect authors_after_entering(tab, "ana cost") == ["Adriana Costa"]
  expect authors_after_entering(tab, "ana cost") == ["Adriana Costa", "Ana Costa"]
  tab.type("Authors", "Ana Costa")
  expect tab.is_visible("They’re already chosen.")
}

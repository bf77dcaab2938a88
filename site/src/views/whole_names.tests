// Whom Enter adds under Authors and With.
import test_tabs { css, in_row }
import ../sample { Cast }
import ./visits { add_volunteer, january_clock, open_dossier, saved_records, visit }

with test_tabs, Clock = january_clock()

test "a whole name under Authors adds that person, and then nobody" {
  set_time_limit(120s)
  tab = visit(day: "2027-01-09")
  add_volunteer(tab, "Riya Raman", subjects: ["Protocols"])
  open_dossier(tab, "Riya Raman")
  tab.click("Add employer")
  tab.type("Company", "Oxbow Security")
  tab.type("First day", "2025-01-06")
  for control in ["Save", "Close", "Find a panel"] { tab.click(control) }

  for typed in ["riya raman", "Riya Raman"] {
    tab.type("Authors", typed)
    tab.press("enter")
    records = saved_records(tab)
    expect records.changes[0].brief.authors.map(id => records.directory.name(id))
      == ["Amara Okafor", "Tomas Lindqvist", "Riya Raman"]
    expect tab.texts(in_row("Noor Siddiqui", css(".verdict"))) == ["Tied to Riya Raman."]
  }
}

test "a whole name under With adds that person, unless the form is their own" {
  set_time_limit(120s)
  tab = visit(day: "2027-01-09")
  add_volunteer(tab, "Riya Raman", subjects: ["Protocols"])
  open_dossier(tab, "Amara Okafor")
  tab.click("Add joint work")
  tab.type("The work", "Parser audit")
  tab.type("First day", "2026-01-05")
  tab.type("With", "Riya Raman")
  tab.press("enter")
  for control in ["Save", "Close", "Find a panel"] { tab.click(control) }
  expect saved_records(tab).directory.joint_work.last()?.members == [Cast.amara.id(), 24]
  expect tab.texts(in_row("Riya Raman", css(".verdict"))) == ["Tied to Amara Okafor."]

  open_dossier(tab, "Riya Raman")
  tab.click("Add joint work")
  tab.type("With", "Riya Raman")
  tab.press("enter")
  for (field, typed) in [("With", ""), ("The work", "Key audit"), ("First day", "2026-01-05")] {
    tab.type(field, typed)
  }

  tab.click("Save")
  expect tab.is_visible("Choose who else was involved.")
}

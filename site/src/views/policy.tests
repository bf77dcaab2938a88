import test_tabs { css }
import ../sample { sample_workspace }
import ./visits { january_clock, offered, record_takeover, save_elsewhere, saved_records, visit }

with test_tabs

test "each lapse period frees only the people whose tie is of that kind" {
  (kind, freed) = each(
    ("employer", "Rafael Costa"),
    ("joint work", "Dmitri Volkov, Elias Nyberg"),
    ("mentoring", "Priya Raman"),
  )
  tab = visit()
  before = offered(tab)
  tab.click("Rules and records")
  tab.type("Months after {kind}", "12")
  tab.click("Find a panel")
  expect offered(tab).filter(name => not before.has(name)).sorted().join(", ") == freed
}

test "a period that makes no sense isn't kept" {
  tab = visit()
  tab.click("Rules and records")
  tab.type("Months after employer", each("-3", "", "soon"))
  tab.click("Find a panel")
  tab.click("Rules and records")
  expect tab.value("Months after employer") == "24"
}

test "a period that's refused says what's allowed" {
  tab = visit()
  tab.click("Rules and records")
  tab.type("Months after employer", each("-3", "", "soon", "1201", "1.5", "1,5"))
  tab.press("enter")
  expect tab.is_visible("Employer: enter a whole number of months from 0 to 1200.")
  expect saved_records(tab) == sample_workspace
}

test "saying so doesn't move the button that's being pressed" {
  set_time_limit(120s)
  tab = visit()
  tab.click("Rules and records")
  before = tab.bounding_box("Restore the sample").y
  tab.type("Months after mentoring", "ann@example.com")
  tab.click("Restore the sample")
  tab.click("Cancel")
  expect tab.bounding_box("Restore the sample").y == before
}

test "a period can be written as any number can" {
  tab = visit()
  tab.click("Rules and records")
  for (typed, months) in [("1,200", 1200), ("٣٠", 30), (" 0 ", 0)] {
    tab.type("Months after employer", typed)
    tab.press("enter")
    expect saved_records(tab).directory.policy.employer == months
  }
}

test "the limit starts at two, and can be set from 1 to 9" {
  tab = visit()
  tab.click("Rules and records")
  expect tab.value(css(".limit select")) == "2"
  for limit in 1..=9 {
    tab.type(css(".limit select"), "{limit}")
    expect saved_records(tab).register.limit == limit
  }
}

test "takeovers make and break ties as they're recorded and removed" {
  tab = visit()
  tab.click("Rules and records")
  expect tab.texts(css(".takeovers p")) == [
    "Tessellate bought Brightkey Now part of Halcyon Cloud",
    "Halcyon Cloud bought Tessellate",
    "Norrvik Telecom bought Quillon Labs",
    "Ferrule Systems will buy Oxbow Security After the review date",
  ]
  for control in ["Remove the sale of Brightkey", "Remove", "Record a takeover"] {
    tab.click(control)
  }

  tab.type("Buyer", "Tessellate")
  tab.type("Company bought", "kestrel bank")
  tab.press("enter")
  expect tab.is_visible("Enter the day of the takeover.")

  tab.type("Day of the takeover", "2027-03-01")
  tab.click("Save")
  tab.click("Find a panel")
  expect offered(tab).has("Ingrid Halvorsen") and not offered(tab).has("Yuki Tanabe")
}

test "setting one period doesn't undo another that was set in another tab" {
  tab = visit()
  tab.click("Rules and records")
  save_elsewhere(tab, (edit it) => it.directory.policy.mentoring = 120)
  tab.type("Months after employer", "30")
  tab.press("enter")
  tab.reload()
  tab.click("Rules and records")
  expect tab.value("Months after employer") == "30" and tab.value("Months after mentoring") == "120"
}

test "a second sale is refused, with advice for a whole group and for one company"
    with Clock = january_clock() {
  tab = visit(day: "2027-01-09")
  record_takeover(tab, "Kestrel Bank", "Quillon Labs", "2026-12-01")
  expect tab.texts(css("form .alert")) == [
    "That company has already been bought. "
      + "Record the sale of its owner only if the whole group was sold. "
      + "Otherwise, end its staff’s jobs and enter new ones at the buyer.",
  ]
  expect saved_records(tab) == sample_workspace
}

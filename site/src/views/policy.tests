import test_tabs { css }
import ./visits { offered, save_elsewhere, visit }

with test_tabs

test "each lapse period frees only the people whose tie is of that kind" {
  (kind, freed) = each(
    ("employer", "Rafael Costa"),
    ("joint work", "Dmitri Volkov, Elias Nyberg"),
    ("mentoring", "Priya Raman"),
  )
  tab = visit()
  before = offered(tab)
  tab.click("Rules and records")
  tab.type("Months after {kind}", "12")
  tab.click("Find a panel")
  expect offered(tab).filter(name => not before.has(name)).sorted().join(", ") == freed
}

test "a period that makes no sense isn't kept" {
  tab = visit()
  tab.click("Rules and records")
  tab.type("Months after employer", each("-3", "", "soon"))
  tab.click("Find a panel")
  tab.click("Rules and records")
  expect tab.value("Months after employer") == "24"
}

test "takeovers make and break ties as they're recorded and removed" {
  tab = visit()
  tab.click("Rules and records")
  expect tab.texts(css(".takeovers p")) == [
    "Tessellate bought Brightkey Now part of Halcyon Cloud",
    "Halcyon Cloud bought Tessellate",
    "Norrvik Telecom bought Quillon Labs",
    "Ferrule Systems bought Oxbow Security After the review date",
  ]
  for control in ["Remove the sale of Brightkey", "Remove", "Record a takeover"] {
    tab.click(control)
  }

  tab.type("Buyer", "Tessellate")
  tab.type("Company bought", "kestrel bank")
  tab.press("enter")
  expect tab.is_visible("Enter the day of the takeover.")

  tab.type("Day of the takeover", "2027-03-01")
  tab.click("Save")
  tab.click("Find a panel")
  expect offered(tab).has("Ingrid Halvorsen") and not offered(tab).has("Yuki Tanabe")
}

test "setting one period doesn't undo another that was set in another tab" {
  tab = visit()
  tab.click("Rules and records")
  save_elsewhere(tab, (edit it) => it.directory.policy.mentoring = 120)
  tab.type("Months after employer", "30")
  tab.press("enter")
  tab.reload()
  tab.click("Rules and records")
  expect tab.value("Months after employer") == "30" and tab.value("Months after mentoring") == "120"
}

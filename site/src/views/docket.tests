import test_tabs { BrowserTab, css, role }
import ../rules/changes { Change }
import ../rules/helpers { appointment }
import ../sample { sample_workspace }
import ./visits {
  appoint, column, come_back, extend, january_clock, store_records, summary, visit, withdraw,
}

with test_tabs, Clock = january_clock()

const all_three: List<Text> = [
  "Post-quantum handshake",
  "Image decoder sandbox",
  "Private crash reports",
]

fn titles(tab: BrowserTab) -> List<Text> { tab.texts(css(".docket .entry, .docket .finished")) }

test "a change is folded once its appointment is over, and shows while it's open" {
  var tab = visit(day: "2027-01-09")
  appoint(tab)
  tab.click("Image decoder sandbox")
  tab = come_back(tab, "2027-02-05")
  expect titles(tab) == all_three

  tab = come_back(tab, "2027-02-06")
  expect titles(tab) == all_three[1..] + ["1 finished change"]
  for control in ["1 finished change", "Post-quantum handshake"] { tab.click(control) }
  expect titles(tab) == all_three + ["1 finished change"] and summary(tab) == "Appointed"
}

test "one that was extended or withdrawn isn't folded by its first last day" {
  tab = visit(day: "2027-01-09")
  appoint(tab)
  if each(true, false) { extend(tab, "2027-02-06") } else { withdraw(tab) }

  tab.click("Image decoder sandbox")
  expect titles(come_back(tab, "2027-02-06")) == all_three
}

test "the blank change that follows the last one doesn't inherit its appointment" {
  var tab = visit(day: "2027-01-09")
  appoint(tab)
  tab = come_back(tab, "2027-02-06")
  for title in all_three[1..] {
    for control in [title[..], "Delete this change", "Delete"] { tab.click(control) }
  }

  expect titles(tab) == ["Post-quantum handshake", "1 finished change"]
  for control in ["Delete this change", "Delete"] { tab.click(control) }
  expect titles(tab) == ["Untitled change"] and summary(tab) == "Waiting for the change"
  expect tab.texts(css(".seat")) == ["Seat 1", "Seat 2", "Seat 3"]
  tab.type("Change", "New ciphers")
  expect titles(tab) == ["New ciphers"]
  expect column(tab, 1) == ["Post-quantum handshake"] and column(tab, 2) == ["Over"]
}

test "after 40 reviews, a phone's first screen has a whole card, and the last can be opened" {
  set_time_limit(120s)
  var workspace = copy sample_workspace
  for id in 100..140 {
    workspace.changes.push(Change { ..workspace.changes[1], id, title: "Change {id}" })
    workspace.register.appointments.push(appointment([3, 4, 5], "2026-01-01", "2026-01-02", id: id))
  }

  tab = visit(day: "2027-01-09")
  tab.resize(390, 800)
  store_records(tab, workspace)
  expect titles(tab) == all_three + ["40 finished changes"]
  card = tab.bounding_box(css(".offer:first-child"))
  expect card.y + card.height <= 800.0

  tab.click("40 finished changes")
  menu = tab.bounding_box(role(:menu))
  expect menu.y >= 0.0 and menu.y + menu.height <= 800.0
  tab.click("Change 139")
  expect titles(tab) == all_three + ["Change 139", "40 finished changes"]
}

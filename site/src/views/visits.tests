// What the page tests share.
import clock { FakeClock }
import json
import tasks
import test_tabs { BrowserTab, css, open_tab, role }
import ../rules/period { date }
import ../rules/workspace { Workspace }
import ../sample { sample_workspace }

// A test's own clock starts on 1 Mar 2027, so one that visits an earlier day needs this.
pub fn january_clock() -> FakeClock { FakeClock { ms: date("2027-01-01").start_of_day().ms() } }

// Opens the page at noon on a day for which the tests' answers were worked out.
pub fn visit(day: Str = "2027-03-01") -> BrowserTab {
  _ = tasks.sleep(date(day).start_of_day() + 12h - Clock.now())
  tab = open_tab("/")
  expect tab.value("Review date") == day
  tab
}

pub fn offered(tab: BrowserTab) -> List<Text> { tab.texts(css(".offer .name")) }

pub fn seated(tab: BrowserTab) -> List<Text> { tab.texts(css(".seat .name")) }

pub fn summary(tab: BrowserTab) -> Text { tab.texts(css("#summary")).join("") }

// The names in one group of those who are ruled out, such as "dead_end".
pub fn ruled_out(tab: BrowserTab, reason: Str) -> List<Text> {
  tab.texts(css(".group.{reason} .name"))
}

pub fn choose_person(tab: BrowserTab, field: Str, name: Str) {
  tab.type(field, name)
  tab.click(role(:option, name))
}

pub fn set_review_date(tab: BrowserTab, day: Str) {
  tab.type("Review date", day)
  tab.press("enter")
}

pub fn set_last_day(tab: BrowserTab, day: Str) {
  tab.type("Last day", day)
  tab.press("enter")
}

pub fn pick_all(tab: BrowserTab, names: [Str]) {
  for name in names { tab.click("Pick {name}") }
}

pub fn open_dossier(tab: BrowserTab, name: Str) { tab.click(css("main .name", text: name)) }

pub fn choose_file(tab: BrowserTab, text: Str) {
  tab.add_file("backup.json", "application/json", text.bytes)
  tab.type("Open a backup", "backup.json")
}

// These two leave the tab on Volunteers.
pub fn add_volunteer(tab: BrowserTab, name: Str, subjects: [Str] = []) {
  for control in ["Volunteers", "Add a volunteer"] { tab.click(control) }
  tab.type("Full name", name)
  for subject in subjects { tab.click(subject) }
  for control in ["Save", "Close"] { tab.click(control) }
}

pub fn remove_volunteer(tab: BrowserTab, name: Str) {
  tab.click("Volunteers")
  open_dossier(tab, name)
  for control in ["Edit details", "Remove volunteer", "Remove"] { tab.click(control) }
}

// Another tab saves an edit of the sample, and this one hasn't heard of it yet.
pub fn save_elsewhere(tab: BrowserTab, change: fn(edit Workspace)) {
  var workspace = copy sample_workspace
  change(edit workspace)
  tab.store(:local, "reviewer-finder", json.encode(workspace), is_heard: false)
}

pub fn saved_records(tab: BrowserTab) -> Workspace {
  text = tab.stored(:local, "reviewer-finder") else return sample_workspace
  json.try_decode<Workspace>(text) else panic("the page saved what can't be read")
}

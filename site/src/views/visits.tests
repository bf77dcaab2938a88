// What the page tests share.
import clock { FakeClock }
import json
import random
import tasks
import test_tabs { BrowserTab, css, open_tab, role, wait }
import ../rules/changes { Change }
import ../rules/declarations
import ../rules/directory { Directory }
import ../rules/edits
import ../rules/helpers { declaring, review_day }
import ../rules/model { random_directory }
import ../rules/panels { Brief }
import ../rules/period { date }
import ../rules/workspace { Workspace }
import ../sample { sample_workspace }

// A test's own clock starts on 1 Mar 2027, so one that visits an earlier day needs this.
pub fn january_clock() -> FakeClock { FakeClock { ms: date("2027-01-01").start_of_day().ms() } }

// Opens the page at noon on a day for which the tests' answers were worked out.
pub fn visit(day: Str = "2027-03-01") -> BrowserTab {
  _ = tasks.sleep(date(day).start_of_day() + 12h - Clock.now())
  tab = open_tab("/")
  expect tab.value("Review date") == day
  tab
}

// The tab is closed meanwhile, so that it needn't follow the calendar for weeks.
pub fn come_back(tab: BrowserTab, day: Str) -> BrowserTab {
  tab.close()
  wait(date(day).start_of_day() + 12h - Clock.now())
  open_tab("/")
}

// This leaves the tab on the register.
pub fn column(tab: BrowserTab, number: Int) -> List<Text> {
  tab.click("Register")
  tab.texts(css("tbody tr > :nth-child({number})"))
}

pub fn offered(tab: BrowserTab) -> List<Text> { tab.texts(css(".offer .name")) }

pub fn seated(tab: BrowserTab) -> List<Text> { tab.texts(css(".seat .name")) }

pub fn summary(tab: BrowserTab) -> Text { tab.texts(css("#summary")).join("") }

// The names in one group of those who are ruled out, such as "dead_end".
pub fn ruled_out(tab: BrowserTab, reason: Str) -> List<Text> {
  tab.texts(css(".group.{reason} .name"))
}

pub fn choose_person(tab: BrowserTab, field: Str, name: Str) {
  tab.type(field, name)
  tab.click(role(:option, name))
}

// Types some of a name, or all, or nobody's, and goes on in any way but a click on an option.
// Returns whether any text is left in the field.
pub fn leave_typing(tab: BrowserTab, field: Str) -> Bool {
  tab.type(field, each("Yuki Tanabe", "yuk", "Nobody Known"))
  for key in each<List<Text>>([], ["tab"], ["down", "enter"], ["escape"]) { tab.press(key) }
  not tab.value(field).is_empty()
}

pub fn set_review_date(tab: BrowserTab, day: Str) {
  tab.type("Review date", day)
  tab.press("enter")
}

pub fn set_last_day(tab: BrowserTab, day: Str) {
  tab.type("Last day", day)
  tab.press("enter")
}

pub fn pick_all(tab: BrowserTab, names: [Str]) {
  for name in names { tab.click("Pick {name}") }
}

pub const handshake_trio: List<Text> = ["Noor Siddiqui", "Farid Haddad", "Hana Kovač"]

// This leaves the question open.
pub fn begin_to_appoint(tab: BrowserTab, last_day: Str = "2027-02-05") {
  set_last_day(tab, last_day)
  pick_all(tab, handshake_trio)
  tab.click("Appoint this panel")
}

pub fn appoint(tab: BrowserTab, last_day: Str = "2027-02-05") {
  begin_to_appoint(tab, last_day: last_day)
  tab.click("Appoint")
  expect summary(tab) == "Appointed"
}

pub const withdraw_handshake = "Withdraw the appointment for Post-quantum handshake"

pub fn withdraw(tab: BrowserTab) {
  for control in [withdraw_handshake, "Withdraw"] { tab.click(control) }
}

pub const extend_handshake = "Extend the appointment for Post-quantum handshake"

// This leaves the question open.
pub fn begin_to_extend(tab: BrowserTab, last_day: Str) {
  tab.click(extend_handshake)
  tab.type("New last day", last_day)
}

pub fn extend(tab: BrowserTab, last_day: Str) {
  begin_to_extend(tab, last_day)
  tab.click("Extend")
  expect not tab.is_visible("New last day")
}

// It has the same authors and subjects as the sample's first.
pub fn start_another_handshake(tab: BrowserTab) {
  tab.click("New change")
  tab.type("Change", "Second handshake")
  for name in ["Amara Okafor", "Tomas Lindqvist"] { choose_person(tab, "Authors", name) }
  for subject in ["Cryptography", "Protocols", "Authentication", "Memory safety"] {
    tab.click(subject)
  }
}

pub fn set_limit(tab: BrowserTab, limit: Int) {
  tab.click("Rules and records")
  tab.type(css(".limit select"), "{limit}")
  tab.click("Find a panel")
}

pub fn open_dossier(tab: BrowserTab, name: Str) { tab.click(css("main .name", text: name)) }

// These leave a dossier open, with its form.
pub fn begin_job(tab: BrowserTab, name: Str) {
  open_dossier(tab, name)
  tab.click("Add employer")
}

pub fn begin_joint_work(tab: BrowserTab, name: Str, title: Str, from: Str) {
  open_dossier(tab, name)
  tab.click("Add joint work")
  tab.type("The work", title)
  tab.type("First day", from)
}

// This closes the form and the dossier.
pub fn finish_job(tab: BrowserTab, from: Str) {
  tab.type("First day", from)
  for control in ["Save", "Close"] { tab.click(control) }
}

pub fn add_job(tab: BrowserTab, name: Str, company: Str, from: Str) {
  begin_job(tab, name)
  tab.type("Company", company)
  finish_job(tab, from)
}

pub fn make_unavailable(tab: BrowserTab, name: Str) {
  open_dossier(tab, name)
  for control in ["Edit details", "Available to review", "Save", "Close"] { tab.click(control) }
}

// These three leave the tab on Rules and records. A takeover that's refused leaves its form open.
pub fn record_takeover(tab: BrowserTab, buyer: Str, bought: Str, day: Str) {
  for control in ["Rules and records", "Record a takeover"] { tab.click(control) }
  tab.type("Buyer", buyer)
  tab.type("Company bought", bought)
  tab.type("Day of the takeover", day)
  tab.click("Save")
}

pub fn restore_the_sample(tab: BrowserTab) {
  for control in ["Rules and records", "Restore the sample", "Replace"] { tab.click(control) }
}

pub fn open_backup(tab: BrowserTab, text: Str) {
  tab.click("Rules and records")
  choose_file(tab, text)
  tab.click("Replace")
}

pub fn choose_file(tab: BrowserTab, text: Str) {
  tab.add_file("backup.json", "application/json", text.bytes)
  tab.type("Open a backup", "backup.json")
}

// These two leave the tab on Volunteers.
pub fn add_volunteer(tab: BrowserTab, name: Str, subjects: [Str] = []) {
  for control in ["Volunteers", "Add a volunteer"] { tab.click(control) }
  tab.type("Full name", name)
  for subject in subjects { tab.click(subject) }
  for control in ["Save", "Close"] { tab.click(control) }
}

pub fn remove_volunteer(tab: BrowserTab, name: Str) {
  tab.click("Volunteers")
  open_dossier(tab, name)
  for control in ["Edit details", "Remove volunteer", "Remove"] { tab.click(control) }
}

// This isn't taken from desk.stet, so the tests notice if the page stops finding older records.
const storage_key = "reviewer-finder"

pub fn saved_records(tab: BrowserTab) -> Workspace {
  text = tab.stored(:local, storage_key) else return sample_workspace
  json.try_decode<Workspace>(text) else panic("the page saved what can't be read")
}

// These three set up what's saved, and the tab shows it at once.
pub fn store_text(tab: BrowserTab, text: Str) { tab.store(:local, storage_key, text) }

pub fn store_records(tab: BrowserTab, records: Workspace) { store_text(tab, json.encode(records)) }

pub fn edit_records(tab: BrowserTab, change: fn(edit Workspace)) {
  store_records(tab, edited_records(tab, change))
}

// Another tab saves an edit, and this one hasn't heard of it yet.
pub fn save_elsewhere(tab: BrowserTab, change: fn(edit Workspace)) {
  tab.store(:local, storage_key, json.encode(edited_records(tab, change)), is_heard: false)
}

fn edited_records(tab: BrowserTab, change: fn(edit Workspace)) -> Workspace {
  var records = saved_records(tab)
  change(edit records)
  records
}

// The page would refuse some of what the model draws, such as someone who is their own mentor.
pub fn sound_workspace(edit rng: random.Rng) -> Workspace {
  drawn = random_directory(edit rng)
  var workspace = Workspace {
    directory: Directory { people: drawn.people, policy: drawn.policy },
    changes: [Change { id: 0, brief: Brief { authors: [9], subjects: [:parsers] }, picks: [3] }],
  }

  for declared in declarations.all(drawn) {
    _ = edits.apply(edit workspace, declaring(workspace, declared), review_day)
  }

  for sale in drawn.takeovers {
    _ = edits.apply(edit workspace, :add_takeover(sale), review_day)
  }

  workspace
}

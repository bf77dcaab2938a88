// An author who's typed but not chosen.
import test_tabs { BrowserTab, css }
import ./visits {
  choose_person, handshake_trio, january_clock, pick_all, saved_records, set_last_day, summary,
  visit,
}

with test_tabs, Clock = january_clock()

fn visit_with_a_panel() -> BrowserTab {
  tab = visit(day: "2027-01-09")
  set_last_day(tab, "2027-02-05")
  pick_all(tab, handshake_trio)
  tab
}

fn refusal(typed: Str) -> Text {
  "“{typed}” is typed under Authors, but not chosen. Choose it from the list, or clear it."
}

test "appointing, copying and downloading are each refused, and quote the text" {
  tab = visit_with_a_panel()
  tab.type("Authors", "Dmitri Volkov")
  tab.press("tab")
  expect summary(tab) == "Complete, with no conflicts"

  tab.click(each("Appoint this panel", "Copy for the minutes", "Download"))
  expect tab.is_visible(refusal("Dmitri Volkov")) and not tab.is_visible("Appoint this panel?")
  expect tab.copied() is none and tab.downloads().is_empty()
  expect saved_records(tab).register.appointments.is_empty()

  choose_person(tab, "Authors", "Dmitri Volkov")
  expect tab.is_visible("Hana Kovač has been unseated. Tied to Dmitri Volkov.")
}

test "once the text is cleared, the panel can be appointed" {
  tab = visit_with_a_panel()
  tab.type("Authors", "Dmitri Volkov")
  tab.press("tab")
  tab.click("Appoint this panel")
  expect tab.is_visible(refusal("Dmitri Volkov"))

  tab.type("Authors", "")
  tab.press("tab")
  for control in ["Appoint this panel", "Appoint"] { tab.click(control) }
  expect summary(tab) == "Appointed"
}

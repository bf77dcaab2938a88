// An author who's typed but not chosen.
import test_tabs { BrowserTab, css, open_tab }
import ../sample { Cast }
import ./visits {
  choose_person, handshake_trio, january_clock, leave_typing, pick_all, saved_records, set_last_day,
  summary, visit, withdraw,
}

with test_tabs, Clock = january_clock()

fn visit_with_a_panel() -> BrowserTab {
  tab = visit(day: "2027-01-09")
  set_last_day(tab, "2027-02-05")
  pick_all(tab, handshake_trio)
  tab
}

fn refusal(typed: Str) -> Text {
  "“{typed}” is typed under Authors, but not chosen. Choose it from the list, or clear it."
}

test "an author whose name was typed but not chosen is flagged" {
  tab = visit()
  tab.type("Authors", "Oskar Brandt")
  tab.focus("Change")
  expect tab.is_visible("Not added yet. Choose from the list.")
  choose_person(tab, "Authors", "Oskar Brandt")
  expect not tab.is_visible("Not added yet. Choose from the list.")
}

test "text in the Authors field is flagged for just as long as it's there" {
  set_time_limit(120s)
  tab = visit()
  is_left = leave_typing(tab, "Authors")
  expect tab.is_visible("Not added yet. Choose from the list.") == is_left
}

test "appointing, copying and downloading are each refused, and quote the text" {
  tab = visit_with_a_panel()
  tab.type("Authors", "Dmitri Volkov")
  tab.press("tab")
  expect summary(tab) == "Complete, with no conflicts"

  tab.click(each("Appoint this panel", "Copy for the minutes", "Download"))
  expect tab.is_visible(refusal("Dmitri Volkov")) and not tab.is_visible("Appoint this panel?")
  expect tab.copied() is none and tab.downloads().is_empty()
  expect saved_records(tab).register.appointments.is_empty()

  choose_person(tab, "Authors", "Dmitri Volkov")
  expect tab.is_visible("Hana Kovač has been unseated. Tied to Dmitri Volkov.")
}

test "once the text is cleared, the panel can be appointed" {
  tab = visit_with_a_panel()
  tab.type("Authors", "Dmitri Volkov")
  tab.press("tab")
  tab.click("Appoint this panel")
  expect tab.is_visible(refusal("Dmitri Volkov"))

  tab.type("Authors", "")
  tab.press("tab")
  for control in ["Appoint this panel", "Appoint"] { tab.click(control) }
  expect summary(tab) == "Appointed"
}

test "the text doesn't hold up another tab, and is gone once that appointment is withdrawn" {
  (first, second) = (visit_with_a_panel(), open_tab("/"))
  first.type("Authors", "Dmitri Volkov")
  first.press("tab")
  for control in ["Appoint this panel", "Appoint"] { second.click(control) }
  expect summary(first) == "Appointed"
  expect saved_records(first).changes[0].brief.authors == [Cast.amara.id(), Cast.tomas.id()]

  withdraw(first)
  expect first.value("Authors") == ""
  first.click("Appoint this panel")
  expect first.is_visible("Appoint this panel?")
}

// Returns whether each of the three got as far as a question, the clipboard or a file.
fn try_everything(tab: BrowserTab) -> List<Bool> {
  for control in ["Download", "Copy for the minutes", "Appoint this panel"] { tab.click(control) }
  [not tab.downloads().is_empty(), tab.copied() is not none, tab.is_visible("Appoint this panel?")]
}

test "any text under Authors stands in the way, unless it's only spaces" {
  set_time_limit(120s)
  (typed, looks_empty) = each(
    ("dmi", false),
    ("Nobody Known", false),
    ("Amara Okafor", false),
    ("   ", true),
    ("\u{a0}\u{3000}\u{200b}", true),
  )
  tab = visit_with_a_panel()
  tab.type("Authors", typed)
  tab.press("tab")
  expect try_everything(tab) == [looks_empty; 3]
}

type Aftermath =
  | press_escape
  | choose_them
  | remove_an_author
  | pick_again
  | visit_another_screen
  | visit_another_change
  | reload

test "it stands in the way for just as long as the field has it, whatever she does next" {
  set_time_limit(120s)
  tab = visit_with_a_panel()
  tab.type("Authors", "Zainab Musa")
  match Aftermath.all[each(0..Aftermath.all.size)] {
    :press_escape => for key in ["escape", "escape"] { tab.press(key) }
    :choose_them => tab.press("enter")
    :remove_an_author => {
      tab.press("tab")
      tab.click(css(".chip + .chip .chip-remove"))
      expect saved_records(tab).changes[0].brief.authors.size == 1
    }
    :pick_again => {
      tab.press("tab")
      for control in ["Unseat Hana Kovač", "Pick Hana Kovač"] { tab.click(control) }
    }
    :visit_another_screen => for control in ["Register", "Find a panel"] { tab.click(control) }
    :visit_another_change => for control in ["Image decoder sandbox", "Post-quantum handshake"] {
      tab.click(control)
    }
    :reload => tab.reload()
  }

  is_empty = tab.value("Authors").is_empty()
  expect try_everything(tab) == [is_empty; 3]
}

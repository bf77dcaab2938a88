import clock { FakeClock }
import test_tabs { css, in_row }
import ./rules/period { date }
import ./views/visits {
  choose_person, column, offered, open_dossier, pick_all, set_last_day, summary, visit,
}

with test_tabs

test "README.md's example runs as shown, from the first of its days to the last"
    with Clock = FakeClock { ms: date("2026-07-01").start_of_day().ms() } {
  tab = visit(day: each("2026-07-01", "2027-01-09", "2027-06-30"))
  set_last_day(tab, "2027-06-30")
  expect summary(tab) == "31 possible panels" and offered(tab).size == 11
  expect tab.texts(in_row("Ingrid Halvorsen", css(".verdict"))) == ["Tied to Amara Okafor."]

  tab.click("Pick Noor Siddiqui")
  expect summary(tab) == "16 possible panels"
  expect tab.texts(in_row("Farid Haddad", css(".caution")))
    == ["A tie with Noor Siddiqui begins on 1 Oct 2027."]

  pick_all(tab, ["Farid Haddad", "Hana Kovač"])
  expect summary(tab) == "Complete, with no conflicts"
  for control in ["Appoint this panel", "Appoint"] { tab.click(control) }
  expect summary(tab) == "Appointed" and column(tab, 2) == ["Sitting"]
}

test "every screen fits a phone" {
  set_time_limit(120s)
  tab = visit()
  tab.resize(360, 740)
  for shown in Screen.all.reversed() {
    tab.click(shown.label)
    expect not tab.overflows_horizontally(css("html"))
  }

  open_dossier(tab, "Ingrid Halvorsen")
  expect not tab.overflows_horizontally(css(".dossier"))
}

test "the title shows whole at 1280 by 900" {
  set_time_limit(120s)
  tab = visit()
  tab.resize(1280, 900)
  expect not tab.overflows_horizontally(css("#title"))
    and tab.bounding_box(css("#title")).width > 300.0
}

test "a phone's first screen has a whole card, and the change's fields are a press away" {
  set_time_limit(120s)
  tab = visit()
  tab.resize(390, 800)
  card = tab.bounding_box(css(".offer:first-child"))
  expect card.y >= 0.0 and card.y + card.height <= 800.0

  expect not tab.is_visible("Last day")
  tab.click("Edit")
  expect tab.is_visible("Last day")
  for control in ["Done", "New change", "Privacy"] { tab.click(control) }
  choose_person(tab, "Authors", "Amara Okafor")
  expect tab.is_visible("Last day") and tab.is_visible("Done")
}

test "the page survives being used at random" {
  set_time_limit(120s)
  tab = visit()
  tab.click(each("Find a panel", "Volunteers", "Register", "Rules and records"))
  tab.run_random_steps(80)
}

import test_tabs { css }
import ./views/visits { choose_person, open_dossier, visit }

with test_tabs

test "every screen fits a phone" {
  set_time_limit(120s)
  tab = visit()
  tab.resize(360, 740)
  for shown in Screen.all.reversed() {
    tab.click(shown.label)
    expect not tab.overflows_horizontally(css("html"))
  }

  open_dossier(tab, "Ingrid Halvorsen")
  expect not tab.overflows_horizontally(css(".dossier"))
}

test "the title shows whole at 1280 by 900" {
  set_time_limit(120s)
  tab = visit()
  tab.resize(1280, 900)
  expect not tab.overflows_horizontally(css("#title"))
    and tab.bounding_box(css("#title")).width > 300.0
}

test "a phone's first screen has a whole card, and the change's fields are a press away" {
  set_time_limit(120s)
  tab = visit()
  tab.resize(390, 800)
  card = tab.bounding_box(css(".offer:first-child"))
  expect card.y >= 0.0 and card.y + card.height <= 800.0

  expect not tab.is_visible("Last day")
  tab.click("Edit")
  expect tab.is_visible("Last day")
  for control in ["Done", "New change", "Privacy"] { tab.click(control) }
  choose_person(tab, "Authors", "Amara Okafor")
  expect tab.is_visible("Last day") and tab.is_visible("Done")
}

test "the page survives being used at random" {
  set_time_limit(120s)
  tab = visit()
  tab.click(each("Find a panel", "Volunteers", "Register", "Rules and records"))
  tab.run_random_steps(80)
}

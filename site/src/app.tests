import test_tabs { css }
import ./views/visits { open_dossier, visit }

with test_tabs

test "every screen fits a phone" {
  set_time_limit(120s)
  tab = visit()
  tab.resize(360, 740)
  for shown in Screen.all.reversed() {
    tab.click(shown.label)
    expect not tab.overflows_horizontally(css("html"))
  }

  open_dossier(tab, "Ingrid Halvorsen")
  expect not tab.overflows_horizontally(css(".dossier"))
}

test "the page survives being used at random" {
  set_time_limit(120s)
  tab = visit()
  tab.click(each("Find a panel", "Volunteers", "Register", "Rules and records"))
  tab.run_random_steps(80)
}

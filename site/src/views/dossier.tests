import test_tabs { css }
import ./visits { open_dossier, seated, visit }

with test_tabs

test "a dossier lists declarations, and sorts ties into those that count and those that don't" {
  tab = visit()
  open_dossier(tab, "Amara Okafor")
  expect tab.texts(css(".declared .entry p")) == [
    "Halcyon Cloud since 12 Apr 2021",
    "Marlowe University from 4 Sep 2017 to 31 Mar 2021",
    "“Passkey rollout” with Elias Nyberg from 5 Feb 2024 to 29 Nov 2024",
    "Mentored by Priya Raman from 4 Sep 2017 to 30 Jun 2022",
  ]
  expect tab.texts(css("[aria-label='Ties that count'] .name"))
    == ["Ingrid Halvorsen", "Elias Nyberg", "Priya Raman"]
  expect tab.texts(css("[aria-label='Ties that have lapsed'] .name"))
    == ["Priya Raman", "Hana Kovač"]
  expect tab.texts(css(".misses .name")) == ["Vusi Dlamini", "Yuki Tanabe", "Kwame Boateng"]
}

test "a tie's bar covers the overlap, and its tail the time that it takes to lapse" {
  tab = visit()
  open_dossier(tab, "Rafael Costa")

  // The axis is the eight years from 2020. He overlapped with Tomas from Feb 2023 to Aug 2025.
  track = "[aria-label='Ties that count'] .years + .entry"
  expect tab.attribute(css("{track} .bar"), "style") == "left: 38.7%; right: 29.3%;"
  expect tab.attribute(css("{track} .tail"), "style") == "left: 70.7%; right: 4.3%;"
  expect tab.attribute(css("{track} .now"), "style") == "left: 89.5%;"
}

test "one dossier leads to another, and only someone on offer can be picked from theirs" {
  tab = visit()
  open_dossier(tab, "Dmitri Volkov")
  expect not tab.is_visible("Pick for the panel")
  tab.click(css(".dossier .name", text: "Yuki Tanabe"))
  tab.click("Pick for the panel")
  expect seated(tab) == ["Yuki Tanabe"] and tab.count(css(".dossier")) == 0
}

import test_tabs { css }
import ./visits { choose_person, offered, set_review_date, summary, visit }

with test_tabs

test "a change with no independent expert gets no panel, but a day to wait for" {
  tab = visit()
  tab.click("Private crash reports")
  expect offered(tab).is_empty() and tab.is_visible("24 ruled out")

  // Priya is free in July 2027, but is tied to Vusi, so there's no trio until the mixnet study
  // lapses.
  expect tab.texts(css(".impasse p")) == [
    "Nobody who’s available and independent of the authors covers cryptography.",
    "By 1 Nov 2028, enough ties will have lapsed for a panel to form.",
  ]
  tab.click("Move the review to that day")
  expect offered(tab).has("Priya Raman")
}

test "too few experts can be joined by people from other fields" {
  tab = visit()
  tab.click("New change")
  for name in ["Amara Okafor", "Yuki Tanabe"] { choose_person(tab, "Authors", name) }
  tab.click("Cryptography")
  expect tab.is_visible(
    "Only Kwame Boateng and Hana Kovač could review it, and a panel needs three."
  )

  // 12 people could join both experts, and 64 pairs could join each alone.
  expect tab.is_visible("Filling spare seats from other fields would allow 140 panels.")
  tab.click("Allow that")
  expect summary(tab) == "140 possible panels"
}

test "a change can have too many subjects for any three people" {
  tab = visit()
  for subject in ["Parsers", "Sandboxing", "Supply chain", "Privacy"] { tab.click(subject) }
  expect tab.texts(css(".impasse p")) == [
    "16 people could review it, but any three of them have a tie or miss a subject.",
    "The council could recruit another volunteer, or split the change.",
  ]
}

test "the day to wait for is counted from today, once the review date has gone by" {
  tab = visit()
  tab.click("Private crash reports")
  before = tab.texts(css(".impasse p"))
  set_review_date(tab, each("2010-01-01", "2024-01-01"))
  expect tab.texts(css(".impasse p")) == before and before[1].starts_with("By 1 Nov 2028")
}

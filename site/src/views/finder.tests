// The counts here were worked out apart from the page, from the sample's declarations.
import test_tabs { css }
import ./visits { offered, pick_all, ruled_out, seated, summary, visit }

with test_tabs

test "the first screen offers those who are in some panel, with the most choice first" {
  tab = visit()
  expect summary(tab) == "31 possible panels"
  expect offered(tab) == [
    "Noor Siddiqui", "Greta Mori", "Hana Kovač", "Yuki Tanabe", "Kwame Boateng", "Farid Haddad",
    "Wren Calloway", "Lucía Ferreira", "Oskar Brandt", "Saoirse Byrne", "Vusi Dlamini",
  ]
  expect tab.texts(css(".offer .verdict"))
    == [16, 14, 14, 14, 8, 6, 5, 4, 4, 4, 4].map(n => "In {n} of 31 panels.")
  expect tab.is_visible("11 on offer for the first seat") and tab.is_visible("13 ruled out")
}

test "everyone else is listed with a reason, and each tie with its evidence" {
  tab = visit()
  expect ruled_out(tab, "dead_end") == ["Dmitri Volkov"]
  expect ruled_out(tab, "author") == ["Amara Okafor", "Tomas Lindqvist"]
  expect ruled_out(tab, "unavailable") == ["Bram Visser"]
  expect ruled_out(tab, "not_an_expert")
    == ["Chen Meiling", "Jonas Weber", "Uma Farahani", "Zainab Musa"]
  expect ruled_out(tab, "tied_to_author")
    == ["Elias Nyberg", "Ingrid Halvorsen", "Mateo Quiroga", "Priya Raman", "Rafael Costa"]
  expect tab.texts(css(".group.tied_to_author .verdict"))[1..3]
    == ["Tied to Amara Okafor.", "Tied to Tomas Lindqvist."]
  expect tab.texts(css(".group.tied_to_author .evidence b")) == [
    "Counts through 29 Nov 2027",
    "Ongoing",
    "Ongoing",
    "Counts through 30 Jun 2027",
    "Counts through 29 Aug 2027",
  ]
  expect tab.texts(css(".exclusion .verdict")).count(it => not it.is_blank()) == 13
}

test "each pick narrows the list, until the panel is complete" {
  tab = visit()
  tab.click("Pick Yuki Tanabe")
  expect summary(tab) == "14 possible panels"
  expect ruled_out(tab, "tied_to_reviewer") == ["Dmitri Volkov", "Vusi Dlamini"]

  tab.click("Pick Kwame Boateng")
  expect summary(tab) == "1 possible panel" and offered(tab) == ["Greta Mori"]
  expect ruled_out(tab, "tied_to_reviewer") == ["Dmitri Volkov", "Vusi Dlamini", "Zainab Musa"]
  expect tab.is_visible("Would take the last seat and leave protocols and memory safety uncovered.")
  expect tab.texts(css(".coverage li")) == [
    "Cryptography (Yuki Tanabe and Kwame Boateng)",
    "Protocols (nobody yet)",
    "Authentication (Yuki Tanabe)",
    "Memory safety (nobody yet)",
  ]

  tab.click("Pick Greta Mori")
  expect summary(tab) == "Complete, with no conflicts" and offered(tab).is_empty()
  expect tab.count(css(".coverage .covered")) == 4 and tab.is_visible("21 ruled out")
}

test "a double click picks one person" {
  tab = visit()
  tab.double_click("Pick Noor Siddiqui")
  expect seated(tab) == ["Noor Siddiqui"]
}

test "picks outlast a reload, and can be taken back in any order" {
  tab = visit()
  tab.click("Pick Yuki Tanabe")
  tab.click("Pick Kwame Boateng")
  tab.reload()
  tab.click("Unseat Yuki Tanabe")
  expect seated(tab) == ["Kwame Boateng"] and summary(tab) == "8 possible panels"
  tab.click("Start over")
  expect seated(tab).is_empty() and summary(tab) == "31 possible panels"
}

test "each reason has its own heading and its own words" {
  tab = visit()
  pick_all(tab, ["Yuki Tanabe", "Kwame Boateng", "Greta Mori"])
  for (reason, heading, verdict) in [
    ("tied_to_reviewer", "Tied to someone you picked 3", "Tied to Yuki Tanabe and Kwame Boateng."),
    ("panel_is_full", "No seat left 7", "Has no conflict, but all three seats are taken."),
    ("tied_to_author", "Tied to an author 5", "Tied to Amara Okafor."),
    ("author", "Authors 2", "Wrote this change."),
    ("unavailable", "Not available 1", "Isn’t taking reviews at present."),
    ("not_an_expert", "Expert in other subjects 3", "Knows none of this change’s subjects."),
  ] {
    expect tab.texts(css(".group.{reason} h3")) == [heading]
    expect tab.texts(css(".group.{reason} .verdict"))[0] == verdict
  }

  tab.click("Unseat Greta Mori")
  expect tab.texts(css(".group.dead_end h3")) == ["Can’t complete a panel 7"]
  expect ruled_out(tab, "panel_is_full").is_empty()
}

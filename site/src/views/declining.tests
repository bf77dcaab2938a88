import test_tabs { css, in_row }
import ./visits {
  choose_person, handshake_trio, make_unavailable, offered, pick_all, remove_volunteer, ruled_out,
  saved_records, seated, summary, visit,
}

with test_tabs

test "someone who declines is out of that change alone, until it's undone" {
  tab = visit()
  tab.click("Mark declined: Hana Kovač")
  tab.reload()
  expect summary(tab) == "17 possible panels" and ruled_out(tab, "declined") == ["Hana Kovač"]
  expect tab.texts(in_row("Hana Kovač", css(".verdict"))) == ["Has declined this change."]
  expect tab.texts(css(".group h3"))[3..]
    == ["Not available 1", "Declined 1", "Expert in other subjects 4"]

  tab.click("Image decoder sandbox")
  expect offered(tab).has("Hana Kovač") and ruled_out(tab, "declined").is_empty()
  for control in ["Post-quantum handshake", "Undo decline: Hana Kovač"] { tab.click(control) }
  expect summary(tab) == "31 possible panels"
}

test "a pick who declines is unseated, and undoing it gives the seat back" {
  tab = visit()
  pick_all(tab, handshake_trio)
  tab.click("Mark declined: Farid Haddad")
  expect seated(tab) == ["Noor Siddiqui", "Hana Kovač"] and tab.count(css(".record")) == 0
  expect tab.texts(css(".set-aside p"))
    == ["Farid Haddad has been unseated. Has declined this change."]
  tab.click("Undo decline: Farid Haddad")
  expect summary(tab) == "Complete, with no conflicts"
}

test "a tie or being unavailable comes before having declined, which can still be undone" {
  tab = visit()
  for name in ["Wren Calloway", "Greta Mori"] { tab.click("Mark declined: {name}") }
  choose_person(tab, "Authors", "Oskar Brandt")
  make_unavailable(tab, "Greta Mori")
  expect ruled_out(tab, "tied_to_author").has("Wren Calloway")
  expect ruled_out(tab, "unavailable").has("Greta Mori") and ruled_out(tab, "declined").is_empty()
  for name in ["Wren Calloway", "Greta Mori"] { tab.click("Undo decline: {name}") }
  expect saved_records(tab).changes[0].brief.declined.is_empty()
}

test "someone who has declined can be removed from the directory" {
  tab = visit()
  tab.click("Mark declined: Hana Kovač")
  remove_volunteer(tab, "Hana Kovač")
  expect tab.is_visible("23 volunteers") and saved_records(tab).changes[0].brief.declined.is_empty()
}

test "the page doesn't say that nobody knows a subject when its experts have declined" {
  tab = visit()
  for name in ["Yuki Tanabe", "Kwame Boateng", "Hana Kovač"] { tab.click("Mark declined: {name}") }
  expect tab.texts(css(".impasse p"))[0]
    == "Nobody who’s available and independent of the authors covers cryptography, apart from "
      + "those who have declined or are busy."
}

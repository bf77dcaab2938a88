import test_tabs { css, in_row, wait }
import ../rules/directory { Person }
import ../rules/edits
import ../rules/helpers { directory_of, review_day }
import ../rules/period { date }
import ../sample { Cast }
import ./visits {
  choose_person, edit_records, handshake_trio, january_clock, offered, open_dossier, pick_all,
  ruled_out, save_elsewhere, seated, set_review_date, summary, visit,
}

with test_tabs

test "a new change offers nobody until it has authors and subjects" {
  tab = visit()
  tab.click("New change")
  expect tab.is_focused("Change")
  tab.type("Change", "New ciphers")
  tab.click("Cryptography")
  expect offered(tab).is_empty()
  expect tab.is_visible("Enter the change’s authors, so that their ties can be checked.")

  choose_person(tab, "Authors", "Amara Okafor")
  expect offered(tab) == ["Hana Kovač", "Kwame Boateng", "Yuki Tanabe"]
  tab.click("Allow reviewers who know none of these subjects")
  expect offered(tab).has("Zainab Musa") and not offered(tab).has("Ingrid Halvorsen")
}

test "each change keeps its own picks" {
  tab = visit()
  tab.click("Pick Hana Kovač")
  tab.click("Image decoder sandbox")
  expect seated(tab).is_empty() and ruled_out(tab, "author") == ["Wren Calloway"]
  tab.click("Post-quantum handshake")
  expect seated(tab) == ["Hana Kovač"]
}

test "a new author unseats a pick who is tied to them, and the page says why" {
  tab = visit()
  tab.click("Pick Wren Calloway")
  tab.click("Pick Yuki Tanabe")
  choose_person(tab, "Authors", "Oskar Brandt")
  expect seated(tab) == ["Yuki Tanabe"]
  expect tab.texts(css(".set-aside p"))
    == ["Wren Calloway has been unseated. Tied to Oskar Brandt."]
  tab.click("Dismiss")
  expect tab.count(css(".set-aside")) == 0 and seated(tab) == ["Yuki Tanabe"]
}

test "the review date decides which ties have lapsed" {
  tab = visit()
  set_review_date(tab, "2027-06-30")
  expect not offered(tab).has("Priya Raman")
  set_review_date(tab, "2027-07-01")
  tab.click("Pick Priya Raman")
  tab.click("Follow today’s date")
  expect seated(tab).is_empty() and summary(tab) == "31 possible panels"
}

test "a review date that has gone by clears nobody" with Clock = january_clock() {
  tab = visit(day: "2027-01-09")
  with_no_date = offered(tab)
  set_review_date(tab, "2025-06-01")
  expect tab.value("Review date") == "2025-06-01"
  expect tab.texts(css(".dated")) == [
    "The review date has gone by, so ties are judged as of today, 9 Jan 2027. Follow today’s date",
  ]
  expect offered(tab) == with_no_date and with_no_date.size == 11
  expect summary(tab) == "31 possible panels"
  expect tab.texts(in_row("Ingrid Halvorsen", css(".verdict"))) == ["Tied to Amara Okafor."]

  pick_all(tab, handshake_trio)
  expect tab.is_visible("9 pairs cleared, as of 9 Jan 2027")
  tab.click("Copy for the minutes")
  minutes = tab.copied() else panic("the record was copied")
  expect minutes.contains("as of 9 Jan 2027") and not minutes.contains("mustn’t begin")

  tab.click("Volunteers")
  expect tab.has_text(css("main"), "As of 9 Jan 2027.")
  open_dossier(tab, "Ingrid Halvorsen")
  expect tab.has_text(css(".dossier"), "The upright line is today, 9 Jan 2027.")
}

test "a later review date is a condition until it comes, and counts for nothing once it has gone" {
  set_time_limit(120s)
  condition = "The review mustn’t begin before 30 Sep 2027."
  tab = visit(day: "2027-09-29")
  set_review_date(tab, "2027-09-30")
  pick_all(tab, handshake_trio)
  expect summary(tab) == "Complete, with no conflicts" and tab.is_visible(condition)
  for control in ["Copy for the minutes", "Download"] { tab.click(control) }
  minutes = tab.downloads()[0].text()
  expect minutes.contains("\n{condition}\n") and tab.copied() == minutes

  wait(24h)
  expect summary(tab) == "Complete, with no conflicts" and not tab.is_visible(condition)
  expect tab.texts(css(".dated")) == ["Ties are judged as of 30 Sep 2027. Follow today’s date"]
  tab.click("Download")
  expect tab.downloads()[1].text() == minutes.replace("\n{condition}\n", "")

  wait(24h)
  expect tab.texts(css(".set-aside p"))
    == ["Farid Haddad has been unseated. Tied to Noor Siddiqui."]
  expect seated(tab) == ["Noor Siddiqui", "Hana Kovač"] and summary(tab) == "8 possible panels"
  expect tab.count(css(".record")) == 0 and tab.value("Review date") == "2027-09-30"
}

test "a day has gone by from its midnight, whenever the page was opened" {
  tab = visit(day: "2027-09-30")
  set_review_date(tab, "2027-09-30")
  pick_all(tab, handshake_trio)
  wait(30s)
  tab.reload()
  wait(date("2027-10-01").start_of_day() - Clock.now() - 1s)
  expect summary(tab) == "Complete, with no conflicts"
  wait(2s)
  expect summary(tab) == "8 possible panels"
}

test "a tie lapses overnight in a tab that's left open" {
  tab = visit(day: "2027-06-30")
  expect not offered(tab).has("Priya Raman")
  wait(24h)
  expect offered(tab).has("Priya Raman")
}

test "deleting asks first, and deleting the last change leaves a blank one" {
  tab = visit()
  tab.click("Delete this change")
  tab.click("Cancel")
  for left in reverse 1..=3 {
    expect tab.count(css(".docket .entry")) == left
    tab.click("Delete this change")
    tab.click("Delete")
  }

  expect tab.texts(css(".docket .entry")) == ["Untitled change"]
}

test "two tabs can't seat people who are tied to each other" {
  (first, second) = (visit(), visit())
  first.click("Pick Yuki Tanabe")
  expect not offered(second).has("Vusi Dlamini")
  second.click("Pick Kwame Boateng")
  expect seated(first) == ["Yuki Tanabe", "Kwame Boateng"]
}

test "a pick in a tab that's behind doesn't undo an author who was added in another" {
  tab = visit()
  save_elsewhere(tab, (edit it) => it.changes[0].brief.authors.push(Cast.oskar.id()))
  tab.click("Pick Wren Calloway")
  expect seated(tab).is_empty() and ruled_out(tab, "tied_to_author").has("Wren Calloway")
  expect tab.is_visible("That has been changed or removed in another tab.")
}

test "naming someone whom another tab has removed doesn't make the records unreadable" {
  tab = visit()
  id = Cast.oskar.id()
  save_elsewhere(
    tab,
    (edit it) => _ =
      edits.apply(edit it, :remove_person(id, copy it.directory.people[id]), review_day),
  )
  if each(true, false) {
    tab.click("Pick Oskar Brandt")
  } else {
    choose_person(tab, "Authors", "Oskar Brandt")
  }

  tab.reload()
  expect not tab.is_visible("Your saved records couldn’t be read, so this is the sample.")
  tab.click("Volunteers")
  expect tab.is_visible("23 volunteers")
}

test "naming someone whom another tab has removed doesn't name a newcomer" {
  tab = visit()
  id = Cast.oskar.id()
  save_elsewhere(tab, (edit it) => {
    oskar = copy it.directory.people[id]
    _ = edits.apply(edit it, :remove_person(id, oskar), review_day)
    _ = edits.apply(edit it, :add_person(Person { ..oskar, name: "Ada Nowak" }), review_day)
  })

  if each(true, false) {
    tab.click("Pick Oskar Brandt")
  } else {
    choose_person(tab, "Authors", "Oskar Brandt")
  }

  expect seated(tab).is_empty() and ruled_out(tab, "author") == ["Amara Okafor", "Tomas Lindqvist"]
  expect tab.is_visible("That has been changed or removed in another tab.")
}

test "a yes to deleting one change doesn't delete another that has taken its id" {
  (first, second) = (visit(), visit())
  for control in ["Private crash reports", "Delete this change"] { first.click(control) }
  for control in ["Delete this change", "Delete", "New change"] { second.click(control) }
  second.type("Change", "New ciphers")
  first.click("Delete")
  expect second.texts(css(".docket .entry"))
    == ["Post-quantum handshake", "Image decoder sandbox", "New ciphers"]
  expect first.is_visible("That has been changed or removed in another tab.")
}

// The time limit is the check. With 150 volunteers, all of whose trios are panels, it allows about
// half a second for a key.
test "a title can be typed without going through every panel for each person" {
  set_time_limit(60s)
  title = "A title that’s long enough for a slow keystroke to add up. ".repeat(2)
  tab = visit()
  edit_records(tab, (edit it) => {
    it.directory = directory_of(List.filled(150, [:parsers]), [])
    it.changes = [Change { id: 0, brief: Brief { authors: [0], subjects: [:parsers] } }]
  })

  tab.type("Change", title)
  expect tab.value("Change") == title and summary(tab) == "540,274 possible panels"
  expect tab.texts(css(".offer .verdict")) == List.filled(149, "In 10,878 of 540,274 panels.")
}

test "a change can be started, whatever ids a backup gave the others" {
  tab = visit()
  edit_records(tab, (edit it) => it.changes[2].id = Int.max_value())
  tab.click("New change")
  expect tab.count(css(".docket .entry")) == 4 and tab.value("Change") == ""
}

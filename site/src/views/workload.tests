import test_tabs { css, in_row }
import ./visits {
  appoint, handshake_trio, january_clock, offered, pick_all, ruled_out, saved_records, set_last_day,
  set_limit, set_review_date, start_another_handshake, summary, visit,
}

with test_tabs, Clock = january_clock()

test "those who have served come last, and are busy while they're at the limit" {
  tab = visit(day: "2027-01-09")
  appoint(tab)
  tab.click("Image decoder sandbox")
  expect summary(tab) == "51 possible panels" and offered(tab).size == 11
  expect offered(tab)[0] == "Zainab Musa" and offered(tab)[9..] == ["Hana Kovač", "Farid Haddad"]
  expect tab.texts(css(".served"))[8..] == ["0 appointments", "1 appointment", "1 appointment"]

  set_limit(tab, 1)
  set_review_date(tab, "2027-02-05")
  set_last_day(tab, "2027-02-19")
  expect summary(tab) == "31 possible panels" and offered(tab).size == 9
  expect ruled_out(tab, "busy") == handshake_trio.sorted()
  expect tab.texts(css(".busy .verdict")) == List.filled(3, "Busy with “Post-quantum handshake”.")

  set_review_date(tab, "2027-02-06")
  expect summary(tab) == "51 possible panels"
  expect tab.texts(in_row("Hana Kovač", css(".served"))) == ["1 appointment"]
}

test "only panels on one day count against the limit, and lowering it undoes none" {
  (begins, panels) = each(("2027-01-23", 51), ("2027-01-22", 31))
  tab = visit(day: "2027-01-09")
  appoint(tab, last_day: "2027-01-22")
  start_another_handshake(tab)
  set_review_date(tab, begins)
  appoint(tab)
  tab.click("Image decoder sandbox")
  set_last_day(tab, "2027-02-05")
  expect summary(tab) == "{panels} possible panels"
  expect tab.texts(css(".busy .verdict")) == List.filled(
    if panels == 31 { 3 } else { 0 },
    "Busy with “Post-quantum handshake” and “Second handshake”.",
  )

  set_limit(tab, 1)
  for title in ["Post-quantum handshake", "Second handshake"] {
    tab.click(title)
    expect summary(tab) == "Appointed" and tab.texts(css(".seat .name")) == handshake_trio
  }
}

test "mere picks make nobody busy" {
  tab = visit(day: "2027-01-09")
  set_limit(tab, 1)
  set_last_day(tab, "2027-02-05")
  pick_all(tab, handshake_trio)
  tab.click("Image decoder sandbox")
  expect summary(tab) == "51 possible panels"
}

test "when the rest decline, the review waits for those who are busy" {
  tab = visit(day: "2027-01-09")
  set_limit(tab, 1)
  appoint(tab)
  start_another_handshake(tab)
  set_last_day(tab, "2027-01-22")
  expect summary(tab) == "7 possible panels"
  tab.click("Mark declined: Yuki Tanabe")
  expect summary(tab) == "2 possible panels"
  tab.click("Mark declined: Kwame Boateng")
  expect summary(tab) == "0 possible panels"
  expect tab.texts(css(".group h3"))[3..]
    == ["Not available 1", "Declined 2", "Busy 3", "Expert in other subjects 4"]
  expect tab.is_visible("By 6 Feb 2027, enough people will be free for a panel to form.")

  tab.click("Move the review to that day")
  expect tab.value("Review date") == "2027-02-06" and tab.value("Last day") == "2027-02-19"
  expect summary(tab) == "10 possible panels"
  expect saved_records(tab).changes.map(it => it.brief.declined.size) == [0, 0, 0, 2]
  tab.click("Private crash reports")
  expect tab.count(css("[aria-label^='Undo decline']")) == 0
}

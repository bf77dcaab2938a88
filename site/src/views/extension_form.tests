import test_tabs { BrowserTab, css, in_row, open_tab, wait }
import ../rules/period { date }
import ./visits {
  add_job, appoint, begin_to_extend, column, come_back, extend, extend_handshake, handshake_trio,
  january_clock, make_unavailable, remove_volunteer, restore_the_sample, ruled_out, saved_records,
  seated, set_last_day, set_limit, set_review_date, start_another_handshake, summary, visit,
  withdraw, withdraw_handshake,
}

with test_tabs, Clock = january_clock()

fn appointed() -> BrowserTab {
  tab = visit(day: "2027-01-09")
  appoint(tab)
  tab
}

// Confirms the open question, which has to change nothing.
fn refusal(tab: BrowserTab) -> Text {
  before = saved_records(tab)
  tab.click("Extend")
  expect saved_records(tab) == before
  message = tab.texts(css("dialog .alert")).join("")
  tab.click("Cancel")
  message
}

test "an extended appointment is still one, and its change has the same days" {
  tab = appointed()
  tab.click(each("Find a panel", "Register"))
  begin_to_extend(tab, "2027-03-01")
  tab.click("Cancel")
  extend(tab, "2027-02-19")
  expect column(tab, 2) == ["Sitting"] and column(tab, 4) == ["from 9 Jan 2027 to 19 Feb 2027"]
  tab.click("Find a panel")
  expect tab.texts(css(".gist"))[0].ends_with("The review is from 9 Jan 2027 to 19 Feb 2027.")
  tab.click("Image decoder sandbox")
  expect tab.texts(in_row("Farid Haddad", css(".served"))) == ["1 appointment"]
}

test "one that's coming can be extended, and keeps its place in the register" {
  tab = visit(day: "2027-01-09")
  set_review_date(tab, "2027-01-20")
  appoint(tab)
  start_another_handshake(tab)
  appoint(tab)
  tab.click("Register")
  extend(tab, "2027-02-19")
  expect column(tab, 2) == ["Sitting", "Coming"]
  expect column(tab, 4) == ["from 9 Jan 2027 to 5 Feb 2027", "from 20 Jan 2027 to 19 Feb 2027"]
}

test "the locks last through the new last day, on which it can be extended again" {
  var tab = appointed()
  extend(tab, "2027-02-19")
  tab = come_back(tab, "2027-02-19")
  expect tab.is_disabled("Delete this change") and column(tab, 2) == ["Sitting"]
  extend(tab, "2027-03-05")
  remove_volunteer(tab, "Hana Kovač")
  expect saved_records(tab).directory.people.size == 24

  tab = come_back(tab, "2027-03-06")
  expect not tab.is_visible(extend_handshake)
  expect column(tab, 2) == ["Over"] and not tab.is_visible(extend_handshake)
}

test "a missing or early day is refused, but a reviewer who's unavailable serves on" {
  tab = appointed()
  tab.click(extend_handshake)
  expect refusal(tab) == "Enter the new last day."
  for day in ["2027-02-05", "2027-01-29"] {
    begin_to_extend(tab, day)
    expect refusal(tab) == "The new last day has to be after the present one, 5 Feb 2027."
  }

  make_unavailable(tab, "Hana Kovač")
  extend(tab, "2027-02-06")
  expect seated(tab) == handshake_trio and summary(tab) == "Appointed"
  expect tab.count(css(".late")) == 0 and column(tab, 4) == ["from 9 Jan 2027 to 6 Feb 2027"]
}

test "its reviewers are busy through the new last day" {
  tab = appointed()
  set_limit(tab, 1)
  extend(tab, "2027-02-19")
  tab.click("Image decoder sandbox")
  set_review_date(tab, "2027-02-19")
  set_last_day(tab, "2027-02-26")
  expect summary(tab) == "31 possible panels" and ruled_out(tab, "busy") == handshake_trio.sorted()
  set_review_date(tab, "2027-02-20")
  expect summary(tab) == "51 possible panels"
}

test "a late conflict on an added day is warned of, and withdrawing leaves the new last day" {
  tab = appointed()
  extend(tab, "2027-02-19")
  add_job(tab, "Hana Kovač", "Halcyon Cloud", "2027-02-19")
  for screen in ["Volunteers", "Register", "Rules and records", "Find a panel"] {
    tab.click(screen)
    expect tab.has_text(css("main .late"), "Hana Kovač and Amara Okafor are tied from 19 Feb 2027")
  }

  withdraw(tab)
  expect tab.value("Last day") == "2027-02-19"
  expect column(tab, 2) == ["Withdrawn on 9 Jan 2027"] and not tab.is_visible(extend_handshake)
}

test "an extension into a conflict, or over the limit, is refused with the cause" {
  tab = appointed()
  begin_to_extend(tab, "2027-10-01")
  expect refusal(tab)
    == "The panel would have a conflict on the added days. "
      + "Noor Siddiqui and Farid Haddad are tied from 1 Oct 2027, by jobs at Oxbow Security and Ferrule Systems, "
      + "through the takeover of Oxbow Security by Ferrule Systems on 1 Oct 2027."

  set_limit(tab, 1)
  start_another_handshake(tab)
  set_review_date(tab, "2027-02-19")
  appoint(tab, last_day: "2027-03-05")
  tab.click("Register")
  begin_to_extend(tab, "2027-02-19")
  expect refusal(tab)
    == "That would put Noor Siddiqui, Farid Haddad and Hana Kovač over the limit on panels, "
      + "because of “Second handshake” from 19 Feb 2027 to 5 Mar 2027."
  extend(tab, "2027-02-18")
}

test "of two tabs that both extend it, the second to confirm is refused" {
  (first, second) = (appointed(), open_tab("/"))
  begin_to_extend(first, "2027-02-19")
  extend(second, "2027-02-12")
  expect refusal(first)
    .starts_with("That appointment has been extended to 12 Feb 2027 since you were asked.")
  expect column(first, 4) == ["from 9 Jan 2027 to 12 Feb 2027"]
  expect saved_records(first).register.appointments[0].extensions.size == 1
}

test "so is one whose appointment another tab has withdrawn, even if it's then made again" {
  (first, second) = (appointed(), open_tab("/"))
  begin_to_extend(first, "2027-02-19")
  withdraw(second)
  for control in each<List<Text>>([], ["Appoint this panel", "Appoint"]) { second.click(control) }
  expect refusal(first) == "That appointment has been withdrawn since you were asked."
}

test "so is one whose records another tab has replaced" {
  (first, second) = (appointed(), open_tab("/"))
  begin_to_extend(first, "2027-02-19")
  restore_the_sample(second)
  expect refusal(first) == "The records have been replaced since you were asked."
  expect saved_records(first).register.appointments.is_empty()
}

test "a yes to withdrawing doesn't lose another tab's extension" {
  (first, second) = (appointed(), open_tab("/"))
  first.click(withdraw_handshake)
  extend(second, "2027-02-12")
  first.click("Withdraw")
  expect first.is_visible(
    "That appointment is over, or another tab has withdrawn, extended or replaced it."
  )
  expect column(first, 2) == ["Sitting"] and column(first, 4) == ["from 9 Jan 2027 to 12 Feb 2027"]
}

test "an appointment that ends while she's asked isn't extended" {
  tab = come_back(appointed(), "2027-02-05")
  begin_to_extend(tab, "2027-02-19")
  wait(date("2027-02-06").start_of_day() - Clock.now() + 1s)
  expect refusal(tab) == "That appointment ended on 5 Feb 2027, so it can’t be extended."
}

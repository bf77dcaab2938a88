import test_tabs { BrowserTab, css, open_tab, wait }
import ../rules/period { date }
import ./visits {
  appoint, column, come_back, extend, january_clock, open_backup, open_dossier, remove_volunteer,
  restore_the_sample, saved_records, set_review_date, start_another_handshake, store_text, visit,
  withdraw, withdraw_handshake,
}

with test_tabs, Clock = january_clock()

const kept_record = """
  Review panel for “Post-quantum handshake”
  Written by Amara Okafor and Tomas Lindqvist
  Appointed on 9 Jan 2027, for a review from 9 Jan 2027 to 5 Feb 2027

  Reviewers
  - Noor Siddiqui covers protocols and authentication
  - Farid Haddad covers protocols
  - Hana Kovač covers cryptography and memory safety

  Declared ties, from 9 Jan 2027 to 5 Feb 2027
  - Noor Siddiqui and Amara Okafor: no conflict.
  - Noor Siddiqui and Tomas Lindqvist: no conflict.
    Quillon Labs and Norrvik Telecom are one employer now, but never were while both worked there.
  - Noor Siddiqui and Farid Haddad: no conflict yet.
    A tie begins on 1 Oct 2027: they will be colleagues at Oxbow Security and Ferrule Systems, through the takeover of Oxbow Security by Ferrule Systems on 1 Oct 2027.
  - Noor Siddiqui and Hana Kovač: no conflict.
  - Farid Haddad and Amara Okafor: no conflict.
  - Farid Haddad and Tomas Lindqvist: no conflict.
    Both at Ferrule Systems from 1 Oct 2019 to 31 Jan 2023. Lapsed after 31 Jan 2025.
  - Farid Haddad and Hana Kovač: no conflict.
  - Hana Kovač and Amara Okafor: no conflict.
    Both at Marlowe University from 4 Sep 2017 to 31 Mar 2021. Lapsed after 31 Mar 2023.
  - Hana Kovač and Tomas Lindqvist: no conflict.

  Ties count for 24 months after a shared employer, 36 after joint work and 60 after mentoring.

  """

fn expect_kept_record(tab: BrowserTab, added: Str = "") {
  text = kept_record + added
  for control in ["Register", "Read the record for Post-quantum handshake"] { tab.click(control) }
  expect tab.texts(css(".kept"))[0].words().list() == text.words().list()
  for control in ["Copy for the minutes", "Download", "Close"] { tab.click(control) }
  expect tab.copied() == text and tab.downloads().last()?.text() == text
}

test "a record outlasts the review, every edit, its change and a backup" {
  var tab = visit(day: "2027-01-09")
  appoint(tab)
  expect [1, 2, 3, 4, 5].flat_map(number => column(tab, number)) == [
    "Post-quantum handshake",
    "Sitting",
    "Noor Siddiqui, Farid Haddad and Hana Kovač",
    "from 9 Jan 2027 to 5 Feb 2027",
    "9 Jan 2027",
  ]
  expect_kept_record(tab)

  tab = come_back(tab, "2027-02-05")
  expect tab.is_disabled("Delete this change")
  expect column(tab, 2) == ["Sitting"] and tab.is_visible(withdraw_handshake)
  remove_volunteer(tab, "Hana Kovač")
  expect saved_records(tab).directory.people.size == 24

  tab = come_back(tab, "2027-02-06")
  expect column(tab, 2) == ["Over"] and not tab.is_visible(withdraw_handshake)
  tab.click("Volunteers")
  open_dossier(tab, "Noor Siddiqui")
  tab.click("Edit details")
  tab.type("Full name", "Noor Reid")
  for control in ["Save", "Close", "Rules and records"] { tab.click(control) }
  tab.type("Months after employer", "60")
  remove_volunteer(tab, "Hana Kovač")
  tab.click("Find a panel")
  expect tab.texts(css(".seat"))[2] == "Someone who has left the directory"
  expect tab.count(css(".change input")) == 0
  for control in ["Delete this change", "Delete", "Rules and records", "Download a backup"] {
    tab.click(control)
  }

  backup = tab.downloads().last()?.text() else panic("it was downloaded")
  restore_the_sample(tab)
  tab.click("Register")
  expect tab.is_visible("No panel has been appointed yet.")
  open_backup(tab, backup)
  records = saved_records(tab)
  expect (records.changes.size, records.directory.people.size, records.directory.policy.employer)
    == (2, 23, 60)
  expect_kept_record(tab)
}

test "the register has the newest first, and keeps one that's withdrawn" {
  tab = visit(day: "2027-01-09")
  set_review_date(tab, "2027-01-20")
  appoint(tab)
  start_another_handshake(tab)
  appoint(tab)
  expect column(tab, 1) == ["Second handshake", "Post-quantum handshake"]
  expect column(tab, 2) == ["Sitting", "Coming"]
  for control in [withdraw_handshake, "Cancel"] { tab.click(control) }
  expect column(tab, 2) == ["Sitting", "Coming"]
  withdraw(tab)
  expect column(tab, 2) == ["Sitting", "Withdrawn on 9 Jan 2027"]

  for control in ["Find a panel", "Post-quantum handshake"] { tab.click(control) }
  tab.type("Change", "Third handshake")
  for control in ["Appoint this panel", "Appoint"] { tab.click(control) }
  expect column(tab, 1) == ["Third handshake", "Second handshake", "Post-quantum handshake"]
}

test "a yes to withdrawing does nothing once the review is over" {
  tab = visit(day: "2027-01-09")
  appoint(tab, last_day: "2027-01-09")
  tab.click(withdraw_handshake)
  wait(date("2027-01-10").start_of_day() - Clock.now() + 1s)
  tab.click("Withdraw")
  expect tab.is_visible(
    "That appointment is over, or another tab has withdrawn, extended or replaced it."
  )
  expect column(tab, 2) == ["Over"]
}

const first_line = "Extended on 9 Jan 2027: the last day is now 19 Feb 2027.\n"
const second_line = "Extended on 19 Feb 2027: the last day is now 5 Mar 2027.\n"

test "each extension follows the record, and outlasts a backup and a withdrawal" {
  var tab = visit(day: "2027-01-09")
  appoint(tab)
  extend(tab, "2027-02-19")
  tab.click("Copy for the minutes")
  expect tab.copied() == kept_record + first_line
  expect_kept_record(tab, added: first_line)

  tab = come_back(tab, "2027-02-19")
  extend(tab, "2027-03-05")
  for control in ["Rules and records", "Download a backup"] { tab.click(control) }
  restore_the_sample(tab)
  open_backup(tab, tab.downloads().last()?.text() else panic("it was downloaded"))
  expect_kept_record(tab, added: first_line + second_line)

  withdraw(tab)
  expect column(tab, 2) == ["Withdrawn on 19 Feb 2027"]
  expect_kept_record(tab, added: first_line + second_line)
}

test "a record that's being read gains another tab's extension" {
  (first, second) = (visit(day: "2027-01-09"), open_tab("/"))
  appoint(first)
  for control in ["Register", "Read the record for Post-quantum handshake"] { first.click(control) }
  extend(second, "2027-02-19")
  first.click("Copy for the minutes")
  expect first.copied() == kept_record + first_line
}

// The page wrote this on 9 Jan 2027, before it had extensions.
const older_backup: [u8] = embed "backup_before_extensions.json"

test "an appointment from older records has no added line, and can be extended" {
  tab = visit(day: "2027-01-09")
  if each(true, false) {
    open_backup(tab, older_backup.utf8_lossy())
  } else {
    store_text(tab, older_backup.utf8_lossy())
  }

  expect_kept_record(tab)
  extend(tab, "2027-02-19")
  expect_kept_record(tab, added: first_line)
  remove_volunteer(tab, "Tomas Lindqvist")
  expect tab.has_text(css("dialog .alert"), "Withdraw the appointment")
}

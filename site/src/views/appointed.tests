import test_tabs { css, open_tab, wait }
import ../rules/directory { Job }
import ../rules/period { date, since }
import ../sample { Cast }
import ./visits {
  add_job, appoint, begin_to_appoint, come_back, handshake_trio, january_clock, make_unavailable,
  offered, open_dossier, pick_all, remove_volunteer, save_elsewhere, saved_records, seated,
  set_last_day, summary, visit, withdraw,
}

with test_tabs, Clock = january_clock()

test "a complete panel needs a last day, and a yes" {
  tab = visit(day: "2027-01-09")
  pick_all(tab, handshake_trio)
  expect summary(tab) == "Complete, with no conflicts" and tab.is_disabled("Appoint this panel")
  set_last_day(tab, "2027-01-08")
  expect tab.is_disabled("Appoint this panel")
  set_last_day(tab, "2027-02-05")
  tab.click("Appoint this panel")
  expect tab.has_text(
    css("dialog"),
    "Noor Siddiqui, Farid Haddad and Hana Kovač will review “Post-quantum handshake” from 9 Jan 2027 to 5 Feb 2027.",
  )
  tab.click("Cancel")
  expect saved_records(tab).register.appointments.is_empty()
}

test "an appointed change has its days fixed, and nothing to edit or pick" {
  tab = visit(day: "2027-01-09")
  appoint(tab)
  wait(24h)
  expect seated(tab) == handshake_trio and offered(tab).is_empty()
  expect tab.texts(css(".gist"))[0].ends_with("The review is from 9 Jan 2027 to 5 Feb 2027.")
  expect tab.count(css(".change input, .pills button, .leave, .decline, .set-aside")) == 0
  expect not tab.is_visible("Start over") and tab.is_disabled("Delete this change")
  expect tab.texts(css(".dot.seated")).sorted() == ["Farid", "Hana", "Noor"]
  expect tab.count(css(".dot.offered")) == 0

  tab.click("Volunteers")
  for (name, verdict) in [
    ("Hana Kovač", "On the appointed panel."),
    ("Greta Mori", "Its panel has been appointed."),
    ("Oskar Brandt", "Tied to Farid Haddad."),
    ("Amara Okafor", "Wrote this change."),
    ("Ingrid Halvorsen", "Tied to Amara Okafor and Noor Siddiqui."),
    ("Bram Visser", "Tied to Noor Siddiqui."),
  ] {
    open_dossier(tab, name)
    expect tab.texts(css(".dossier .standing")) == ["Post-quantum handshake: {verdict}"]
    tab.click("Close")
  }

  remove_volunteer(tab, "Hana Kovač")
  expect tab.is_visible(
    "They’re on an appointed panel, so they have to stay until its last day has gone by."
  )
}

test "an author of an appointed change stays, and the refusal says what would free them" {
  tab = visit(day: "2027-01-09")
  appoint(tab)
  remove_volunteer(tab, "Tomas Lindqvist")
  expect tab.is_visible(
    "They wrote a change whose panel is appointed. Withdraw the appointment and take them off the change, "
      + "or delete the change once its review is over."
  )

  for control in ["Cancel", "Close", "Register"] { tab.click(control) }
  withdraw(tab)
  remove_volunteer(tab, "Tomas Lindqvist")
  expect tab.is_visible(
    "An author has to stay in the directory. Take them off their changes first."
  )
}

test "once its review is over, deleting the change frees its author" {
  var tab = visit(day: "2027-01-09")
  appoint(tab)
  tab = come_back(tab, "2027-02-06")
  remove_volunteer(tab, "Tomas Lindqvist")
  expect tab.is_visible(
    "They wrote a change whose review is over, so it can’t be edited. Delete that change first."
  )

  for control in ["Cancel", "Close", "Find a panel", "Delete this change", "Delete"] {
    tab.click(control)
  }

  remove_volunteer(tab, "Tomas Lindqvist")
  expect tab.is_visible("23 volunteers")
}

test "a reviewer who becomes unavailable keeps an appointed seat" {
  tab = visit(day: "2027-01-09")
  appoint(tab)
  make_unavailable(tab, "Hana Kovač")
  expect seated(tab) == handshake_trio and summary(tab) == "Appointed"
}

const no_longer_holds = "That panel no longer holds. Nobody was appointed."

const has_changed =
  "The change, its panel or its days have changed since you were asked. Nobody was appointed."

test "a conflict that another tab declares while the question is open refuses the panel" {
  (first, second) = (visit(day: "2027-01-09"), open_tab("/"))
  begin_to_appoint(first)
  add_job(second, "Hana Kovač", "Halcyon Cloud", "2027-02-01")
  first.click("Appoint")
  expect first.is_visible(no_longer_holds) and saved_records(first).register.appointments.is_empty()
}

test "so does one that this tab hasn't yet heard of" {
  tab = visit(day: "2027-01-09")
  begin_to_appoint(tab)
  job = Job { person: Cast.hana.id(), employer: "Halcyon Cloud", period: since("2027-02-01") }
  save_elsewhere(tab, (edit it) => it.directory.jobs.push(job))
  tab.click("Appoint")
  expect tab.is_visible(no_longer_holds) and saved_records(tab).register.appointments.is_empty()
}

test "two tabs that both say yes appoint it once" {
  (first, second) = (visit(day: "2027-01-09"), open_tab("/"))
  begin_to_appoint(first)
  for control in ["Appoint this panel", "Appoint"] { second.click(control) }
  first.click("Appoint")
  expect first.is_visible(has_changed) and saved_records(first).register.appointments.size == 1
}

test "a yes to deleting a change doesn't delete it once another tab has appointed its panel" {
  (first, second) = (visit(day: "2027-01-09"), open_tab("/"))
  begin_to_appoint(first)
  second.click("Delete this change")
  first.click("Appoint")
  second.click("Delete")
  expect saved_records(second).changes.size == 3
}

test "a yes that comes after midnight isn't for the days that were shown" {
  tab = visit(day: "2027-01-09")
  begin_to_appoint(tab)
  wait(date("2027-01-10").start_of_day() - Clock.now() + 1s)
  tab.click("Appoint")
  expect tab.is_visible(has_changed) and saved_records(tab).register.appointments.is_empty()
}

import test_tabs { css, in_row }
import ../rules/directory { JointWork }
import ../rules/period { since }
import ../sample { Cast }
import ./visits {
  edit_records, handshake_trio, january_clock, pick_all, ruled_out, set_last_day, set_review_date,
  summary, visit,
}

with test_tabs, Clock = january_clock()

test "a tie after the last day is mentioned, and one on it excludes" {
  tab = visit(day: "2027-01-09")
  set_review_date(tab, "2027-09-01")
  set_last_day(tab, "2027-09-30")
  expect summary(tab) == "45 possible panels"
  expect tab.texts(css(".dated"))
    == ["Ties are judged from 1 Sep 2027 to 30 Sep 2027. Follow today’s date"]
  tab.click("Pick Noor Siddiqui")
  expect summary(tab) == "22 possible panels"
  for name in ["Farid Haddad", "Saoirse Byrne"] {
    expect tab.texts(in_row(name, css(".caution")))
      == ["A tie with Noor Siddiqui begins on 1 Oct 2027."]
  }

  set_last_day(tab, "2027-10-01")
  expect summary(tab) == "17 possible panels" and tab.count(css(".ignored")) == 0
  for name in ["Farid Haddad", "Saoirse Byrne"] {
    expect ruled_out(tab, "tied_to_reviewer").has(name)
    why = tab.texts(in_row(name, css(".verdict, .evidence")))
    expect why[0] == "Tied to Noor Siddiqui from 1 Oct 2027."
    expect why[1].contains("Ferrule Systems will buy Oxbow Security on 1 Oct 2027")
  }

  set_last_day(tab, "2027-08-31")
  expect summary(tab) == "22 possible panels"
  expect tab.texts(css(".ignored")) == [
    "The last day, 31 Aug 2027, is before the first, so it’s ignored. The review takes one day.",
  ]
  set_last_day(tab, each("", "2027-09-01"))
  expect summary(tab) == "22 possible panels" and tab.count(css(".ignored")) == 0
}

test "only a conflict that begins in mid-review is given a day" {
  tab = visit(day: "2027-01-09")
  edit_records(tab, (edit it) => it.directory.joint_work.push(JointWork {
    title: "Key audit",
    members: [Cast.amara.id(), Cast.priya.id(), Cast.mateo.id()],
    period: since("2027-07-10"),
  }))

  set_last_day(tab, "2027-07-31")
  expect tab.texts(in_row("Priya Raman", css(".verdict"))) == ["Tied to Amara Okafor."]
  expect tab.texts(in_row("Mateo Quiroga", css(".verdict")))
    == ["Tied to Tomas Lindqvist, and to Amara Okafor from 10 Jul 2027."]
}

test "the record gives the days that were judged, from today if the review date has gone by" {
  tab = visit(day: "2027-01-09")
  set_review_date(tab, "2026-12-01")
  set_last_day(tab, "2027-02-05")
  expect tab.texts(css(".dated")) == [
    "The review date has gone by, so ties are judged from today to 5 Feb 2027. Follow today’s date",
  ]
  pick_all(tab, handshake_trio)
  expect tab.is_visible("9 pairs cleared, from 9 Jan 2027 to 5 Feb 2027")
  tab.click("Download")
  expect tab.downloads()[0].text().contains("\nDeclared ties, from 9 Jan 2027 to 5 Feb 2027\n")
}

test "waiting keeps the review's length, and gives it no last day that it hadn't" {
  (last_day, moved) = each(("2027-01-22", "2028-11-14"), ("", ""), ("2027-01-08", "2027-01-08"))
  tab = visit(day: "2027-01-09")
  tab.click("Private crash reports")
  set_last_day(tab, last_day)
  tab.click("Move the review to that day")
  expect tab.value("Review date") == "2028-11-01" and tab.value("Last day") == moved
}

test "the other screens say which days they go by" {
  tab = visit(day: "2027-01-09")
  set_last_day(tab, "2027-10-01")
  tab.click("Volunteers")
  expect tab.has_text(css("main"), "As of 9 Jan 2027. Ties that begin by 1 Oct 2027 count too.")
  tab.click("Rules and records")
  expect tab.texts(css(".takeovers p"))[3]
    == "Ferrule Systems will buy Oxbow Security During the review"
}

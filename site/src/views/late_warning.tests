import test_tabs { BrowserTab, css, in_row, wait }
import ../rules/directory { JointWork, Mentorship }
import ../rules/period { between, date, since }
import ../rules/takeovers { Takeover }
import ../sample { Cast }
import ./visits {
  add_job, appoint, edit_records, handshake_trio, january_clock, open_dossier, seated, summary,
  visit, withdraw,
}

with test_tabs, Clock = january_clock()

const lead = "The panel for “Post-quantum handshake” has a conflict. "

fn warnings(tab: BrowserTab) -> List<Text> { tab.texts(css("main .late p")) }

test "a conflict on the last day is warned of everywhere, until the appointment is withdrawn" {
  tab = visit(day: "2027-01-09")
  appoint(tab)
  tab.click("Copy for the minutes")
  record = tab.copied()
  add_job(tab, "Hana Kovač", "Halcyon Cloud", "2027-02-06")
  open_dossier(tab, "Hana Kovač")
  expect tab.count(css(".late")) == 0

  tab.click("Correct Halcyon Cloud")
  tab.type("First day", "2027-02-05")
  tab.click("Save")
  warning = lead + "Hana Kovač and Amara Okafor are tied from 5 Feb 2027, by jobs at Halcyon Cloud."
  expect tab.texts(css(".dossier .late p")) == [warning]
  tab.click("Close")
  for screen in ["Volunteers", "Register", "Rules and records", "Find a panel"] {
    tab.click(screen)
    expect warnings(tab) == [warning]
  }

  expect seated(tab) == handshake_trio and summary(tab) == "Appointed, with a conflict"
  expect tab.count(css(".record, .set-aside")) == 0

  withdraw(tab)
  expect warnings(tab).is_empty() and seated(tab) == ["Noor Siddiqui"]
  expect summary(tab) == "8 possible panels"
  expect tab.texts(css(".set-aside b"))
    == ["Farid Haddad has been unseated.", "Hana Kovač has been unseated."]
  tab.click("Image decoder sandbox")
  expect tab.texts(in_row("Farid Haddad", css(".served"))) == ["0 appointments"]

  for control in ["Register", "Read the record for Post-quantum handshake", "Download", "Close"] {
    tab.click(control)
  }

  expect tab.is_visible("Withdrawn on 9 Jan 2027") and tab.downloads()[0].text() == record
}

test "each pair has a warning, with its cause and its first remaining day" {
  (noor, farid, hana) = (Cast.noor.id(), Cast.farid.id(), Cast.hana.id())
  tab = visit(day: "2027-01-09")
  appoint(tab)
  edit_records(tab, (edit it) => {
    edit records = it.directory
    records.policy.employer = 48
    records.takeovers[3] = Takeover { ..records.takeovers[3], date: date("2027-02-01") }
    records.joint_work.push(JointWork {
      title: "Key audit",
      members: [hana, noor],
      period: since("2027-01-20"),
    })

    records.mentorships.push(Mentorship {
      mentor: hana,
      mentee: farid,
      period: since("2020-01-01"),
    })
  })

  expect warnings(tab)
    == [
      "Noor Siddiqui and Farid Haddad are tied from 1 Feb 2027, by jobs at Oxbow Security and Ferrule Systems, "
        + "through the takeover of Oxbow Security by Ferrule Systems on 1 Feb 2027.",
      "Noor Siddiqui and Hana Kovač are tied from 20 Jan 2027, by work on “Key audit”.",
      "Farid Haddad and Tomas Lindqvist are tied from 9 Jan 2027, by jobs at Ferrule Systems.",
      "Farid Haddad and Hana Kovač are tied from 9 Jan 2027, by Hana Kovač’s mentoring of Farid Haddad.",
    ].map(it => lead + it)
}

test "days that have gone by aren't warned of" {
  tab = visit(day: "2027-01-09")
  appoint(tab, last_day: "2027-01-11")
  edit_records(tab, (edit it) => {
    for (other, until) in [(Cast.amara, "2024-01-09"), (Cast.tomas, "2026-01-01")] {
      it.directory.joint_work.push(JointWork {
        title: "Key audit",
        members: [Cast.hana.id(), other.id()],
        period: between("2023-01-01", until),
      })
    }
  })

  expect warnings(tab).size == 2
  wait(24h)
  expect warnings(tab)
    == [lead + "Hana Kovač and Tomas Lindqvist are tied from 10 Jan 2027, by work on “Key audit”."]
  wait(48h)
  expect warnings(tab).is_empty() and summary(tab) == "Appointed"
}

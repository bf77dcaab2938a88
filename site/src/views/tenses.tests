// What's still ahead reads as still to come, whatever the review's days.
import clock { FakeClock }
import random
import test_tabs { BrowserTab, css, in_row }
import ../rules/directory { Job, JointWork, Mentorship }
import ../rules/period { between, date, since }
import ../rules/takeovers { Takeover }
import ../sample { Cast }
import ./visits {
  add_job, appoint, come_back, edit_records, handshake_trio, january_clock, offered, open_dossier,
  pick_all, record_takeover, saved_records, set_last_day, set_review_date, sound_workspace,
  store_records, visit,
}

with test_tabs, Clock = january_clock()

test "a tie that begins after today reads as still to come, even if the review begins later" {
  var tab = visit(day: "2027-01-09")
  appoint(tab)
  tab = come_back(tab, "2027-02-06")
  tab.click("Image decoder sandbox")
  set_review_date(tab, "2027-09-01")
  set_last_day(tab, "2027-10-01")
  tab.click("Pick Farid Haddad")
  evidence = "Will be colleagues at Ferrule Systems and Oxbow Security from 1 Oct 2027: "
    + "Ferrule Systems will buy Oxbow Security on 1 Oct 2027. Still to come"
  expect tab.texts(in_row("Noor Siddiqui", css(".verdict, .evidence")))
    == ["Tied to Farid Haddad from 1 Oct 2027.", evidence]

  set_review_date(tab, "2027-11-01")
  expect tab.texts(in_row("Noor Siddiqui", css(".evidence"))) == [evidence]
  add_job(tab, "Hana Kovač", "Halcyon Cloud", "2027-02-07")
  open_dossier(tab, "Hana Kovač")
  expect tab.is_visible("Halcyon Cloud from 7 Feb 2027")
  expect tab.is_visible("Both will be at Halcyon Cloud from 7 Feb 2027. Still to come")
}

test "so does one in the record, which will have lapsed by the review" {
  tab = visit(day: "2027-01-09")
  edit_records(tab, (edit it) => {
    it.directory.policy.joint_work = 1
    it.directory.joint_work.push(JointWork {
      title: "Key audit",
      members: [Cast.amara.id(), Cast.hana.id()],
      period: between("2027-02-01", "2027-02-10"),
    })
  })

  set_review_date(tab, "2027-04-01")
  pick_all(tab, handshake_trio)
  expect tab.has_text(
    css(".record"),
    "Will work together on “Key audit” from 1 Feb 2027 to 10 Feb 2027. Will lapse after 10 Mar 2027.",
  )
}

// The sale of Oxbow in the list, and in the question about removing it.
fn oxbow_sale(tab: BrowserTab) -> List<Text> {
  tab.click("Rules and records")
  listed = tab.texts(css(".takeovers p"))[3]
  tab.click("Remove the sale of Oxbow Security")
  asked = tab.texts(css("dialog p"))
  tab.click("Cancel")
  [listed] + asked
}

test "a record for October tells of what's still ahead as to come, and never changes" {
  set_time_limit(120s)
  var tab = visit(day: "2027-01-09")
  set_review_date(tab, "2027-10-01")
  set_last_day(tab, "2027-10-20")
  pick_all(tab, ["Noor Siddiqui", "Hana Kovač", "Rafael Costa"])
  for control in ["Appoint this panel", "Appoint"] { tab.click(control) }

  record = saved_records(tab).register.appointments[0].record
  expect record.lines().count(line => line.ends_with(": no conflict.")) == 9
  expect record.lines().filter(line => line.starts_with("  ")).map(line => copy line.trim()) == [
    "Quillon Labs and Norrvik Telecom are one employer now, but never were while both worked there.",
    "Oxbow Security and Ferrule Systems will be one employer from 1 Oct 2027, but their jobs won’t overlap from then through the review.",
    "Quillon Labs and Norrvik Telecom are one employer now, but never were while both worked there.",
    "Both at Marlowe University from 4 Sep 2017 to 31 Mar 2021. Lapsed after 31 Mar 2023.",
    "Both at Norrvik Telecom from 6 Feb 2023 to 29 Aug 2025. Will lapse after 29 Aug 2027.",
  ]
  expect oxbow_sale(tab) == [
    "Ferrule Systems will buy Oxbow Security",
    "Ferrule Systems will buy Oxbow Security on 1 Oct 2027. Any tie that rests on it goes at once.",
  ]

  tab = come_back(tab, "2027-10-01")
  expect tab.has_text(css(".kept"), "Will lapse after 29 Aug 2027")
  expect saved_records(tab).register.appointments[0].record == record
  expect oxbow_sale(tab) == [
    "Ferrule Systems bought Oxbow Security",
    "Ferrule Systems bought Oxbow Security on 1 Oct 2027. Any tie that rests on it goes at once.",
  ]
}

// What the open dossier says of this person under "Close, but not a tie".
fn near_misses_with(tab: BrowserTab, name: Str) -> List<Text> {
  (names, notes) = (tab.texts(css(".misses .name")), tab.texts(css(".misses p")))
  List.filled_by(names.size, at => at).filter(at => names[at] == name).map(at => notes[at])
}

test "someone whose job starts next month hasn't worked there yet" {
  set_time_limit(120s)
  var tab = visit(day: "2027-01-09")
  add_job(tab, "Farid Haddad", "Marlowe University", "2027-02-01")
  set_review_date(tab, "2027-03-01")
  set_last_day(tab, "2027-03-20")
  pick_all(tab, handshake_trio)

  ahead = "Their jobs at Marlowe University won’t overlap before or during the review. Farid Haddad’s job will begin on 1 Feb 2027."
  begun = "Both have worked at Marlowe University, but never at the same time."
  for (day, note) in [("2027-01-10", ahead), ("2027-01-31", ahead), ("2027-02-01", begun)] {
    tab = come_back(tab, day)
    tab.click("Copy for the minutes")
    expect (tab.copied() else "").contains(
      "- Farid Haddad and Amara Okafor: no conflict.\n  {note}\n"
    )
    open_dossier(tab, "Farid Haddad")
    expect near_misses_with(tab, "Amara Okafor") == [note]
  }
}

test "nor has someone whose job starts next month at a company that has been bought" {
  set_time_limit(120s)
  var tab = visit(day: "2027-01-09")
  add_job(tab, "Jonas Weber", "Tessellate", "2027-02-01")
  set_review_date(tab, "2027-03-01")
  open_dossier(tab, "Jonas Weber")
  expect near_misses_with(tab, "Yuki Tanabe") == [
    "Tessellate and Halcyon Cloud are one employer now, but their jobs won’t overlap before or during the review. "
      + "Jonas Weber’s job will begin on 1 Feb 2027.",
  ]

  tab = come_back(tab, "2027-02-01")
  open_dossier(tab, "Jonas Weber")
  expect near_misses_with(tab, "Yuki Tanabe") == [
    "Tessellate and Halcyon Cloud are one employer now, but never were while both worked there.",
  ]
}

test "a tie hasn't lapsed until its last counting day has gone by" {
  set_time_limit(120s)
  (day, heading, outlook) = each(
    ("2027-01-09", "Ties that will lapse before the review", "Will lapse after"),
    ("2028-10-31", "Ties that will lapse before the review", "Will lapse after"),
    ("2028-11-01", "Ties that have lapsed", "Lapsed after"),
  )
  tab = visit(day: day)
  tab.click("Image decoder sandbox")
  set_review_date(tab, "2029-06-01")
  open_dossier(tab, "Hana Kovač")
  mixnet = "Together on “Mixnet study” from 2 Sep 2024 to 31 Oct 2025. {outlook} 31 Oct 2028"
  expect tab.texts(css(".dossier .evidence")).filter(it => it.contains("Mixnet")) == [mixnet]
  expect tab.texts(css("[aria-label='{heading}'] .evidence.uncounted")).has(mixnet)
}

test "the directory and the takeovers tell of jobs and owners that are still ahead" {
  tab = visit(day: "2027-01-09")
  edit_records(tab, (edit it) => {
    edit records = it.directory
    records.jobs.push(Job { person: Cast.hana.id(), employer: "Ash", period: since("2027-02-01") })
    records.jobs.push(Job {
      person: Cast.uma.id(),
      employer: "Elm",
      period: between("2026-01-05", "2027-02-01"),
    })

    records.takeovers.push(Takeover {
      bought: "Norrvik Telecom",
      buyer: "Elm",
      date: date("2027-06-01"),
    })

    it.changes[0].review_date = date("2027-10-01")
  })

  tab.click("Volunteers")
  for (name, employer) in [
    ("Hana Kovač", "Ash from 1 Feb 2027"),
    ("Uma Farahani", "None on that day"),
    ("Noor Siddiqui", "Oxbow Security (will be part of Ferrule Systems)"),
    ("Ingrid Halvorsen", "Brightkey (part of Halcyon Cloud)"),
  ] {
    expect tab.texts(in_row(name, css("tbody tr > :nth-child(3)"))) == [employer]
  }

  tab.click("Rules and records")
  expect tab.texts(css(".takeovers p"))[..4] == [
    "Tessellate bought Brightkey Now part of Halcyon Cloud",
    "Halcyon Cloud bought Tessellate",
    "Norrvik Telecom bought Quillon Labs Will be part of Elm",
    "Elm will buy Norrvik Telecom",
  ]
}

// Ingrid's employer under Volunteers, and the sale of it among the takeovers.
fn brightkey(tab: BrowserTab) -> List<Text> {
  tab.click("Volunteers")
  employer = tab.texts(in_row("Ingrid Halvorsen", css("tbody tr > :nth-child(3)")))
  tab.click("Rules and records")
  employer + tab.texts(css(".takeovers p"))[..1]
}

test "a company is part of its new owner from the day of the takeover, and no sooner" {
  set_time_limit(120s)
  var tab = visit(day: "2027-01-09")
  set_review_date(tab, "2027-06-01")
  record_takeover(tab, "Kestrel Bank", "Halcyon Cloud", "2027-06-01")
  tab = come_back(tab, "2027-05-31")
  expect brightkey(tab) == [
    "Brightkey (will be part of Kestrel Bank)",
    "Tessellate bought Brightkey Will be part of Kestrel Bank",
  ]

  tab = come_back(tab, "2027-06-01")
  expect brightkey(tab)
    == ["Brightkey (part of Kestrel Bank)", "Tessellate bought Brightkey Now part of Kestrel Bank"]
}

test "mentoring isn't told of as over before its last day" {
  (from, until, title, evidence) = each(
    ("2027-01-10", "2027-06-30", "Will be mentored by", "will mentor"),
    ("2027-01-09", "2027-01-10", "Being mentored by", "is mentoring"),
    ("2026-01-05", "2027-01-09", "Mentored by", "mentored"),
  )
  tab = visit(day: "2027-01-09")
  edit_records(tab, (edit it) => it.directory.mentorships.push(Mentorship {
    mentor: Cast.chen.id(),
    mentee: Cast.uma.id(),
    period: between(from, until),
  }))

  set_review_date(tab, "2027-02-01")
  open_dossier(tab, "Uma Farahani")
  expect tab.texts(css(".declared b")).has("{title} Chen Meiling")
  expect tab.has_text(css(".dossier"), "Chen Meiling {evidence} Uma Farahani from")
}

test "a refusal doesn't tell of a sale that's still ahead as made" {
  (day, buyer, refusal) = each(
    (
      "2027-09-30",
      "Ferrule Systems",
      "Those two will be one employer, by a takeover that’s still to come.",
    ),
    (
      "2027-09-30",
      "Kestrel Bank",
      "That company is due to be bought, by a takeover that’s still to come.",
    ),
    ("2027-10-01", "Ferrule Systems", "Those two are already one employer."),
    ("2027-10-01", "Kestrel Bank", "That company has already been bought."),
  )
  tab = visit(day: day)
  record_takeover(tab, buyer, "Oxbow Security", "2027-01-04")
  expect tab.texts(css("form .alert"))[0].starts_with(refusal)
}

const past_words: List<Text> = [
  "lapsed after", "have lapsed", "bought", "worked", "mentored", "since", "ongoing", " now",
  "now part", "(part", "none at present", "were",
]

fn expect_nothing_past(tab: BrowserTab, part: Literal) {
  shown = tab.texts(css(part)).join(" ").lower_ascii().replace("will be mentored", "")
  expect not shown.is_empty() and past_words.filter(word => shown.contains(word)) == []
}

// The model's calendar begins in 2027.
test "on a day before all that's recorded, no screen tells of anything as past"
    with Clock = FakeClock { ms: date("2026-12-01").start_of_day().ms() } {
  set_time_limit(120s)
  var rng = random.new(each(1..=4))
  var workspace = sound_workspace(edit rng)
  workspace.changes[0].review_date = date("2028-09-01")
  workspace.changes[0].brief.allows_generalists = true
  tab = visit(day: "2026-12-31")
  store_records(tab, workspace)
  while offered(tab).first() is some(name) { tab.click("Pick {name}") }

  expect_nothing_past(tab, "main")
  tab.click("Rules and records")
  expect_nothing_past(tab, ".takeovers")
  tab.click("Volunteers")
  expect_nothing_past(tab, "main")
  for _, person in workspace.directory.people {
    open_dossier(tab, person.name)
    expect_nothing_past(tab, ".dossier")
    tab.click("Close")
  }
}

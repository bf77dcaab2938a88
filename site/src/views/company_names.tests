// One company, however it's typed.
import json
import test_tabs { BrowserTab, css, in_row }
import ../rules/directory { Job }
import ../rules/period { since }
import ../sample { Cast, sample_workspace }
import ./visits {
  add_job, begin_job, finish_job, january_clock, offered, open_backup, open_dossier,
  record_takeover, saved_records, visit,
}

with test_tabs, Clock = january_clock()

// Returns whether the form flagged the company as new.
fn add_job_at(tab: BrowserTab, name: Str, company: Str) -> Bool {
  begin_job(tab, name)
  tab.type("Company", company)
  is_flagged = tab.is_visible("New here. Check the spelling.")
  finish_job(tab, "2025-01-06")
  is_flagged
}

test "Turkish capitals, another apostrophe or a minus don't make another company" {
  set_time_limit(120s)
  (first, second) = each(
    ("Yapı Kredi", "YAPI KREDİ"),
    ("O'Neill Labs", "O\u{2bc}Neill Labs"),
    ("O'Neill Labs", "O\u{b4}Neill Labs"),
    ("O'Neill Labs", "O`Neill Labs"),
    ("Nord-Sec", "Nord\u{2212}Sec"),
  )
  tab = visit(day: "2027-01-09")
  expect add_job_at(tab, "Amara Okafor", first)
  expect not add_job_at(tab, "Hana Kovač", second)
  expect saved_records(tab).directory.jobs.last()?.employer == first
  expect tab.texts(in_row("Hana Kovač", css(".verdict"))) == ["Tied to Amara Okafor."]
}

test "an accent still does" {
  set_time_limit(120s)
  tab = visit(day: "2027-01-09")
  expect add_job_at(tab, "Amara Okafor", "Müller") and add_job_at(tab, "Hana Kovač", "Muller")
  expect offered(tab).has("Hana Kovač")
}

test "a backup that has both spellings opens, and they stay apart until one is corrected" {
  set_time_limit(120s)
  var backup = copy sample_workspace
  for (who, employer) in [(Cast.amara, "Yapı Kredi"), (Cast.hana, "YAPI KREDİ")] {
    backup.directory.jobs.push(Job { person: who.id(), employer, period: since("2025-01-06") })
  }

  tab = visit(day: "2027-01-09")
  open_backup(tab, json.encode(backup))
  tab.click("Find a panel")
  expect saved_records(tab) == backup and offered(tab).has("Hana Kovač")

  open_dossier(tab, "Hana Kovač")
  tab.click("Correct YAPI KREDİ")
  tab.type("Company", "Yapı Kredi")
  for control in ["Save", "Close"] { tab.click(control) }
  expect tab.texts(in_row("Hana Kovač", css(".verdict"))) == ["Tied to Amara Okafor."]
}

test "a company that's pasted with a character that can't be seen is still that company" {
  tab = visit()
  begin_job(tab, "Hana Kovač")
  tab.paste("Company", each("Halcyon Cloud\u{200b}", "Halcyon\u{202f}Cloud"))
  finish_job(tab, "2027-02-01")
  expect not offered(tab).has("Hana Kovač")
}

test "a takeover between two spellings is refused, whether or not the company is known" {
  set_time_limit(120s)
  tab = visit(day: "2027-01-09")
  record_takeover(tab, "Yapı Kredi", "YAPI KREDİ", "2026-06-01")
  expect tab.texts(css("form .alert")) == ["A company is spelled in two ways."]

  for control in ["Cancel", "Find a panel"] { tab.click(control) }
  add_job(tab, "Amara Okafor", "Yapı Kredi", "2025-01-06")
  record_takeover(tab, "Yapı Kredi", "YAPI KREDİ", "2026-06-01")
  expect tab.texts(css("form .alert")) == ["Those two are already one employer."]
  expect saved_records(tab).directory.takeovers.size == 4
}

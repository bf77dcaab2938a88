import test_tabs { BrowserTab, css, in_row }
import ./visits { add_job, january_clock, open_dossier, summary, visit }

with test_tabs, Clock = january_clock()

fn card(tab: BrowserTab, name: Str) -> List<Text> {
  tab.texts(in_row(name, css(".caution, .verdict")))
}

test "a card names a seated reviewer with whom a takeover is still to make a tie" {
  tab = visit(day: "2027-01-09")
  expect tab.count(css(".caution")) == 0
  tab.click("Pick Noor Siddiqui")
  expect summary(tab) == "16 possible panels" and tab.count(css(".caution")) == 2
  for name in ["Farid Haddad", "Saoirse Byrne"] {
    expect card(tab, name)[0] == "A tie with Noor Siddiqui begins on 1 Oct 2027."
  }
}

test "a job that's still to begin makes a tie with an author only if they'll share a day" {
  tab = visit(day: "2027-01-09")
  add_job(tab, "Hana Kovač", "Halcyon Cloud", "2027-03-01")
  marked: List<Text> = ["A tie with Amara Okafor begins on 1 Mar 2027.", "In 14 of 31 panels."]
  expect card(tab, "Hana Kovač") == marked

  for (last_day, expected) in [("2027-03-01", marked[..]), ("2027-02-28", marked[1..])] {
    open_dossier(tab, "Amara Okafor")
    tab.click("Correct Halcyon Cloud")
    tab.type("Last day, if any", last_day)
    for control in ["Save", "Close"] { tab.click(control) }
    expect card(tab, "Hana Kovač") == expected
  }
}

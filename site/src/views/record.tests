import test_tabs { css, in_row }
import ./visits { add_volunteer, choose_person, january_clock, open_dossier, summary, visit }

const expected_minutes = """
  Review panel for “Post-quantum handshake”
  Written by Amara Okafor and Tomas Lindqvist

  Reviewers
  - Yuki Tanabe covers cryptography and authentication
  - Kwame Boateng covers cryptography
  - Greta Mori covers protocols and memory safety

  Declared ties, as of 1 Mar 2027
  - Yuki Tanabe and Amara Okafor: no conflict.
    Both have worked at Halcyon Cloud, but never at the same time.
  - Yuki Tanabe and Tomas Lindqvist: no conflict.
  - Yuki Tanabe and Kwame Boateng: no conflict.
    Halcyon Cloud and Tessellate are one employer now, but never were while both worked there.
  - Yuki Tanabe and Greta Mori: no conflict.
  - Kwame Boateng and Amara Okafor: no conflict.
    Tessellate and Halcyon Cloud are one employer now, but never were while both worked there.
  - Kwame Boateng and Tomas Lindqvist: no conflict.
  - Kwame Boateng and Greta Mori: no conflict.
  - Greta Mori and Amara Okafor: no conflict.
  - Greta Mori and Tomas Lindqvist: no conflict.
    Greta Mori mentored Tomas Lindqvist from 11 Jan 2016 to 21 Dec 2018. Lapsed after 21 Dec 2023.

  Ties count for 24 months after a shared employer, 36 after joint work and 60 after mentoring.

  """

test "a complete panel has a record of every pair, until a seat is emptied" with test_tabs {
  tab = visit()
  for name in ["Yuki Tanabe", "Kwame Boateng", "Greta Mori"] { tab.click("Pick {name}") }
  expect tab.is_visible("9 pairs cleared, as of 1 Mar 2027")
  expect tab.texts(css(".duties li"))[1] == "Kwame Boateng covers cryptography"
  expect tab.texts(css(".record dd"))[..2]
    == ["Both have worked at Halcyon Cloud, but never at the same time.", "No tie found."]

  tab.click("Copy for the minutes")
  expect tab.copied() == expected_minutes
  tab.click("Download")
  expect tab.downloads().map(file => file.text()) == [expected_minutes]

  tab.click("Unseat Greta Mori")
  expect not tab.is_visible("Copy for the minutes")
}

const unchecked_ada = "Ada Nowak has declared nothing, so their ties couldn’t be checked."

test "someone who has declared nothing is offered, but marked until they do"
    with test_tabs, Clock = january_clock() {
  tab = visit(day: "2027-01-09")
  add_volunteer(tab, "Ada Nowak", subjects: ["Protocols", "Authentication"])
  tab.click("Find a panel")
  expect tab.texts(css(".caution")) == ["Nothing declared"]
  expect tab.texts(in_row("Ada Nowak", css(".caution, .verdict")))
    == ["Nothing declared", "In 18 of 49 panels."]

  for name in ["Ada Nowak", "Hana Kovač", "Farid Haddad"] { tab.click("Pick {name}") }
  expect summary(tab) == "Complete, with no conflicts"
  expect tab.texts(css(".record .notice")) == [unchecked_ada]
  expect tab.is_visible("5 of 9 pairs cleared, as of 9 Jan 2027")
  expect tab.texts(css(".record dd"))[..4]
    == List.filled(4, "Nothing has been declared for Ada Nowak.")

  for control in ["Copy for the minutes", "Download"] { tab.click(control) }
  text = tab.downloads()[0].text()
  expect tab.copied() == text and text.contains("\n{unchecked_ada}\n")
  expect text.lines().filter(line => line.starts_with("- Ada Nowak and")).map(line => copy line)
    == ["Amara Okafor", "Tomas Lindqvist", "Hana Kovač", "Farid Haddad"].map(
      name => "- Ada Nowak and {name}: not checked."
    )

  tab.click(css(".seat .name", text: "Ada Nowak"))
  tab.click("Add employer")
  tab.type("Company", "Fernhill")
  tab.type("First day", "2020-01-01")
  for control in ["Save", "Close"] { tab.click(control) }
  expect tab.count(css(".record .notice")) == 0
  expect tab.texts(css(".record dd"))[..4] == List.filled(4, "No tie found.")
  tab.click("Unseat Ada Nowak")
  expect tab.is_visible("Pick Ada Nowak") and not tab.is_visible("Nothing declared")
}

test "the record says that an author's ties couldn't be checked, too" with test_tabs {
  tab = visit()
  add_volunteer(tab, "Ada Nowak")
  tab.click("Find a panel")
  choose_person(tab, "Authors", "Ada Nowak")
  for name in ["Yuki Tanabe", "Kwame Boateng", "Greta Mori"] { tab.click("Pick {name}") }
  expect tab.texts(css(".record .notice")) == [unchecked_ada]
  expect tab.texts(css(".uncertain dt"))
    == ["Yuki Tanabe", "Kwame Boateng", "Greta Mori"].map(name => "{name} and Ada Nowak")
}

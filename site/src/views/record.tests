import test_tabs { css, in_row }
import ../rules/directory { Job, JointWork, Mentorship }
import ../rules/period { between, since }
import ../sample { Cast }
import ./visits {
  add_job, add_volunteer, choose_person, edit_records, handshake_trio, january_clock, pick_all,
  summary, visit,
}

const expected_minutes = """
  Review panel for “Post-quantum handshake”
  Written by Amara Okafor and Tomas Lindqvist

  Reviewers
  - Yuki Tanabe covers cryptography and authentication
  - Kwame Boateng covers cryptography
  - Greta Mori covers protocols and memory safety

  Declared ties, as of 1 Mar 2027
  - Yuki Tanabe and Amara Okafor: no conflict.
    Both have worked at Halcyon Cloud, but never at the same time.
  - Yuki Tanabe and Tomas Lindqvist: no conflict.
  - Yuki Tanabe and Kwame Boateng: no conflict.
    Halcyon Cloud and Tessellate are one employer now, but never were while both worked there.
  - Yuki Tanabe and Greta Mori: no conflict.
  - Kwame Boateng and Amara Okafor: no conflict.
    Tessellate and Halcyon Cloud are one employer now, but never were while both worked there.
  - Kwame Boateng and Tomas Lindqvist: no conflict.
  - Kwame Boateng and Greta Mori: no conflict.
  - Greta Mori and Amara Okafor: no conflict.
  - Greta Mori and Tomas Lindqvist: no conflict.
    Greta Mori mentored Tomas Lindqvist from 11 Jan 2016 to 21 Dec 2018. Lapsed after 21 Dec 2023.

  Ties count for 24 months after a shared employer, 36 after joint work and 60 after mentoring.

  """

test "a complete panel has a record of every pair, until a seat is emptied" with test_tabs {
  tab = visit()
  pick_all(tab, ["Yuki Tanabe", "Kwame Boateng", "Greta Mori"])
  expect tab.is_visible("9 pairs cleared, as of 1 Mar 2027")
  expect tab.texts(css(".duties li"))[1] == "Kwame Boateng covers cryptography"
  expect tab.texts(css(".record dd"))[..2]
    == ["Both have worked at Halcyon Cloud, but never at the same time.", "No tie found."]

  tab.click("Copy for the minutes")
  expect tab.copied() == expected_minutes
  tab.click("Download")
  expect tab.downloads().map(file => file.text()) == [expected_minutes]

  tab.click("Unseat Greta Mori")
  expect not tab.is_visible("Copy for the minutes")
}

const unchecked_ada = "Ada Nowak has declared nothing, so their ties couldn’t be checked."

test "someone who has declared nothing is offered, but marked until they do"
    with test_tabs, Clock = january_clock() {
  tab = visit(day: "2027-01-09")
  add_volunteer(tab, "Ada Nowak", subjects: ["Protocols", "Authentication"])
  tab.click("Find a panel")
  expect tab.texts(css(".caution")) == ["Nothing declared"]
  expect tab.texts(in_row("Ada Nowak", css(".caution, .verdict")))
    == ["Nothing declared", "In 18 of 49 panels."]

  pick_all(tab, ["Ada Nowak", "Hana Kovač", "Farid Haddad"])
  expect summary(tab) == "Complete, with no conflicts"
  expect tab.texts(css(".record .notice")) == [unchecked_ada]
  expect tab.is_visible("5 of 9 pairs cleared, as of 9 Jan 2027")
  expect tab.texts(css(".record dd"))[..4]
    == List.filled(4, "Nothing has been declared for Ada Nowak.")

  for control in ["Copy for the minutes", "Download"] { tab.click(control) }
  text = tab.downloads()[0].text()
  expect tab.copied() == text and text.contains("\n{unchecked_ada}\n")
  expect text.lines().filter(line => line.starts_with("- Ada Nowak and")).map(line => copy line)
    == ["Amara Okafor", "Tomas Lindqvist", "Hana Kovač", "Farid Haddad"].map(
      name => "- Ada Nowak and {name}: not checked."
    )

  add_job(tab, "Ada Nowak", "Fernhill", "2020-01-01")
  expect tab.count(css(".record .notice")) == 0
  expect tab.texts(css(".record dd"))[..4] == List.filled(4, "No tie found.")
  tab.click("Unseat Ada Nowak")
  expect tab.is_visible("Pick Ada Nowak") and not tab.is_visible("Nothing declared")
}

test "the record says that an author's ties couldn't be checked, too" with test_tabs {
  tab = visit()
  add_volunteer(tab, "Ada Nowak")
  tab.click("Find a panel")
  choose_person(tab, "Authors", "Ada Nowak")
  pick_all(tab, ["Yuki Tanabe", "Kwame Boateng", "Greta Mori"])
  expect tab.texts(css(".record .notice")) == [unchecked_ada]
  expect tab.texts(css(".uncertain dt"))
    == ["Yuki Tanabe", "Kwame Boateng", "Greta Mori"].map(name => "{name} and Ada Nowak")
}

test "the record gives the day and the cause of a tie that's still to begin"
    with test_tabs, Clock = january_clock() {
  tab = visit(day: "2027-01-09")
  pick_all(tab, handshake_trio)
  note =
    "A tie begins on 1 Oct 2027: they will be colleagues at Oxbow Security and Ferrule Systems, "
      + "through the takeover of Oxbow Security by Ferrule Systems on 1 Oct 2027."
  expect summary(tab) == "Complete, with no conflicts"
  expect tab.texts(css(".record dt"))[2..4]
    == ["Noor Siddiqui and Farid Haddad", "Noor Siddiqui and Hana Kovač"]
  expect tab.texts(css(".record dd"))[2..4] == [note, "No tie found."]

  for control in ["Copy for the minutes", "Download"] { tab.click(control) }
  text = tab.downloads()[0].text()
  expect tab.copied() == text
  expect text.contains("- Noor Siddiqui and Farid Haddad: no conflict yet.\n  {note}\n")
}

test "each kind of cause has its own words, however far off, and a lapsed tie is still told"
    with test_tabs {
  (amara, tomas, yuki, greta) = (Cast.amara.id(), Cast.tomas.id(), Cast.yuki.id(), Cast.greta.id())
  tab = visit()
  edit_records(tab, (edit it) => {
    edit records = it.directory
    records.jobs.push(Job { person: greta, employer: "Kestrel Bank", period: since("9999-12-31") })
    for period in [since("2031-01-01"), between("2030-05-06", "2030-05-06")] {
      records.joint_work.push(JointWork { title: "Key audit", members: [amara, greta], period })
    }

    records.mentorships.push(Mentorship {
      mentor: tomas,
      mentee: greta,
      period: since("2027-03-02"),
    })

    it.changes[0].picks = [yuki, Cast.kwame.id(), greta]
  })

  expect tab.texts(css(".uncertain dd")) == [
    "A tie begins on 31 Dec 9999: they will both be at Kestrel Bank.",
    "A tie begins on 6 May 2030: they will work together on “Key audit”.",
    "A tie begins on 2 Mar 2027: Tomas Lindqvist will mentor Greta Mori. "
      + "Greta Mori mentored Tomas Lindqvist from 11 Jan 2016 to 21 Dec 2018. Lapsed after 21 Dec 2023.",
  ]
}

import test_tabs { css }
import ./visits { visit }

const expected_minutes = """
  Review panel for “Post-quantum handshake”
  Written by Amara Okafor and Tomas Lindqvist

  Reviewers
  - Yuki Tanabe covers cryptography and authentication
  - Kwame Boateng covers cryptography
  - Greta Mori covers protocols and memory safety

  Declared ties, as of 1 Mar 2027
  - Yuki Tanabe and Amara Okafor: no conflict.
    Both have worked at Halcyon Cloud, but never at the same time.
  - Yuki Tanabe and Tomas Lindqvist: no conflict.
  - Yuki Tanabe and Kwame Boateng: no conflict.
    Halcyon Cloud and Tessellate are one employer now, but never were while both worked there.
  - Yuki Tanabe and Greta Mori: no conflict.
  - Kwame Boateng and Amara Okafor: no conflict.
    Tessellate and Halcyon Cloud are one employer now, but never were while both worked there.
  - Kwame Boateng and Tomas Lindqvist: no conflict.
  - Kwame Boateng and Greta Mori: no conflict.
  - Greta Mori and Amara Okafor: no conflict.
  - Greta Mori and Tomas Lindqvist: no conflict.
    Greta Mori mentored Tomas Lindqvist from 11 Jan 2016 to 21 Dec 2018. Lapsed after 21 Dec 2023.

  Ties count for 24 months after a shared employer, 36 after joint work and 60 after mentoring.

  """

test "a complete panel has a record of every pair, until a seat is emptied" with test_tabs {
  tab = visit()
  for name in ["Yuki Tanabe", "Kwame Boateng", "Greta Mori"] { tab.click("Pick {name}") }
  expect tab.is_visible("9 pairs cleared, as of 1 Mar 2027")
  expect tab.texts(css(".duties li"))[1] == "Kwame Boateng covers cryptography"
  expect tab.texts(css(".record dd"))[..2]
    == ["Both have worked at Halcyon Cloud, but never at the same time.", "No tie found."]

  tab.click("Copy for the minutes")
  expect tab.copied() == expected_minutes
  tab.click("Download")
  expect tab.downloads().map(file => file.text()) == [expected_minutes]

  tab.click("Unseat Greta Mori")
  expect not tab.is_visible("Copy for the minutes")
}

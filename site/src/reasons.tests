import ./rules/changes { with_picks }
import ./rules/days { one_day }
import ./rules/period { date }
import ./rules/register { Register }
import ./sample { Cast, sample_changes, sample_directory }

fn handshake(picks: [Cast] = []) -> Review {
  review =
    Review(sample_directory, Register {}, sample_changes[0].brief, one_day(date("2027-01-08")))
  with_picks(review, picks.map(who => who.id()))
}

fn story(a: Cast, b: Cast, today: Str = "2027-01-08") -> List<Text> {
  review = handshake()
  review.ties.filter(tie => tie.joins(a.id(), b.id())).map(tie => {
    outlook = wording.outlook(review.directory, tie, review.days, date(today))
    "{wording.evidence(review.directory, tie, date(today))} {outlook}"
  })
}

test "a tie through takeovers names each of them, and begins with the last" {
  expect story(:amara, :ingrid) == [
    "Colleagues at Halcyon Cloud and Brightkey since 2 Jun 2025: Tessellate bought Brightkey on "
      + "1 Sep 2022 and Halcyon Cloud bought Tessellate on 2 Jun 2025. Ongoing",
  ]
}

test "one tie may have lapsed while another still counts" {
  expect story(:amara, :priya) == [
    "Both at Marlowe University from 4 Sep 2017 to 31 Mar 2021. Lapsed after 31 Mar 2023",
    "Priya Raman mentored Amara Okafor from 4 Sep 2017 to 30 Jun 2022. Counts through 30 Jun 2027",
  ]
}

test "a tie of any kind is still to come until its first day" {
  expect story(:amara, :ingrid, today: "2025-06-01") == [
    "Will be colleagues at Halcyon Cloud and Brightkey from 2 Jun 2025: Tessellate bought Brightkey on "
      + "1 Sep 2022 and Halcyon Cloud will buy Tessellate on 2 Jun 2025. Still to come",
  ]
  expect story(:amara, :ingrid, today: "2025-06-02") == story(:amara, :ingrid)
  expect story(:amara, :priya, today: "2017-09-03") == [
    "Both will be at Marlowe University from 4 Sep 2017 to 31 Mar 2021. Will lapse after 31 Mar 2023",
    "Priya Raman will mentor Amara Okafor from 4 Sep 2017 to 30 Jun 2022. Will count through 30 Jun 2027",
  ]
  expect story(:amara, :priya, today: "2017-09-04") == [
    "Both at Marlowe University from 4 Sep 2017 to 31 Mar 2021. Will lapse after 31 Mar 2023",
    "Priya Raman is mentoring Amara Okafor from 4 Sep 2017 to 30 Jun 2022. Counts through 30 Jun 2027",
  ]
  expect story(:dmitri, :kwame, today: "2026-05-03")
    == ["Will work together on “Signed mirrors” from 4 May 2026. Still to come"]
}

test "a dead end names what's in the way" {
  expect verdict(handshake(), Cast.dmitri.id())
    == "Tied to Yuki Tanabe, Kwame Boateng and Hana Kovač, and nobody else who’s left knows cryptography."
  expect verdict(handshake(picks: [:yuki, :wren]), Cast.lucia.id())
    == "Would take the last seat and leave protocols uncovered."
}

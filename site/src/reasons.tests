import ./rules/changes { with_picks }
import ./rules/period { date }
import ./sample { Cast, sample_changes, sample_directory }
import ./rules/days { one_day }
import ./rules/register { Register }

fn handshake(picks: [Cast] = []) -> Review {
  review =
    Review(sample_directory, Register {}, sample_changes[0].brief, one_day(date("2027-01-08")))
  with_picks(review, picks.map(who => who.id()))
}

fn story(a: Cast, b: Cast) -> List<Text> {
  review = handshake()
  review.ties.filter(tie => tie.joins(a.id(), b.id())).map(tie => {
    outlook = wording.outlook(tie, review.directory.policy, review.days)
    "{wording.evidence(review.directory, tie)} {outlook}"
  })
}

test "a tie through takeovers names each of them, and begins with the last" {
  expect story(:amara, :ingrid) == [
    "Colleagues at Halcyon Cloud and Brightkey since 2 Jun 2025: Tessellate bought Brightkey on "
      + "1 Sep 2022 and Halcyon Cloud bought Tessellate on 2 Jun 2025. Ongoing",
  ]
}

test "one tie may have lapsed while another still counts" {
  expect story(:amara, :priya) == [
    "Both at Marlowe University from 4 Sep 2017 to 31 Mar 2021. Lapsed after 31 Mar 2023",
    "Priya Raman mentored Amara Okafor from 4 Sep 2017 to 30 Jun 2022. Counts through 30 Jun 2027",
  ]
}

test "a dead end names what's in the way" {
  expect verdict(handshake(), Cast.dmitri.id())
    == "Tied to Yuki Tanabe, Kwame Boateng and Hana Kovač, and nobody else who’s left knows cryptography."
  expect verdict(handshake(picks: [:yuki, :wren]), Cast.lucia.id())
    == "Would take the last seat and leave protocols uncovered."
}

import ./rules/changes { with_picks }
import ./rules/days { one_day }
import ./rules/period { date }
import ./rules/register { Register }
import ./sample { Cast, sample_changes, sample_directory }

fn handshake(picks: [Cast] = []) -> Review {
  review =
    Review(sample_directory, Register {}, sample_changes[0].brief, one_day(date("2027-01-08")))
  with_picks(review, picks.map(who => who.id()))
}

test "a dead end names what's in the way" {
  expect verdict(handshake(), Cast.dmitri.id())
    == "Tied to Yuki Tanabe, Kwame Boateng and Hana Kovač, and nobody else who’s left knows cryptography."
  expect verdict(handshake(picks: [:yuki, :wren]), Cast.lucia.id())
    == "Would take the last seat and leave protocols uncovered."
}

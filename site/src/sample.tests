// The sample is meant to show off each rule, so these make sure that it goes on doing so.
import ./rules/changes { with_picks }
import ./rules/days { one_day }
import ./rules/register { Register }
import ./rules/review { Review }

fn handshake_on(day: Str) -> Review {
  Review(sample_directory, Register {}, sample_changes[0].brief, one_day(date(day)))
}

test "the best expert is out by two takeovers, and those who left in time are in" {
  review = handshake_on("2027-01-08")
  expect review.standing(Cast.ingrid.id()) == :excluded(:tied_to_author)
  expect review.standing(Cast.yuki.id()) == :offered
  expect review.standing(Cast.kwame.id()) == :offered
  expect review.standing(Cast.dmitri.id()) == :excluded(:dead_end)
}

test "a takeover that comes after the picks unseats the later of the two" {
  picks = [Cast.noor.id(), Cast.farid.id(), Cast.hana.id()]
  expect with_picks(handshake_on("2027-09-30"), picks).seated == picks
  expect with_picks(handshake_on("2027-10-01"), picks).seated == [Cast.noor.id(), Cast.hana.id()]
}

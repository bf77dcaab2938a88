import ./helpers { sale }
import ./period { date }

test "a chain of takeovers is followed as far as it had gone, in whatever order it's listed" {
  chain: List<Takeover> = [sale("Ash", "Birch", "2020-03-01"), sale("Birch", "Cedar", "2023-07-01")]
  for listed in [chain, chain.reversed()] {
    expect owner_on(listed, "Ash", date("2020-02-29")) == "Ash"
    expect owner_on(listed, "Ash", date("2020-03-01")) == "Birch"
    expect owner_on(listed, "Ash", date("2023-07-01")) == "Cedar"
    expect owner_on(listed, "Elm", date("2023-07-01")) == "Elm"
  }
}

test "what a subsidiary buys belongs to its parent" {
  listed = [sale("Birch", "Cedar", "2020-01-01"), sale("Ash", "Birch", "2022-01-01")]
  expect owner_on(listed, "Ash", date("2022-01-01")) == "Cedar"
}

test "companies that are said to have bought each other are one employer" {
  listed = [sale("Ash", "Birch", "2020-01-01"), sale("Birch", "Ash", "2021-01-01")]
  day = date("2022-01-01")
  expect owner_on(listed, "Ash", day) == owner_on(listed, "Birch", day)
}

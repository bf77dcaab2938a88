import ./helpers { directory_of, review_days }
import ./panels { Brief }
import ./register { Register }

const brief = Brief { authors: [0], subjects: [:parsers, :privacy, :protocols] }

fn dead_end_of_1(known: List<List<Subject>>, tied: [(Int, Int)], seated: [Int] = []) -> DeadEnd {
  var review = Review(directory_of(known, tied), Register {}, brief, review_days)
  for id in seated { expect review.seat(id) }
  expect review.standing(1) == :excluded(:dead_end)
  explain(review, 1)
}

const one_each: List<List<Subject>> = [[], [:parsers], [:parsers], [:privacy], [:protocols]]

test "the last seat has to cover what's left" {
  expect dead_end_of_1(one_each, [], seated: [2, 3]) == :last_seat([:protocols])
}

test "one seat can't hold two specialists" {
  expect dead_end_of_1(one_each, [], seated: [2]) == :too_much_to_cover([:privacy, :protocols], 1)
}

test "a tie to the only expert is a dead end" {
  expect dead_end_of_1(one_each, [(1, 3)]) == :no_expert_left(:privacy, [3])
  expect dead_end_of_1(one_each, [(0, 3)]) == :no_expert_left(:privacy, [])
}

test "so is a tie between the two who are needed" {
  expect dead_end_of_1(one_each, [(3, 4)]) == :partners_are_tied(3, 4)
}

test "knowing everything doesn't fill three seats" {
  known: List<List<Subject>> = [[], [:parsers, :privacy, :protocols], [:parsers]]
  expect dead_end_of_1(known, []) == :too_few_partners([2])
}

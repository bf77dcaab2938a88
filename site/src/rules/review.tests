import ./helpers { directory_of, review_days }

// 1 and 2 know privacy, and the rest know parsers. 3 is tied to both 1 and 2, and 6 to the author.
fn fresh_review() -> Review {
  directory = directory_of(
    [[], [:privacy], [:privacy], [:parsers], [:parsers], [:parsers], [:parsers, :privacy], []],
    [(3, 1), (3, 2), (1, 4), (6, 0)],
  )
  Review(
    directory,
    Register {},
    Brief { authors: [0], subjects: [:parsers, :privacy] },
    review_days,
  )
}

fn offered(review: Review) -> List<PersonId> {
  review.directory.people.keys().filter(id => review.standing(id) == :offered)
}

test "someone with no tie to an author is still excluded if no panel can be built round them" {
  review = fresh_review()
  expect offered(review) == [1, 2, 4, 5]
  expect review.standing(0) == :excluded(:author)
  expect review.standing(3) == :excluded(:dead_end)
  expect review.standing(6) == :excluded(:tied_to_author)
  expect review.standing(7) == :excluded(:not_an_expert)
}

test "each pick narrows the list, until the panel is full" {
  var review = fresh_review()
  expect review.seat(5) and offered(review) == [1, 2, 4]
  expect review.seat(1) and offered(review) == [2]
  expect review.standing(4) == :excluded(:tied_to_reviewer)
  expect review.seat(2) and review.is_complete() and offered(review).is_empty()
}

test "nobody is seated twice, or without being offered" {
  var review = fresh_review()
  expect review.seat(1)
  for id in [0, 1, 3, 4, 6, 7, 99] { expect not review.seat(id) }
  expect review.seated == [1]
}

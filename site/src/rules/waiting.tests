import ./directory { JointWork, Subject }
import ./helpers { appointment, directory_of, review_days, work }
import ./panels { Brief }
import ./period { between, date, since }

fn opening(joint_work: List<JointWork>) -> Date? {
  people = directory_of([[], [:parsers], [:parsers], [:parsers]], [])
  next_opening(
    Review(
      Directory { ..people, joint_work },
      Register {},
      Brief { authors: [0], subjects: [:parsers] },
      review_days,
    )
  )?.first
}

const with_author = work([0, 1], between("2024-01-01", "2025-03-31"))

test "the wait ends when the last tie in the way has lapsed" {
  expect opening([with_author]) == date("2028-04-01")
  expect opening([work([3, 2], between("2024-01-01", "2026-05-31")), with_author])
    == date("2029-06-01")
}

test "two people who have two ties wait for the later one, whichever is listed first" {
  longer = work([0, 1], between("2024-01-01", "2026-05-31"))
  expect opening(each([with_author, longer], [longer, with_author])) == date("2029-06-01")
}

test "waiting doesn't help if a tie has no end, or another will have begun" {
  expect opening([with_author, work([2, 3], since("2024-01-01"))]) is none
  expect opening([with_author, work([2, 3], since("2028-01-01"))]) is none
}

test "a large directory isn't searched again for each tie that lapses" {
  var directory = directory_of(List.filled_by(80, id => [Subject.all[id % 8]]), [])
  for n in 0..300 {
    period = Period { from: date("2026-01-01"), until: date("2026-01-01").plus_days(n) }
    directory.joint_work.push(work([n % 70, 70 + n / 70], period))
  }

  expect next_opening(
    Review(directory, Register {}, Brief { authors: [0], subjects: Subject.all }, review_days)
  ) is none
}

test "a tie that's still to begin puts the day off until it has lapsed too" {
  expect opening([with_author, work([2, 3], between("2028-01-01", "2028-02-29"))])
    == date("2031-03-01")
}

test "a tie that outlasts the calendar is never waited for" {
  last_day = each("9999-12-31", "9996-12-31")
  expect opening([with_author, work([2, 3], between("2024-01-01", last_day))]) is none
}

test "a review waits for a gap between appointments that's long enough for it" {
  (last, first_free) = each(("2027-01-12", "2027-01-21"), ("2027-01-13", "2027-02-01"))
  appointments = [
    appointment([1, 7, 8], "2027-01-01", "2027-01-20"),
    appointment([2, 7, 8], "2027-01-26", "2027-01-31"),
  ]
  review = Review(
    directory_of([[], [:parsers], [:parsers], [:parsers]], []),
    Register { appointments, limit: 1 },
    Brief { authors: [0], subjects: [:parsers] },
    Days { first: date("2027-01-08"), last: date(last) },
  )
  expect next_opening(review)?.first == date(first_free)
}

test "there's no day to wait for if the review would outlast the calendar" {
  review = Review(
    directory_of([[], [:parsers], [:parsers], [:parsers]], []),
    Register {
      appointments: [appointment([1, 2, 3], "2027-01-01", each("9999-12-30", "9999-12-31"))],
      limit: 1,
    },
    Brief { authors: [0], subjects: [:parsers] },
    Days { first: date("2027-01-08"), last: date("2027-01-09") },
  )
  expect next_opening(review) is none
}

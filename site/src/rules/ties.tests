import ./helpers { job }
import ./period { between, date, since }

fn conflict_on(directory: Directory, day: Str, a: PersonId = 1, b: PersonId = 2) -> Bool {
  days = one_day(date(day))
  found = tied_pairs(find_ties(directory, days), directory.policy, days)
  expect found.has((a, b)) == found.has((b, a))
  found.has((a, b))
}

test "one employer is a tie only if the dates overlapped" {
  first = job(1, "Ash", between("2020-01-01", "2026-06-30"))
  expect not conflict_on(
    Directory { jobs: [first, job(2, "Ash", since("2026-07-01"))] },
    "2026-08-01",
  )
  expect conflict_on(Directory { jobs: [first, job(2, "Ash", since("2026-06-30"))] }, "2026-08-01")
  expect not conflict_on(
    Directory { jobs: [first, job(2, "Elm", since("2020-01-01"))] },
    "2026-08-01",
  )
}

test "people who both work there now are tied from the first day, under any policy" {
  directory = Directory {
    jobs: [job(2, "Ash", since("2001-01-01")), job(1, "Ash", since("2027-01-08"))],
    policy: Policy { employer: 0 },
  }

  expect not conflict_on(directory, "2027-01-07")
  expect conflict_on(directory, "2027-01-08")
  expect conflict_on(directory, "9999-12-31")
}

test "a takeover ties those who were still there on its day" {
  left = each("2026-02-28", "2026-03-01")
  directory = Directory {
    jobs: [job(1, "Ash", between("2020-01-01", left)), job(2, "Birch", since("2019-01-01"))],
    takeovers: [Takeover { bought: "Ash", buyer: "Birch", date: date("2026-03-01") }],
  }

  expect conflict_on(directory, "2026-08-01") == (left == "2026-03-01")
  expect not conflict_on(directory, "2026-02-28")
}

test "each kind of tie lapses after its own period" {
  period = between("2019-01-01", "2020-05-10")
  cases = [
    (Directory { jobs: [job(1, "Ash", period), job(2, "Ash", since("2010-01-01"))] }, 2022),
    (Directory { joint_work: [JointWork { title: "a paper", members: [1, 2], period }] }, 2023),
    (Directory { mentorships: [Mentorship { mentor: 2, mentee: 1, period }] }, 2025),
  ]
  for (directory, year) in cases {
    expect not conflict_on(directory, "2018-12-31")
    expect conflict_on(directory, "{year}-05-10")
    expect not conflict_on(directory, "{year}-05-11")
  }
}

test "joint work ties all its members, but a tie doesn't pass through a third person" {
  period = since("2020-01-01")
  directory = Directory {
    joint_work: [JointWork { title: "a paper", members: [3, 4, 5], period }],
    mentorships: [
      Mentorship { mentor: 3, mentee: 1, period },
      Mentorship { mentor: 3, mentee: 2, period },
    ],
  }

  expect conflict_on(directory, "2026-01-01", a: 4, b: 5)
  expect not conflict_on(directory, "2026-01-01", a: 1, b: 2)
  expect not conflict_on(directory, "2026-01-01", a: 1, b: 4)
}

test "periods that share one day overlap, and periods that only touch don't" {
  first = between("2020-01-01", "2020-06-30")
  expect first.overlap(since("2020-06-30")) == between("2020-06-30", "2020-06-30")
  expect first.overlap(since("2020-07-01")) is none
  expect since("2019-01-01").overlap(since("2021-05-05")) == since("2021-05-05")
}

test "a day is recent through its anniversary, and no longer" {
  expect is_recent(date("2025-01-08"), 24, date("2027-01-08"))
  expect not is_recent(date("2025-01-08"), 24, date("2027-01-09"))
  expect is_recent(date("2024-02-29"), 12, date("2025-02-28"))
  expect not is_recent(date("2024-02-29"), 12, date("2025-03-01"))
}

test "recency agrees with the calendar's own sums" (day: Date, months: u8) {
  last = day.plus_months(months) else return
  expect is_recent(day, months, last)
  expect not is_recent(day, months, last.plus_days(1) else return)
}

fn cap_on(date: Str, guarantee: Units, from_day: Int) -> Int {
  day = MonthDay.of(time.Date.parse(date) else panic("that isn't a date"))
  protection_cap(guarantee, Release { from_day }, day)
}

test "protection falls in equal steps from the day that release begins" {
  expect cap_on("2027-03-07", 2500, from_day: 8) == 2500
  expect cap_on("2027-03-08", 2500, from_day: 8) == 2400
  expect cap_on("2027-03-20", 2500, from_day: 8) == 1200
  expect cap_on("2027-03-31", 2500, from_day: 8) == 100
}

test "the steps follow the length of the month" {
  expect cap_on("2027-02-28", 2800, from_day: 2) == 100
  expect cap_on("2028-02-28", 2900, from_day: 2) == 200
  expect cap_on("2027-02-28", 2800, from_day: 28) == 1400
}

test "rounding favors the guarantee's owner" {
  expect cap_on("2027-03-31", 1, from_day: 2) == 1
  expect cap_on("2027-03-31", 0, from_day: 2) == 0
  expect cap_on("2027-03-31", 1_000_000_000_000_000, from_day: 2) == 32_258_064_516_130
}

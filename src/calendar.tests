fn hours_on(date: Str) -> List<Int> {
  day = Date.parse(date) else panic("the test's date is valid")
  [0, 2, 3, 6, 24].map(hour => minute_at_hour(day, hour) / 60)
}

test hours_on {
  "2027-03-27" => [0, 2, 3, 6, 24]
  "2027-03-28" => [0, 2, 2, 5, 23]  // The clocks go from 02:00 to 03:00.
  "2027-10-31" => [0, 2, 4, 7, 25]  // They go back from 03:00 to 02:00.
  "2999-12-31" => [0, 2, 3, 6, 24]
}

test "a day begins at midnight in Spain" {
  midnight = time.parse("2027-03-01T23:00:00Z") else panic("the test's time is valid")
  expect "{day_of(midnight - 1s)}" == "2027-03-01" and "{day_of(midnight)}" == "2027-03-02"
}

// Summer time begins and ends on the last Sundays of March and October, at 01:00 UTC.
fn last_sunday(year: Int, month: Int) -> Int {
  last = Date { year, month, day: 31 }.day_number()
  last - (last + 4) % 7  // 1970 began on a Thursday.
}

test "every hour of twelve years begins when the law says that it does" {
  year = each(2027..2039)
  (forward, back) = (last_sunday(year, 3), last_sunday(year, 10))
  for day in Date { year, month: 1, day: 1 }.through(Date { year, month: 12, day: 31 }) {
    for hour in 0..=24 {
      is_summer = forward * 24 + 3 <= day.day_number() * 24 + hour < back * 24 + 3
      moment = day.start_of_day() + 1h * (hour - if is_summer { 2 } else { 1 })
      expect moment_at_hour(day, 0) + 1m * minute_at_hour(day, hour) == moment
      expect time.parse(show(moment)) == moment
    }
  }
}

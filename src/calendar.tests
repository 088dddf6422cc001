fn hours_on(date: Str) -> List<Int> {
  day = Date.parse(date) else panic("the test's date is valid")
  [0, 2, 3, 6, 24].map(hour => minute_at_hour(day, hour) / 60)
}

test hours_on {
  "2027-03-27" => [0, 2, 3, 6, 24]
  "2027-03-28" => [0, 2, 2, 5, 23]  // The clocks go from 02:00 to 03:00.
  "2027-10-31" => [0, 2, 4, 7, 25]  // They go back from 03:00 to 02:00.
  "2999-12-31" => [0, 2, 3, 6, 24]
}

test "a day begins at midnight in Spain" {
  midnight = time.parse("2027-03-01T23:00:00Z") else panic("the test's time is valid")
  expect "{day_of(midnight - 1s)}" == "2027-03-01" and "{day_of(midnight)}" == "2027-03-02"
}

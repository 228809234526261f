fn day(text: Str) -> Date { Date.parse(text) else panic("not a date") }

fn day_at(text: Str) -> Date { london_day(time.parse(text) else panic("not a time")) }

test "a period includes its first and last days" {
  period = Period { from: day("2027-03-01"), until: day("2027-03-02") }
  days = day("2027-02-28").through(day("2027-03-03"))
  expect days.map(date => period.includes(date)) == [false, true, true, false]
  expect Period { from: day("2027-03-01") }.includes(day("9999-12-31"))
}

test "the day changes at midnight in London, in winter and in summer" {
  expect day_at("2027-01-31T23:59:59Z") == day("2027-01-31")
  expect day_at("2027-06-30T22:59:59Z") == day("2027-06-30")
  expect day_at("2027-06-30T23:00:00Z") == day("2027-07-01")
  expect day_at("2090-06-30T23:00:00Z") == day("2090-07-01")
}

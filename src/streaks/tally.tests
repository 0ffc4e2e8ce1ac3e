import ./helpers { day, span }

test "a span is split at its own clock's midnight" {
  expect seconds_by_date([span("2027-01-07T23:50:00-08:00", 900)])
    == Map.of_pairs([(day("2027-01-07"), 600), (day("2027-01-08"), 300)])
}

test "a span that ends at midnight doesn't touch the next date" {
  expect seconds_by_date([span("2027-01-07T23:50:00+05:45", 600)])
    == Map.of_pairs([(day("2027-01-07"), 600)])
}

test "a long span fills the dates that it passes through" {
  expect seconds_by_date([span("1969-12-30T23:59:59Z", 86_402)])
    == Map.of_pairs([(day("1969-12-30"), 1), (day("1969-12-31"), 86_400), (day("1970-01-01"), 1)])
}

test "both visits to a date that's lived twice add up" {
  auckland = span("2027-01-07T09:00:00+13:00", 400)
  honolulu = span("2027-01-07T09:00:00-10:00", 500)
  expect seconds_by_date([auckland, honolulu]) == Map.of_pairs([(day("2027-01-07"), 900)])
}

import ./helpers { at, day, span }

test "flying west over the date line is a crossing" {
  los_angeles = span("2027-01-04T20:00:00-08:00", 900)
  sydney = span("2027-01-06T10:00:00+11:00", 900)
  trip = Crossing { left: day("2027-01-04"), arrived: day("2027-01-06") }
  expect crossings([los_angeles, sydney], at("2027-01-09T12:00:00+11:00")) == [trip]

  // It's known as soon as the listener's clock changes, before they play anything.
  expect crossings([los_angeles], at("2027-01-06T08:30:00+11:00")) == [trip]
}

test "a crossing is a jump forward of 12 hours or more" {
  home = [span("2027-01-04T12:00:00-08:00", 900)]
  expect crossings(home, at("2027-01-06T12:00:00+04:00")).size == 1
  expect crossings(home, at("2027-01-06T12:00:00+03:59")).is_empty()

  sydney = [span("2027-01-04T12:00:00+11:00", 900)]
  expect crossings(sydney, at("2027-01-06T12:00:00-08:00")).is_empty()
}

test "the legs of a journey add up, unless the listener stays over a day on the way" {
  new_york = span("2027-01-04T20:00:00-05:00", 900)
  dubai = span("2027-01-05T20:00:00+04:00", 180)
  now = at("2027-01-07T09:00:00+11:00")
  expect crossings([new_york, dubai], now)
    == [Crossing { left: day("2027-01-04"), arrived: day("2027-01-07") }]

  expect crossings([new_york, dubai, span("2027-01-06T19:59:00+04:00", 60)], now).size == 1
  expect crossings([new_york, dubai, span("2027-01-06T19:59:00+04:00", 61)], now).is_empty()
}

test "a journey is one crossing, however it goes on" {
  los_angeles = span("2027-01-04T20:00:00-08:00", 900)
  sydney = span("2027-01-06T10:00:00+11:00", 900)
  expect crossings([los_angeles, sydney], at("2027-01-06T18:00:00+13:00")).size == 1
}

fn skipped_by(trips: [Crossing], earned: [DayNumber]) -> List<DayNumber> {
  skipped_dates(trips, Set.of(earned)).keys().sorted()
}

test "a crossing skips a date in between, or else the first date, or else the last" {
  trip = Crossing { left: 1, arrived: 3 }
  expect skipped_by([trip], []) == [2]
  expect skipped_by([trip], [2]) == [1]
  expect skipped_by([trip], [1, 2]) == [3]
  expect skipped_by([trip], [1, 2, 3]).is_empty()
}

test "one crossing doesn't excuse a week of silence" {
  expect skipped_by([Crossing { left: 1, arrived: 9 }], [1, 9]) == [2]
}

test "two crossings don't spend themselves on the same date" {
  trips = [Crossing { left: 1, arrived: 2 }, Crossing { left: 2, arrived: 3 }]
  expect skipped_by(trips, [1]) == [2, 3]
}

import ./helpers { at, day, span }

fn direct(left: DayNumber, arrived: DayNumber) -> Crossing {
  jump = Passage { left, arrived }
  Crossing { jump, journey: jump }
}

test "flying west over the date line is a crossing" {
  los_angeles = span("2027-01-04T20:00:00-08:00", 900)
  sydney = span("2027-01-06T10:00:00+11:00", 900)
  trip = direct(day("2027-01-04"), day("2027-01-06"))
  expect crossings([los_angeles, sydney], at("2027-01-09T12:00:00+11:00")) == [trip]

  // It's known as soon as the listener's clock changes, before they play anything.
  expect crossings([los_angeles], at("2027-01-06T08:30:00+11:00")) == [trip]
}

test "a crossing is a jump forward of 9 hours or more" {
  home = [span("2027-01-04T12:00:00-08:00", 900)]
  expect crossings(home, at("2027-01-06T12:00:00+01:00")).size == 1
  expect crossings(home, at("2027-01-06T12:00:00+00:59")).is_empty()

  sydney = [span("2027-01-04T12:00:00+11:00", 900)]
  expect crossings(sydney, at("2027-01-06T12:00:00-08:00")).is_empty()
}

test "the legs of a journey add up, unless the listener stays over a day on the way" {
  london = span("2027-01-04T20:00:00Z", 900)
  dubai = span("2027-01-05T20:00:00+04:00", 180)
  now = at("2027-01-07T09:00:00+11:00")
  expect crossings([london, dubai], now) == [direct(day("2027-01-04"), day("2027-01-07"))]

  expect crossings([london, dubai, span("2027-01-06T19:59:00+04:00", 60)], now).size == 1
  expect crossings([london, dubai, span("2027-01-06T19:59:00+04:00", 61)], now).is_empty()
}

test "legs add up to 9 hours exactly, and afresh after each jump" {
  honolulu = span("2027-01-04T08:00:00-10:00", 900)
  new_york = span("2027-01-05T01:00:00-05:00", 180)
  azores = span("2027-01-05T11:00:00-01:00", 180)
  dubai = span("2027-01-06T01:00:00+04:00", 180)
  expect crossings([honolulu, new_york], at("2027-01-05T11:00:00-01:01")).is_empty()
  expect crossings([honolulu, new_york], at("2027-01-05T11:00:00-01:00")).size == 1

  spans = [honolulu, new_york, azores, dubai]
  expect crossings(spans, at("2027-01-06T13:00:00+07:59")).size == 1
  expect crossings(spans, at("2027-01-06T13:00:00+08:00")).size == 2
}

test "a journey is one crossing, if it goes on for less than another jump" {
  los_angeles = span("2027-01-04T20:00:00-08:00", 900)
  sydney = span("2027-01-06T10:00:00+11:00", 900)
  expect crossings([los_angeles, sydney], at("2027-01-06T18:00:00+13:00")).size == 1
}

test "a journey takes in the legs after its jump, unless the listener stays over a day" {
  los_angeles = span("2027-01-04T08:00:00-08:00", 900)
  dubai = span("2027-01-05T20:00:00+04:00", 180)
  now = at("2027-01-08T09:00:00+11:00")
  trip = direct(day("2027-01-04"), day("2027-01-05"))
  expect crossings([los_angeles, dubai, span("2027-01-06T19:59:00+04:00", 60)], now)
    == [Crossing { ..trip, journey: Passage { ..trip.jump, arrived: day("2027-01-08") } }]

  expect crossings([los_angeles, dubai, span("2027-01-06T19:59:00+04:00", 61)], now) == [trip]
}

test "a flight back home is no part of the journey" {
  spans = [span("2027-01-04T08:00:00-08:00", 900), span("2027-01-05T20:00:00+04:00", 180)]
  expect crossings(spans, at("2027-01-08T09:00:00-05:00"))
    == [direct(day("2027-01-04"), day("2027-01-05"))]
}

fn skipped_by(trips: [Crossing], earned: [DayNumber], today: Int = 10) -> List<DayNumber> {
  skipped_dates(trips, Set.of(earned), today).keys().sorted()
}

test "a crossing skips a date in between, or else the first date, or else the last" {
  trip = direct(1, 3)
  expect skipped_by([trip], []) == [2]
  expect skipped_by([trip], [2]) == [1]
  expect skipped_by([trip], [1, 2]) == [3]
  expect skipped_by([trip], [1, 2, 3]).is_empty()
}

test "a journey skips one of its jump's own dates, or else the nearest before, or else after" {
  trip = Crossing { ..direct(3, 6), journey: Passage { left: 0, arrived: 9 } }
  in_order: List<DayNumber> = [4, 5, 3, 6, 2, 1, 7, 8, 0, 9]
  for i, date in in_order { expect skipped_by([trip], in_order[..i]) == [date] }
}

test "a jump's own date that isn't over comes after the journey's that are" {
  trip = Crossing { ..direct(3, 4), journey: Passage { left: 1, arrived: 4 } }
  expect skipped_by([trip], [3], today: 4) == [2]
  expect skipped_by([trip], [2, 3], today: 4) == [1]
  expect skipped_by([trip], [3], today: 5) == [4]
}

test "a date that isn't over comes after all those that are, and then in the same order" {
  trip = direct(1, 3)
  expect skipped_by([trip], [], today: 1) == [2]
  expect skipped_by([trip], [], today: 2) == [1]
  expect skipped_by([trip], [1], today: 2) == [2]
  expect skipped_by([trip], [], today: 3) == [2]
}

test "one crossing doesn't excuse a week of silence" {
  expect skipped_by([direct(1, 9)], [1, 9]) == [2]
}

test "two crossings don't spend themselves on the same date" {
  trips = [direct(1, 2), direct(2, 3)]
  expect skipped_by(trips, [1]) == [2, 3]
}

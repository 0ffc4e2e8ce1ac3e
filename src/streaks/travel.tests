import ./helpers { at, day, span }

// A journey with no legs beyond its jump.
pub fn direct(left: DayNumber, arrived: DayNumber) -> Journey {
  jump = Passage { left, arrived }
  Journey { jump, whole: jump }
}

test "flying west over the date line is a jump" {
  los_angeles = span("2027-01-04T20:00:00-08:00", 900)
  sydney = span("2027-01-06T10:00:00+11:00", 900)
  journey = direct(day("2027-01-04"), day("2027-01-06"))
  expect find_journeys([los_angeles, sydney], at("2027-01-09T12:00:00+11:00")) == [journey]

  // It's known as soon as the listener's clock changes, before they play anything.
  expect find_journeys([los_angeles], at("2027-01-06T08:30:00+11:00")) == [journey]
}

test "a jump is a change of clock forward by 9 hours or more" {
  home = [span("2027-01-04T12:00:00-08:00", 900)]
  expect find_journeys(home, at("2027-01-06T12:00:00+01:00")).size == 1
  expect find_journeys(home, at("2027-01-06T12:00:00+00:59")).is_empty()

  sydney = [span("2027-01-04T12:00:00+11:00", 900)]
  expect find_journeys(sydney, at("2027-01-06T12:00:00-08:00")).is_empty()
}

test "the legs of a journey add up, unless the listener stays over a day on the way" {
  london = span("2027-01-04T20:00:00Z", 900)
  dubai = span("2027-01-05T20:00:00+04:00", 180)
  now = at("2027-01-07T09:00:00+11:00")
  expect find_journeys([london, dubai], now) == [direct(day("2027-01-04"), day("2027-01-07"))]

  expect find_journeys([london, dubai, span("2027-01-06T19:59:00+04:00", 60)], now).size == 1
  expect find_journeys([london, dubai, span("2027-01-06T19:59:00+04:00", 61)], now).is_empty()
}

test "legs add up to 9 hours exactly, and afresh after each jump" {
  honolulu = span("2027-01-04T08:00:00-10:00", 900)
  new_york = span("2027-01-05T01:00:00-05:00", 180)
  azores = span("2027-01-05T11:00:00-01:00", 180)
  dubai = span("2027-01-06T01:00:00+04:00", 180)
  expect find_journeys([honolulu, new_york], at("2027-01-05T11:00:00-01:01")).is_empty()
  expect find_journeys([honolulu, new_york], at("2027-01-05T11:00:00-01:00")).size == 1

  spans = [honolulu, new_york, azores, dubai]
  expect find_journeys(spans, at("2027-01-06T13:00:00+07:59")).size == 1
  expect find_journeys(spans, at("2027-01-06T13:00:00+08:00")).size == 2
}

test "a journey is one jump, if it goes on for less than another jump" {
  los_angeles = span("2027-01-04T20:00:00-08:00", 900)
  sydney = span("2027-01-06T10:00:00+11:00", 900)
  expect find_journeys([los_angeles, sydney], at("2027-01-06T18:00:00+13:00")).size == 1
}

test "a journey takes in the legs after its jump, unless the listener stays over a day" {
  los_angeles = span("2027-01-04T08:00:00-08:00", 900)
  dubai = span("2027-01-05T20:00:00+04:00", 180)
  now = at("2027-01-08T09:00:00+11:00")
  journey = direct(day("2027-01-04"), day("2027-01-05"))
  expect find_journeys([los_angeles, dubai, span("2027-01-06T19:59:00+04:00", 60)], now)
    == [Journey { ..journey, whole: Passage { ..journey.jump, arrived: day("2027-01-08") } }]

  expect find_journeys([los_angeles, dubai, span("2027-01-06T19:59:00+04:00", 61)], now)
    == [journey]
}

test "a flight back home is no part of the journey" {
  spans = [span("2027-01-04T08:00:00-08:00", 900), span("2027-01-05T20:00:00+04:00", 180)]
  expect find_journeys(spans, at("2027-01-08T09:00:00-05:00"))
    == [direct(day("2027-01-04"), day("2027-01-05"))]
}

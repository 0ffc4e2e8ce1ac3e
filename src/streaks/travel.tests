// What makes a jump, and where its journey begins and ends: first on timelines, and then for real
// flights on either side of the smallest jump.
import ./helpers { at, daily, day, play, span, statuses, token_a_week, token_every, token_in_three }
import ./streaks { Play, report }

// A journey with no legs beyond its jump.
pub fn direct(left: DayNumber, arrived: DayNumber) -> Journey {
  jump = Passage { left, arrived }
  Journey { jump, whole: jump }
}

test "flying west over the date line is a jump" {
  los_angeles = span("2027-01-04T20:00:00-08:00", 900)
  sydney = span("2027-01-06T10:00:00+11:00", 900)
  journey = direct(day("2027-01-04"), day("2027-01-06"))
  expect find_journeys([los_angeles, sydney], at("2027-01-09T12:00:00+11:00")) == [journey]

  // It's known as soon as the listener's clock changes, before they play anything.
  expect find_journeys([los_angeles], at("2027-01-06T08:30:00+11:00")) == [journey]
}

test "a jump is a change of clock forward by 9 hours or more" {
  home = [span("2027-01-04T12:00:00-08:00", 900)]
  expect find_journeys(home, at("2027-01-06T12:00:00+01:00")).size == 1
  expect find_journeys(home, at("2027-01-06T12:00:00+00:59")).is_empty()

  sydney = [span("2027-01-04T12:00:00+11:00", 900)]
  expect find_journeys(sydney, at("2027-01-06T12:00:00-08:00")).is_empty()
}

test "the legs of a journey add up, unless the listener stays over a day on the way" {
  london = span("2027-01-04T20:00:00Z", 900)
  dubai = span("2027-01-05T20:00:00+04:00", 180)
  now = at("2027-01-07T09:00:00+11:00")
  expect find_journeys([london, dubai], now) == [direct(day("2027-01-04"), day("2027-01-07"))]

  expect find_journeys([london, dubai, span("2027-01-06T19:59:00+04:00", 60)], now).size == 1
  expect find_journeys([london, dubai, span("2027-01-06T19:59:00+04:00", 61)], now).is_empty()
}

test "legs add up to 9 hours exactly, and afresh after each jump" {
  honolulu = span("2027-01-04T08:00:00-10:00", 900)
  new_york = span("2027-01-05T01:00:00-05:00", 180)
  azores = span("2027-01-05T11:00:00-01:00", 180)
  dubai = span("2027-01-06T01:00:00+04:00", 180)
  expect find_journeys([honolulu, new_york], at("2027-01-05T11:00:00-01:01")).is_empty()
  expect find_journeys([honolulu, new_york], at("2027-01-05T11:00:00-01:00")).size == 1

  spans = [honolulu, new_york, azores, dubai]
  expect find_journeys(spans, at("2027-01-06T13:00:00+07:59")).size == 1
  expect find_journeys(spans, at("2027-01-06T13:00:00+08:00")).size == 2
}

test "a journey is one jump, if it goes on for less than another jump" {
  los_angeles = span("2027-01-04T20:00:00-08:00", 900)
  sydney = span("2027-01-06T10:00:00+11:00", 900)
  expect find_journeys([los_angeles, sydney], at("2027-01-06T18:00:00+13:00")).size == 1
}

test "a journey takes in the legs after its jump, unless the listener stays over a day" {
  los_angeles = span("2027-01-04T08:00:00-08:00", 900)
  dubai = span("2027-01-05T20:00:00+04:00", 180)
  now = at("2027-01-08T09:00:00+11:00")
  journey = direct(day("2027-01-04"), day("2027-01-05"))
  expect find_journeys([los_angeles, dubai, span("2027-01-06T19:59:00+04:00", 60)], now)
    == [Journey { ..journey, whole: Passage { ..journey.jump, arrived: day("2027-01-08") } }]

  expect find_journeys([los_angeles, dubai, span("2027-01-06T19:59:00+04:00", 61)], now)
    == [journey]
}

test "a flight back home is no part of the journey" {
  spans = [span("2027-01-04T08:00:00-08:00", 900), span("2027-01-05T20:00:00+04:00", 180)]
  expect find_journeys(spans, at("2027-01-08T09:00:00-05:00"))
    == [direct(day("2027-01-04"), day("2027-01-05"))]
}

fn london_to_sydney() -> List<Play> {
  daily([3, 4], "18:00:00+00:00", 900) + [play("2027-01-06T09:00:00+11:00", 900)]
}

test "the date spent flying from London to Sydney is skipped" {
  landed = report(token_a_week, london_to_sydney(), at("2027-01-06T12:00:00+11:00"))
  expect statuses(landed) == [:earned, :earned, :skipped, :earned]
  expect landed.current_streak == 3
}

test "a date spent flying from London to Sydney is skipped as soon as the listener lands" {
  plays = [play("2027-01-04T20:00:00Z", 600)]
  landed = report(token_in_three, plays, at("2027-01-06T06:10:00+11:00"))
  expect statuses(landed) == [:earned, :skipped, :open]
}

test "flying from London to Sydney takes no token" {
  landed = report(token_every(2), london_to_sydney(), at("2027-01-06T12:00:00+11:00"))
  expect statuses(landed) == [:earned, :earned, :skipped, :earned]
  expect (landed.current_streak, landed.tokens) == (3, 1)
}

test "the legs from London to Singapore and on to Sydney add up" {
  plays = london_to_sydney() + [play("2027-01-05T18:30:00+08:00", 180)]
  landed = report(token_a_week, plays, at("2027-01-06T12:00:00+11:00"))
  expect statuses(landed) == [:earned, :earned, :skipped, :earned]
  expect landed.current_streak == 3
}

test "a jump of exactly 9 hours skips a date, before anything is played on the new clock" {
  plays = [play("2027-07-04T18:00:00+01:00", 900), play("2027-07-05T18:00:00+01:00", 900)]
  landed = report(token_a_week, plays, at("2027-07-07T06:00:00+10:00"))
  expect statuses(landed) == [:earned, :earned, :skipped, :open]
  expect (landed.current_streak, landed.today.outlook) == (2, :streak_ends)
}

test "a jump of 8 hours 59 minutes skips none" {
  plays = [play("2027-07-04T18:00:00+01:01", 900), play("2027-07-05T18:00:00+01:01", 900)]
  landed = report(token_a_week, plays, at("2027-07-07T06:00:00+10:00"))
  expect statuses(landed) == [:earned, :earned, :missed, :open]
  expect landed.current_streak == 0
}

test "Los Angeles to Paris and on to Sydney is two jumps, which skip a date each" {
  plays = daily([3, 4], "10:00:00-08:00", 900)
    + [play("2027-01-07T09:00:00+11:00", 900), play("2027-01-05T13:00:00+01:00", 180)]
  landed = report(token_a_week, plays, at("2027-01-07T12:00:00+11:00"))
  expect statuses(landed) == [:earned, :earned, :skipped, :skipped, :earned]
  expect landed.current_streak == 3
}

test "flying from Sydney to London excuses nothing" {
  plays = daily([3, 4], "10:00:00+11:00", 900) + [play("2027-01-06T09:00:00+00:00", 900)]
  landed = report(token_a_week, plays, at("2027-01-06T12:00:00+00:00"))
  expect statuses(landed) == [:earned, :earned, :missed, :earned]
  expect landed.current_streak == 1
}

// These are the limit's errors that README.md gives, one each way.
test "Los Angeles to Paris excuses a date that may have been lived" {
  plays = [play("2027-01-04T10:00:00-08:00", 900), play("2027-01-06T10:00:00+01:00", 900)]
  landed = report(token_a_week, plays, at("2027-01-06T12:00:00+01:00"))
  expect statuses(landed) == [:earned, :skipped, :earned]
}

test "Paris to Sydney in July excuses none" {
  plays = [play("2027-07-05T20:00:00+02:00", 900), play("2027-07-07T09:00:00+10:00", 900)]
  landed = report(token_a_week, plays, at("2027-07-07T12:00:00+10:00"))
  expect statuses(landed) == [:earned, :missed, :earned]
}

test "a listener in Los Angeles with one device on UTC isn't a traveler" {
  plays = [play("2027-01-04T10:00:00-08:00", 900), play("2027-01-06T18:00:00+00:00", 900)]
  at_home = report(token_a_week, plays, at("2027-01-06T12:00:00-08:00"))
  expect statuses(at_home) == [:earned, :missed, :earned]
}

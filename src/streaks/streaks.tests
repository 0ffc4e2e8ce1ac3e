// Whole reports for a listener who stays at home. README.md says where each other rule is tested.
import ./helpers { at, daily, date, play, statuses, token_in_three }

test "a listener with no plays has no streak" {
  today = date("2027-01-07")
  expect report(token_in_three, [], at("2027-01-07T23:00:00Z")) == Report {
    current_streak: 0,
    longest_streak: 0,
    tokens: 0,
    milestones: [],
    today: Today { date: today, seconds_needed: 600, seconds_left: 3600, outlook: :no_streak },
    days: [Day { date: today, seconds: 0, status: :open, streak: 0, tokens: 0, devices: [] }],
  }
}

test "a streak lasts to the last second of the day" {
  plays = daily([1, 2]) + [play("2027-01-03T08:00:00-08:00", 200)]
  last_second = report(token_in_three, plays, at("2027-01-03T23:59:59-08:00"))
  expect last_second.current_streak == 2
  expect last_second.today == Today {
    date: date("2027-01-03"),
    seconds_needed: 400,
    seconds_left: 1,
    outlook: :streak_ends,
  }

  midnight = report(token_in_three, plays, at("2027-01-04T00:00:00-08:00"))
  expect (midnight.current_streak, midnight.longest_streak) == (0, 2)
}

test "two devices at once don't earn a day in half the time" {
  plays = [play("2027-01-07T12:00:00Z", 300), play("2027-01-07T13:00:00+01:00", 300)]
  expect report(token_in_three, plays, at("2027-01-07T20:00:00Z")).today.seconds_needed == 300
}

test "a play keeps the clock that it began on, unless it's split where summer time ends" {
  friday = play("2027-04-02T08:00:00-03:00", 600)
  now = at("2027-04-04T12:00:00-04:00")
  whole = report(token_in_three, [friday, play("2027-04-03T23:55:00-03:00", 600)], now)
  expect whole.days.map(day => (day.status, day.seconds))
    == [(:earned, 600), (:missed, 300), (:open, 300)]

  halves = [play("2027-04-03T23:55:00-03:00", 300), play("2027-04-03T23:00:00-04:00", 300)]
  split = report(token_in_three, [friday] + halves, now)
  expect statuses(split) == [:earned, :earned, :open]
  expect split.current_streak == 2
}

test "the first and last times that are allowed have dates on every clock" {
  first =
    report(token_in_three, [play("0000-01-01T00:01:00-23:59", 600)], at("0000-01-02T01:00:00Z"))
  expect first.days[0].date == date("0000-01-01")

  last =
    report(token_in_three, [play("9999-12-31T23:00:00+23:59", 600)], at("9999-12-30T23:59:59Z"))
  expect last.today.date == date("9999-12-30")
}

test "tokens are spent date by date, even on a gap that's too long for them" {
  reported = report(token_in_three, daily([1, 2, 3, 4, 5, 6, 10]), at("2027-01-10T20:00:00-08:00"))
  expect statuses(reported)[6..] == [:covered, :covered, :missed, :earned]
  expect (reported.current_streak, reported.tokens) == (1, 0)
}

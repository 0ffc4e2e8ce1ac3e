// Whole reports for a listener who stays at home. README.md says where each other rule is tested.
import ./helpers { at, daily, date, play, statuses, token_in_three }

test "a listener with no plays has no streak" {
  today = date("2027-01-07")
  expect report(token_in_three, [], at("2027-01-07T23:00:00Z")) == Report {
    current_streak: 0,
    longest_streak: 0,
    tokens: 0,
    milestones: [],
    today: Today { date: today, seconds_needed: 600, seconds_left: 3600, outlook: :no_streak },
    days: [Day { date: today, seconds: 0, status: :open, streak: 0, tokens: 0, devices: [] }],
  }
}

test "a streak lasts to the last second of the day" {
  plays = daily([1, 2]) + [play("2027-01-03T08:00:00-08:00", 200)]
  last_second = report(token_in_three, plays, at("2027-01-03T23:59:59-08:00"))
  expect last_second.current_streak == 2
  expect last_second.today == Today {
    date: date("2027-01-03"),
    seconds_needed: 400,
    seconds_left: 1,
    outlook: :streak_ends,
  }

  midnight = report(token_in_three, plays, at("2027-01-04T00:00:00-08:00"))
  expect (midnight.current_streak, midnight.longest_streak) == (0, 2)
}

test "two devices at once don't earn a day in half the time" {
  plays = [play("2027-01-07T12:00:00Z", 300), play("2027-01-07T13:00:00+01:00", 300)]
  expect report(token_in_three, plays, at("2027-01-07T20:00:00Z")).today.seconds_needed == 300
}

test "a play keeps the clock that it began on, unless it's split where summer time ends" {
  friday = play("2027-04-02T08:00:00-03:00", 600)
  now = at("2027-04-04T12:00:00-04:00")
  whole = report(token_in_three, [friday, play("2027-04-03T23:55:00-03:00", 600)], now)
  expect whole.days.map(day => (day.status, day.seconds))
    == [(:earned, 600), (:missed, 300), (:open, 300)]

  halves = [play("2027-04-03T23:55:00-03:00", 300), play("2027-04-03T23:00:00-04:00", 300)]
  split = report(token_in_three, [friday] + halves, now)
  expect statuses(split) == [:earned, :earned, :open]
  expect split.current_streak == 2
}

test "a date skipped on the way to Sydney neither breaks the streak nor takes a token" {
  plays = daily([1, 2, 3, 4]) + [play("2027-01-06T10:00:00+11:00", 600)]
  reported = report(token_in_three, plays, at("2027-01-06T12:00:00+11:00"))
  expect statuses(reported) == [:earned, :earned, :earned, :earned, :skipped, :earned]
  expect (reported.current_streak, reported.tokens) == (5, 1)
}

test "the skipped date is kept for someone who has landed and played nothing yet" {
  landed = report(token_in_three, daily([1, 2]), at("2027-01-04T06:30:00+11:00"))
  expect statuses(landed) == [:earned, :earned, :skipped, :open]
  expect landed.current_streak == 2

  next_day = report(token_in_three, daily([1, 2]), at("2027-01-05T00:00:00+11:00"))
  expect statuses(next_day) == [:earned, :earned, :skipped, :missed, :open]
}

test "a date lost after a stopover is skipped, even if the first leg was a jump by itself" {
  home = each("-04:00", "-05:00", "-08:00")  // Dubai is 8, 9 and 12 hours ahead of these.
  away = each("+12:00", "+13:00")            // These are 8 and 9 hours ahead of Dubai.
  plays = [play("2027-01-04T08:00:00{home}", 600), play("2027-01-05T21:00:00+04:00", 600)]
  landed = report(token_in_three, plays, at("2027-01-07T08:00:00{away}"))
  expect statuses(landed) == [:earned, :earned, :skipped, :open]
}

test "a date lost before a stopover is skipped, even if the last leg is a jump by itself" {
  away = each("+08:00", "+11:00", "+13:00")  // Only the first is less than a jump from London.
  plays = daily([4]) + [play("2027-01-06T00:30:00Z", 600)]
  landed = report(token_in_three, plays, at("2027-01-07T14:00:00{away}"))
  expect statuses(landed) == [:earned, :skipped, :earned, :open]
}

test "a song on the way to Sydney, with the clock set for Dubai, doesn't end the streak" {
  known =
    daily([3]) + [play("2027-01-04T08:00:00-08:00", 600), play("2027-01-06T14:00:00+11:00", 600)]

  song = play("2027-01-04T22:00:00+04:00", 180)
  uploaded = upload(token_in_three, known, [song], at("2027-01-06T18:00:00+11:00"))
  expect statuses(uploaded.report) == [:earned, :earned, :skipped, :earned]
}

test "a date spent flying from London to Sydney is skipped as soon as the listener lands" {
  plays = [play("2027-01-04T20:00:00Z", 600)]
  landed = report(token_in_three, plays, at("2027-01-06T06:10:00+11:00"))
  expect statuses(landed) == [:earned, :skipped, :open]
}

test "the first and last times that are allowed have dates on every clock" {
  first =
    report(token_in_three, [play("0000-01-01T00:01:00-23:59", 600)], at("0000-01-02T01:00:00Z"))
  expect first.days[0].date == date("0000-01-01")

  last =
    report(token_in_three, [play("9999-12-31T23:00:00+23:59", 600)], at("9999-12-30T23:59:59Z"))
  expect last.today.date == date("9999-12-30")
}

test "tokens are spent date by date, even on a gap that's too long for them" {
  reported = report(token_in_three, daily([1, 2, 3, 4, 5, 6, 10]), at("2027-01-10T20:00:00-08:00"))
  expect statuses(reported)[6..] == [:covered, :covered, :missed, :earned]
  expect (reported.current_streak, reported.tokens) == (1, 0)
}

test "a player left on home time is trusted, and hides a skipped date" {
  now = at("2027-01-04T22:00:00+11:00")
  in_sydney = report(token_in_three, daily([1, 2]) + [play("2027-01-04T20:00:00+11:00", 600)], now)
  expect statuses(in_sydney) == [:earned, :earned, :skipped, :earned]

  on_home_time =
    report(token_in_three, daily([1, 2]) + [play("2027-01-04T01:00:00-08:00", 600)], now)
  expect statuses(on_home_time) == [:earned, :earned, :missed, :earned]
}

import ./helpers { at, daily, date, play, statuses, token_in_three }

test "a listener with no plays has no streak" {
  today = date("2027-01-07")
  expect report(token_in_three, [], at("2027-01-07T23:00:00Z")) == Report {
    current_streak: 0,
    longest_streak: 0,
    tokens: 0,
    milestones: [],
    today: Today { date: today, seconds_needed: 600, seconds_left: 3600, outlook: :no_streak },
    days: [Day { date: today, seconds: 0, status: :open, streak: 0, tokens: 0, devices: [] }],
  }
}

test "a streak lasts to the last second of the day" {
  plays = daily([1, 2]) + [play("2027-01-03T08:00:00-08:00", 200)]
  last_second = report(token_in_three, plays, at("2027-01-03T23:59:59-08:00"))
  expect last_second.current_streak == 2
  expect last_second.today == Today {
    date: date("2027-01-03"),
    seconds_needed: 400,
    seconds_left: 1,
    outlook: :streak_ends,
  }

  midnight = report(token_in_three, plays, at("2027-01-04T00:00:00-08:00"))
  expect (midnight.current_streak, midnight.longest_streak) == (0, 2)
}

test "the outlook says what midnight would bring" {
  expect report(token_in_three, daily([1, 2, 3]), at("2027-01-03T20:00:00-08:00")).today.outlook
    == :safe
  expect report(token_in_three, daily([1, 2, 3]), at("2027-01-04T20:00:00-08:00")).today.outlook
    == :spends_token
  expect report(token_in_three, daily([1, 2, 3]), at("2027-01-05T20:00:00-08:00")).today.outlook
    == :streak_ends
  expect report(token_in_three, daily([1, 2, 3]), at("2027-01-06T20:00:00-08:00")).today.outlook
    == :no_streak
}

test "two devices at once don't earn a day in half the time" {
  plays = [play("2027-01-07T12:00:00Z", 300), play("2027-01-07T13:00:00+01:00", 300)]
  expect report(token_in_three, plays, at("2027-01-07T20:00:00Z")).today.seconds_needed == 300
}

test "a play keeps the clock that it began on, unless it's split where summer time ends" {
  friday = play("2027-04-02T08:00:00-03:00", 600)
  now = at("2027-04-04T12:00:00-04:00")
  whole = report(token_in_three, [friday, play("2027-04-03T23:55:00-03:00", 600)], now)
  expect whole.days.map(day => (day.status, day.seconds))
    == [(:earned, 600), (:missed, 300), (:open, 300)]

  halves = [play("2027-04-03T23:55:00-03:00", 300), play("2027-04-03T23:00:00-04:00", 300)]
  split = report(token_in_three, [friday] + halves, now)
  expect statuses(split) == [:earned, :earned, :open]
  expect split.current_streak == 2
}

test "a date skipped on the way to Sydney neither breaks the streak nor takes a token" {
  plays = daily([1, 2, 3, 4]) + [play("2027-01-06T10:00:00+11:00", 600)]
  reported = report(token_in_three, plays, at("2027-01-06T12:00:00+11:00"))
  expect statuses(reported) == [:earned, :earned, :earned, :earned, :skipped, :earned]
  expect (reported.current_streak, reported.tokens) == (5, 1)
}

test "the skipped date is kept for someone who has landed and played nothing yet" {
  landed = report(token_in_three, daily([1, 2]), at("2027-01-04T06:30:00+11:00"))
  expect statuses(landed) == [:earned, :earned, :skipped, :open]
  expect landed.current_streak == 2

  next_day = report(token_in_three, daily([1, 2]), at("2027-01-05T00:00:00+11:00"))
  expect statuses(next_day) == [:earned, :earned, :skipped, :missed, :open]
}

test "a date lost after a stopover is skipped, even if the first leg was a jump by itself" {
  home = each("-04:00", "-05:00", "-08:00")  // Dubai is 8, 9 and 12 hours ahead of these.
  away = each("+12:00", "+13:00")            // These are 8 and 9 hours ahead of Dubai.
  plays = [play("2027-01-04T08:00:00{home}", 600), play("2027-01-05T21:00:00+04:00", 600)]
  landed = report(token_in_three, plays, at("2027-01-07T08:00:00{away}"))
  expect statuses(landed) == [:earned, :earned, :skipped, :open]
}

test "a date lost before a stopover is skipped, even if the last leg is a jump by itself" {
  away = each("+08:00", "+11:00", "+13:00")  // Only the first is less than a jump from London.
  plays = daily([4]) + [play("2027-01-06T00:30:00Z", 600)]
  landed = report(token_in_three, plays, at("2027-01-07T14:00:00{away}"))
  expect statuses(landed) == [:earned, :skipped, :earned, :open]
}

test "a song on the way to Sydney, with the clock set for Dubai, doesn't end the streak" {
  known =
    daily([3]) + [play("2027-01-04T08:00:00-08:00", 600), play("2027-01-06T14:00:00+11:00", 600)]

  song = play("2027-01-04T22:00:00+04:00", 180)
  uploaded = upload(token_in_three, known, [song], at("2027-01-06T18:00:00+11:00"))
  expect statuses(uploaded.report) == [:earned, :earned, :skipped, :earned]
}

test "a date spent flying from London to Sydney is skipped as soon as the listener lands" {
  plays = [play("2027-01-04T20:00:00Z", 600)]
  landed = report(token_in_three, plays, at("2027-01-06T06:10:00+11:00"))
  expect statuses(landed) == [:earned, :skipped, :open]
}

test "flying back into a missed date holds back a later one, and its milestone, until midnight" {
  plays = daily([1, 2, 3, 4, 6], "01:00:00+13:00")
  takeoff = report(token_in_three, plays, at("2027-01-06T02:00:00+13:00"))
  expect (takeoff.longest_streak, takeoff.milestones.size) == (5, 2)

  landed = report(token_in_three, plays, at("2027-01-05T12:00:00-10:00"))
  expect (landed.longest_streak, landed.milestones.size) == (4, 1)

  midnight = report(token_in_three, plays, at("2027-01-06T00:00:00-10:00"))
  expect midnight.days == takeoff.days
}

test "each milestone is reached once, and outlasts its streak" {
  reported = report(token_in_three, daily([1, 2, 4, 5, 6, 8, 9]), at("2027-01-20T12:00:00-08:00"))
  expect reported.milestones == [
    Milestone { days: 2, date: date("2027-01-02") },
    Milestone { days: 5, date: date("2027-01-09") },
  ]
  expect (reported.current_streak, reported.longest_streak) == (0, 5)
}

test "the first and last times that are allowed have dates on every clock" {
  first =
    report(token_in_three, [play("0000-01-01T00:01:00-23:59", 600)], at("0000-01-02T01:00:00Z"))
  expect first.days[0].date == date("0000-01-01")

  last =
    report(token_in_three, [play("9999-12-31T23:00:00+23:59", 600)], at("9999-12-30T23:59:59Z"))
  expect last.today.date == date("9999-12-30")
}

test "a late upload that earns a day returns its token" {
  known = daily([1, 2, 3, 5])
  now = at("2027-01-05T20:00:00-08:00")
  expect report(token_in_three, known, now).tokens == 0

  uploaded = upload(token_in_three, known, daily([4]), now)
  expect uploaded.tokens_returned == [date("2027-01-04")]
  expect (uploaded.report.current_streak, uploaded.report.tokens) == (5, 1)

  // Sending it again wins nothing more.
  expect upload(token_in_three, known + daily([4]), daily([4]), now)
    == Upload { ..uploaded, tokens_returned: [] }
}

test "a late upload that falls short returns nothing" {
  late = [play("2027-01-04T12:00:00-08:00", 599)]
  uploaded = upload(token_in_three, daily([1, 2, 3, 5]), late, at("2027-01-05T20:00:00-08:00"))
  expect uploaded.tokens_returned.is_empty()
  expect uploaded.report.tokens == 0
}

test "a returned token mends a streak that broke later for want of it" {
  known = daily([1, 2, 3, 6])
  now = at("2027-01-06T20:00:00-08:00")
  expect report(token_in_three, known, now).current_streak == 1

  uploaded = upload(token_in_three, known, daily([4]), now)
  expect uploaded.tokens_returned == [date("2027-01-04")]
  expect statuses(uploaded.report) == [:earned, :earned, :earned, :earned, :covered, :earned]
  expect uploaded.report.current_streak == 5
}

test "a late upload that shows a trip returns the token for the skipped date" {
  late = [play("2027-01-05T10:00:00+11:00", 600)]
  uploaded = upload(token_in_three, daily([1, 2, 3]), late, at("2027-01-05T09:00:00-08:00"))
  expect uploaded.tokens_returned == [date("2027-01-04")]
  expect statuses(uploaded.report) == [:earned, :earned, :earned, :skipped, :earned]
}

test "a late upload from the far side of a trip returns its token" {
  known = daily([1, 2, 3]) + [play("2027-01-06T09:00:00+12:45", 600)]
  now = at("2027-01-06T20:00:00+12:45")
  expect statuses(report(token_in_three, known, now))[3..] == [:skipped, :covered, :earned]

  // The last second of the play is still on January 5. A second later, the day falls short.
  uploaded = upload(token_in_three, known, [play("2027-01-05T23:50:00+12:45", 600)], now)
  expect uploaded.tokens_returned == [date("2027-01-05")]
  expect (uploaded.report.current_streak, uploaded.report.tokens) == (5, 1)

  too_late = upload(token_in_three, known, [play("2027-01-05T23:50:01+12:45", 600)], now)
  expect too_late.tokens_returned.is_empty()
  expect (too_late.report.current_streak, too_late.report.tokens) == (4, 0)
}

test "a late play that shows a later departure moves the token to the date spent at home" {
  known = daily([1, 2, 3]) + [play("2027-01-06T10:00:00+11:00", 600)]
  now = at("2027-01-06T20:00:00+11:00")
  uploaded = upload(token_in_three, known, [play("2027-01-04T12:00:00-08:00", 180)], now)
  expect statuses(uploaded.report)[3..] == [:covered, :skipped, :earned]
  expect uploaded.tokens_returned == [date("2027-01-05")]
  expect uploaded.report.tokens == report(token_in_three, known, now).tokens
}

// These are the two ways in which `upload` can take something back.
test "a late play that shows that a date was spent at home can end the streak" {
  now = at("2027-01-04T22:00:00+11:00")
  expect report(token_in_three, daily([1, 2]), now).current_streak == 2

  after =
    upload(token_in_three, daily([1, 2]), [play("2027-01-04T00:00:00-08:00", 600)], now).report
  expect statuses(after) == [:earned, :earned, :missed, :earned]
  expect after.current_streak == 1
}

test "a late play that began first on another clock takes the seconds to its own date" {
  known = daily([1]) + [play("2027-01-02T23:00:00-08:00", 600)]
  now = at("2027-01-03T12:00:00-08:00")
  expect statuses(report(token_in_three, known, now)) == [:earned, :earned, :open]

  after = upload(token_in_three, known, [play("2027-01-03T01:59:59-05:00", 600)], now).report
  expect statuses(after) == [:earned, :missed, :earned]
}

test "a returned token doesn't go over the limit" {
  known = daily([1, 2, 3, 4, 5, 6, 8, 9, 10])
  uploaded = upload(token_in_three, known, daily([7]), at("2027-01-10T20:00:00-08:00"))
  expect uploaded.tokens_returned == [date("2027-01-07")]
  expect (uploaded.report.current_streak, uploaded.report.tokens) == (10, 2)
}

test "tokens are spent date by date, even on a gap that's too long for them" {
  reported = report(token_in_three, daily([1, 2, 3, 4, 5, 6, 10]), at("2027-01-10T20:00:00-08:00"))
  expect statuses(reported)[6..] == [:covered, :covered, :missed, :earned]
  expect (reported.current_streak, reported.tokens) == (1, 0)
}

test "a player left on home time is trusted, and hides a skipped date" {
  now = at("2027-01-04T22:00:00+11:00")
  in_sydney = report(token_in_three, daily([1, 2]) + [play("2027-01-04T20:00:00+11:00", 600)], now)
  expect statuses(in_sydney) == [:earned, :earned, :skipped, :earned]

  on_home_time =
    report(token_in_three, daily([1, 2]) + [play("2027-01-04T01:00:00-08:00", 600)], now)
  expect statuses(on_home_time) == [:earned, :earned, :missed, :earned]
}

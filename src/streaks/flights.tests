// Real flights, on either side of the smallest jump that skips a date.
import ./helpers { at, daily, date, play, statuses, token_a_week, token_every }
import ./streaks { Milestone, Play, Rules, report }

fn london_to_sydney() -> List<Play> {
  daily([3, 4], "18:00:00+00:00", 900) + [play("2027-01-06T09:00:00+11:00", 900)]
}

test "the date spent flying from London to Sydney is skipped" {
  landed = report(token_a_week, london_to_sydney(), at("2027-01-06T12:00:00+11:00"))
  expect statuses(landed) == [:earned, :earned, :skipped, :earned]
  expect landed.current_streak == 3
}

test "flying from London to Sydney takes no token" {
  landed = report(token_every(2), london_to_sydney(), at("2027-01-06T12:00:00+11:00"))
  expect statuses(landed) == [:earned, :earned, :skipped, :earned]
  expect (landed.current_streak, landed.tokens) == (3, 1)
}

test "the legs from London to Singapore and on to Sydney add up" {
  plays = london_to_sydney() + [play("2027-01-05T18:30:00+08:00", 180)]
  landed = report(token_a_week, plays, at("2027-01-06T12:00:00+11:00"))
  expect statuses(landed) == [:earned, :earned, :skipped, :earned]
  expect landed.current_streak == 3
}

test "a jump of exactly 9 hours skips a date, before anything is played on the new clock" {
  plays = [play("2027-07-04T18:00:00+01:00", 900), play("2027-07-05T18:00:00+01:00", 900)]
  landed = report(token_a_week, plays, at("2027-07-07T06:00:00+10:00"))
  expect statuses(landed) == [:earned, :earned, :skipped, :open]
  expect (landed.current_streak, landed.today.outlook) == (2, :streak_ends)
}

test "a jump of 8 hours 59 minutes skips none" {
  plays = [play("2027-07-04T18:00:00+01:01", 900), play("2027-07-05T18:00:00+01:01", 900)]
  landed = report(token_a_week, plays, at("2027-07-07T06:00:00+10:00"))
  expect statuses(landed) == [:earned, :earned, :missed, :open]
  expect landed.current_streak == 0
}

test "one jump excuses only one of two silent dates" {
  plays = daily([3, 4], "18:00:00+00:00", 900) + [play("2027-01-07T09:00:00+11:00", 900)]
  landed = report(token_a_week, plays, at("2027-01-07T12:00:00+11:00"))
  expect statuses(landed) == [:earned, :earned, :skipped, :missed, :earned]
  expect (landed.current_streak, landed.longest_streak) == (1, 2)
}

test "Los Angeles to Paris and on to Sydney is two jumps, which skip a date each" {
  plays = daily([3, 4], "10:00:00-08:00", 900)
    + [play("2027-01-07T09:00:00+11:00", 900), play("2027-01-05T13:00:00+01:00", 180)]
  landed = report(token_a_week, plays, at("2027-01-07T12:00:00+11:00"))
  expect statuses(landed) == [:earned, :earned, :skipped, :skipped, :earned]
  expect landed.current_streak == 3
}

test "flying from Sydney to London excuses nothing" {
  plays = daily([3, 4], "10:00:00+11:00", 900) + [play("2027-01-06T09:00:00+00:00", 900)]
  landed = report(token_a_week, plays, at("2027-01-06T12:00:00+00:00"))
  expect statuses(landed) == [:earned, :earned, :missed, :earned]
  expect landed.current_streak == 1
}

// These are the limit's errors that README.md gives, one each way.
test "Los Angeles to Paris excuses a date that may have been lived" {
  plays = [play("2027-01-04T10:00:00-08:00", 900), play("2027-01-06T10:00:00+01:00", 900)]
  landed = report(token_a_week, plays, at("2027-01-06T12:00:00+01:00"))
  expect statuses(landed) == [:earned, :skipped, :earned]
}

test "Paris to Sydney in July excuses none" {
  plays = [play("2027-07-05T20:00:00+02:00", 900), play("2027-07-07T09:00:00+10:00", 900)]
  landed = report(token_a_week, plays, at("2027-07-07T12:00:00+10:00"))
  expect statuses(landed) == [:earned, :missed, :earned]
}

test "a listener in Los Angeles with one device on UTC isn't a traveler" {
  plays = [play("2027-01-04T10:00:00-08:00", 900), play("2027-01-06T18:00:00+00:00", 900)]
  at_home = report(token_a_week, plays, at("2027-01-06T12:00:00-08:00"))
  expect statuses(at_home) == [:earned, :missed, :earned]
}

// The stopover's clock is ahead of Almaty's, and already shows January 6.
fn los_angeles_to_almaty() -> List<Play> {
  [
    play("2027-01-02T08:00:00-08:00", 600),
    play("2027-01-03T08:00:00-08:00", 600),
    play("2027-01-04T08:00:00-08:00", 180),
    play("2027-01-06T00:15:00+08:00", 180),
  ]
}

test "a song at a stopover that's already in tomorrow doesn't end the streak early" {
  landed = report(token_a_week, los_angeles_to_almaty(), at("2027-01-05T23:40:00+05:00"))
  expect statuses(landed) == [:earned, :earned, :skipped, :open]
  expect (landed.current_streak, landed.today.outlook) == (2, :streak_ends)
  expect (landed.today.seconds_needed, landed.today.seconds_left) == (600, 1200)
}

test "earning today in Almaty keeps the skip where it is, and missing it moves the skip" {
  plays = los_angeles_to_almaty() + [play("2027-01-05T23:40:00+05:00", 600)]
  saved = report(token_a_week, plays, at("2027-01-05T23:50:00+05:00"))
  expect statuses(saved) == [:earned, :earned, :skipped, :earned, :open]
  expect saved.current_streak == 3

  midnight = report(token_a_week, los_angeles_to_almaty(), at("2027-01-06T00:00:00+05:00"))
  expect statuses(midnight) == [:earned, :earned, :missed, :skipped, :open]
  expect midnight.current_streak == 0
}

const milestone_at_three = Rules { ..token_every(3), milestones: [3] }

test "the end of summer time in Sydney leaves the date in the air skipped" {
  plays = [
    play("2027-03-30T08:00:00-07:00", 600),
    play("2027-03-31T23:45:00-07:00", 960),
    play("2027-04-02T10:00:00+11:00", 600),
  ]

  now = at(each("2027-04-04T02:59:59+11:00", "2027-04-04T02:00:00+10:00"))
  reported = report(milestone_at_three, plays, now)
  expect statuses(reported) == [:earned, :earned, :skipped, :earned, :covered, :open]
  expect reported.current_streak == 3
  expect reported.milestones == [Milestone { days: 3, date: date("2027-04-02") }]
}

test "a hop from Sydney to Brisbane leaves the date in the air skipped" {
  plays = [
    play("2027-01-02T08:00:00-08:00", 600),
    play("2027-01-03T23:45:00-08:00", 960),
    play("2027-01-05T10:00:00+11:00", 600),
    play("2027-01-07T10:00:00+10:00", 600),
  ]

  reported = report(milestone_at_three, plays, at("2027-01-07T12:00:00+10:00"))
  expect statuses(reported) == [:earned, :earned, :skipped, :earned, :covered, :earned]
  expect reported.current_streak == 4
}

test "a small change of clock before the flight leaves the date in the air skipped" {
  plays = [
    play("2027-01-02T08:00:00-08:00", 600),
    play("2027-01-04T08:00:00-05:00", 600),
    play("2027-01-05T21:00:00+13:00", 180),
    play("2027-01-06T10:00:00+13:00", 600),
  ]

  reported = report(token_a_week, plays, at("2027-01-06T12:00:00+13:00"))
  expect statuses(reported) == [:earned, :missed, :earned, :skipped, :earned]
  expect reported.current_streak == 2
}

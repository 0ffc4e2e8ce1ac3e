// Which date a jump excuses: first on bare dates, and then in whole reports.
import ./helpers { at, daily, date, play, statuses, token_a_week, token_every, token_in_three }
import ./streaks { Milestone, Play, Rules, report }
import ./travel { direct }

fn skipped_by(journeys: [Journey], earned: [DayNumber], today: Int = 10) -> List<DayNumber> {
  skipped_dates(journeys, Set.of(earned), today).keys().sorted()
}

test "a jump skips a date in between, or else the first date, or else the last" {
  journey = direct(1, 3)
  expect skipped_by([journey], []) == [2]
  expect skipped_by([journey], [2]) == [1]
  expect skipped_by([journey], [1, 2]) == [3]
  expect skipped_by([journey], [1, 2, 3]).is_empty()
}

test "a journey skips one of its jump's own dates, or else the nearest before, or else after" {
  journey = Journey { ..direct(3, 6), whole: Passage { left: 0, arrived: 9 } }
  in_order: List<DayNumber> = [4, 5, 3, 6, 2, 1, 7, 8, 0, 9]
  for i, date in in_order { expect skipped_by([journey], in_order[..i]) == [date] }
}

test "a jump's own date that isn't over comes after the journey's that are" {
  journey = Journey { ..direct(3, 4), whole: Passage { left: 1, arrived: 4 } }
  expect skipped_by([journey], [3], today: 4) == [2]
  expect skipped_by([journey], [2, 3], today: 4) == [1]
  expect skipped_by([journey], [3], today: 5) == [4]
}

test "a date that isn't over comes after all those that are, and then in the same order" {
  journey = direct(1, 3)
  expect skipped_by([journey], [], today: 1) == [2]
  expect skipped_by([journey], [], today: 2) == [1]
  expect skipped_by([journey], [1], today: 2) == [2]
  expect skipped_by([journey], [], today: 3) == [2]
}

test "one jump doesn't excuse a week of silence" {
  expect skipped_by([direct(1, 9)], [1, 9]) == [2]
}

test "two jumps don't spend themselves on the same date" {
  journeys = [direct(1, 2), direct(2, 3)]
  expect skipped_by(journeys, [1]) == [2, 3]
}

test "a date skipped on the way to Sydney neither breaks the streak nor takes a token" {
  plays = daily([1, 2, 3, 4]) + [play("2027-01-06T10:00:00+11:00", 600)]
  reported = report(token_in_three, plays, at("2027-01-06T12:00:00+11:00"))
  expect statuses(reported) == [:earned, :earned, :earned, :earned, :skipped, :earned]
  expect (reported.current_streak, reported.tokens) == (5, 1)
}

test "the skipped date is kept for someone who has landed and played nothing yet" {
  landed = report(token_in_three, daily([1, 2]), at("2027-01-04T06:30:00+11:00"))
  expect statuses(landed) == [:earned, :earned, :skipped, :open]
  expect landed.current_streak == 2

  next_day = report(token_in_three, daily([1, 2]), at("2027-01-05T00:00:00+11:00"))
  expect statuses(next_day) == [:earned, :earned, :skipped, :missed, :open]
}

test "one jump excuses only one of two silent dates" {
  plays = daily([3, 4], "18:00:00+00:00", 900) + [play("2027-01-07T09:00:00+11:00", 900)]
  landed = report(token_a_week, plays, at("2027-01-07T12:00:00+11:00"))
  expect statuses(landed) == [:earned, :earned, :skipped, :missed, :earned]
  expect (landed.current_streak, landed.longest_streak) == (1, 2)
}

test "a date lost after a stopover is skipped, even if the first leg was a jump by itself" {
  home = each("-04:00", "-05:00", "-08:00")  // Dubai is 8, 9 and 12 hours ahead of these.
  away = each("+12:00", "+13:00")            // These are 8 and 9 hours ahead of Dubai.
  plays = [play("2027-01-04T08:00:00{home}", 600), play("2027-01-05T21:00:00+04:00", 600)]
  landed = report(token_in_three, plays, at("2027-01-07T08:00:00{away}"))
  expect statuses(landed) == [:earned, :earned, :skipped, :open]
}

test "a date lost before a stopover is skipped, even if the last leg is a jump by itself" {
  away = each("+08:00", "+11:00", "+13:00")  // Only the first is less than a jump from London.
  plays = daily([4]) + [play("2027-01-06T00:30:00Z", 600)]
  landed = report(token_in_three, plays, at("2027-01-07T14:00:00{away}"))
  expect statuses(landed) == [:earned, :skipped, :earned, :open]
}

// The stopover's clock is ahead of Almaty's, and already shows January 6.
fn los_angeles_to_almaty() -> List<Play> {
  [
    play("2027-01-02T08:00:00-08:00", 600),
    play("2027-01-03T08:00:00-08:00", 600),
    play("2027-01-04T08:00:00-08:00", 180),
    play("2027-01-06T00:15:00+08:00", 180),
  ]
}

test "a song at a stopover that's already in tomorrow doesn't end the streak early" {
  landed = report(token_a_week, los_angeles_to_almaty(), at("2027-01-05T23:40:00+05:00"))
  expect statuses(landed) == [:earned, :earned, :skipped, :open]
  expect (landed.current_streak, landed.today.outlook) == (2, :streak_ends)
  expect (landed.today.seconds_needed, landed.today.seconds_left) == (600, 1200)
}

test "earning today in Almaty keeps the skip where it is, and missing it moves the skip" {
  plays = los_angeles_to_almaty() + [play("2027-01-05T23:40:00+05:00", 600)]
  saved = report(token_a_week, plays, at("2027-01-05T23:50:00+05:00"))
  expect statuses(saved) == [:earned, :earned, :skipped, :earned, :open]
  expect saved.current_streak == 3

  midnight = report(token_a_week, los_angeles_to_almaty(), at("2027-01-06T00:00:00+05:00"))
  expect statuses(midnight) == [:earned, :earned, :missed, :skipped, :open]
  expect midnight.current_streak == 0
}

const milestone_at_three = Rules { ..token_every(3), milestones: [3] }

test "the end of summer time in Sydney leaves the date in the air skipped" {
  plays = [
    play("2027-03-30T08:00:00-07:00", 600),
    play("2027-03-31T23:45:00-07:00", 960),
    play("2027-04-02T10:00:00+11:00", 600),
  ]

  now = at(each("2027-04-04T02:59:59+11:00", "2027-04-04T02:00:00+10:00"))
  reported = report(milestone_at_three, plays, now)
  expect statuses(reported) == [:earned, :earned, :skipped, :earned, :covered, :open]
  expect reported.current_streak == 3
  expect reported.milestones == [Milestone { days: 3, date: date("2027-04-02") }]
}

test "a hop from Sydney to Brisbane leaves the date in the air skipped" {
  plays = [
    play("2027-01-02T08:00:00-08:00", 600),
    play("2027-01-03T23:45:00-08:00", 960),
    play("2027-01-05T10:00:00+11:00", 600),
    play("2027-01-07T10:00:00+10:00", 600),
  ]

  reported = report(milestone_at_three, plays, at("2027-01-07T12:00:00+10:00"))
  expect statuses(reported) == [:earned, :earned, :skipped, :earned, :covered, :earned]
  expect reported.current_streak == 4
}

test "a small change of clock before the flight leaves the date in the air skipped" {
  plays = [
    play("2027-01-02T08:00:00-08:00", 600),
    play("2027-01-04T08:00:00-05:00", 600),
    play("2027-01-05T21:00:00+13:00", 180),
    play("2027-01-06T10:00:00+13:00", 600),
  ]

  reported = report(token_a_week, plays, at("2027-01-06T12:00:00+13:00"))
  expect statuses(reported) == [:earned, :missed, :earned, :skipped, :earned]
  expect reported.current_streak == 2
}

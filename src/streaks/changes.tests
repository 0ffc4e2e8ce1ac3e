// Rules that change from a date. The examples are all in January 2027.
import random
import time { Date }
import ./helpers { at, daily, date, play, statuses, token_a_week, token_every }
import ./histories { Grain, History, random_history }
import ./streaks {
  Change, Changes, ClockTime, Length, NextMinimum, Report, Rules, TokenRules, report, upload,
}
import ./timeline
import ./travel

const noon = "12:00:00Z"

fn changed(rules: Rules, changes: [Change]) -> Rules {
  Rules { ..rules, changes: Changes(changes) }
}

fn january(day: Int) -> Date { date("2027-01-{day.zero_pad(2)}") }

fn evening(day: Int) -> ClockTime { at("{january(day)}T18:00:00Z") }

fn minimum_from(day: Int, seconds: Int) -> Change {
  Change { from: january(day), daily_minimum_seconds: seconds }
}

test "a streak runs on through a higher minimum, which today needs" {
  rules = changed(token_a_week, [minimum_from(4, 900)])
  reported = report(rules, daily([1, 2, 3, 5], noon) + daily([4], noon, 900), evening(5))
  expect statuses(reported) == [:earned, :earned, :earned, :earned, :open]
  expect reported.current_streak == 4
  expect (reported.today.seconds_needed, reported.today.outlook) == (300, :streak_ends)
}

test "each part of a play across the listener's midnight has its own date's minimum" {
  rules = changed(token_a_week, [minimum_from(4, 900)])
  plays = [play("2027-01-03T23:50:00-08:00", 1200)]
  reported = report(rules, plays, at("2027-01-04T12:00:00-08:00"))
  expect reported.days.map(day => (day.status, day.seconds)) == [(:earned, 600), (:open, 600)]
  expect reported.today.seconds_needed == 300
}

test "a late play is judged by the minimum of its own date" {
  rules = changed(token_a_week, [minimum_from(2, 900), minimum_from(3, 300)])
  uploaded = upload(rules, daily([3], noon), daily([1, 2], noon), evening(3))
  expect statuses(uploaded.report) == [:earned, :missed, :earned]
}

test "a change of minimum during a journey can move its skip" {
  plays = [
    play("2027-01-03T18:00:00+00:00", 900),
    play("2027-01-04T18:00:00+00:00", 300),
    play("2027-01-05T18:30:00+08:00", 700),
    play("2027-01-06T09:00:00+11:00", 900),
  ]

  now = at("2027-01-06T12:00:00+11:00")
  before = report(token_a_week, plays, now)
  expect statuses(before) == [:earned, :skipped, :earned, :earned]
  expect before.current_streak == 3

  after = report(changed(token_a_week, [minimum_from(5, 900)]), plays, now)
  expect statuses(after) == [:earned, :missed, :skipped, :earned]
  expect after.current_streak == 1
}

fn tokens_from(day: Int, days_per_token: Int, max_held: Int) -> Change {
  Change { from: january(day), tokens: TokenRules { days_per_token, max_held } }
}

fn tokens_by_date(reported: Report) -> List<Int> { reported.days.map(day => day.tokens) }

test "a lower limit takes no token away, and progress waits until the listener is below it" {
  rules = changed(token_every(1, max_held: 3), [tokens_from(4, days_per_token: 1, max_held: 1)])
  reported = report(rules, daily([1, 2, 3, 4, 6, 9], noon), evening(9))
  expect statuses(reported)[4..] == [:covered, :earned, :covered, :covered, :earned]
  expect reported.current_streak == 6
  expect tokens_by_date(reported) == [1, 2, 3, 3, 2, 2, 1, 0, 1]
}

test "progress that reaches a lower price brings one token, and starts again from nothing" {
  rules = changed(token_a_week, [tokens_from(6, days_per_token: 2, max_held: 2)])
  expect tokens_by_date(report(rules, daily([1, 2, 3, 4, 5, 6, 7, 8], noon), evening(8)))
    == [0, 0, 0, 0, 0, 1, 1, 2]
}

test "progress carries over to a higher price, and is kept while there's no room" {
  plays = daily([1, 2, 3, 4, 5, 6, 7, 8], noon)
  dearer = changed(token_a_week, [tokens_from(7, days_per_token: 8, max_held: 2)])
  expect tokens_by_date(report(dearer, plays, evening(8))) == [0, 0, 0, 0, 0, 0, 0, 1]

  paused = changed(token_a_week, [
    tokens_from(4, days_per_token: 3, max_held: 0),
    tokens_from(6, days_per_token: 3, max_held: 2),
  ])
  expect tokens_by_date(report(paused, plays, evening(8))) == [0, 0, 0, 0, 0, 1, 1, 1]
}

test "a returned token can put the listener over a limit that was lowered since" {
  stricter = Change { ..tokens_from(4, days_per_token: 1, max_held: 1), daily_minimum_seconds: 900 }
  rules = changed(token_every(1, max_held: 2), [stricter])
  known = daily([1, 2], noon) + daily([4], noon, 900)
  before = report(rules, known, evening(4))
  expect statuses(before) == [:earned, :earned, :covered, :earned]
  expect (before.current_streak, before.tokens) == (3, 1)

  uploaded = upload(rules, known, daily([3], noon), evening(4))
  expect statuses(uploaded.report) == [:earned, :earned, :earned, :earned]
  expect uploaded.tokens_returned == [january(3)]
  expect (uploaded.report.current_streak, uploaded.report.tokens) == (4, 2)
}

test "someone who filled up again before the limit was raised gains the day but no token" {
  rules = changed(token_every(1, max_held: 1), [tokens_from(4, days_per_token: 1, max_held: 5)])
  known = daily([1, 3, 4], noon)
  expect tokens_by_date(report(rules, known, evening(4))) == [1, 0, 1, 2]

  uploaded = upload(rules, known, daily([2], noon), evening(4))
  expect uploaded.tokens_returned == [january(2)]
  expect tokens_by_date(uploaded.report) == [1, 1, 1, 2]
}

fn milestones_from(day: Int, lengths: [Length]) -> Change {
  Change { from: january(day), milestones: lengths }
}

// Each milestone's length, and the day of January on which it was reached.
fn reached(reported: Report) -> List<(Int, Int)> {
  reported.milestones.map(milestone => (milestone.days, milestone.date.day))
}

test "someone past a new milestone gets it, and they're listed by date and then by length" {
  rules = changed(Rules { ..token_a_week, milestones: [2, 6] }, [
    milestones_from(5, [4, 2, 3]),
    tokens_from(6, days_per_token: 2, max_held: 2),
  ])
  reported = report(rules, daily([1, 2, 3, 4, 5, 6, 7, 8], noon), evening(8))
  expect reached(reported) == [(2, 2), (3, 5), (4, 5)]
  expect tokens_by_date(reported) == [0, 0, 0, 0, 0, 1, 1, 2]
}

test "a new milestone waits for an earned date, and goes by the streak that's running then" {
  plays = daily([1, 2, 3, 5], noon)
  changes = [milestones_from(4, [2])]
  expect reached(report(changed(token_every(1, max_held: 1), changes), plays, evening(5)))
    == [(2, 5)]
  expect reached(report(changed(token_every(1, max_held: 0), changes), plays, evening(5)))
    .is_empty()
}

test "a milestone that's withdrawn stays reached, and isn't reached again when it's back" {
  rules = changed(Rules { ..token_a_week, milestones: [1, 3] }, [
    milestones_from(2, []),
    milestones_from(5, [3, 1, 3]),
  ])
  expect reached(report(rules, daily([1, 2, 3, 4], noon), evening(4))) == [(1, 1)]
  expect reached(report(rules, daily([1, 2, 3, 4, 5], noon), evening(5))) == [(1, 1), (3, 5)]
}

test "the next minimum is the first after today that differs from today's" {
  rules = changed(token_a_week, [
    minimum_from(20, 300),
    minimum_from(10, 900),
    minimum_from(8, 600),
    tokens_from(6, days_per_token: 3, max_held: 1),
  ])
  reported = report(rules, daily([1, 2, 3], noon), evening(3))
  expect (reported.current_streak, reported.tokens) == (3, 0)
  expect reported.next_minimum == NextMinimum { from: january(10), seconds: 900 }

  // It's the 10th in UTC, but not yet for this listener.
  expect report(rules, [], at("2027-01-09T23:59:59-08:00")).next_minimum == reported.next_minimum
  expect report(rules, [], evening(10)).next_minimum
    == NextMinimum { from: january(20), seconds: 300 }
  expect report(rules, [], evening(20)).next_minimum is none
}

// Whether some journey has a date before this one, and another that isn't.
fn History.is_traveling_at(self, from: Date) -> Bool {
  travel.find_journeys(timeline.merge(@plays, @now.instant), @now)
    .any(journey => journey.whole.left < from.day_number() <= journey.whole.arrived)
}

test "a change alters no earlier date, unless it changes the minimum during a journey" (seed: u32) {
  var rng = random.new(seed)
  history = random_history(edit rng, each(Grain.all)).with_random_changes(edit rng)
  after = history.report()
  for change in history.changes {
    from = change.from
    if change.daily_minimum_seconds is not none and history.is_traveling_at(from) { continue }
    before = History { ..history, changes: history.changes.filter(kept => kept != change) }.report()
    expect after.days.filter(day => day.date < from) == before.days.filter(day => day.date < from)
    expect after.milestones.filter(milestone => milestone.date < from)
      == before.milestones.filter(milestone => milestone.date < from)
  }
}

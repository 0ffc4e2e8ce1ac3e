// Checks what a report says about today against the reports that come after it.
import random
import ./helpers { at, daily, no_tokens, play, statuses, token_every, token_in_three }
import ./histories { History, each_history, hour, odd_offsets, one_of }
import ./streaks { ClockTime, Play, Report }

test "the outlook says what midnight would bring" {
  (day, outlook) = each(
    (3, Outlook.safe),
    (4, Outlook.spends_token),
    (5, Outlook.streak_ends),
    (6, Outlook.no_streak),
  )
  now = at("2027-01-0{day}T20:00:00-08:00")
  expect streaks.report(token_in_three, daily([1, 2, 3]), now).today.outlook == outlook
}

// Cuts off whatever would still be playing, or hasn't begun.
fn History.stopped(self) -> History {
  plays = @plays.map(heard => Play {
    ..heard,
    seconds: (@now.instant - heard.start.instant).clamp(0, heard.seconds),
  })

  History { ..self, plays }
}

fn History.later(self, seconds: Int) -> History {
  History { ..self, now: ClockTime { ..@now, instant: @now.instant + seconds } }
}

fn History.after_playing(self, seconds: Int) -> History {
  History { ..@later(seconds), plays: @plays + [Play { start: @now, seconds }] }
}

fn tokens_spent(report: Report) -> Int { report.days.count(day => day.status == :covered) }

fn streaks_ended(report: Report) -> Int {
  var ended = 0
  for i in 1..report.days.size {
    if report.days[i].streak < report.days[i - 1].streak { ended += 1 }
  }

  ended
}

fn expect_outlook_to_come_true(history: History) {
  report = history.report()
  expect history.later(report.today.seconds_left - 1).report().days == report.days

  midnight = history.later(report.today.seconds_left).report()
  expect midnight.today.date == report.today.date.plus_days(1)

  spent = tokens_spent(midnight) - tokens_spent(report)
  ended = streaks_ended(midnight) - streaks_ended(report)
  is_kept = midnight.current_streak >= report.current_streak > 0
  match report.today.outlook {
    :safe => expect (spent, ended) == (0, 0) and is_kept and midnight.tokens >= report.tokens
    :spends_token => expect (spent, ended) == (1, 0) and is_kept
    :streak_ends => expect (spent, ended) == (0, 1) and report.current_streak > 0
    :no_streak => expect (spent, ended) == (0, 0) and report.current_streak == 0
  }
}

test "with no more plays, midnight brings what the outlook said" (seed: u32) {
  var rng = random.new(seed)
  expect_outlook_to_come_true(each_history(edit rng).stopped())
}

test "playing the seconds needed earns the day, and a second less doesn't" (seed: u32) {
  var rng = random.new(seed)
  history = each_history(edit rng).stopped()
  before = history.report()
  today = before.today
  if today.seconds_needed == 0 { return }

  // With too little time left, even playing until midnight falls short.
  too_little = history.after_playing(min(today.seconds_needed - 1, today.seconds_left)).report()
  expect too_little.days.all(day => day.date != today.date or day.status != :earned)
  if today.seconds_needed > today.seconds_left { return }

  after = history.after_playing(today.seconds_needed).report()
  expect after.days.any(day => day.date == today.date and day.status == :earned)
  expect after.current_streak > before.current_streak
  expect after.tokens >= before.tokens
}

// Auckland, back into January 3 in Honolulu, and on to Auckland again. Once January 5 has gone by
// in silence it's the date that was skipped, and January 3 falls due in its place.
fn there_and_back(earned_first: [Int], days_per_token: Int) -> History {
  plays = daily(earned_first, "12:00:00+13:00")
    + [play("2027-01-04T01:00:00+13:00", 600), play("2027-01-03T12:00:00-10:00", 180)]
  History {
    rules: token_every(days_per_token, max_held: 1),
    plays,
    now: at("2027-01-05T15:00:00+13:00"),
  }
}

test "the outlook doesn't count on a token that came after the date that falls due" {
  (days_per_token, outlook) = each((2, Outlook.spends_token), (3, Outlook.streak_ends))
  history = there_and_back([1, 2], days_per_token)
  report = history.report()
  expect statuses(report) == [:earned, :earned, :skipped, :earned, :open]
  expect (report.tokens, report.today.outlook) == (1, outlook)
  expect_outlook_to_come_true(history)
}

test "a streak that began after the date that falls due is safe" {
  history = there_and_back([], each(1, 3))
  expect history.report().today.outlook == :safe
  expect_outlook_to_come_true(history)
}

test "today is safe if midnight will bring it the skip from a later date" {
  plays = [
    play("2027-01-03T08:00:00-10:00", 600),
    play("2027-01-04T01:00:00-10:00", 180),
    play("2027-01-06T00:05:00+14:00", 180),
  ]

  history = History { rules: no_tokens, plays, now: at("2027-01-04T23:30:00-11:00") }
  report = history.report()
  expect statuses(report) == [:earned, :open]
  expect report.today.outlook == :safe
  expect_outlook_to_come_true(history)
}

test "a skipped today isn't safe if an earlier jump will take it at midnight" {
  plays = [
    play("2027-01-03T08:00:00-10:00", 600),
    play("2027-01-04T08:00:00-10:00", 180),
    play("2027-01-06T00:05:00+14:00", 180),
    play("2027-01-05T01:00:00-10:00", 180),
  ]

  history = History { rules: no_tokens, plays, now: at("2027-01-05T23:00:00Z") }
  report = history.report()
  expect statuses(report) == [:earned, :skipped, :skipped, :open]
  expect report.today.outlook == :streak_ends
  expect_outlook_to_come_true(history)
}

test "a safe midnight can reopen tomorrow, so that a later earned date has to wait" {
  plays = [
    play("2027-01-03T08:00:00-10:00", 600),
    play("2027-01-04T01:00:00-10:00", 60),
    play("2027-01-06T00:00:00+14:00", 600),
    play("2027-01-04T13:20:00-21:00", 60),  // No real clock is this far behind.
    play("2027-01-04T23:30:00-11:00", 60),
  ]

  history = History { rules: no_tokens, plays, now: at("2027-01-04T23:40:00-11:00") }
  report = history.report()
  expect statuses(report) == [:earned, :skipped, :skipped, :earned]
  expect report.today.outlook == :safe

  midnight = history.later(report.today.seconds_left)
  expect statuses(midnight.report()) == [:earned, :skipped, :open]
  expect midnight.after_playing(600).report().current_streak == 3
}

// Random histories seldom move a skip at midnight, so this tries every short journey among three
// clocks, after two days at home. The first set is two jumps wide. In the second, one step east is
// too small for a jump and the other is just enough.
test "the outlook comes true on every short journey" {
  (west, middle) = each((-600, 60), (-240, 240))
  var plays = daily([1, 2], "20:00:00+13:00")
  var instant = plays[1].start.instant
  for _ in 0..2 {
    instant += each(5, 17, 29) * hour
    start = ClockTime { instant, offset: each(west, middle, 780) }
    plays.push(Play { start, seconds: each(599, 600) })
  }

  now = ClockTime { instant: instant + each(5, 17, 41) * hour, offset: each(west, middle, 780) }
  rules = token_every(each(1, 3), max_held: 1)
  expect_outlook_to_come_true(History { rules, plays, now })
}

// Several jumps share their dates here, and the listener has often been in tomorrow already.
test "the outlook comes true after many quick changes of clock" (seed: u32) {
  var rng = random.new(seed)
  for _ in 0..50 {
    var now = ClockTime { instant: rng.below(24 * hour), offset: one_of(edit rng, odd_offsets) }
    var plays = [72, 48, 24].map(hours => Play {
      start: ClockTime { ..now, instant: now.instant - hours * hour },
      seconds: 600,
    })

    for _ in 0..2 + rng.below(6) {
      plays.push(Play { start: now, seconds: one_of(edit rng, [60, 60, 600]) })
      pause = 600 + rng.below(one_of(edit rng, [2, 12, 40]) * hour)
      now = ClockTime { instant: now.instant + pause, offset: one_of(edit rng, odd_offsets) }
    }

    rules = token_every(1 + rng.below(3), max_held: rng.below(3))
    expect_outlook_to_come_true(History { rules, plays, now })
  }
}

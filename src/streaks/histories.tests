// Makes up listeners for the random tests.
import random
import time { Date }
import ./streaks { Change, Changes, ClockTime, Play, Report, Rules, TokenRules }

pub const hour = 3600
pub const day_length = 24 * hour
pub const zones = [-11, -10, -8, -5, 0, 1, 4, 11, 13, 14]

// In minutes. From -08:00, +01:00 is a jump of just 9 hours and +00:59 isn't. The last two are the
// furthest that a clock may be from UTC.
pub const odd_offsets = [-660, -570, -480, -210, 0, 59, 60, 330, 345, 765, 840, -1439, 1439]

// The changes are kept apart from the first rules, just as they were given, for the model to read.
pub data History { rules: Rules, plays: List<Play>, now: ClockTime, changes: List<Change> = [] }

pub fn History.changed_rules(self) -> Rules { Rules { ..@rules, changes: Changes(@changes) } }

pub fn History.report(self) -> Report { streaks.report(@changed_rules(), @plays, @now) }

pub type Grain = hours | seconds

// Up to three weeks around the start of 1970, with overlaps, gaps, trips and wrong clocks.
pub fn random_history(edit rng: random.Rng, grain: Grain) -> History {
  match grain {
    :hours => history_on_the_hour(edit rng)
    :seconds => history_to_the_second(edit rng)
  }
}

// Has the test run on a history of each grain, both without changes to its rules and with them.
pub fn each_history(edit rng: random.Rng) -> History {
  history = random_history(edit rng, each(Grain.all)).with_random_devices(edit rng)
  each(history, history.with_random_changes(edit rng))
}

pub fn on_the_hour(hours: Int, zone: Int) -> ClockTime {
  ClockTime { instant: hours * hour, offset: zone * 60 }
}

pub fn one_of(edit rng: random.Rng, choices: [Int]) -> Int { choices[rng.below(choices.size)] }

pub fn date_on_clock(instant: Int, offset: Int) -> Int {
  (instant + offset * 60).floor_div(day_length)
}

// Returns the first midnight after this instant, on a clock with this offset.
pub fn next_midnight(instant: Int, offset: Int) -> Int {
  instant + day_length - (instant + offset * 60).floor_mod(day_length)
}

// Whole hours make for many ties.
fn history_on_the_hour(edit rng: random.Rng) -> History {
  var plays = List<Play>(), hours = -100, zone = 0
  end = hours + rng.below(500)
  while hours < end {
    if rng.chance(0.15) { zone = one_of(edit rng, zones) }
    device_zone = if rng.chance(0.05) { one_of(edit rng, zones) } else { zone }
    length = rng.below(if rng.chance(0.05) { 40 } else { 5 })
    plays.push(Play { start: on_the_hour(hours, device_zone), seconds: length * hour })
    hours += rng.below(one_of(edit rng, [3, 25, 25, 60]))
  }

  if rng.chance(0.3) { zone = one_of(edit rng, zones) }
  rng.shuffle(edit plays)
  rules = random_rules(edit rng, (1 + rng.below(2)) * hour)
  History { rules, plays, now: on_the_hour(end + rng.below(40) - 10, zone) }
}

// Times and lengths keep landing on a limit, or a second to either side of it.
fn history_to_the_second(edit rng: random.Rng) -> History {
  minimum = one_of(edit rng, [1, 2, 600, 600, 600, 1801, 1801, day_length])
  var plays = List<Play>(), start = -100 * hour, offset = one_of(edit rng, odd_offsets)
  end = start + rng.below(500 * hour)
  while start < end {
    if rng.chance(0.2) { offset = one_of(edit rng, odd_offsets) }
    device_offset = if rng.chance(0.05) { one_of(edit rng, odd_offsets) } else { offset }
    length =
      one_of(edit rng, [0, minimum / 2, minimum, minimum, minimum, minimum + rng.below(hour)])
    seconds = max(near(edit rng, length), 0)
    if rng.chance(0.25) {
      before_midnight = one_of(edit rng, [0, seconds, minimum])
      start = near(edit rng, next_midnight(start, device_offset) - before_midnight)
    }

    plays.push(Play { start: ClockTime { instant: start, offset: device_offset }, seconds })
    pause = one_of(edit rng, [
      0,
      seconds,
      day_length - minimum,  // This fills the 24 hours that a stopover may take.
      rng.below(25 * hour),
      rng.below(25 * hour),
      rng.below(60 * hour),
    ])

    start += near(edit rng, pause)
  }

  if rng.chance(0.3) { offset = one_of(edit rng, odd_offsets) }
  last = plays.last()?.start.instant else end
  now = one_of(edit rng, [last, last + minimum, next_midnight(last, offset), end, end])
  rng.shuffle(edit plays)
  History {
    rules: random_rules(edit rng, minimum),
    plays,
    now: ClockTime { instant: near(edit rng, now), offset },
  }
}

fn near(edit rng: random.Rng, value: Int) -> Int { value + one_of(edit rng, [-1, 0, 0, 1]) }

fn random_rules(edit rng: random.Rng, daily_minimum_seconds: Int) -> Rules {
  Rules { daily_minimum_seconds, tokens: random_tokens(edit rng), milestones: [7, 1, 3, 3] }
}

fn random_tokens(edit rng: random.Rng) -> TokenRules {
  TokenRules { days_per_token: 1 + rng.below(3), max_held: rng.below(4) }
}

// Their dates run from before the first play until after today.
pub fn History.with_random_changes(self, edit rng: random.Rng) -> History {
  first = @rules.daily_minimum_seconds
  minimums = [first / 2, first - 1, first, first + 1, first * 2].filter(n => 1 <= n <= day_length)
  var changes = List<Change>()
  for date in -8..@now.date() + 5 {
    if rng.chance(0.75) { continue }
    settings = 1 + rng.below(7)  // One bit for each setting that's given.
    var change = Change { from: Date.from_day_number(date) }
    if (settings & 1) != 0 { change.daily_minimum_seconds = one_of(edit rng, minimums) }
    if (settings & 2) != 0 { change.tokens = random_tokens(edit rng) }
    if (settings & 4) != 0 {
      change.milestones = List.filled_by(rng.below(5), _ => 1 + rng.below(7))
    }

    changes.push(change)
  }

  rng.shuffle(edit changes)
  History { ..self, changes }
}

fn History.with_random_devices(self, edit rng: random.Rng) -> History {
  names: List<Text?> = [none, "", " ", "unknown", "phone", "Phone", "watch", "écran"]
  plays = @plays.map(play => Play { ..play, device: names[rng.below(names.size)] })
  History { ..self, plays }
}

fn sample(grain: Grain) -> List<History> {
  var rng = random.new(1)
  List.filled_by(100, _ => random_history(edit rng, grain))
}

test "the random histories reach every status and outlook" {
  reports = sample(each(Grain.all)).map(history => history.report())
  for status in streaks.Status.all {
    expect reports.count(report => report.days.any(day => day.status == status)) >= 10
  }

  for outlook in streaks.Outlook.all {
    expect reports.count(report => report.today.outlook == outlook) >= 5
  }
}

test "the histories to the second reach each limit, and a second to either side" {
  histories = sample(:seconds).filter(history => history.rules.daily_minimum_seconds >= 600)
  over = each(-1, 0, 1)
  expect 10 <= histories.count(
    history => history.report().days
      .any(day => day.seconds == history.rules.daily_minimum_seconds + over)
  )

  expect 10 <= histories.count(
    history => history.plays.any(
      play => play.start.offset % 60 != 0
        and play.start.instant + play.seconds
          == next_midnight(play.start.instant, play.start.offset) + over
    )
  )

  expect histories.any(history => (history.report().today.seconds_left + over) % day_length == 0)
}

test "the random changes leave tokens over a limit, bring milestones late and give warnings" {
  var rng = random.new(2)
  histories = sample(each(Grain.all)).map(history => history.with_random_changes(edit rng))
  expect 3 <= histories.count(history => {
    rules = history.changed_rules()
    history.report().days.any(day => day.tokens > rules.tokens_on(day.date.day_number()).max_held)
  })

  reports = histories.map(history => history.report())
  expect 10 <= reports.count(report => report.next_minimum is not none)
  expect 3 <= reports.count(
    report => report.milestones.any(
      milestone => report.days.any(
        day => day.date == milestone.date and day.streak > milestone.days
      )
    )
  )
}

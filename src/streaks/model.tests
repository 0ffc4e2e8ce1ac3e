// Compares the library with a slow model, which is written from SPEC.md and NOTES.md and calls none
// of the library's code. Everything here happens on the hour, so the model can go hour by hour.
import random
import time { Date }
import ./streaks { ClockTime, Day, Milestone, Play, Report, Rules, Status, Today, TokenRules }

const hour = 3600
const zones = [-11, -10, -8, -5, 0, 1, 4, 11, 13, 14]

data History { rules: Rules, plays: List<Play>, now: ClockTime }

fn on_the_hour(hours: Int, zone: Int) -> ClockTime {
  ClockTime { instant: hours * hour, offset: zone * 60 }
}

// Up to three weeks around the start of 1970, with overlaps, gaps, trips and wrong clocks.
fn random_history(edit rng: random.Rng) -> History {
  var plays = List<Play>(), hours = -100, zone = 0
  end = hours + rng.below(500)
  while hours < end {
    if rng.chance(0.15) { zone = zones[rng.below(zones.size)] }
    device_zone = if rng.chance(0.05) { zones[rng.below(zones.size)] } else { zone }
    length = rng.below(if rng.chance(0.05) { 40 } else { 5 })
    plays.push(Play { start: on_the_hour(hours, device_zone), seconds: length * hour })
    hours += rng.below([3, 25, 25, 60][rng.below(4)])
  }

  if rng.chance(0.3) { zone = zones[rng.below(zones.size)] }
  rng.shuffle(edit plays)
  rules = Rules {
    daily_minimum_seconds: (1 + rng.below(2)) * hour,
    tokens: TokenRules { days_per_token: 1 + rng.below(3), max_held: rng.below(4) },
    milestones: [7, 1, 3, 3],
  }

  History { rules, plays, now: on_the_hour(end + rng.below(40) - 10, zone) }
}

// An hour in which the listener was seen, and the clock that they were on.
data Sighting { hours: Int, zone: Int }

fn Sighting.date(self) -> Int { (@hours + @zone).floor_div(24) }

fn hours_heard(history: History) -> List<Sighting> {
  var heard = List<Sighting>()
  for hours in -100..history.now.instant / hour {
    playing = history.plays.filter(
      play => play.start.instant <= hours * hour < play.start.instant + play.seconds
    )
    first = playing.min_by(play => (play.start.instant, play.start.offset)) else continue
    heard.push(Sighting { hours, zone: first.start.offset / 60 })
  }

  heard
}

fn dates_skipped(seen: [Sighting], earned: [Int]) -> List<Int> {
  var skipped = List<Int>(), journey_start = 0
  for to in 1..seen.size {
    for from in reverse journey_start..to {
      if seen[to - 1].hours + 1 - seen[from + 1].hours > 24 { break }
      if seen[to].zone - seen[from].zone < 12 { continue }
      var choices = List<Int>()
      for date in seen[from].date() + 1..seen[to].date() { choices.push(date) }
      choices.extend([seen[from].date(), seen[to].date()])
      choices.retain(date => not earned.has(date) and not skipped.has(date))
      if choices.first() is some(date) { skipped.push(date) }
      journey_start = to
      break
    }
  }

  skipped
}

fn model(history: History) -> Report {
  rules = history.rules
  heard = hours_heard(history)
  now = Sighting { hours: history.now.instant / hour, zone: history.now.offset / 60 }
  dates = heard.map(sighting => sighting.date())
  earned =
    dates.filter(date => dates.count(other => other == date) * hour >= rules.daily_minimum_seconds)
  skipped = dates_skipped(heard + [now], earned)

  // Tokens are kept here as a purse of earned days, which a missed date pays from.
  price = rules.tokens.days_per_token
  var days = List<Day>(), streak = 0, purse = 0
  ends = (dates + [now.date()]).sorted()
  for date in ends[0]..=ends[ends.size - 1] {
    var status = Status.open
    if earned.has(date) {
      status = :earned
      streak += 1
      purse = min(purse + 1, price * rules.tokens.max_held)
    } else if skipped.has(date) {
      status = :skipped
    } else if date < now.date() and purse >= price {
      status = :covered
      purse -= price
    } else if date < now.date() {
      status = :missed
      streak = 0
      purse = 0
    }

    seconds = dates.count(other => other == date) * hour
    days.push(Day {
      date: Date.from_day_number(date),
      seconds,
      status,
      streak,
      tokens: purse / price,
    })

    if status == :open { break }
  }

  today = days[now.date() - ends[0]]
  Report {
    current_streak: streak,
    longest_streak: days.map(day => day.streak).max() else 0,
    tokens: purse / price,
    milestones: [1, 3, 7].filter_map(
      length => days
        .first_where(day => day.streak == length)
        .map(day => Milestone { days: length, date: day.date })
    ),
    today: Today {
      date: today.date,
      seconds_needed: max(rules.daily_minimum_seconds - today.seconds, 0),
      seconds_left: (24 - (now.hours + now.zone).floor_mod(24)) * hour,
      outlook: match today.status {
        _ if streak == 0 => :no_streak
        :open if purse >= price => :spends_token
        :open => :streak_ends
        else => :safe
      },
    },
    days,
  }
}

fn History.report(self) -> Report { streaks.report(@rules, @plays, @now) }

test "a report matches the model" (seed: u32) {
  var rng = random.new(seed)
  history = random_history(edit rng)
  expect history.report() == model(history)
}

test "the random histories reach every status and outlook" {
  var rng = random.new(1)
  reports = List.filled_by(100, _ => random_history(edit rng).report())
  for status in Status.all {
    expect reports.count(report => report.days.any(day => day.status == status)) >= 10
  }

  for outlook in streaks.Outlook.all {
    expect reports.count(report => report.today.outlook == outlook) >= 5
  }
}

test "neither the order of plays nor sending them twice makes a difference" (seed: u32) {
  var rng = random.new(seed)
  history = random_history(edit rng)
  var resent = history.plays + history.plays.filter(_ => rng.chance(0.5))
  rng.shuffle(edit resent)
  expect History { ..history, plays: resent }.report() == history.report()
}

test "on one clock, a late upload never hurts, and returns each token that it should" (seed: u32) {
  var rng = random.new(seed)
  History { rules, plays, now } = random_history(edit rng)
  at_home =
    plays.map(play => Play { ..play, start: ClockTime { ..play.start, offset: now.offset } })
  known = at_home[at_home.size / 4..]
  before = streaks.report(rules, known, now)
  uploaded = streaks.upload(rules, known, at_home[..at_home.size / 4], now)
  after = uploaded.report
  expect after == model(History { rules, plays: at_home, now })
  expect after.current_streak >= before.current_streak
  expect after.longest_streak >= before.longest_streak
  expect after.tokens >= before.tokens

  won = after.days.filter(day => day.seconds >= rules.daily_minimum_seconds).map(day => day.date)
  spent = before.days.filter(day => day.status == :covered).map(day => day.date)
  expect uploaded.tokens_returned == spent.filter(date => won.has(date))
}

// This knows nothing of how skipped dates are found. It follows a traveler whose clock changes at
// some hour that the library isn't told, and who listens once on each date that they live through.
test "someone who listens on every date that they live through never misses one" (seed: u32) {
  var rng = random.new(seed), lived = Map<Int, List<Sighting>>(), zone = 0
  for hours in 0..600 {
    if hours % 75 == 74 { zone = zones[rng.below(zones.size)] }
    here = Sighting { hours, zone }
    lived.get_or_insert(here.date(), []).push(here)
  }

  plays = lived.values().map(chances => {
    chosen = chances[rng.below(chances.size)]
    Play { start: on_the_hour(chosen.hours, chosen.zone), seconds: hour }
  })

  rules = Rules {
    daily_minimum_seconds: hour,
    tokens: TokenRules { days_per_token: 1, max_held: 0 },
  }

  expect streaks.report(rules, plays, on_the_hour(600, zone)).current_streak == lived.size
}

// Compares the library with a slow model, which is written from SPEC.md and NOTES.md and calls none
// of the library's code.
import random
import time { Date }
import ./histories {
  Grain, History, date_on_clock, day_length, each_history, hour, next_midnight, random_history,
}
import ./streaks {
  ClockTime, Day, Device, Milestone, NextMinimum, Play, Report, Rules, Status, Today, TokenRules,
  Upload,
}

// A stretch of one date in which the listener was seen, and the clock and device they were on.
data Sighting { start: Int, end: Int, offset: Int, device: Text = "" }

fn Sighting.date(self) -> Int { date_on_clock(@start, @offset) }

fn name_of(play: Play) -> Text {
  name = play.device else ""
  if name == "" { "unknown" } else { name }
}

// Cuts time wherever a play begins, ends or passes its midnight. Between two cuts every second is
// alike, so the first one speaks for them all.
fn sightings(history: History) -> List<Sighting> {
  var cuts: List<Int> = [history.now.instant]
  for play in history.plays {
    var cut: Int = play.start.instant
    end = play.start.instant + play.seconds
    while cut < end {
      cuts.push(cut)
      cut = next_midnight(cut, play.start.offset)
    }

    cuts.push(end)
  }

  cuts = Set.of(cuts.filter(cut => cut <= history.now.instant)).keys().sorted()
  var heard = List<Sighting>()
  for i in 1..cuts.size {
    start = cuts[i - 1]
    playing =
      history.plays.filter(play => play.start.instant <= start < play.start.instant + play.seconds)
    first =
      playing.min_by(play => (play.start.instant, play.start.offset, name_of(play))) else continue
    heard.push(Sighting { start, end: cuts[i], offset: first.start.offset, device: name_of(first) })
  }

  heard
}

fn seconds_on(heard: [Sighting], date: Int) -> Int {
  heard.filter(seen => seen.date() == date).sum(seen => seen.end - seen.start)
}

fn devices_on(heard: [Sighting], date: Int) -> List<Device> {
  names = Set.of(heard.filter(seen => seen.date() == date).map(seen => seen.device)).keys()
  by_name = names.sorted_by(name => name.bytes).map(name => Device {
    name,
    seconds: seconds_on(heard.filter(seen => seen.device == name), date),
  })

  by_name.sorted_by(device => -device.seconds)
}

// Whether the listener left a clock at `from`, and came to one 9 hours or more ahead at `to`, with
// no more than stopovers in between.
fn is_journey(seen: [Sighting], from: Int, to: Int) -> Bool {
  seen[to].offset - seen[from].offset >= 9 * 60
    and seen[to].offset != seen[to - 1].offset
    and seen[to - 1].end - seen[from + 1].start <= 24 * hour
    and seen[from + 1..to].all(stop => stop.offset != seen[from].offset)
}

// Returns the shortest journeys that share no leg, as positions among the sightings.
fn jumps(seen: [Sighting]) -> List<(Int, Int)> {
  var found = List<(Int, Int)>()
  for to in 1..seen.size {
    for from in reverse (found.last()?.1 else 0)..to {
      if is_journey(seen, from, to) {
        found.push((from, to))
        break
      }
    }
  }

  found
}

fn dates_between(left: Int, arrived: Int) -> List<Int> {
  List.filled_by(max(arrived - left - 1, 0), i => left + 1 + i)
}

fn dates_skipped(seen: [Sighting], earned: [Int], today: Int) -> List<Int> {
  var skipped = List<Int>()
  found = jumps(seen)
  for i, (from, to) in found {
    // The journeys through this jump's last leg count too, as far as the jumps on either side.
    var left = seen[from].date(), arrived = seen[to].date()
    for start in (found.get(i - 1)?.1 else 0)..to {
      for end in to..(found.get(i + 1)?.1 else seen.size) {
        if is_journey(seen, start, end) {
          left = min(left, seen[start].date())
          arrived = max(arrived, seen[end].date())
        }
      }
    }

    on_the_way = dates_between(left, arrived)
    in_order = dates_between(seen[from].date(), seen[to].date())
      + [seen[from].date(), seen[to].date()]
      + on_the_way.filter(date => date < seen[to].date()).reversed()
      + on_the_way
      + [left, arrived]
    choices = in_order.filter(date => date < today) + in_order.filter(date => date >= today)
    if choices.first_where(date => not earned.has(date) and not skipped.has(date)) is some(date) {
      skipped.push(date)
    }
  }

  skipped
}

fn rules_on(history: History, date: Int) -> Rules {
  var rules = history.rules
  for change in history.changes.sorted_by(change => change.from) {
    if change.from.day_number() > date { break }
    rules = Rules {
      daily_minimum_seconds: change.daily_minimum_seconds else rules.daily_minimum_seconds,
      tokens: change.tokens else rules.tokens,
      milestones: change.milestones else rules.milestones,
    }
  }

  rules
}

fn minimum_on(history: History, date: Int) -> Int { rules_on(history, date).daily_minimum_seconds }

fn next_minimum(history: History, today: Int) -> NextMinimum? {
  last = try history.changes.map(change => change.from.day_number()).max()
  for date in today + 1..=last {
    seconds = minimum_on(history, date)
    if seconds != minimum_on(history, today) {
      return NextMinimum { from: Date.from_day_number(date), seconds }
    }
  }

  none
}

fn milestones(history: History, days: [Day]) -> List<Milestone> {
  var reached = List<Milestone>()
  for day in days.filter(day => day.status == :earned) {
    in_force = rules_on(history, day.date.day_number()).milestones
    for length in 1..=day.streak {
      if in_force.has(length) and reached.all(milestone => milestone.days != length) {
        reached.push(Milestone { days: length, date: day.date })
      }
    }
  }

  reached
}

fn model(history: History) -> Report {
  heard = sightings(history)
  now = Sighting {
    start: history.now.instant,
    end: history.now.instant,
    offset: history.now.offset,
  }

  dates = heard.map(sighting => sighting.date())
  earned = dates.filter(date => seconds_on(heard, date) >= minimum_on(history, date))
  skipped = dates_skipped(heard + [now], earned, now.date())

  var days = List<Day>(), streak = 0, tokens = 0, progress = 0
  ends = (dates + [now.date()]).sorted()
  for date in ends[0]..=ends[ends.size - 1] {
    var status = Status.open
    if earned.has(date) {
      status = :earned
      streak += 1
      TokenRules { days_per_token, max_held } = rules_on(history, date).tokens
      if tokens < max_held {
        progress += 1
        if progress >= days_per_token {
          tokens += 1
          progress = 0
        }
      }
    } else if skipped.has(date) {
      status = :skipped
    } else if date < now.date() and tokens > 0 {
      status = :covered
      tokens -= 1
    } else if date < now.date() {
      status = :missed
      streak = 0
      progress = 0
    }

    seconds = seconds_on(heard, date)
    devices = devices_on(heard, date)
    days.push(Day { date: Date.from_day_number(date), seconds, status, streak, tokens, devices })

    if status == :open { break }
  }

  // Midnight may move a skip. The date that needs a token is the one that's over by then, and left
  // without a skip.
  midnight = next_midnight(now.start, now.offset)
  tomorrow = Sighting { ..now, start: midnight, end: midnight }
  tonight = dates_skipped(heard + [tomorrow], earned, tomorrow.date())
  due = days[..tomorrow.date() - ends[0]].first_where(
    day => day.status is :skipped | :open and not tonight.has(day.date.day_number())
  )
  today = days[now.date() - ends[0]]
  Report {
    current_streak: streak,
    longest_streak: days.map(day => day.streak).max() else 0,
    tokens,
    milestones: milestones(history, days),
    today: Today {
      date: today.date,
      seconds_needed: max(minimum_on(history, now.date()) - today.seconds, 0),
      seconds_left: midnight - now.start,
      outlook: match due {
        _ if streak == 0 => :no_streak
        some(day) if day.tokens > 0 => :spends_token
        some(day) if day.streak > 0 => :streak_ends
        else => :safe
      },
    },
    next_minimum: next_minimum(history, now.date()),
    days,
  }
}

test "a report matches the model" (seed: u32) {
  var rng = random.new(seed)
  history = each_history(edit rng)
  expect history.report() == model(history)
}

test "neither the order of plays nor sending them twice makes a difference" (seed: u32) {
  var rng = random.new(seed)
  history = each_history(edit rng)
  var resent = history.plays + history.plays.filter(_ => rng.chance(0.5))
  rng.shuffle(edit resent)
  expect History { ..history, plays: resent }.report() == history.report()
}

test "on one clock, a late upload never hurts, and returns each token that it should" (seed: u32) {
  var rng = random.new(seed)
  history = each_history(edit rng)
  (rules, plays, now) = (history.changed_rules(), history.plays, history.now)
  at_home =
    plays.map(play => Play { ..play, start: ClockTime { ..play.start, offset: now.offset } })
  known = at_home[at_home.size / 4..]
  before = streaks.report(rules, known, now)
  uploaded = streaks.upload(rules, known, at_home[..at_home.size / 4], now)
  after = uploaded.report
  expect after == model(History { ..history, plays: at_home })
  expect after.current_streak >= before.current_streak
  expect after.longest_streak >= before.longest_streak
  expect after.tokens >= before.tokens
  for was in before.milestones {
    expect after.milestones.any(
      milestone => milestone.days == was.days and milestone.date <= was.date
    )
  }

  won = after.days
    .filter(day => day.seconds >= minimum_on(history, day.date.day_number()))
    .map(day => day.date)
  spent = before.days.filter(day => day.status == :covered).map(day => day.date)
  expect uploaded.tokens_returned == spent.filter(date => won.has(date))
}

fn dates_with(report: Report, statuses: [Status]) -> List<Date> {
  report.days.filter(day => statuses.has(day.status)).map(day => day.date)
}

// Holds back the plays of one device, those made on one clock, or those of a few days offline.
fn split_off_late(edit rng: random.Rng, plays: [Play]) -> (List<Play>, List<Play>) {
  chosen = rng.choice(plays) else return ([], [])
  way = rng.below(3)
  var known = List<Play>(), late = List<Play>()
  for play in plays {
    is_late = match way {
      0 => rng.chance(0.3)
      1 => play.start.offset == chosen.start.offset
      else => 0 <= play.start.instant - chosen.start.instant < 3 * day_length
    }

    if is_late { late.push(play) } else { known.push(play) }
  }

  (known, late)
}

test "on any clocks, a late upload counts as on time, and lists the tokens returned" (seed: u32) {
  var rng = random.new(seed)
  history = each_history(edit rng)
  (known, late) = split_off_late(edit rng, history.plays)
  before = model(History { ..history, plays: known })
  after = model(history)
  excused = dates_with(after, [:earned, :skipped])
  expect streaks.upload(history.changed_rules(), known, late, history.now) == Upload {
    report: after,
    tokens_returned: dates_with(before, [:covered]).filter(date => excused.has(date)),
  }
}

test "the late uploads win tokens back from trips, both by earning a date and by skipping it" {
  var rng = random.new(1), won_back = List<Status>()
  grain = each(Grain.all)
  for _ in 0..300 {
    History { rules, plays, now, changes: _ } = random_history(edit rng, grain)
    (known, late) = split_off_late(edit rng, plays)
    if late.all(play => play.start.offset == now.offset) { continue }
    Upload { report, tokens_returned } = streaks.upload(rules, known, late, now)
    won_back.extend(report.days.filter(day => tokens_returned.has(day.date)).map(day => day.status))
  }

  expect won_back.count(status => status == :earned) >= 20
  expect won_back.count(status => status == :skipped) >= 5
}

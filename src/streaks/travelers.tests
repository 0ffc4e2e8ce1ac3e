// Follows simulated travelers, and knows nothing of how skipped dates are found.
import random
import ./helpers { no_tokens, statuses }
import ./histories {
  date_on_clock, day_length, hour, next_midnight, odd_offsets, on_the_hour, one_of, zones,
}
import ./streaks { ClockTime, Play, Rules }

// This traveler's clock changes at some hour that the library isn't told, and they listen once on
// each date that they live through.
test "someone who listens on every date that they live through never misses one" (seed: u32) {
  var rng = random.new(seed), lived = Map<Int, List<ClockTime>>(), zone = 0
  for hours in 0..600 {
    if hours % 75 == 74 { zone = zones[rng.below(zones.size)] }
    here = on_the_hour(hours, zone)
    lived.get_or_insert(date_on_clock(here.instant, here.offset), []).push(here)
  }

  plays =
    lived.values().map(chances => Play { start: chances[rng.below(chances.size)], seconds: hour })

  rules = Rules { ..no_tokens, daily_minimum_seconds: hour }
  expect streaks.report(rules, plays, on_the_hour(600, zone)).current_streak == lived.size
}

// This traveler can't play in the air, and looks at their streak on landing, before they've played
// anything there. A flight may take up one whole date if it ends 9 hours or more ahead, and
// otherwise none.
test "someone who has just landed hasn't missed a date in the air" (seed: u32) {
  var rng = random.new(seed), plays = List<Play>(), lived = Set<Int>()
  var instant = 0, offset = 0
  rules = Rules { ..no_tokens, daily_minimum_seconds: 60 }
  for _ in 0..8 {
    takeoff = instant + 3 * day_length + rng.below(24 * 60) * 60
    while instant < takeoff {
      end = min(next_midnight(instant, offset), takeoff)
      start = instant + rng.below(end - instant - 59)
      plays.push(Play { start: ClockTime { instant: start, offset }, seconds: 60 })
      lived.add(date_on_clock(start, offset))
      instant = end
    }

    destination = one_of(edit rng, odd_offsets.filter(other => -720 <= other <= 840))
    jump = destination - offset
    instant += rng.below((if jump >= 540 { 48 * 60 } else { 24 * 60 }) - jump) * 60
    offset = destination

    landed = streaks.report(rules, plays, ClockTime { instant, offset })
    expect not statuses(landed).any(status => status is :covered | :missed)
    expect landed.current_streak == lived.size
  }
}

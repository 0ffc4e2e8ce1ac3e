// Compares a journey with the same one made in silence. It knows nothing of how jumps are found.
import random
import ./helpers { at, daily, no_tokens, play, statuses, token_in_three }
import ./histories { History, day_length, hour, odd_offsets, on_the_hour, one_of }
import ./streaks { ClockTime, Play, Status, upload }

const clocks = odd_offsets.filter(offset => -720 <= offset <= 840)

// A play that may or may not earn its date.
fn random_play(edit rng: random.Rng, instant: Int, offset: Int) -> Play {
  Play { start: ClockTime { instant, offset }, seconds: one_of(edit rng, [180, 600]) }
}

// One stopover may be anywhere. If there are more, each is further along the way.
fn stopover_clocks(edit rng: random.Rng, home: Int, away: Int) -> List<Int> {
  if rng.chance(0.3) {
    return [one_of(edit rng, clocks.filter(stop => stop != home and stop != away))]
  }

  clocks.filter(offset => home < offset < away and rng.chance(0.3))
}

// Returns a listener who has just landed on a clock 9 hours or more ahead, and the plays at their
// stopovers. Those fit in 24 hours.
fn random_journey(edit rng: random.Rng) -> (History, List<Play>) {
  home = one_of(edit rng, clocks.filter(offset => offset <= 0))
  away = one_of(edit rng, clocks.filter(offset => offset >= home + 540))
  takeoff = rng.below(day_length)
  plays = [
    Play { start: ClockTime { instant: takeoff - day_length, offset: home }, seconds: 1200 },
    random_play(edit rng, takeoff, home),
  ]

  stops = stopover_clocks(edit rng, home, away)
  var on_the_way = List<Play>(), instant = takeoff + 600 + rng.below(30 * hour)
  for offset in stops {
    on_the_way.push(random_play(edit rng, instant, offset))
    instant += 600 + rng.below(day_length / stops.size - 600)
  }

  landed = ClockTime { instant: instant + rng.below(16 * hour), offset: away }
  (History { rules: no_tokens, plays, now: landed }, on_the_way)
}

fn History.plus(self, plays: [Play]) -> History { History { ..self, plays: @plays + plays } }

fn History.count(self, wanted: Status) -> Int {
  statuses(@report()).count(status => status == wanted)
}

fn expect_no_worse_for(on_the_way: [Play], silent: History) {
  expect silent.plus(on_the_way).count(:missed) <= silent.count(:missed)

  // Nor is a traveler let off more than a date for each 9 hours that their clock went forward.
  jump = silent.now.offset - silent.plays[0].start.offset
  expect silent.plus(on_the_way).count(:skipped) <= jump / 540
}

test "a day of stopovers on other clocks leaves no more dates missed than silence" (seed: u32) {
  var rng = random.new(seed)
  for _ in 0..10 {
    (landed, on_the_way) = random_journey(edit rng)
    expect_no_worse_for(on_the_way, landed)
    expect_no_worse_for(on_the_way, History {
      rules: no_tokens,
      plays: landed.plays + [random_play(edit rng, landed.now.instant, landed.now.offset)],
      now: ClockTime { ..landed.now, instant: landed.now.instant + 2 * day_length },
    })
  }
}

// Random journeys seldom land on an earlier date than their stopover's, so this tries each hour.
test "a song on a clock ahead of the destination leaves no more dates missed than silence" {
  (home, away, stop) = each((-8, 5, 8), (-8, 1, 13), (0, 9, 14))
  takeoff = each(0..24)
  stopover = takeoff + each(5, 17, 29)
  plays = [
    Play { start: on_the_hour(takeoff - 24, home), seconds: 600 },
    Play { start: on_the_hour(takeoff, home), seconds: each(180, 600) },
  ]

  song = Play { start: on_the_hour(stopover, stop), seconds: each(180, 600) }
  expect_no_worse_for([song], History {
    rules: no_tokens,
    plays,
    now: on_the_hour(stopover + 2, away),
  })
}

test "stopovers whose clocks repeat or go back leave no more dates missed either" (seed: u32) {
  var rng = random.new(seed)
  for _ in 0..10 {
    (landed, in_order) = random_journey(edit rng)
    ends = [landed.plays[0].start.offset, landed.now.offset]
    others = clocks.filter(offset => ends.all(end => end != offset))
    on_the_way = in_order.map(heard => Play {
      ..heard,
      start: ClockTime { ..heard.start, offset: one_of(edit rng, others) },
    })

    expect landed.plus(on_the_way).count(:missed) <= landed.count(:missed)
  }
}

test "a song on the way to Sydney, with the clock set for Dubai, doesn't end the streak" {
  known =
    daily([3]) + [play("2027-01-04T08:00:00-08:00", 600), play("2027-01-06T14:00:00+11:00", 600)]

  song = play("2027-01-04T22:00:00+04:00", 180)
  uploaded = upload(token_in_three, known, [song], at("2027-01-06T18:00:00+11:00"))
  expect statuses(uploaded.report) == [:earned, :earned, :skipped, :earned]
}
